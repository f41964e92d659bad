// Builds a grid of speeds from a description of the rock. Lengths are in meters.
//
//     grid NX NY NZ SPACING
//     layer TOP SPEED
//     box X0 Y0 Z0 X1 Y1 Z1 SPEED
import ./grid { Cell, Rock, Shape, Speed }
import ./records { Invalid }

const max_meters = grid.max_side * grid.max_spacing

// The rock from `low` up to `high`, which is left out.
type Body { low: [Int; 3], high: [Int; 3], speed: Speed }

pub fn parse(text: Str) -> Rock {
  var found_shape: Shape? = none, layers = List<Body>(), boxes = List<Body>()
  records.each_record(text, fields => match fields {
    ["grid", nx, ny, nz, spacing] => {
      if found_shape is not none { fail Invalid { message: "there's already a grid line" } }
      found_shape = records.shape(nx, ny, nz, spacing)
    }
    ["layer", top, speed] => add_layer(edit layers, parse_meters(top, 0), parse_speed(speed))
    ["box", x0, y0, z0, x1, y1, z1, speed] =>
      boxes.push(parse_box([x0, y0, z0], [x1, y1, z1], speed))
    else => fail Invalid {
      message: "expected grid NX NY NZ SPACING, layer TOP SPEED or box X0 Y0 Z0 X1 Y1 Z1 SPEED",
    }
  })

  shape = found_shape else fail Invalid { message: "there's no grid line" }
  surface = layers.first() else fail Invalid { message: "there's no layer line" }
  var speeds = List.filled(shape.cell_count(), surface.speed)
  for body in layers[1..] + boxes { paint(edit speeds, shape, body) }
  Rock { shape, speeds }
}

// A layer goes all the way down, until another is added below it.
fn add_layer(edit layers: List<Body>, top: Int, speed: Speed) {
  if layers.is_empty() {
    if top != 0 { fail Invalid { message: "the first layer's top must be 0" } }
  } else {
    edit above = layers[layers.size - 1]
    if top <= above.low[2] {
      fail Invalid { message: "a layer must be below the one before it" }
    }

    above.high[2] = top
  }

  layers.push(Body { low: [0, 0, top], high: [max_meters; 3], speed })
}

fn parse_box(low: [Str; 3], high: [Str; 3], speed: Str) -> Body {
  box = Body { low: parse_corner(low), high: parse_corner(high), speed: parse_speed(speed) }

  if [0, 1, 2].any(axis => box.low[axis] >= box.high[axis]) {
    fail Invalid { message: "a box's second corner must be beyond its first on every axis" }
  }

  box
}

// A box may reach out of the grid on any side.
fn parse_corner(fields: [Str; 3]) -> [Int; 3] {
  var corner = [0; 3]
  for axis, field in fields { corner[axis] = parse_meters(field, -max_meters) }
  corner
}

fn parse_meters(field: Str, lowest: Int) -> Int {
  records.whole_number(field, "a position", lowest, max_meters)
}

fn parse_speed(field: Str) -> Speed { Speed(records.whole_number(field, "a speed", 1, 65_535)) }

// A cell takes the body's speed if its center is in the body.
fn paint(edit speeds: [Speed], shape: Shape, body: Body) {
  (x0, x1) = cells_within(body, 0, shape.nx, shape.spacing)
  (y0, y1) = cells_within(body, 1, shape.ny, shape.spacing)
  (z0, z1) = cells_within(body, 2, shape.nz, shape.spacing)
  for z in z0..z1 {
    for y in y0..y1 {
      line = shape.index_of(Cell { x: 0, y, z })
      speeds[line + x0..line + x1].fill(body.speed)
    }
  }
}

fn cells_within(body: Body, axis: Int, count: Int, spacing: Int) -> (Int, Int) {
  (centers_before(body.low[axis], count, spacing), centers_before(body.high[axis], count, spacing))
}

fn centers_before(meters: Int, count: Int, spacing: Int) -> Int {
  (2 * meters + spacing - 1).floor_div(2 * spacing).clamp(0, count)
}
