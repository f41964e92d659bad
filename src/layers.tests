import random

fn refusal(text: Str) -> Text {
  _ = parse(text) catch e { return e.message }
  "accepted"
}

test "a cell has the speed of the layer that its center is in" {
  rock = parse("grid 1 1 5 100\nlayer 0 1000\nlayer 150 2000\nlayer 351 3000\nlayer 9000 4000")
  expect rock.speeds == [1000, 2000, 2000, 2000, 3000]
}

test "boxes cover layers and earlier boxes, and may reach out of the grid" {
  rock = parse("""
    grid 3 2 2 10
    box 10 0 0 99 10 20 7
    box 20 0 10 30 20 20 9
    layer 0 1
    layer 10 2
    """)
  expect rock.speeds == [1, 7, 7, 1, 1, 1, 2, 7, 9, 2, 2, 9]
}

test "a box has just the cells whose centers are in it" (from: u8, length: u8, odd: Bool) {
  spacing = if odd { 7 } else { 8 }
  to = Int(from) + length + 1
  rock = parse("grid 40 1 1 {spacing}\nlayer 0 1\nbox {from} 0 0 {to} 9 9 2")
  for x, speed in rock.speeds {
    expect (speed == 2) == (F64(from) <= (F64(x) + 0.5) * F64(spacing) < F64(to))
  }
}

test "each mistake is named" {
  expect refusal("") == "there's no grid line"
  expect refusal("grid 1 1 1 1") == "there's no layer line"
  expect refusal("grid 1 1 1 1\ngrid 1 1 1 1") == "line 2: there's already a grid line"
  expect refusal("grid 1 0 1 1")
    == "line 1: a count of cells must be a whole number from 1 to 65535, not 0"
  expect refusal("layer 0 5.8") == "line 1: a speed must be a whole number from 1 to 65535, not 5.8"
  expect refusal("layer 5 100") == "line 1: the first layer's top must be 0"
  expect refusal("layer 0 1\n\nlayer 0 2") == "line 3: a layer must be below the one before it"
  expect refusal("box 0 5 0 9 5 9 1").starts_with("line 1: a box's second corner")
  expect refusal("layer 0").starts_with("line 1: expected grid NX")
}

test "a box may reach out of the grid's low sides too" {
  rock = "grid 10 10 10 1000\nlayer 0 5000\n"
  expect parse("{rock}box -2000 0 0 3000 3000 3000 2000").speeds
    == parse("{rock}box 0 0 0 3000 3000 3000 2000").speeds
}

test "wherever a box is, it has just the cells whose centers are in it" (seed: u32) {
  var rng = random.new(seed), low = [0; 3], high = [0; 3]
  spacing = [1, 7, 8, 100_000][rng.below(4)]
  for axis in 0..3 {
    near = List.filled_by(4, _ => rng.below(9 * spacing) - 3 * spacing)
    ends = rng.sample(Set.of(near + [-6_553_500_000, 6_553_500_000]).keys(), 2).sorted()
    (low[axis], high[axis]) = (ends[0], ends[1])
  }

  corners = [low, high].flat_map(corner => corner.map(meters => "{meters}")).join(" ")
  for i, speed in parse("grid 3 3 3 {spacing}\nlayer 0 1\nbox {corners} 2").speeds {
    center = [i % 3, i / 3 % 3, i / 9].map(at => (F64(at) + 0.5) * F64(spacing))
    expect (speed == 2) == [0, 1, 2].all(axis => F64(low[axis]) <= center[axis] < F64(high[axis]))
  }
}

test "only a box's position may be negative, and no lower than the largest grid is long" {
  expect refusal("layer -100 4000")
    == "line 1: a position must be a whole number from 0 to 6553500000, not -100"
  expect refusal("box 0 -6553500001 0 1 1 1 1")
    == "line 1: a position must be a whole number from -6553500000 to 6553500000, not -6553500001"
  expect refusal("box -1 0 0 -2 1 1 1").starts_with("line 1: a box's second corner")
}
