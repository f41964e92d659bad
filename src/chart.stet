// A tree of the stations' trends, and the search through it for the blocks where an event may be.
//
// The lowest level has a trend for each block of cells, and each level above has one for each group
// of the level below. That's a hundredth of the grids' size, and it rules out nearly every block.
part proofs/chart

import cores
import masks
import parallel
import ./blocks { block_size, side }
import ./grid { Cell, Shape }
import ./misfit { Pick }
import ./readings { ReadTimes }
import ./strip { Strip }
import ./trend { Extent, Group, Outlook, Row, Trend, lanes }
import ./zeros { Zeros }

// `parts` says what each box is: the index of a group in the level below, or else of a block.
type Node { group: Group, parts: [u32; lanes] }

// The last level has one node. `station_zeros` says where each station's time is 0.
pub type Chart {
  pub readonly shape: Shape,
  pub readonly station_zeros: List<Zeros>,
  levels: List<List<Node>>,
}
  claim @levels.size > 0

  // It leaves out no block of the grid.
  claim every block in 0..block_count(@shape) { leads_to(@levels, @levels.size - 1, 0, block) }

// How the parts of one level are gathered into nodes: `span` of them along each axis.
// `counts` is how many nodes that takes.
type Plan { part_counts: [Int; 3], part_size: [Int; 3], span: [Int; 3], counts: [Int; 3] }
  claim are_sides(@part_counts) and are_sides(@counts)
  claim every axis in 0..3 {
    @span[axis] >= 1 and @part_counts[axis] <= @counts[axis] * @span[axis]
  }

// Keeps a node as near to a cube as it can. Of equal axes it takes depth first, since that's the
// one that arrivals say least about.
fn Plan.new(part_counts: [Int; 3], part_size: [Int; 3]) -> Plan {
  proved require are_sides(part_counts)
  claim result.part_counts == part_counts

  var span = [1; 3]
  for _ in 0..4 {
    open = [2, 1, 0].filter(axis => span[axis] < part_counts[axis])
    if open.min_by(axis => span[axis] * part_size[axis]) is some(axis) { span[axis] *= 2 }
  }

  var counts = part_counts
  for axis in 0..3 { counts[axis] = part_counts[axis].ceil_div(span[axis]) }
  Plan { part_counts, part_size, span, counts }
}

fn Plan.lowest(shape: Shape) -> Plan { Plan.new(shape.cube_counts(side), [1; 3]) }

fn Plan.above(self) -> Plan {
  size = [@part_size[0] * @span[0], @part_size[1] * @span[1], @part_size[2] * @span[2]]
  Plan.new(@counts, size)
}

// Returns the node at this index, with its boxes but no trends yet.
fn Plan.node(self, index: Size, station_count: Size, extent: fn([Int; 3], Size) -> Extent) -> Node {
  claim @is_whole(result.parts, result.group.boxes.size, index)

  [x0, y0, z0] = grid.position_of(@counts, index)
  [nx, ny, nz] = @part_counts
  var boxes = List<Extent>(), parts = [u32(0); lanes]
  for z in z0 * @span[2]..min((z0 + 1) * @span[2], nz) {
    for y in y0 * @span[1]..min((y0 + 1) * @span[1], ny) {
      for x in x0 * @span[0]..min((x0 + 1) * @span[0], nx) {
        invariant @lists_up_to([x0, y0, z0], x, y, z, parts, boxes.size)

        part = x + nx * (y + ny * z)
        parts[boxes.size] = u32(part)
        boxes.push(extent([x, y, z], part))
      }
    }
  }

  Node { group: Group.new(boxes, station_count), parts }
}

// Some rows of the lowest level's nodes, at one depth. It's the work that one core takes at a time.
type Band { y: Int, count: Int, z: Int }

fn bands(shape: Shape, plan: Plan) -> List<Band> {
  claim are_in_order(result, plan.counts[1], plan.counts[1] * plan.counts[2])

  step = strip.least_block_rows(shape).ceil_div(plan.span[1])
  var all = List<Band>()
  for z in 0..plan.counts[2] {
    for y in 0..plan.counts[1] by step {
      invariant are_in_order(all, plan.counts[1], y + plan.counts[1] * z)

      all.push(Band { y, count: min(step, plan.counts[1] - y), z })
    }
  }

  all
}

// Also returns each station's zeros in the band.
fn Band.nodes<E>(
  self,
  shape: Shape,
  plan: Plan,
  station_count: Size,
  read: ReadTimes<E>,
) -> (List<Node>, List<Zeros>) {
  claim if succeeds { @has_nodes(plan, result.0) }

  first = plan.counts[0] * (@y + plan.counts[1] * @z)
  var nodes = List.filled_by(@count * plan.counts[0], i => {
    plan.node(first + i, station_count, (position, _) => strip.extent_of(shape, position))
  })

  var times = Strip.new(shape), found = List.filled(station_count, Zeros.nowhere)
  for station in 0..station_count {
    for z in @z * plan.span[2]..min((@z + 1) * plan.span[2], plan.part_counts[2]) {
      times.load(@y * plan.span[1], @count * plan.span[1], z, (index, edit bytes) => {
        read(station, index, edit bytes)
        found[station] = zeros.joined(found[station], Zeros.find(index, bytes))
      })

      readings.check_range(fit_blocks(times, station, z * side, edit nodes))
    }
  }

  (nodes, found)
}

// Sets the station's trends for the blocks that start at depth `top`, and returns their latest
// time. If that's out of range, the trends mean nothing.
simd fn fit_blocks(times: Strip, station: Size, top: Int, edit nodes: [Node]) -> u32 {
  claim have_same_parts(nodes, old nodes)

  var block = [u32(0); block_size], latest = [u32(0); lanes]
  for edit node in nodes {
    for k in 0..node.group.boxes.size {
      box = node.group.boxes[k]
      if box.low[2] != top { continue }
      times.copy_block(box, edit block)
      for i in 0..block_size / lanes {
        for j in 0..lanes { latest[j] = max(latest[j], block[i * lanes + j]) }
      }

      node.group.set(k, station, Trend.of_block(block, box))
    }
  }

  latest.max() else panic("there are lanes")
}

// Reads every time once, on all cores, and refuses any that's out of range.
pub fn Chart.new<E: Copy>(shape: Shape, station_count: Size, read: ReadTimes<E>) -> Chart {
  claim if succeeds { result.shape == shape }

  var levels = List<List<Node>>(), plan = Plan.lowest(shape)
  (lowest, station_zeros) = lowest_nodes(shape, plan, station_count, read)
  var below = lowest
  while below.size > 1 {
    invariant below.size == plan.node_count() and are_stacked(levels, block_count(shape))
    invariant have_parts(below, count_below(levels, levels.size, block_count(shape)))

    plan = plan.above()
    above = nodes_above(below, plan, station_count)
    levels.push(replace(edit below, above))
  }

  levels.push(below)
  prove every block in 0..block_count(shape) { leads_to(levels, levels.size - 1, 0, block) } by {
    some_node_leads_to(levels, block_count(shape), levels.size - 1, block)
  }

  Chart { shape, station_zeros, levels }
}

pub spec fn block_count(shape: Shape) -> Int {
  shape.nx.ceil_div(side) * shape.ny.ceil_div(side) * shape.nz.ceil_div(side)
}

fn lowest_nodes<E: Copy>(
  shape: Shape,
  plan: Plan,
  station_count: Size,
  read: ReadTimes<E>,
) -> (List<Node>, List<Zeros>) {
  claim if succeeds {
    result.0.size == plan.node_count() and have_parts(result.0, plan.part_count())
  }

  all = bands(shape, plan)
  var level = List<Node>(), found = List.filled(station_count, Zeros.nowhere)
  made = cores.map(all, band => band.nodes(shape, plan, station_count, read))
  prove every i, band in all { band.has_nodes(plan, made[i].0) }
  for done, (nodes, in_band) in take made {
    invariant level.size == plan.counts[0] * row_before(all, done, plan.counts[1])

    proof band_extends(
      plan,
      all[done],
      level,
      nodes,
      row_before(all, done, plan.counts[1]),
      row_before(all, done + 1, plan.counts[1]),
    )
    level.append(nodes)
    for station, more in in_band { found[station] = zeros.joined(found[station], more) }
  }

  proof level_has_parts(plan, level)
  (level, found)
}

fn nodes_above(below: [Node], plan: Plan, station_count: Size) -> List<Node> {
  claim result.size == plan.node_count() and have_parts(result, plan.part_count())

  level = parallel.filled_by(plan.counts[0] * plan.counts[1] * plan.counts[2], index => {
    node_above(below, plan, index, station_count)
  })

  proof level_has_parts(plan, level)
  level
}

fn node_above(below: [Node], plan: Plan, index: Size, station_count: Size) -> Node {
  claim plan.is_whole(result.parts, result.group.boxes.size, index)

  var node = plan.node(index, station_count, (_, part) => below[part].group.outline())
  for k in 0..node.group.boxes.size {
    for station, trend in below[node.parts[k]].group.joined() { node.group.set(k, station, trend) }
  }

  node
}

// Returns a number for the part of the grid that looks likeliest, without going to the large
// levels. Events that have the same one use many of the same nodes.
pub fn Chart.guess(self, picks: [Pick]) -> Size {
  require picks.size > 0

  @likeliest_node(picks, min(2, @levels.size) - 1)
}

// Returns how far off each pick is, roughly, in the part of the grid that looks likeliest.
pub fn Chart.rough_residuals(self, picks: [Pick]) -> List<F64> {
  require picks.size > 0

  node = @levels[0][@likeliest_node(picks, 0)]
  outlook = node.group.outlook(picks)
  node.group.rough_residuals(picks, node.likeliest_box(outlook), outlook.spot)
}

// Returns the index of a node in this level.
fn Chart.likeliest_node(self, picks: [Pick], level: Size) -> Size {
  var index = 0
  for above in reverse level + 1..@levels.size {
    node = @levels[above][index]
    index = node.parts[node.likeliest_box(node.group.outlook(picks))]
  }

  index
}

inline fn Node.likeliest_box(self, outlook: Outlook) -> Size {
  trend.least_of(@all_boxes(), k => outlook.likely[k])
}

// Returns a bit for each box.
inline fn Node.all_boxes(self) -> u64 {
  claim every k in 0..@group.boxes.size { has_bit(result, k) }

  (u64(1) << @group.boxes.size) - 1
}

// A block that may have an event's best cell, and a norm that none of its cells is below.
pub data Lead { block: u32, least: F64 }

// The block that has an event's best cell, and that cell's norm. Only claims use it.
pub data Goal { block: Size, norm: F64 }

// The block is somewhere below the node at this index. Level -1 has the blocks themselves.
spec fn leads_to(levels: [List<Node>], level: Int, index: Int, block: Int) -> Bool {
  decreases level + 1

  if level < 0 { return index == block }
  if level >= levels.size or not 0 <= index < levels[level].size { return false }
  node = levels[level][index]
  any k in 0..node.group.boxes.size { leads_to(levels, level - 1, node.parts[k], block) }
}

// No box that has the goal gets a lower bound above its norm, and no block gets an upper bound
// below it. This is about floats, and is only tested.
pub spec fn Chart.bounds_hold(self, picks: [Pick], goal: Goal) -> Bool {
  opaque
  picks.size > 0 and every level, nodes in @levels {
    every node in nodes {
      outlook = node.group.outlook(picks)
      @are_lower_bounds(level, node, outlook.least, goal)
        and (level > 0 or are_upper_bounds(node, node.group.at_most(picks, outlook.spot), goal))
    }
  }
}

spec fn Chart.are_lower_bounds(self, level: Int, node: Node, least: Row<F64>, goal: Goal) -> Bool {
  every k in 0..node.group.boxes.size {
    if leads_to(@levels, level - 1, node.parts[k], goal.block) { least[k] <= goal.norm }
  }
}

spec fn are_upper_bounds(node: Node, most: Row<F64>, goal: Goal) -> Bool {
  every k in 0..node.group.boxes.size { not most[k] < goal.norm }
}

spec fn Goal.is_among(self, leads: [Lead]) -> Bool {
  any lead in leads { lead.block == @block and lead.least <= @norm }
}

// Replaces `leads` with blocks that have all the cells of the smallest misfit, and returns a
// norm that those cells don't exceed.
pub fn Chart.find_leads(self, picks: [Pick], edit leads: List<Lead>) -> F64 {
  require picks.size > 0
  claim every goal: Goal {
    if goal.block < block_count(@shape) and @bounds_hold(picks, goal) {
      goal.norm <= result and any lead in leads { lead.block == goal.block }
    }
  }

  prove every goal: Goal {
    if goal.block < block_count(@shape) and @bounds_hold(picks, goal) {
      goal.norm <= F64.infinity()
    }
  } by {
    is_a_number(self, picks, goal)
  }

  var limit = F64.infinity()
  leads.clear()
  @search(@levels.size - 1, 0, picks, edit limit, edit leads)
  leads.retain(lead => lead.least <= limit)
  limit
}

// Does the same for one of several sets of picks, of which only the best is wanted. It adds to the
// leads, and lowers the limit. Leads that are beyond the last limit can be dropped.
pub fn Chart.add_leads(self, picks: [Pick], edit limit: F64, edit leads: List<Lead>) {
  require picks.size > 0

  @search(@levels.size - 1, 0, picks, edit limit, edit leads)
}

simd fn Chart.search(
  self,
  level: Size,
  index: Size,
  picks: [Pick],
  edit limit: F64,
  edit leads: List<Lead>,
) {
  claim every goal: Goal {
    if goal.is_among(old leads) { goal.is_among(leads) }
  }

  claim every goal: Goal {
    if @bounds_hold(picks, goal) and goal.norm <= old limit {
      goal.norm <= limit and if leads_to(@levels, level, index, goal.block) { goal.is_among(leads) }
    }
  }

  node = @levels[level][index]
  outlook = node.group.outlook(picks)
  prove every goal: Goal {
    if @bounds_hold(picks, goal) { @are_lower_bounds(level, node, outlook.least, goal) }
  } by {
    unfold @bounds_hold(picks, goal)
  }

  present = node.all_boxes()
  if level == 0 {
    if u64(masks.bitmask_x16(k => outlook.likely[k] < limit * limit)) & present != 0 {
      bounds = node.group.at_most(picks, outlook.spot)
      prove every goal: Goal {
        if @bounds_hold(picks, goal) { are_upper_bounds(node, bounds, goal) }
      } by {
        unfold @bounds_hold(picks, goal)
      }

      for most in bounds[..node.group.boxes.size] {
        invariant every goal: Goal {
          if @bounds_hold(picks, goal) and goal.norm <= old limit { goal.norm <= limit }
        }

        if most < limit { limit = most }
      }
    }

    node.add_leads(outlook.least, limit, edit leads)
    return
  }

  // The order doesn't change the answer, but the sooner a good fit is found, the more it rules out.
  var open = present
  loop {
    invariant every goal: Goal {
      if goal.is_among(old leads) { goal.is_among(leads) }
    }

    invariant every goal: Goal {
      if @bounds_hold(picks, goal) and goal.norm <= old limit {
        goal.norm <= limit and every k in 0..node.group.boxes.size {
          if leads_to(@levels, level - 1, node.parts[k], goal.block) {
            has_bit(open, k) or goal.is_among(leads)
          }
        }
      }
    }

    open = within_limit(open, outlook.least, limit)
    if open == 0 { return }
    next = trend.least_of(open, k => outlook.likely[k])
    open ^= u64(1) << next
    @search(level - 1, node.parts[next], picks, edit limit, edit leads)
  }
}

inline fn Node.add_leads(self, least: Row<F64>, limit: F64, edit leads: List<Lead>) {
  claim every goal: Goal {
    if goal.is_among(old leads) { goal.is_among(leads) }
  }

  claim every goal: Goal {
    every k in 0..@group.boxes.size {
      if @parts[k] == goal.block and least[k] <= goal.norm <= limit { goal.is_among(leads) }
    }
  }

  var open = within_limit(@all_boxes(), least, limit)
  while open != 0 {
    invariant every goal: Goal {
      every i in 0..@group.boxes.size {
        if @parts[i] == goal.block and least[i] <= goal.norm <= limit {
          has_bit(open, i) or goal.is_among(leads)
        }
      }
    }

    k = masks.first_set_bit(open)
    leads.push(Lead { block: @parts[k], least: least[k] })
    open = masks.clear_first_set_bit(open)
  }
}

// Returns the bits of the boxes that the limit doesn't rule out.
inline fn within_limit(boxes: u64, least: Row<F64>, limit: F64) -> u64 {
  claim every k in 0..lanes {
    if has_bit(boxes, k) and least[k] <= limit { has_bit(result, k) }
  }

  boxes & u64(masks.bitmask_x16(k => least[k] <= limit))
}

// Where the cells within some limit may be. No cell is in two of these.
pub data Cover {
  filled: List<Extent> = [],  // All of their cells are below the limit.
  blocks: List<u32> = [],
}

pub fn Chart.cover(self, picks: [Pick], limit: F64) -> Cover {
  require picks.size > 0

  var cover = Cover {}
  @add_cover(@levels.size - 1, 0, edit cover, node => {
    open = within_limit(node.all_boxes(), node.group.outlook(picks).least, limit)
    (open, node.group.all_below(picks, open, limit))
  })

  cover
}

// Returns the blocks that may have a cell within the limit, if any one of the first `count` picks
// is left out.
pub fn Chart.blocks_without_one(self, picks: [Pick], count: Size, limit: F64) -> List<u32> {
  require count < picks.size

  var cover = Cover {}
  @add_cover(@levels.size - 1, 0, edit cover, node => {
    (node.group.open_without_one(picks, count, limit), 0)
  })

  take cover.blocks
}

// `judge` returns the bits of the boxes that aren't ruled out, and of those that are filled.
simd fn Chart.add_cover(
  self,
  level: Size,
  index: Size,
  edit cover: Cover,
  judge: fn(Node) -> (u64, u64),
) {
  node = @levels[level][index]
  (open, filled) = judge(node)
  for k, box in node.group.boxes {
    if (filled >> k) & 1 == 1 {
      cover.filled.push(box)
    } else if (open >> k) & 1 == 0 {
      continue
    } else if level == 0 {
      cover.blocks.push(node.parts[k])
    } else {
      @add_cover(level - 1, node.parts[k], edit cover, judge)
    }
  }
}
