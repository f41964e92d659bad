// Terms and lemmas for the proof that a chart leaves out no block.
part of chart

spec fn are_sides(counts: [Int; 3]) -> Bool {
  every count in counts { 1 <= count <= grid.max_side }
}

spec fn Plan.part_count(self) -> Int { @part_counts[0] * @part_counts[1] * @part_counts[2] }
spec fn Plan.node_count(self) -> Int { @counts[0] * @counts[1] * @counts[2] }

spec fn is_listed(part: Int, parts: [u32; lanes], count: Int) -> Bool {
  any k in 0..min(count, lanes) { parts[k] == part }
}

spec fn Node.has(self, part: Int) -> Bool { is_listed(part, @parts, @group.boxes.size) }

// The part at `at` belongs to the node at `node`.
spec fn Plan.joins(self, at: Cell, node: [Int; 3]) -> Bool {
  node[0] * @span[0] <= at.x < min((node[0] + 1) * @span[0], @part_counts[0])
    and node[1] * @span[1] <= at.y < min((node[1] + 1) * @span[1], @part_counts[1])
    and node[2] * @span[2] <= at.z < min((node[2] + 1) * @span[2], @part_counts[2])
}

spec fn Plan.part_at(self, at: Cell) -> Int {
  at.x + @part_counts[0] * (at.y + @part_counts[1] * at.z)
}

// The node's parts that come before (x, y, z) are listed.
spec fn Plan.lists_up_to(
  self,
  node: [Int; 3],
  x: Int,
  y: Int,
  z: Int,
  parts: [u32; lanes],
  count: Int,
) -> Bool {
  every at: Cell {
    is_before = at.z < z or (at.z == z and (at.y < y or (at.y == y and at.x < x)))
    if is_before and @joins(at, node) { is_listed(@part_at(at), parts, count) }
  }
}

// The node has every part that belongs to the one at this index.
spec fn Plan.is_whole(self, parts: [u32; lanes], count: Int, index: Int) -> Bool {
  opaque
  0 <= index <= 1 << 56 and every at: Cell {
    if @joins(at, position(@counts, index)) { is_listed(@part_at(at), parts, count) }
  }
}

spec fn position(counts: [Int; 3], index: Int) -> [Int; 3] {
  require are_sides(counts)

  [index % counts[0], index / counts[0] % counts[1], index / (counts[0] * counts[1])]
}

spec fn Plan.are_whole(self, nodes: [Node], first: Int) -> Bool {
  every i, node in nodes { @is_whole(node.parts, node.group.boxes.size, first + i) }
}

spec fn have_same_parts(nodes: [Node], before: [Node]) -> Bool {
  nodes.size == before.size and every i, node in nodes {
    node.parts == before[i].parts and node.group.boxes.size == before[i].group.boxes.size
  }
}

// The bands follow one another, and have this many rows in all.
spec fn are_in_order(all: [Band], rows_per_depth: Int, rows: Int) -> Bool {
  row_before(all, all.size, rows_per_depth) == rows and every i, band in all {
    row_before(all, i, rows_per_depth) == band.y + rows_per_depth * band.z
  }
}

spec fn row_before(all: [Band], i: Int, rows_per_depth: Int) -> Int {
  band = all.get(i - 1) else return 0
  band.y + band.count + rows_per_depth * band.z
}

spec fn Band.has_nodes(self, plan: Plan, nodes: [Node]) -> Bool {
  opaque
  nodes.size == @count * plan.counts[0]
    and plan.are_whole(nodes, plan.counts[0] * (@y + plan.counts[1] * @z))
}

proof fn band_extends(plan: Plan, band: Band, level: [Node], nodes: [Node], row: Int, end: Int) {
  require band.has_nodes(plan, nodes), plan.are_whole(level, 0), level.size == plan.counts[0] * row
  require row == band.y + plan.counts[1] * band.z, end == row + band.count
  claim level.size + nodes.size == plan.counts[0] * end and plan.are_whole(level + nodes, 0)
}

spec fn have_parts(nodes: [Node], count: Int) -> Bool {
  opaque
  every part in 0..count {
    any node in nodes { node.has(part) }
  }
}

spec fn count_below(levels: [List<Node>], level: Int, block_count: Int) -> Int {
  if 0 < level <= levels.size { levels[level - 1].size } else { block_count }
}

spec fn are_stacked(levels: [List<Node>], block_count: Int) -> Bool {
  every level, nodes in levels { have_parts(nodes, count_below(levels, level, block_count)) }
}

proof fn position_reads_back(counts: [Int; 3], x: Int, y: Int, z: Int) {
  require are_sides(counts), 0 <= x < counts[0], 0 <= y < counts[1], 0 <= z < counts[2]

  spec index = x + counts[0] * (y + counts[1] * z)
  claim 0 <= index < counts[0] * counts[1] * counts[2]
  claim position(counts, index) == [x, y, z]
}

proof fn part_has_node(plan: Plan, nodes: [Node], part: Int) {
  require nodes.size == plan.node_count(), plan.are_whole(nodes, 0), 0 <= part < plan.part_count()
  claim any node in nodes { node.has(part) }

  row = part / plan.part_counts[0]
  at = Cell {
    x: part % plan.part_counts[0],
    y: row % plan.part_counts[1],
    z: row / plan.part_counts[1],
  }

  position_has_node(plan, nodes, at)
}

proof fn position_has_node(plan: Plan, nodes: [Node], at: Cell) {
  require nodes.size == plan.node_count(), plan.are_whole(nodes, 0)
  require at.x < plan.part_counts[0], at.y < plan.part_counts[1], at.z < plan.part_counts[2]
  claim any node in nodes { node.has(plan.part_at(at)) }

  (x, y, z) = (at.x / plan.span[0], at.y / plan.span[1], at.z / plan.span[2])
  position_reads_back(plan.counts, x, y, z)
  index = x + plan.counts[0] * (y + plan.counts[1] * z)
  unfold plan.is_whole(nodes[index].parts, nodes[index].group.boxes.size, index)
}

proof fn some_node_leads_to(levels: [List<Node>], block_count: Int, level: Int, block: Int) {
  require are_stacked(levels, block_count), -1 <= level < levels.size, 0 <= block < block_count
  decreases level + 1

  spec count = count_below(levels, level + 1, block_count)
  claim any index in 0..count { leads_to(levels, level, index, block) }

  if level < 0 {} else { some_node_leads_to(levels, block_count, level - 1, block) }
}

proof fn level_has_parts(plan: Plan, nodes: [Node]) {
  require nodes.size == plan.node_count(), plan.are_whole(nodes, 0)
  claim have_parts(nodes, plan.part_count())

  prove every part in 0..plan.part_count() {
    any node in nodes { node.has(part) }
  } by {
    part_has_node(plan, nodes, part)
  }
}

// A norm that's above some bound isn't NaN.
proof fn is_a_number(chart: Chart, picks: [Pick], goal: Goal) {
  require leads_to(chart.levels, chart.levels.size - 1, 0, goal.block),
    chart.bounds_hold(picks, goal)
  claim goal.norm <= F64.infinity()
}
