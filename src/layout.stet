// Places blocks in rows, and routes arrows between them. It knows nothing about houses.
//
// This is the usual layered method: an arrow gets a lane in each row that it crosses, each row is
// sorted to avoid crossings, and then everything slides toward what it's joined to.

pub data Block { row: Size, width: Int, height: Int }

// The ends are positions in the list of blocks, and have to be in different rows.
pub data Arrow { from: Size, to: Size }

pub data Rect { x: Int, y: Int, width: Int, height: Int }

// The vertical part of an arrow that's within one row. Curves between the rows join the legs up.
pub data Leg { x: Int, from_y: Int, to_y: Int }

// There's a rectangle for each block, and a route for each arrow.
pub data Layout { width: Int, height: Int, rects: List<Rect>, routes: List<List<Leg>> }

const side_gap = 28
const row_gap = 44
const lane_width = 8
const port_gap = 36  // between the arrows that meet one side of a block
const sweeps = 12

type Side = above | below

// A block or a lane. `x` is its middle, and `links` has the nodes that it's joined to on each Side.
type Node { block: Block, links: [List<Size>; 2] = [[], []], x: Int = 0 }

type Grid { nodes: List<Node>, rows: List<List<Size>> }

pub fn arrange(blocks: [Block], arrows: [Arrow]) -> Layout {
  require not blocks.is_empty()

  var grid = Grid { nodes: blocks.map(block => Node { block }), rows: [] }
  var paths = List<List<Size>>()
  for arrow in arrows { paths.push(grid.join(arrow)) }
  grid.fill_rows()
  grid.untangle()
  grid.straighten()

  bands = grid.bands()
  rects = grid.nodes.map(node => {
    Block { row, width, height } = node.block
    Rect { x: node.x - width / 2, y: bands[row].top, width, height }
  })

  var routes = grid.routes(paths, bands)
  for at, arrow in arrows {
    if paths[at][0] == arrow.from { continue }
    routes[at] =
      routes[at].reversed().map(leg => Leg { x: leg.x, from_y: leg.to_y, to_y: leg.from_y })
  }

  Layout {
    width: largest(rects.map(rect => rect.x + rect.width)),
    height: bands[bands.size - 1].bottom,
    rects: copy rects[..blocks.size],
    routes,
  }
}

fn largest(numbers: [Int]) -> Int { max(numbers.max() else 0, 0) }

// Adds an arrow's lanes, and returns the nodes that it passes through, from the top down.
fn Grid.join(edit self, arrow: Arrow) -> List<Size> {
  require @nodes[arrow.from].block.row != @nodes[arrow.to].block.row

  is_down = @nodes[arrow.from].block.row < @nodes[arrow.to].block.row
  (upper, lower) = if is_down { (arrow.from, arrow.to) } else { (arrow.to, arrow.from) }
  var path: List<Size> = [upper]
  for row in @nodes[upper].block.row + 1..@nodes[lower].block.row {
    path.push(@nodes.size)
    @nodes.push(Node { block: Block { row, width: lane_width, height: 0 } })
  }

  path.push(lower)
  for at in 1..path.size {
    @nodes[path[at - 1]].links[Int(Side.below)].push(path[at])
    @nodes[path[at]].links[Int(Side.above)].push(path[at - 1])
  }

  path
}

// Depth-first order keeps each branch together, which is most of the untangling.
fn Grid.fill_rows(edit self) {
  @rows = List.filled(largest(@nodes.map(node => node.block.row)) + 1, List<Size>())
  var seen = Set<Size>(), pending = List.filled_by(@nodes.size, id => Size(id)).reversed()
  while pending.pop() is some(id) {
    if not seen.add(id) { continue }
    @rows[@nodes[id].block.row].push(id)
    for linked in @nodes[id].links { pending.append(linked.reversed()) }
  }
}

// The rows in the order of a sweep that looks at one side of each.
fn Grid.sweep(self, side: Side) -> List<Int> {
  downward = List.filled_by(@rows.size, row => row)
  if side is :above { downward } else { downward.reversed() }
}

// Where the nodes on one side of a node are, on average. With none, it stays where it is.
fn Grid.pull(self, id: Size, side: Side) -> Int {
  linked = @nodes[id].links[Int(side)]
  if linked.is_empty() { return @nodes[id].x }
  linked.sum(other => @nodes[other].x).floor_div(linked.size)
}

// Sorts each row by its neighbors, again and again, and keeps the order with the fewest crossings.
fn Grid.untangle(edit self) {
  for row in 0..@rows.size { @place(row, @rows[row].map(_ => 0)) }
  var best = @rows, fewest = @crossings()
  for round in 0..sweeps {
    if fewest == 0 { break }
    side = Side.all[round % 2]
    for row in @sweep(side) {
      pulls = Map.of(@rows[row], id => (id, @pull(id, side)))
      @rows[row].sort_by(id => pulls[id])
      @place(row, @rows[row].map(id => pulls[id]))
    }

    crossings = @crossings()
    if crossings < fewest {
      best = copy @rows
      fewest = crossings
    }
  }

  @rows = best
}

fn Grid.crossings(self) -> Int {
  var count = 0
  for row in @rows {
    var ends = List<Int>()  // of the links so far, sorted
    for id in row {
      for end in @nodes[id].links[Int(Side.below)].map(other => @nodes[other].x).sorted() {
        at = ends.partition_point(earlier => earlier <= end)
        count += ends.size - at
        ends.insert(at, end)
      }
    }
  }

  count
}

fn Grid.straighten(edit self) {
  for row in 0..@rows.size { @place(row, @rows[row].map(_ => 0)) }
  for round in 0..sweeps {
    side = Side.all[round % 2]
    for row in @sweep(side) { @place(row, @rows[row].map(id => @pull(id, side))) }
  }

  left = @nodes.map(node => node.x - node.block.width / 2).min() else panic("there's a block")
  for edit node in @nodes { node.x -= left }
}

// Neighbors in a row that are pressed together, and so move as one.
type Run { total: Int, count: Int }

fn Run.shift(self) -> Int { @total.floor_div(@count) }

// Moves a row's nodes as near to `wanted` as they can be without overlapping or changing order.
fn Grid.place(edit self, row: Int, wanted: [Int]) {
  var packed = List<Int>(), runs = List<Run>(), edge = 0
  for at, id in @rows[row] {
    width = @nodes[id].block.width
    packed.push(edge + width / 2)
    edge += width + side_gap

    var run = Run { total: wanted[at] - packed[at], count: 1 }
    while runs.last() is some(before) and before.shift() > run.shift() {
      run = Run { total: before.total + run.total, count: before.count + run.count }
      _ = runs.pop()
    }

    runs.push(run)
  }

  for at, shift in runs.flat_map(run => List.filled(run.count, run.shift())) {
    @nodes[@rows[row][at]].x = packed[at] + shift
  }
}

// The vertical extent of a row.
type Band { top: Int, bottom: Int }

// Arrows that swing far sideways get a deeper gap to do it in.
fn Grid.bands(self) -> List<Band> {
  var bands = List<Band>(), top = 0
  for row in @rows {
    bottom = top + largest(row.map(id => @nodes[id].block.height))
    bands.push(Band { top, bottom })
    swings = row.flat_map(id => {
      @nodes[id].links[Int(Side.below)].map(other => (@nodes[other].x - @nodes[id].x).abs())
    })

    top = bottom + row_gap + min(largest(swings) / 10, 2 * row_gap)
  }

  bands
}

// Returns the legs of each path, from the top down.
fn Grid.routes(self, paths: [List<Size>], bands: [Band]) -> List<List<Leg>> {
  starts = @ports(paths.map(path => (path[0], path[1])))
  ends = @ports(paths.map(path => (path[path.size - 1], path[path.size - 2])))
  List.filled_by(paths.size, index => {
    path = paths[index]
    List.filled_by(path.size, at => {
      node = @nodes[path[at]]
      Band { top, bottom } = bands[node.block.row]
      if at == 0 {
        Leg { x: starts[index], from_y: top + node.block.height, to_y: bottom }
      } else if at == path.size - 1 {
        Leg { x: ends[index], from_y: top, to_y: top }
      } else {
        Leg { x: node.x, from_y: top, to_y: bottom }
      }
    })
  })
}

// Spreads out the arrows that meet one side of a block, in the order of where they're heading.
// Each end is a block and the next node along its arrow, and gets an x.
fn Grid.ports(self, ends: [(Size, Size)]) -> List<Int> {
  var by_block = Map<Size, List<Int>>(), xs = List.filled(ends.size, 0)
  for at, (block, _) in ends { by_block.get_or_insert(block, []).push(at) }
  for block, sharing in by_block {
    node = @nodes[block]
    spread = min(port_gap * sharing.size, node.block.width * 2 / 3)
    for rank, at in sharing.sorted_by(each => @nodes[ends[each].1].x) {
      xs[at] = node.x + spread * (2 * rank + 1 - sharing.size) / (2 * sharing.size)
    }
  }

  xs
}
