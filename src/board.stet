// A map to play on: some points, and which of them are neighbors.
import ./mask { Distance, Mask }
import ./points { Point, Points }

// This many neighbors are enough for a point of a square or hex map.
const row_size = 6

// Each point's neighbors are kept three times. The mask suits set operations, and the list is
// quicker to loop over. The row has the first few, padded with the point itself, for loops of a
// fixed length.
pub type Board<n> {
  pub readonly points: Points<n>,
  internal readonly all: Mask<n>,
  masks: List<Mask<n>>,
  lists: List<Point>,  // End to end. Point p has those from starts[p] to starts[p + 1].
  starts: List<Size>,
  rows: List<[u32; row_size]>,
  most_neighbors: Size,
  strides: List<Stride<n>>,
  far: Mask<n>,  // The points with an edge that's too long for a stride.
}

// All the edges whose ends are one distance apart, so that a shift follows them at once. A grid has
// two strides, and a hex map with lakes has a few more.
type Stride<n> { distance: Distance, lower_ends: Mask<n>, upper_ends: Mask<n> }

pub type BoardError = too_many_points | no_such_point(Point) | own_neighbor(Point)

BoardError is Shown {
  fn text(self) -> Text {
    match self {
      :too_many_points => "the board has more points than the n in its type allows"
      :no_such_point(point) => "an edge ends at point {point}, which isn't on the board"
      :own_neighbor(point) => "an edge joins point {point} to itself"
    }
  }
}

// Makes a board of the points 0..size. Each edge makes two points neighbors of each other, and may
// be given more than once.
pub fn Board.new<n>(size: Size, edges: [(Point, Point)]) -> Board<n> fails BoardError {
  if size > n { fail :too_many_points }

  var points = Points<n>(), masks = List.filled(size, Mask<n>())
  for point in 0..size { points.add(point) }
  for (a, b) in edges {
    if not (0 <= a < size) { fail :no_such_point(a) }
    if not (0 <= b < size) { fail :no_such_point(b) }
    if a == b { fail :own_neighbor(a) }
    masks[a] = masks[a].union(Mask<n>.only(b))
    masks[b] = masks[b].union(Mask<n>.only(a))
  }

  var board = Board {
    points,
    all: Mask<n>.of(points),
    masks,
    lists: [],
    starts: [0],
    rows: [],
    most_neighbors: 0,
    strides: [],
    far: Mask<n>(),
  }

  board.lists.reserve_exact(board.masks.sum(mask => mask.count()))
  board.starts.reserve_exact(size)
  board.rows.reserve_exact(size)
  for point in 0..size { board.index_neighbors(point) }
  board
}

// Adds the next point to everything that's worked out from the masks.
fn Board.index_neighbors<n>(edit self, point: Point) {
  require 0 <= point < n

  neighbors = @neighbors(point).list()
  @lists.extend(neighbors)
  @starts.push(@lists.size)
  @most_neighbors = max(@most_neighbors, neighbors.size)

  var row = [u32(point); row_size]
  for i, neighbor in neighbors.first_items(row_size) { row[i] = u32(neighbor) }
  @rows.push(row)

  for neighbor in neighbors {
    distance = Distance.of((neighbor - point).abs()) else {
      @far = @far.union(Mask<n>.only(point))
      continue
    }

    at = @strides.find_where(stride => stride.distance == distance) else @strides.size
    if at == @strides.size {
      @strides.push(Stride { distance, lower_ends: Mask<n>(), upper_ends: Mask<n>() })
    }

    edit ends = if point < neighbor { @strides[at].lower_ends } else { @strides[at].upper_ends }
    ends = ends.union(Mask<n>.only(point))
  }
}

// Makes a rectangular board, as in Go. A point's number is row * width + column.
pub fn Board.grid<n>(width: Size, height: Size) -> Board<n> fails BoardError {
  size = width.checked_mul(height) else fail :too_many_points
  if size > n { fail :too_many_points }

  var edges = List<(Point, Point)>()
  edges.reserve_exact(2 * size)
  for point in 0..size {
    if point % width > 0 { edges.push((point - 1, point)) }
    if point >= width { edges.push((point - width, point)) }
  }

  Board<n>(size, edges)
}

pub inline fn Board.size<n>(self) -> Size { @masks.size }

pub inline fn Board.has<n>(self, point: Point) -> Bool { 0 <= point < @size() }

// The point has to be on the board.
pub inline fn Board.neighbors<n>(self, point: Point) -> Points<n> { @masks[point].points() }

internal inline fn Board.mask_around<n>(self, point: Point) -> Mask<n> { @masks[point] }

// The same points as `neighbors`, from the lowest up.
pub inline fn Board.neighbor_list<n>(self, point: Point) -> [Point] {
  @lists[@starts[point]..@starts[point + 1]]
}

// Visits each of a point's neighbors, and perhaps the point itself. On a square or hex map, that's
// a fixed number of calls, with no branch that depends on the point.
internal inline fn Board.each_near<n>(self, point: Point, visit: fn(Point)) {
  if @most_neighbors > row_size {
    for neighbor in @neighbor_list(point) { visit(neighbor) }
    return
  }

  row = @rows[point]
  for i in 0..4 { visit(row[i]) }
  if @most_neighbors > 4 {
    for i in 4..row_size { visit(row[i]) }
  }
}

// Returns the candidates that are next to one of targets.
internal inline fn Board.touching<n>(self, candidates: Mask<n>, targets: Mask<n>) -> Mask<n> {
  var found = @one_stride_from(targets).intersection(candidates)
  candidates.intersection(@far).difference(found).each(point => {
    found = found.union(Mask<n>.only(point).only_if(@masks[point].has_any(targets)))
  })

  found
}

// Returns true if each of points is next to one of targets. It suits a few points.
internal inline fn Board.all_touch<n>(self, points: Mask<n>, targets: Mask<n>) -> Bool {
  claim result
    == every point: Point { not points.holds(point) or @touches(point, targets.points()) }

  var remaining = points
  while remaining.first() is some(point) {
    if not @masks[point].has_any(targets) { return false }
    remaining = remaining.difference(Mask<n>.only(point))
  }

  true
}

inline fn Board.one_stride_from<n>(self, points: Mask<n>) -> Mask<n> {
  var reached = Mask<n>()
  for stride in @strides {
    reached = reached.union(points.raised_into(stride.upper_ends, stride.distance))
    reached = reached.union(points.lowered_into(stride.lower_ends, stride.distance))
  }

  reached
}

// Returns the points that can be reached from the seeds without leaving within.
internal inline fn Board.spread<n>(self, seeds: Mask<n>, within: Mask<n>) -> Mask<n> {
  var reached = seeds, frontier = seeds
  while not frontier.is_empty() {
    var next = @one_stride_from(frontier)
    frontier.intersection(@far).each(point => { next = next.union(@masks[point]) })
    frontier = next.intersection(within).difference(reached)
    reached = reached.union(frontier)
  }

  reached
}

// Returns the points that can be reached from start without leaving within, and every point that's
// next to one of those, inside the region or out. It takes one point at a time, which suits a small
// region.
internal inline fn Board.flood<n>(self, start: Point, within: Mask<n>) -> (Mask<n>, Mask<n>) {
  require within.has(start)
  claim result.0.holds(start) and within.has_all(result.0)
  claim @is_walled(result.0.points(), result.1.points())

  var region = Mask<n>.only(start), seen = @masks[start]
  while seen.intersection(within).difference(region).first() is some(point) {
    // Every neighbor of the region so far has been seen.
    invariant @is_walled(region.points(), seen.points())

    region = region.union(Mask<n>.only(point))
    seen = seen.union(@masks[point])
  }

  (region, seen)
}

// Returns every point that's next to one of these, which have to be on the board.
pub inline fn Board.around<n>(self, points: Points<n>) -> Points<n> {
  claim @is_walled(points, result)

  var around = Points<n>(), remaining = points
  while remaining.first() is some(point) {
    invariant every done: Point {
      every next: Point {
        if points.has(done) and not remaining.has(done) and @joins(done, next) { around.has(next) }
      }
    }

    around = around.union(@neighbors(point))
    remaining.remove(point)
  }

  around
}

pub spec fn Board.joins<n>(self, point: Point, next: Point) -> Bool {
  0 <= point < @masks.size and @masks[point].holds(next)
}

pub spec fn Board.touches<n>(self, point: Point, targets: Points<n>) -> Bool {
  0 <= point < @masks.size and @masks[point].points().has_any(targets)
}

// Whether every way out of a region leads to one of walls.
pub spec fn Board.is_walled<n>(self, region: Points<n>, walls: Points<n>) -> Bool {
  every point in 0..@masks.size {
    not region.has(point) or every next in 0..64 * region.words.size {
      if @joins(point, next) { region.has(next) or walls.has(next) }
    }
  }
}
