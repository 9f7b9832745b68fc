// Each point's neighbors, in forms that are quicker to loop over than a mask.
import ./mask { Mask }
import ./points { Point }

// This many neighbors are enough for a point of a square or hex map.
const row_size = 6

// A point's row has its first few neighbors, padded with the point itself, for loops of a fixed
// length.
pub type NeighborLists {
  lists: List<Point>,  // End to end. Point p has those from starts[p] to starts[p + 1].
  starts: List<Size>,
  rows: List<[u32; row_size]>,
  most_neighbors: Size,
}

// neighbors has a mask for each point.
pub fn NeighborLists.new<n>(neighbors: [Mask<n>]) -> NeighborLists {
  claim result.agrees_with(neighbors)

  var all = NeighborLists { lists: [], starts: [0], rows: [], most_neighbors: 0 }
  all.lists.reserve_exact(neighbors.sum(mask => mask.count()))
  all.starts.reserve_exact(neighbors.size)
  all.rows.reserve_exact(neighbors.size)
  for point, around in neighbors {
    invariant all.rows.size == point and all.is_packed()

    all.push(list_of(around))
  }

  prove every point, around in neighbors { all.are_near(point, around) } by {
    all.near_has_the_listed(point, around)
  }

  all
}

fn list_of<n>(points: Mask<n>) -> List<Point> {
  claim lists_exactly(result, points)

  var list = List<Point>(), remaining = points
  while remaining.first() is some(point) {
    invariant every other: Point {
      points.holds(other) == (list.has(other) or remaining.holds(other))
    }

    list.push(point)
    remaining = remaining.difference(Mask<n>.only(point))
  }

  list
}

// Adds the next point.
fn NeighborLists.push(edit self, neighbors: [Point]) {
  proved require @is_packed()
  claim @is_packed() and @rows.size == old @rows.size + 1
  claim @listed(old @rows.size) == neighbors
  claim every point in 0..old @rows.size { @listed(point) == (old self).listed(point) }

  point = @rows.size
  @lists.extend(neighbors)
  @starts.push(@lists.size)
  @most_neighbors = max(@most_neighbors, neighbors.size)

  var row = [u32(point); row_size]
  for i, neighbor in neighbors.first_items(row_size) { row[i] = u32(neighbor) }
  @rows.push(row)
}

// Returns a point's neighbors, from the lowest up.
pub inline fn NeighborLists.around(self, point: Point) -> [Point] {
  @lists[@starts[point]..@starts[point + 1]]
}

// Visits each of a point's neighbors, and perhaps the point itself. On a square or hex map, that's
// a fixed number of calls, with no branch that depends on the point. Each call is first told how
// many came before it, which an invariant needs.
pub inline fn NeighborLists.each_near(self, point: Point, visit: fn(Int, Point)) {
  if @most_neighbors > row_size {
    for i, neighbor in @around(point) { visit(i, neighbor) }
    return
  }

  row = @rows[point]
  for i in 0..4 { visit(i, row[i]) }
  if @most_neighbors > 4 {
    for i in 4..row_size { visit(i, row[i]) }
  }
}

// The points that `each_near` visits, in order.
pub spec fn NeighborLists.near(self, point: Point) -> [Point] {
  if @most_neighbors > row_size { return @listed(point) }
  row = @rows.get(point) else return []
  row[..if @most_neighbors > 4 { row_size } else { 4 }]
}

pub spec fn NeighborLists.agrees_with<n>(self, neighbors: [Mask<n>]) -> Bool {
  opaque
  every point, around in neighbors { @are_near(point, around) }
}

pub spec fn NeighborLists.are_near<n>(self, point: Point, around: Mask<n>) -> Bool {
  every next: Point {
    next == point or @near(point).has(next) == around.holds(next)
  }
}

spec fn NeighborLists.listed(self, point: Point) -> [Point] {
  if 0 <= point < @starts.size - 1 and @starts[point] <= @starts[point + 1] <= @lists.size {
    @lists[@starts[point]..@starts[point + 1]]
  } else {
    []
  }
}

spec fn lists_exactly<n>(list: [Point], points: Mask<n>) -> Bool {
  every point: Point { list.has(point) == points.holds(point) }
}

spec fn NeighborLists.is_packed(self) -> Bool {
  @starts.size == @rows.size + 1
    and @starts[@rows.size] == @lists.size
    and every point, row in @rows {
      (start, end) = (@starts[point], @starts[point + 1])
      start <= end <= @lists.size and end - start <= @most_neighbors and every i in 0..row_size {
        row[i] == if start + i < end { @lists[start + i] } else { point }
      }
    }
}

proof fn NeighborLists.near_has_the_listed<n>(self, point: Point, around: Mask<n>) {
  require @is_packed(), 0 <= point < @rows.size, lists_exactly(@listed(point), around)
  claim @are_near(point, around)
}
