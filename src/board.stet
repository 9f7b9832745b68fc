// A map to play on: some points, and which of them are neighbors.
part regions
part proofs/regions

import ./mask { Mask }
import ./neighbor_lists { NeighborLists }
import ./points { Point, Points }
import ./strides { Strides }

// Each point has a mask of its neighbors. The lists and the strides are worked out from those.
pub type Board<n> {
  pub readonly points: Points<n>,
  internal readonly all: Mask<n>,
  masks: List<Mask<n>>,
  lists: NeighborLists,
  strides: Strides<n>,
}
  claim @masks.size <= n and @points == @all.points()
  claim every point: Point { @all.holds(point) == (0 <= point < @masks.size) }
  claim are_edges(@masks) and @lists.agrees_with(@masks) and @strides.agrees_with(@masks)

pub type BoardError = too_many_points | no_such_point(Point) | own_neighbor(Point)

BoardError is Shown {
  fn text(self) -> Text {
    match self {
      :too_many_points => "the board has more points than the n in its type allows"
      :no_such_point(point) => "an edge ends at point {point}, which isn't on the board"
      :own_neighbor(point) => "an edge joins point {point} to itself"
    }
  }
}

// Makes a board of the points 0..size. Each edge makes two points neighbors of each other, and may
// be given more than once.
pub fn Board.new<n>(size: Size, edges: [(Point, Point)]) -> Board<n> fails BoardError {
  claim succeeds
    == (size <= n and every (a, b) in edges { a != b and 0 <= a < size and 0 <= b < size })
  claim if succeeds {
    result.size() == size and every a: Point {
      every b: Point {
        result.joins(a, b) == (edges.has((a, b)) or edges.has((b, a)))
      }
    }
  }

  if size > n { fail :too_many_points }

  var all = Mask<n>(), masks = List.filled(size, Mask<n>())
  for point in 0..size { all = all.union(Mask<n>.only(point)) }

  for done, (a, b) in edges {
    invariant every from in 0..size {
      every to: Point {
        masks[from].holds(to) == (edges[..done].has((from, to)) or edges[..done].has((to, from)))
      }
    }

    if not (0 <= a < size) { fail :no_such_point(a) }
    if not (0 <= b < size) { fail :no_such_point(b) }
    if a == b { fail :own_neighbor(a) }
    masks[a] = masks[a].union(Mask<n>.only(b))
    masks[b] = masks[b].union(Mask<n>.only(a))
  }

  (lists, strides) = (NeighborLists(masks), Strides<n>(masks))
  Board { points: all.points(), all, masks, lists, strides }
}

// Makes a rectangular board, as in Go. A point's number is row * width + column.
pub fn Board.grid<n>(width: Size, height: Size) -> Board<n> fails BoardError {
  size = width.checked_mul(height) else fail :too_many_points
  if size > n { fail :too_many_points }

  var edges = List<(Point, Point)>()
  edges.reserve_exact(2 * size)
  for point in 0..size {
    if point % width > 0 { edges.push((point - 1, point)) }
    if point >= width { edges.push((point - width, point)) }
  }

  Board<n>(size, edges)
}

pub inline fn Board.size<n>(self) -> Size { @masks.size }

pub inline fn Board.has<n>(self, point: Point) -> Bool { 0 <= point < @size() }

// The point has to be on the board.
pub inline fn Board.neighbors<n>(self, point: Point) -> Points<n> {
  claim every next: Point { result.has(next) == @joins(point, next) }

  @mask_around(point).points()
}

internal inline fn Board.mask_around<n>(self, point: Point) -> Mask<n> {
  claim @has(point) and every next: Point { result.holds(next) == @joins(point, next) }

  @masks[point]
}

// The same points as `neighbors`, from the lowest up.
pub inline fn Board.neighbor_list<n>(self, point: Point) -> [Point] { @lists.around(point) }

// Visits each of a point's neighbors, and perhaps the point itself. The calls are numbered from 0.
internal inline fn Board.each_near<n>(self, point: Point, visit: fn(Int, Point)) {
  @lists.each_near(point, visit)
}

// Returns the candidates that are next to one of targets.
internal inline fn Board.touching<n>(self, candidates: Mask<n>, targets: Mask<n>) -> Mask<n> {
  claim every point: Point {
    result.holds(point) == (candidates.holds(point) and @touches(point, targets))
  }

  var found = @strides.next_to(targets).intersection(candidates)
  var remaining = candidates.intersection(@strides.far).difference(found)
  while remaining.first() is some(point) {
    invariant every other: Point {
      if remaining.holds(other) {
        candidates.holds(other) and not found.holds(other)
      } else {
        found.holds(other) == (candidates.holds(other) and @touches(other, targets))
      }
    }

    found = found.union(Mask<n>.only(point).only_if(@mask_around(point).has_any(targets)))
    remaining = remaining.difference(Mask<n>.only(point))
  }

  found
}

// Returns true if each of points is next to one of targets. It suits a few points.
internal inline fn Board.all_touch<n>(self, points: Mask<n>, targets: Mask<n>) -> Bool {
  claim result == every point: Point { not points.holds(point) or @touches(point, targets) }

  var remaining = points
  while remaining.first() is some(point) {
    if not @mask_around(point).has_any(targets) { return false }
    remaining = remaining.difference(Mask<n>.only(point))
  }

  true
}

// Returns every point that's next to one of these.
inline fn Board.next_to<n>(self, points: Mask<n>) -> Mask<n> {
  claim @is_border(result, points)

  proof @strides_follow_edges()
  var next = @strides.next_to(points), remaining = points.intersection(@strides.far)
  while remaining.first() is some(point) {
    invariant every other: Point {
      @touches(other, points) == (next.holds(other) or @touches(other, remaining))
    }

    next = next.union(@mask_around(point))
    remaining = remaining.difference(Mask<n>.only(point))
  }

  next
}

// Returns the points that can be reached from the seeds without leaving within.
internal inline fn Board.spread<n>(self, seeds: Mask<n>, within: Mask<n>) -> Mask<n> {
  claim result.has_all(seeds) and @is_closed(result, within) and @all_reached(result, seeds, within)

  var reached = seeds, frontier = seeds
  while not frontier.is_empty() {
    invariant reached.has_all(seeds),
      reached.has_all(frontier),
      @all_reached(reached, seeds, within)
    invariant every a: Point {
      every b: Point {
        if reached.holds(a) and @joins(a, b) and within.holds(b) {
          frontier.holds(a) or reached.holds(b)
        }
      }
    }

    frontier = @next_to(frontier).intersection(within).difference(reached)
    reached = reached.union(frontier)
  }

  reached
}

// Returns the points that can be reached from start without leaving within, and every point that's
// next to one of those, inside the region or out. It takes one point at a time, which suits a small
// region.
internal inline fn Board.flood<n>(self, start: Point, within: Mask<n>) -> (Mask<n>, Mask<n>) {
  require within.has(start)
  claim result.0.holds(start) and @is_group(result.0, within) and @is_border(result.1, result.0)

  var region = Mask<n>.only(start), seen = @mask_around(start)
  while seen.intersection(within).difference(region).first() is some(point) {
    invariant region.holds(start),
      region.is_in(within),
      @is_connected(region),
      @is_border(seen, region)

    // The new point is next to the region.
    proof @stays_connected(region, point, region.union(Mask<n>.only(point)))
    region = region.union(Mask<n>.only(point))
    seen = seen.union(@mask_around(point))
  }

  (region, seen)
}

// Returns every point that's next to one of these, which have to be on the board.
pub simd fn Board.around<n>(self, points: Points<n>) -> Points<n> {
  require @points.has_all(points)
  claim every next: Point {
    result.has(next) == any point: Point { points.has(point) and @joins(point, next) }
  }

  @next_to(Mask<n>.of(points)).points()
}

// Whether two points are neighbors.
pub spec fn Board.joins<n>(self, point: Point, next: Point) -> Bool {
  opaque
  0 <= point < @masks.size and @masks[point].holds(next)
}

proof fn Board.edges_go_both_ways<n>(self, point: Point, next: Point) {
  require @joins(point, next)

  about @joins(point, next)
  claim @joins(next, point)
    and point != next
    and 0 <= point < @masks.size
    and 0 <= next < @masks.size
}

// The points that `each_near` visits, in order.
internal spec fn Board.near<n>(self, point: Point) -> [Point] {
  claim if @has(point) {
    (every next in result { next == point or @joins(point, next) }) and every next: Point {
      if @joins(point, next) { result.has(next) }
    }
  }

  @lists.near(point)
}

// Whether one of the first calls of `each_near` is for a point of this region.
internal spec fn Board.has_visited<n>(self, point: Point, calls: Int, region: Mask<n>) -> Bool {
  claim if @has(point) and calls >= @near(point).size and not region.holds(point) {
    result == @touches(point, region)
  }

  any i, next in @near(point) { i < calls and region.holds(next) }
}

proof fn Board.strides_follow_edges<n>(self) {
  claim every a: Point {
    every b: Point {
      if @strides.joins(a, b) {
        @joins(a, b)
      } else {
        not @joins(a, b) or (@strides.far.holds(a) and @strides.far.holds(b))
      }
    }
  }
}

spec fn are_edges<n>(masks: [Mask<n>]) -> Bool {
  opaque
  every a, around in masks {
    every b: Point {
      if around.holds(b) { a != b and 0 <= b < masks.size and masks[b].holds(a) }
    }
  }
}

// Whether every way out of a region leads to one of walls.
pub spec fn Board.is_walled<n>(self, region: Points<n>, walls: Points<n>) -> Bool {
  every point in 0..@masks.size {
    not region.has(point) or every next in 0..64 * region.words.size {
      if @joins(point, next) { region.has(next) or walls.has(next) }
    }
  }
}
