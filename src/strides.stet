// A board's edges, sorted by how far apart their ends are, so that a shift follows many at once.
import ./mask { Distance, Mask }
import ./points { Point }

// All the edges whose ends are one distance apart. A grid has two strides, and a hex map with lakes
// has a few more.
type Stride<n> { distance: Distance, lower_ends: Mask<n>, upper_ends: Mask<n> }

pub type Strides<n> {
  strides: List<Stride<n>>,
  pub readonly far: Mask<n>,  // The points with an edge that's too long for a stride.
}

// neighbors has a mask for each point.
pub fn Strides.new<n>(neighbors: [Mask<n>]) -> Strides<n> {
  claim result.agrees_with(neighbors)

  var strides = Strides { strides: List<Stride<n>>(), far: Mask<n>() }
  for point, around in neighbors {
    invariant strides.has_only_edges_of(neighbors), strides.has_edges_below(neighbors, point)

    var remaining = around
    while remaining.first() is some(neighbor) {
      invariant strides.has_only_edges_of(neighbors), strides.has_edges_below(neighbors, point)
      invariant around.has_all(remaining)
      invariant every next: Point {
        if around.holds(next) { remaining.holds(next) or strides.covers(point, next) }
      }

      strides.add(point, neighbor)
      remaining = remaining.difference(Mask<n>.only(neighbor))
    }
  }

  strides
}

fn Strides.add<n>(edit self, point: Point, neighbor: Point) {
  require 0 <= point < n
  claim @covers(point, neighbor)
  claim every a: Point {
    every b: Point {
      if (old self).covers(a, b) { @covers(a, b) }
    }
  }

  claim every a: Point {
    every b: Point {
      if @joins(a, b) { (old self).joins(a, b) or (a == point and b == neighbor) }
    }
  }

  distance = Distance.of((neighbor - point).abs()) else {
    @far = @far.union(Mask<n>.only(point))
    return
  }

  at = @strides.find_where(stride => stride.distance == distance) else @strides.size
  if at == @strides.size {
    @strides.push(Stride { distance, lower_ends: Mask<n>(), upper_ends: Mask<n>() })
  }

  edit ends = if point < neighbor { @strides[at].lower_ends } else { @strides[at].upper_ends }
  ends = ends.union(Mask<n>.only(point))
}

// Returns the points that a stride joins to one of these.
pub inline fn Strides.next_to<n>(self, points: Mask<n>) -> Mask<n> {
  claim every point: Point {
    result.holds(point) == any next: Point { @joins(point, next) and points.holds(next) }
  }

  var reached = Mask<n>()
  for done, stride in @strides {
    invariant every point: Point {
      reached.holds(point) == any i in 0..done { @strides[i].leads_to(point, points) }
    }

    reached = reached.union(points.raised_into(stride.upper_ends, stride.distance))
    reached = reached.union(points.lowered_into(stride.lower_ends, stride.distance))
  }

  reached
}

// Whether the strides have exactly the short edges, and each long one starts at a far point.
pub spec fn Strides.agrees_with<n>(self, neighbors: [Mask<n>]) -> Bool {
  opaque
  @has_only_edges_of(neighbors) and @has_edges_below(neighbors, neighbors.size)
}

spec fn Strides.has_only_edges_of<n>(self, neighbors: [Mask<n>]) -> Bool {
  every a: Point {
    every b: Point {
      if @joins(a, b) { 0 <= a < neighbors.size and neighbors[a].holds(b) }
    }
  }
}

spec fn Strides.has_edges_below<n>(self, neighbors: [Mask<n>], end: Point) -> Bool {
  every a in 0..min(end, neighbors.size) {
    every b: Point {
      if neighbors[a].holds(b) { @covers(a, b) }
    }
  }
}

spec fn Strides.covers<n>(self, point: Point, next: Point) -> Bool {
  if 1 <= (next - point).abs() <= 64 { @joins(point, next) } else { @far.holds(point) }
}

pub spec fn Strides.joins<n>(self, point: Point, next: Point) -> Bool {
  any stride in @strides { stride.joins(point, next) }
}

spec fn Stride.joins<n>(self, point: Point, next: Point) -> Bool {
  (@lower_ends.holds(point) and next == point + @distance)
    or (@upper_ends.holds(point) and next == point - @distance)
}

spec fn Stride.leads_to<n>(self, point: Point, targets: Mask<n>) -> Bool {
  (@lower_ends.holds(point) and targets.holds(point + @distance))
    or (@upper_ends.holds(point) and targets.holds(point - @distance))
}
