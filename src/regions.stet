// The words that claims use for sets of a board's points. None of this is compiled.
part of board

// The points of the board that pass a test.
internal spec fn Board.points_where<n>(self, test: fn(Point) -> Bool) -> Mask<n> {
  opaque

  claim every point: Point { result.holds(point) == (@has(point) and test(point)) }

  var points = Mask<n>()
  for point in 0..@size() {
    invariant every other: Point { points.holds(other) == (0 <= other < point and test(other)) }

    if test(point) { points = points.union(Mask<n>.only(point)) }
  }

  points
}

internal spec fn Board.adding<n>(self, points: Mask<n>, extra: Point) -> Mask<n> {
  opaque

  claim every point: Point {
    result.holds(point) == (@has(point) and (point == extra or points.holds(point)))
  }

  @points_where(point => point == extra or points.holds(point))
}

internal spec fn Board.touches<n>(self, point: Point, targets: Mask<n>) -> Bool {
  any next: Point { @joins(point, next) and targets.holds(next) }
}

// Whether any of targets is next to a region.
internal spec fn Board.reaches<n>(self, region: Mask<n>, targets: Mask<n>) -> Bool {
  any point: Point { targets.holds(point) and @touches(point, region) }
}

// Whether border has exactly the points that are next to one of a region's.
internal spec fn Board.is_border<n>(self, border: Mask<n>, region: Mask<n>) -> Bool {
  every point: Point { border.holds(point) == @touches(point, region) }
}

// Whether a region has every point of within that's next to it.
internal spec fn Board.is_closed<n>(self, region: Mask<n>, within: Mask<n>) -> Bool {
  every a: Point {
    every b: Point {
      if region.holds(a) and @joins(a, b) and within.holds(b) { region.holds(b) }
    }
  }
}

// Whether each point of a region can be reached from the seeds without leaving within. That's so if
// it can't be left out of a closed set that has the seeds.
internal spec fn Board.all_reached<n>(
  self,
  region: Mask<n>,
  seeds: Mask<n>,
  within: Mask<n>,
) -> Bool {
  every closed: Mask<n> {
    if seeds.is_in(closed) and @is_closed(closed, within) { region.is_in(closed) }
  }
}

// Whether there's no way to cut a region in two without cutting an edge.
internal spec fn Board.is_connected<n>(self, region: Mask<n>) -> Bool {
  opaque
  every part: Mask<n> {
    if part.meets(region) and @is_closed(part, region) { region.is_in(part) }
  }
}

// A group is a connected set of stones that no other stone could be added to.
internal spec fn Board.is_group<n>(self, group: Mask<n>, stones: Mask<n>) -> Bool {
  @is_connected(group) and group.is_in(stones) and @is_closed(group, stones)
}

// The group that has a stone at this point. It's empty if there's no stone there.
internal spec fn Board.group<n>(self, stones: Mask<n>, point: Point) -> Mask<n> {
  opaque

  claim @is_group(result, stones)
  claim if @has(point) and stones.holds(point) {
    result.holds(point)
  } else {
    every other: Point { not result.holds(other) }
  }

  if not (@has(point) and stones.holds(point)) { return Mask<n>() }
  @grown(Mask<n>.only(point), stones)
}

spec fn Board.grown<n>(self, region: Mask<n>, stones: Mask<n>) -> Mask<n> {
  opaque

  require @is_connected(region), region.is_in(stones)
  decreases stones.difference(region).size()
  claim @is_group(result, stones) and region.is_in(result)

  next = range_list(0, @size()).first_where(point => {
    stones.holds(point) and not region.holds(point) and @touches(point, region)
  }) else return region

  larger = region.union(Mask<n>.only(next))
  @stays_connected(region, next, larger)
  stones.difference(region).one_more_than(stones.difference(larger), next)
  stones.difference(larger).size_is_zero()
  @grown(larger, stones)
}
