// The points that a color owns for good, even if it always passes.
//
// An area is a connected region with none of the owner's certified stones. A point of it is inner
// if it could ever be empty, and touches none of those stones. The opponent needs two inner points
// to make two eyes, so can't live in an area that has fewer.
part of game

// dead has the opponent's stones among the points, and settled has the points and the owner's
// certified stones.
pub data Territory<n> { points: Points<n>, dead: Points<n>, settled: Points<n> }

// Finds the areas that touch one of the owner's certified stones, and have at most one inner point.
pub simd fn Game.territory<n>(self, owner: Color) -> Territory<n> {
  claim every point: Point {
    result.points.has(point) == @is_territory(owner, point)
      and result.dead.has(point) == @is_dead(owner, point)
  }

  claim Mask<n>.of(result.settled) == @settled(owner)
  claim result.points == @settled(owner).difference(@certified(owner)).points() by {
    prove every point: Point {
      not (@is_territory(owner, point) and @certified(owner).holds(point))
    }

    result.points.same_points(@settled(owner).difference(@certified(owner)).points())
  }

  claim result.dead == result.points.intersection(@position.stones(owner.opponent()))
  claim every point: Point {
    not (result.settled.has(point) and @settled(owner.opponent()).holds(point))
  } by {
    @no_point_is_settled_twice(point)
  }

  safe = Mask<n>.of(@certify(owner).stones)
  points = @territory_around(owner, safe)
  proof Mask<n>.of(points.union(safe).points()).same_points(@settled(owner))
  Territory {
    points: points.points(),
    dead: points.points().intersection(@position.stones(owner.opponent())),
    settled: points.union(safe).points(),
  }
}

inline fn Game.territory_around<n>(self, owner: Color, safe: Mask<n>) -> Mask<n> {
  proved require safe == @certified(owner)
  claim every point: Point { result.holds(point) == @is_territory(owner, point) }

  if safe.is_empty() { return Mask<n>() }

  outside = @board.all.difference(safe)
  rim = @board.touching(outside, safe)
  enemy = Sides<n>.of(@position, owner).enemy
  inner = outside.difference(rim).difference(enemy.only_if(@self_capture is :forbidden))

  // Most of the board is in areas that have two inner points side by side.
  paired = @board.touching(inner, inner)
  roomy = @board.spread(paired, outside)

  // The opponent can't fill an area, so one with no inner point touches a safe stone.
  var territory = outside.difference(roomy), unvisited = inner.difference(roomy)
  proof @only_inner_points_are_left(owner, inner, paired, roomy)
  while unvisited.first() is some(start) {
    invariant unvisited.is_in(inner), @is_territory_but_for(owner, territory, unvisited)

    area = @board.spread(Mask<n>.only(start), outside)
    is_owned = area.has_any(rim) and not area.has_any(inner.difference(Mask<n>.only(start)))
    proof @visit_decides_an_area(owner, start, area, is_owned)
    if not is_owned { territory = territory.difference(area) }
    unvisited = unvisited.difference(area)
  }

  territory
}

// The rest is the rule that the claims compare the code with.
spec fn Game.outside<n>(self, owner: Color) -> Mask<n> { @board.all.difference(@certified(owner)) }

spec fn Game.area<n>(self, owner: Color, point: Point) -> Mask<n> {
  @board.group(@outside(owner), point)
}

spec fn Game.is_inner<n>(self, owner: Color, point: Point) -> Bool {
  not @board.touches(point, @certified(owner))
    and not (@self_capture is :forbidden and @sides(owner).enemy.holds(point))
}

pub spec fn Game.is_territory<n>(self, owner: Color, point: Point) -> Bool {
  opaque
  area = @area(owner, point)
  @board.reaches(area, @certified(owner)) and every a: Point {
    every b: Point {
      if area.holds(a) and area.holds(b) and @is_inner(owner, a) and @is_inner(owner, b) { a == b }
    }
  }
}

// Whether a point of the owner's territory has an opposing stone.
spec fn Game.is_dead<n>(self, owner: Color, point: Point) -> Bool {
  @is_territory(owner, point) and @sides(owner).enemy.holds(point)
}

internal spec fn Game.settled<n>(self, owner: Color) -> Mask<n> {
  opaque

  claim result.is_in(@board.all) and every point: Point {
    result.holds(point) == (@certified(owner).holds(point) or @is_territory(owner, point))
  }

  @board.points_where(point => @certified(owner).holds(point) or @is_territory(owner, point))
}

pub spec fn Game.keeps_settled<n>(self, earlier: Game<n>, owner: Color) -> Bool {
  earlier.settled(owner).is_in(@settled(owner))
}
