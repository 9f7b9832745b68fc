// Why `territory` finds the right areas.
part of game

proof fn Game.certified_stones_live<n>(self, owner: Color) {
  spec safe = @certified(owner)

  claim @are_alive(owner, safe.points()) and safe.is_in(@sides(owner).own)

  // The whole of a group is certified, or none of it.
  claim every stone: Point {
    every other: Point {
      if safe.holds(stone) and @board.group(@sides(owner).own, other).holds(stone) {
        safe.holds(other)
      }
    }
  }

  own = @sides(owner).own
  @table.can_stand(@board, owner)
  groups = @board.points_where(other => @board.group(own, other).meets(safe))
  prove every alive: Points<n> {
    every stone: Point {
      every other: Point {
        if @are_alive(owner, alive)
            and Mask<n>.of(alive).holds(stone)
            and @board.group(own, other).holds(stone) {
          @has_two_eyes(owner, groups, other)
        }
      }
    }
  } by {
    unfold @are_alive(owner, alive)
    @alive_are_certified(owner, alive)
    @board.is_the_group(@board.group(own, other), own, stone)
    @eyes_are_shared(owner, Mask<n>.of(alive), stone, groups, other)
  }

  prove every other: Point {
    if groups.holds(other) { own.holds(other) and @has_two_eyes(owner, groups, other) }
  }

  prove safe.is_in(own)
  Mask<n>.of(groups.points()).same_points(groups)
  unfold @are_alive(owner, groups.points())
  @alive_are_certified(owner, groups.points())
  groups.same_points(safe)
}

proof fn Game.eyes_are_shared<n>(
  self,
  owner: Color,
  safe: Mask<n>,
  stone: Point,
  more: Mask<n>,
  other: Point,
) {
  require @has_two_eyes(owner, safe, stone), safe.is_in(more)
  require @board.group(@sides(owner).own, stone) == @board.group(@sides(owner).own, other)
  claim @has_two_eyes(owner, more, other)

  prove every eye: Mask<n> {
    if @is_eye(owner, safe, stone, eye) { @is_eye(owner, more, other, eye) }
  }
}

// An opposing stone has a liberty, which is in the same area.
proof fn Game.area_is_never_full<n>(self, owner: Color, point: Point) {
  spec now = @sides(owner)
  spec area = @area(owner, point)

  require area.holds(point)

  claim not area.is_in(now.enemy)

  if not now.enemy.holds(point) { return }
  @table.can_stand(@board, owner)
  prove @certified(owner).is_in(now.own) by { @certified_stones_live(owner) }
  @board.stays_inside(@board.group(now.enemy, point), area, @outside(owner))
  unfold rules.all_breathe(@board, now.enemy, now.own)
  prove rules.liberties(@board, now.enemy, now.own, point).is_in(area)
}

proof fn Game.area_is_owned_whole<n>(self, owner: Color, point: Point) {
  claim every other: Point {
    if @area(owner, point).holds(other) {
      @is_territory(owner, other) == @is_territory(owner, point)
    }
  } by {
    @board.is_the_group(@area(owner, point), @outside(owner), other)
  }
}

// Whether these points are the territory, and perhaps some areas that are still to be visited.
spec fn Game.is_territory_but_for<n>(
  self,
  owner: Color,
  points: Mask<n>,
  unvisited: Mask<n>,
) -> Bool {
  every point: Point {
    if @is_territory(owner, point) {
      points.holds(point)
    } else {
      not points.holds(point) or @area(owner, point).meets(unvisited)
    }
  }
}

proof fn Game.only_inner_points_are_left<n>(
  self,
  owner: Color,
  inner: Mask<n>,
  paired: Mask<n>,
  roomy: Mask<n>,
) {
  spec outside = @outside(owner)

  require every point: Point {
    inner.holds(point) == (outside.holds(point) and @is_inner(owner, point))
  }

  require every point: Point {
    paired.holds(point) == (inner.holds(point) and @board.touches(point, inner))
  }

  require paired.is_in(roomy), @board.is_closed(roomy, outside)
  require @board.all_reached(roomy, paired, outside)

  claim @is_territory_but_for(owner, outside.difference(roomy), inner.difference(roomy))

  prove every point: Point {
    if roomy.holds(point) { not @is_territory(owner, point) }
  } by {
    area = @area(owner, point)
    prove area.meets(paired) by { @board.spread_takes_groups(roomy, paired, outside) }
    prove every a: Point {
      every b: Point {
        if area.holds(a) and inner.holds(a) and @board.joins(a, b) and inner.holds(b) {
          not @is_territory(owner, point)
        }
      }
    }
  }

  prove every point: Point {
    if outside.holds(point) and not @area(owner, point).meets(inner) { @is_territory(owner, point) }
  } by {
    @area_is_never_full(owner, point)
    prove @board.reaches(@area(owner, point), @certified(owner))
  }

  prove every point: Point {
    if @area(owner, point).meets(roomy) { roomy.holds(point) }
  } by {
    @board.stays_inside(@area(owner, point), roomy, outside)
  }
}

proof fn Game.visit_decides_an_area<n>(
  self,
  owner: Color,
  start: Point,
  area: Mask<n>,
  is_owned: Bool,
) {
  spec outside = @outside(owner)

  require outside.holds(start), @is_inner(owner, start), area.holds(start)
  require @board.is_closed(area, outside), @board.all_reached(area, Mask<n>.only(start), outside)
  require is_owned
    == (@board.reaches(area.intersection(outside), @certified(owner)) and every point: Point {
      if area.holds(point) and outside.holds(point) and @is_inner(owner, point) { point == start }
    })

  claim every point: Point {
    if area.holds(point) { @is_territory(owner, point) == is_owned }
  }

  claim every point: Point {
    if @area(owner, point).meets(area) { area.holds(point) }
  } by {
    @board.stays_inside(@area(owner, point), area, outside)
  }

  @board.stays_inside(@area(owner, start), area, outside)
  area.same_points(@area(owner, start))
  prove is_owned == @is_territory(owner, start) by { unfold @is_territory(owner, start) }
  @area_is_owned_whole(owner, start)
}
