// Why `territory` finds the right areas.
part of game

proof fn Game.certified_stones_live<n>(self, owner: Color) {
  spec safe = @certified(owner)

  claim @are_alive(owner, safe.points()) and safe.is_in(@sides(owner).own)

  // The whole of a group is certified, or none of it.
  claim every stone: Point {
    every other: Point {
      if safe.holds(stone) and @board.group(@sides(owner).own, other).holds(stone) {
        safe.holds(other)
      }
    }
  }

  own = @sides(owner).own
  @table.can_stand(@board, owner)
  groups = @board.points_where(other => @board.group(own, other).meets(safe))
  prove every alive: Points<n> {
    every stone: Point {
      every other: Point {
        if @are_alive(owner, alive)
            and Mask<n>.of(alive).holds(stone)
            and @board.group(own, other).holds(stone) {
          @has_two_eyes(owner, groups, other)
        }
      }
    }
  } by {
    unfold @are_alive(owner, alive)
    @alive_are_certified(owner, alive)
    @board.is_the_group(@board.group(own, other), own, stone)
    @eyes_are_shared(owner, Mask<n>.of(alive), stone, groups, other)
  }

  prove every other: Point {
    if groups.holds(other) { own.holds(other) and @has_two_eyes(owner, groups, other) }
  } by {
    unfold @certified(owner)
  }

  prove safe.is_in(own) by { unfold @certified(owner) }
  Mask<n>.of(groups.points()).same_points(groups)
  unfold @are_alive(owner, groups.points())
  @alive_are_certified(owner, groups.points())
  groups.same_points(safe)
}

proof fn Game.eyes_are_shared<n>(
  self,
  owner: Color,
  safe: Mask<n>,
  stone: Point,
  more: Mask<n>,
  other: Point,
) {
  require @has_two_eyes(owner, safe, stone), safe.is_in(more)
  require @board.group(@sides(owner).own, stone) == @board.group(@sides(owner).own, other)
  claim @has_two_eyes(owner, more, other)

  prove every eye: Mask<n> {
    if @is_eye(owner, safe, stone, eye) { @is_eye(owner, more, other, eye) }
  } by {
    unfold @is_eye(owner, safe, stone, eye)
    unfold @is_eye(owner, more, other, eye)
  }

  unfold @has_two_eyes(owner, safe, stone)
  unfold @has_two_eyes(owner, more, other)
}

// An opposing stone has a liberty, which is in the same area.
proof fn Game.area_is_never_full<n>(self, owner: Color, point: Point) {
  spec now = @sides(owner)
  spec area = @area(owner, point)

  require area.holds(point)

  claim not area.is_in(now.enemy)

  if not now.enemy.holds(point) { return }
  @table.can_stand(@board, owner)
  prove @certified(owner).is_in(now.own) by { @certified_stones_live(owner) }
  @board.stays_inside(@board.group(now.enemy, point), area, @outside(owner))
  unfold rules.all_breathe(@board, now.enemy, now.own)
  prove rules.liberties(@board, now.enemy, now.own, point).is_in(area)
}

proof fn Game.area_is_owned_whole<n>(self, owner: Color, point: Point) {
  claim every other: Point {
    if @area(owner, point).holds(other) {
      @is_territory(owner, other) == @is_territory(owner, point)
    }
  } by {
    @board.is_the_group(@area(owner, point), @outside(owner), other)
    unfold @is_territory(owner, point)
    unfold @is_territory(owner, other)
  }
}
