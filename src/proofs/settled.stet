// Why no point is settled for both colors, and no move of the opponent's unsettles one.
part of game

proof fn Game.certified_stone_has_eyes<n>(self, owner: Color, stone: Point) {
  spec safe = @certified(owner)

  require safe.holds(stone)

  claim @has_two_eyes(owner, safe, stone)

  @certified_stones_live(owner)
  Mask<n>.of(safe.points()).same_points(safe)
}

// Otherwise the owner's group would touch a liberty in both of the other stone's eyes, and so lie
// inside both.
proof fn Game.eye_has_no_certified_stone<n>(
  self,
  owner: Color,
  stone: Point,
  eye: Mask<n>,
  other: Point,
) {
  spec opponent = owner.opponent()

  require @certified(owner).holds(stone),
    @is_eye(owner, @certified(owner), stone, eye),
    eye.holds(other)

  claim not @certified(opponent).holds(other)

  if not @certified(opponent).holds(other) { return }
  now = @sides(owner)
  @certified_are_stones(owner)
  @certified_are_stones(opponent)
  @table.can_stand(@board, owner)
  liberties = rules.liberties(@board, now.enemy, now.own, other)
  prove every point: Point {
    if liberties.holds(point) { @touches_group(owner, point, stone) }
  } by {
    unfold @is_eye(owner, @certified(owner), stone, eye)
    @board.stays_inside(@board.group(now.enemy, other), eye, now.enemy)
  }

  prove every theirs: Mask<n> {
    if @is_eye(opponent, @certified(opponent), other, theirs) { theirs.holds(stone) }
  } by {
    @eye_is_never_full(opponent, @certified(opponent), other, theirs)
    unfold @is_eye(opponent, @certified(opponent), other, theirs)
    @board.stays_inside(@board.group(now.own, stone), theirs, now.own)
  }

  @certified_stone_has_eyes(opponent, other)
  unfold @has_two_eyes(opponent, @certified(opponent), other)
}

proof fn Game.certified_are_stones<n>(self, owner: Color) {
  claim @certified(owner).is_in(@sides(owner).own)

  @certified_stones_live(owner)
}

// Each of its two eyes has an empty point, which is inner for the other color.
proof fn Game.certified_stone_is_not_dead<n>(self, owner: Color, stone: Point) {
  spec opponent = owner.opponent()

  require @certified(owner).holds(stone)

  claim not @is_territory(opponent, stone)

  (now, area) = (@sides(owner), @area(opponent, stone))
  @certified_are_stones(owner)
  @certified_are_stones(opponent)
  @table.can_stand(@board, owner)
  @board.stays_inside(@board.group(now.own, stone), area, @outside(opponent))
  liberties = rules.liberties(@board, now.own, now.enemy, stone)
  prove liberties.is_in(area)
  prove every eye: Mask<n> {
    if @is_eye(owner, @certified(owner), stone, eye) {
      any point: Point {
        eye.holds(point) and area.holds(point) and @is_inner(opponent, point)
      }
    }
  } by {
    @eye_is_never_full(owner, @certified(owner), stone, eye)
    prove every point: Point {
      if eye.holds(point) { not @certified(opponent).holds(point) }
    } by {
      @eye_has_no_certified_stone(owner, stone, eye, point)
    }

    prove every point: Point {
      if eye.holds(point) and liberties.holds(point) { @is_inner(opponent, point) }
    } by {
      unfold @is_eye(owner, @certified(owner), stone, eye)
    }
  }

  @certified_stone_has_eyes(owner, stone)
  unfold @has_two_eyes(owner, @certified(owner), stone)
  unfold @is_territory(opponent, stone)
}

// If both areas were territory, White's would hold all of Black's, and a certified stone beside it.
proof fn Game.no_point_is_settled_twice<n>(self, point: Point) {
  claim not (@settled(:black).holds(point) and @settled(:white).holds(point))

  prove not @certified(:black).meets(@certified(:white)) by {
    @certified_are_stones(:black)
    @certified_are_stones(:white)
    @table.can_stand(@board, :black)
  }

  prove every owner: Color {
    every stone: Point {
      if @certified(owner).holds(stone) { not @is_territory(owner.opponent(), stone) }
    }
  } by {
    @certified_stone_is_not_dead(owner, stone)
  }

  if not (@is_territory(:black, point) and @is_territory(:white, point)) { return }
  (black, white) = (@area(:black, point), @area(:white, point))
  prove black.holds(point) and white.holds(point) and @board.reaches(black, @certified(:black))

  @area_is_owned_whole(:black, point)
  @area_is_owned_whole(:white, point)
  @board.stays_inside(black, white, @outside(:white))

  // So one of Black's certified stones would be dead.
  prove white.meets(@certified(:black))
}

pub proof fn Game.stay_settled<n>(self, earlier: Game<n>, owner: Color, played: Point) {
  require @follows(earlier, owner.opponent(), played)
  claim @keeps_settled(earlier, owner)

  prove earlier.certified(owner).is_in(@certified(owner)) by {
    earlier.certified_stones_live(owner)
    @stay_alive(earlier, owner, earlier.certified(owner).points(), played)
    @alive_are_certified(owner, earlier.certified(owner).points())
  }

  prove @self_capture is :allowed or earlier.sides(owner).enemy.is_in(@sides(owner).enemy) by {
    earlier.table.can_stand(@board, owner.opponent())
    rules.stones_after_move(@board, earlier.sides(owner.opponent()), played)
  }

  prove every point: Point {
    if earlier.is_territory(owner, point) and not @certified(owner).holds(point) {
      @is_territory(owner, point)
    }
  } by {
    @smaller_area_is_territory(earlier, owner, point)
  }
}

proof fn Game.smaller_area_is_territory<n>(self, earlier: Game<n>, owner: Color, point: Point) {
  require identical(@board, earlier.board), @self_capture == earlier.self_capture
  require earlier.certified(owner).is_in(@certified(owner))
  require @self_capture is :allowed or earlier.sides(owner).enemy.is_in(@sides(owner).enemy)
  require earlier.is_territory(owner, point), not @certified(owner).holds(point)
  claim @is_territory(owner, point)

  (was, area) = (earlier.area(owner, point), @area(owner, point))
  unfold earlier.is_territory(owner, point)
  prove was.holds(point) and area.holds(point)
  @board.stays_inside(area, was, earlier.outside(owner))
  prove @board.reaches(area, @certified(owner)) by {
    if not @board.reaches(area, @certified(owner)) {
      @board.stays_inside(was, area, earlier.outside(owner))
    }
  }

  prove every other: Point {
    if @is_inner(owner, other) { earlier.is_inner(owner, other) }
  }

  unfold @is_territory(owner, point)
}

// How a game came to its position makes no difference.
pub proof fn Game.position_decides_territory<n>(self, other: Game<n>, owner: Color) {
  require identical(@board, other.board), @self_capture == other.self_capture
  require @position == other.position
  claim @certified(owner) == other.certified(owner) and @settled(owner) == other.settled(owner)
  claim every point: Point {
    @is_territory(owner, point) == other.is_territory(owner, point)
  }

  prove every safe: Mask<n> {
    every stone: Point {
      @has_two_eyes(owner, safe, stone) == other.has_two_eyes(owner, safe, stone)
    }
  } by {
    prove every eye: Mask<n> {
      @is_eye(owner, safe, stone, eye) == other.is_eye(owner, safe, stone, eye)
    } by {
      unfold @is_eye(owner, safe, stone, eye)
      unfold other.is_eye(owner, safe, stone, eye)
    }

    unfold @has_two_eyes(owner, safe, stone)
    unfold other.has_two_eyes(owner, safe, stone)
  }

  prove every alive: Points<n> { @are_alive(owner, alive) == other.are_alive(owner, alive) } by {
    unfold @are_alive(owner, alive)
    unfold other.are_alive(owner, alive)
  }

  prove @certified(owner) == other.certified(owner) by {
    unfold @certified(owner)
    unfold other.certified(owner)
    @certified(owner).same_points(other.certified(owner))
  }

  prove every point: Point {
    @is_territory(owner, point) == other.is_territory(owner, point)
  } by {
    unfold @is_territory(owner, point)
    unfold other.is_territory(owner, point)
  }

  @settled(owner).same_points(other.settled(owner))
}
