// Why no move of the opponent's can capture a certified stone.
part of game

pub proof fn Game.certified_are_alive<n>(self, owner: Color, safety: Safety<n>) {
  require @is_certificate(owner, safety)
  claim @are_alive(owner, safety.stones)

  (safe, enclosures) = (Mask<n>.of(safety.stones), safety.enclosures)
  prove every stone: Point {
    if safe.holds(stone) {
      @sides(owner).own.holds(stone) and @has_two_eyes(owner, safe, stone)
    }
  } by {
    prove is_served_twice(enclosures, stone)
    prove every enclosure in enclosures {
      if enclosure.served.has(stone) {
        @sides(owner).own.holds(stone) and @is_eye(owner, safe, stone, Mask<n>.of(enclosure.points))
      }
    } by {
      @enclosure_is_an_eye(owner, safety.stones, stone, enclosure)
    }

    prove every i in 0..enclosures.size {
      every j in 0..i {
        not Mask<n>.of(enclosures[j].points).meets(Mask<n>.of(enclosures[i].points))
      }
    }
  }
}

proof fn Game.enclosure_is_an_eye<n>(
  self,
  owner: Color,
  safe: Points<n>,
  stone: Point,
  enclosure: Enclosure<n>,
) {
  require @is_enclosure(owner, enclosure),
    @board.is_walled(enclosure.points, safe),
    enclosure.served.has(stone)
  claim @sides(owner).own.holds(stone)
    and @is_eye(owner, Mask<n>.of(safe), stone, Mask<n>.of(enclosure.points))
}

// If the opponent had filled an eye, those stones would have had no liberty.
proof fn Game.eye_is_never_full<n>(self, owner: Color, safe: Mask<n>, stone: Point, eye: Mask<n>) {
  spec now = @sides(owner)

  require safe.is_in(now.own), @is_eye(owner, safe, stone, eye)

  claim eye.meets(rules.liberties(@board, now.own, now.enemy, stone))

  @table.can_stand(@board, owner)
  prove every point: Point {
    if eye.holds(point) { not eye.is_in(now.enemy) }
  } by {
    @board.stays_inside(@board.group(now.enemy, point), eye, now.enemy)
    prove rules.breathes(@board, now.enemy, now.own, point)

    prove every next: Point {
      if @board.touches(next, @board.group(now.enemy, point)) {
        eye.holds(next) or safe.holds(next)
      }
    }
  }
}

// Whether this is the game that the rules make of an earlier one, by one move.
pub spec fn Game.follows<n>(self, earlier: Game<n>, color: Color, point: Point) -> Bool {
  identical(@board, earlier.board)
    and @self_capture == earlier.self_capture
    and earlier.ruling(color, point) is none
    and @sides(color) == rules.after_move(@board, earlier.sides(color), point)
}

pub proof fn Game.stay_alive<n>(
  self,
  earlier: Game<n>,
  owner: Color,
  stones: Points<n>,
  played: Point,
) {
  require earlier.are_alive(owner, stones), @follows(earlier, owner.opponent(), played)
  claim @are_alive(owner, stones)

  unfold earlier.are_alive(owner, stones)
  safe = Mask<n>.of(stones)
  prove every stone: Point {
    if safe.holds(stone) { @sides(owner).own.holds(stone) }
  } by {
    @stone_survives(earlier, owner, safe, stone, played)
  }

  prove every stone: Point {
    if safe.holds(stone) { @has_two_eyes(owner, safe, stone) }
  } by {
    prove every eye: Mask<n> {
      if earlier.is_eye(owner, safe, stone, eye) { @is_eye(owner, safe, stone, eye) }
    } by {
      @eye_survives(earlier, owner, safe, stone, eye, played)
    }

    unfold earlier.has_two_eyes(owner, safe, stone)
    unfold @has_two_eyes(owner, safe, stone)
  }
}

// Each of a stone's two eyes has a liberty, so it isn't in atari.
proof fn Game.stone_survives<n>(
  self,
  earlier: Game<n>,
  owner: Color,
  safe: Mask<n>,
  stone: Point,
  played: Point,
) {
  spec before = earlier.sides(owner.opponent())

  require @follows(earlier, owner.opponent(), played),
    safe.is_in(before.enemy),
    safe.holds(stone),
    earlier.has_two_eyes(owner, safe, stone)

  claim @sides(owner).own.holds(stone)

  liberties = rules.liberties(@board, before.enemy, before.own, stone)
  prove every eye: Mask<n> {
    if earlier.is_eye(owner, safe, stone, eye) { eye.meets(liberties) }
  } by {
    earlier.eye_is_never_full(owner, safe, stone, eye)
  }

  prove any point: Point { point != played and liberties.holds(point) } by {
    unfold earlier.has_two_eyes(owner, safe, stone)
  }

  if liberties.holds(played) { liberties.size_is_one(played) }
  earlier.table.can_stand(@board, owner.opponent())
  rules.move_captures_ataris(@board, before, played)
}

proof fn Game.eye_survives<n>(
  self,
  earlier: Game<n>,
  owner: Color,
  safe: Mask<n>,
  stone: Point,
  eye: Mask<n>,
  played: Point,
) {
  require @follows(earlier, owner.opponent(), played),
    @sides(owner).own.holds(stone),
    earlier.is_eye(owner, safe, stone, eye)
  claim @is_eye(owner, safe, stone, eye)

  before = earlier.sides(owner.opponent())
  earlier.table.can_stand(@board, owner.opponent())
  rules.stones_after_move(@board, before, played)
  rules.groups_after_move(@board, before, played, stone)
  unfold earlier.is_eye(owner, safe, stone, eye)
  unfold @is_eye(owner, safe, stone, eye)
}
