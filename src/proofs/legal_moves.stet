// Why `legal_moves` can judge most points at once, without working out their positions.
part of game

spec fn Game.repeats<n>(self, color: Color, point: Point) -> Bool {
  @history.positions.has(rules.after_move(@board, @sides(color), point).position())
}

// Whether these are exactly the empty points at which a stone would stay on the board.
spec fn Game.are_breathing<n>(self, color: Color, points: Mask<n>) -> Bool {
  now = @sides(color)
  every point: Point {
    points.holds(point)
      == (@board.has(point)
        and not now.occupied().holds(point)
        and rules.after_move(@board, now, point).own.holds(point))
  }
}

proof fn Game.breath_decides<n>(self, color: Color, in_atari: Mask<n>, breathing: Mask<n>) {
  spec now = @sides(color)
  spec empty = @board.all.difference(now.occupied())
  spec breath = empty.union(now.own.difference(in_atari)).union(now.enemy.intersection(in_atari))

  require rules.are_in_atari(@board, now, in_atari)
  require every point: Point {
    breathing.holds(point) == (empty.holds(point) and @board.touches(point, breath))
  }

  claim @are_breathing(color, breathing)

  @table.can_stand(@board, color)
  prove every next in 0..@board.size() {
    breath.holds(next) == rules.gives_breath(@board, now, next)
  }

  prove every point: Point {
    if empty.holds(point) {
      @board.touches(point, breath) == rules.after_move(@board, now, point).own.holds(point)
    }
  } by {
    rules.stone_stays_if_it_breathes(@board, now, point)
  }
}

proof fn Game.repetitions_are_doubtful<n>(
  self,
  color: Color,
  in_atari: Mask<n>,
  breathing: Mask<n>,
) {
  spec now = @sides(color)
  spec held = @history.ever_held(color)

  require rules.are_in_atari(@board, now, in_atari), @are_breathing(color, breathing)

  claim every point: Point {
    if breathing.holds(point) and @repeats(color, point) {
      held.own.holds(point) and now.beyond(held).is_in(now.enemy.intersection(in_atari))
    }
  } by {
    after = rules.after_move(@board, now, point)
    prove Sides<n>.of(after.position(), color) == after
    prove after.own.is_in(held.own) and after.enemy.is_in(held.enemy)
    @table.can_stand(@board, color)
    rules.self_capture_takes_one_group(@board, now, point)
    rules.move_captures_ataris(@board, now, point)
  }
}
