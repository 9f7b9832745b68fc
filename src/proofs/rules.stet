// What follows from the rules. These are the shortcuts that the code takes, such as that a move
// captures exactly the neighboring groups that are in atari.
part of rules

// Whether a stone could be put down at this point.
pub spec fn is_open<n>(board: Board<n>, before: Sides<n>, point: Point) -> Bool {
  can_stand(board, before.own, before.enemy)
    and board.has(point)
    and not (before.own.holds(point) or before.enemy.holds(point))
}

// Whether a stone at this point leads to next, by taking a chain off the board.
pub spec fn is_outcome<n>(
  board: Board<n>,
  before: Sides<n>,
  point: Point,
  next: Sides<n>,
  taken: Chain<n>,
) -> Bool {
  is_open(board, before, point)
    and next == after_move(board, before, point)
    and taken.stones == removed(board, before, point)
    and board.is_border(taken.border, taken.stones)
}

// The group that a new stone is part of, before anything is removed.
pub spec fn joined<n>(board: Board<n>, own: Mask<n>, point: Point) -> Mask<n> {
  board.group(board.adding(own, point), point)
}

// A new stone breathes next to an empty point, a friend with another liberty, or an enemy in atari.
pub spec fn gives_breath<n>(board: Board<n>, before: Sides<n>, neighbor: Point) -> Bool {
  if before.enemy.holds(neighbor) {
    is_in_atari(board, before.enemy, before.own, neighbor)
  } else {
    not is_in_atari(board, before.own, before.enemy, neighbor)
  }
}

pub proof fn stone_joins_its_neighbors<n>(board: Board<n>, own: Mask<n>, point: Point) {
  require own.is_in(board.all), board.has(point), not own.holds(point)
  claim every stone: Point {
    joined(board, own, point).holds(stone)
      == (stone == point or board.touches(point, board.group(own, stone)))
  }

  placed = board.adding(own, point)
  group = joined(board, own, point)
  near =
    board.points_where(stone => stone == point or board.touches(point, board.group(own, stone)))
  prove board.is_closed(near, placed) by { board.groups_are_apart(own) }
  prove near.holds(point) and group.holds(point)
  board.stays_inside(group, near, placed)
  prove every stone: Point {
    if board.touches(point, board.group(own, stone)) { group.holds(stone) }
  } by {
    board.stays_inside(board.group(own, stone), group, placed)
  }
}

proof fn other_groups_stay<n>(board: Board<n>, own: Mask<n>, point: Point, stone: Point) {
  require own.is_in(board.all), own.holds(stone), not board.touches(point, board.group(own, stone))
  claim board.group(board.adding(own, point), stone) == board.group(own, stone)

  board.is_the_group(board.group(own, stone), board.adding(own, point), stone)
}

pub proof fn liberties_are_shared<n>(board: Board<n>, own: Mask<n>, enemy: Mask<n>, stone: Point) {
  require own.is_in(board.all)
  claim every other: Point {
    if board.group(own, stone).holds(other) {
      liberties(board, own, enemy, other) == liberties(board, own, enemy, stone)
    }
  } by {
    board.is_the_group(board.group(own, stone), own, other)
    liberties(board, own, enemy, other).same_points(liberties(board, own, enemy, stone))
  }
}

proof fn groups_survive_whole<n>(board: Board<n>, own: Mask<n>, enemy: Mask<n>, stone: Point) {
  require own.is_in(board.all), survivors(board, own, enemy).holds(stone)
  claim board.group(survivors(board, own, enemy), stone) == board.group(own, stone)

  liberties_are_shared(board, own, enemy, stone)
  board.is_the_group(board.group(own, stone), survivors(board, own, enemy), stone)
}

pub proof fn groups_are_captured_whole<n>(
  board: Board<n>,
  before: Sides<n>,
  point: Point,
  stone: Point,
  other: Point,
) {
  require is_open(board, before, point), board.group(before.enemy, stone).holds(other)
  claim after_move(board, before, point).enemy.holds(stone)
    == after_move(board, before, point).enemy.holds(other)

  unfold after_move(board, before, point)
  liberties_are_shared(board, before.enemy, board.adding(before.own, point), stone)
}

pub proof fn move_captures_ataris<n>(board: Board<n>, before: Sides<n>, point: Point) {
  require is_open(board, before, point)
  claim every stone: Point {
    after_move(board, before, point).enemy.holds(stone)
      == (before.enemy.holds(stone)
        and not (board.touches(point, board.group(before.enemy, stone))
          and is_in_atari(board, before.enemy, before.own, stone)))
  } by {
    if before.enemy.holds(stone) { fills_a_liberty(board, before, point, stone) }
  }
}

proof fn fills_a_liberty<n>(board: Board<n>, before: Sides<n>, point: Point, stone: Point) {
  require is_open(board, before, point), before.enemy.holds(stone)

  spec had = liberties(board, before.enemy, before.own, stone)
  claim breathes(board, before.enemy, board.adding(before.own, point), stone)
    == not (had.holds(point) and had.size() == 1)

  unfold all_breathe(board, before.enemy, before.own)
  left = liberties(board, before.enemy, board.adding(before.own, point), stone)
  prove every other: Point { left.holds(other) == (had.holds(other) and other != point) }
  if had.holds(point) { had.size_is_one(point) }
}

pub proof fn stone_stays_if_it_breathes<n>(board: Board<n>, before: Sides<n>, point: Point) {
  require is_open(board, before, point)
  claim after_move(board, before, point).own.holds(point) == any next: Point {
    board.joins(point, next) and gives_breath(board, before, next)
  }

  after = after_move(board, before, point)
  left = liberties(board, board.adding(before.own, point), after.enemy, point)

  prove every next: Point {
    if board.joins(point, next) and gives_breath(board, before, next) {
      any liberty: Point { left.holds(liberty) }
    }
  } by {
    breath_is_a_liberty(board, before, point, next)
  }

  prove every liberty: Point {
    if left.holds(liberty) {
      any next: Point {
        board.joins(point, next) and gives_breath(board, before, next)
      }
    }
  } by {
    liberty_is_a_breath(board, before, point, liberty)
  }
}

proof fn breath_is_a_liberty<n>(board: Board<n>, before: Sides<n>, point: Point, next: Point) {
  require is_open(board, before, point), board.joins(point, next), gives_breath(board, before, next)
  claim breathes(
    board,
    board.adding(before.own, point),
    after_move(board, before, point).enemy,
    point,
  )

  move_captures_ataris(board, before, point)
  placed = board.adding(before.own, point)
  if not before.own.holds(next) { return }

  had = liberties(board, before.own, before.enemy, next)
  had.size_is_one(point)
  board.stays_inside(board.group(before.own, next), joined(board, before.own, point), placed)
}

proof fn liberty_is_a_breath<n>(board: Board<n>, before: Sides<n>, point: Point, liberty: Point) {
  require is_open(board, before, point)
  require liberties(
    board,
    board.adding(before.own, point),
    after_move(board, before, point).enemy,
    point,
  ).holds(liberty)
  claim any next: Point {
    board.joins(point, next) and gives_breath(board, before, next)
  }

  if before.enemy.holds(liberty) {
    move_captures_ataris(board, before, point)
    liberties_are_shared(board, before.enemy, before.own, liberty)
    return
  }

  stone_joins_its_neighbors(board, before.own, point)
  prove every friend: Point {
    if friend != point
        and joined(board, before.own, point).holds(friend)
        and board.joins(liberty, friend) {
      any next: Point {
        board.joins(point, next) and gives_breath(board, before, next)
      }
    }
  } by {
    liberties_are_shared(board, before.own, before.enemy, friend)
    liberties(board, before.own, before.enemy, friend).size_is_one(point)
  }
}

// The mover can only lose the group that the new stone is part of.
pub proof fn self_capture_takes_one_group<n>(board: Board<n>, before: Sides<n>, point: Point) {
  require is_open(board, before, point)

  spec after = after_move(board, before, point)
  claim every stone: Point {
    after.own.holds(stone)
      == if joined(board, before.own, point).holds(stone) {
        after.own.holds(point)
      } else {
        before.own.holds(stone)
      }
  }

  placed = board.adding(before.own, point)
  liberties_are_shared(board, placed, after.enemy, point)
  prove every stone: Point {
    if before.own.holds(stone) and not joined(board, before.own, point).holds(stone) {
      breathes(board, placed, after.enemy, stone)
    }
  } by {
    stone_joins_its_neighbors(board, before.own, point)
    other_groups_stay(board, before.own, point, stone)
  }
}

// Every group that's left is one from before the move, or the one that the new stone is part of.
pub proof fn groups_after_move<n>(board: Board<n>, before: Sides<n>, point: Point, stone: Point) {
  require is_open(board, before, point)

  spec after = after_move(board, before, point)
  spec group = joined(board, before.own, point)
  claim if after.enemy.holds(stone) {
    board.group(after.enemy, stone) == board.group(before.enemy, stone)
  }

  claim if after.own.holds(stone) {
    board.group(after.own, stone)
      == if group.holds(stone) { group } else { board.group(before.own, stone) }
  }

  placed = board.adding(before.own, point)
  if after.enemy.holds(stone) { groups_survive_whole(board, before.enemy, placed, stone) }
  if not after.own.holds(stone) { return }
  groups_survive_whole(board, placed, after.enemy, stone)
  if group.holds(stone) {
    board.is_the_group(group, placed, stone)
  } else {
    stone_joins_its_neighbors(board, before.own, point)
    other_groups_stay(board, before.own, point, stone)
  }
}

// No move leaves a group on the board without a liberty.
pub proof fn move_can_stand<n>(board: Board<n>, before: Sides<n>, point: Point) {
  require is_open(board, before, point)

  spec after = after_move(board, before, point)
  claim can_stand(board, after.own, after.enemy)

  placed = board.adding(before.own, point)
  prove every stone: Point {
    if after.own.holds(stone) { breathes(board, after.own, after.enemy, stone) }
  } by {
    groups_survive_whole(board, placed, after.enemy, stone)
  }

  prove every stone: Point {
    if after.enemy.holds(stone) { breathes(board, after.enemy, after.own, stone) }
  } by {
    groups_survive_whole(board, before.enemy, placed, stone)
  }
}

// All that the table needs to know about which stones a move leaves.
pub proof fn stones_after_move<n>(board: Board<n>, before: Sides<n>, point: Point) {
  require is_open(board, before, point)

  spec after = after_move(board, before, point)
  spec group = joined(board, before.own, point)
  claim every stone: Point {
    group.holds(stone) == (stone == point or board.touches(point, board.group(before.own, stone)))
  }

  claim every stone: Point {
    after.own.holds(stone)
      == if group.holds(stone) { after.own.holds(point) } else { before.own.holds(stone) }
  }

  claim after.enemy.is_in(before.enemy)
  claim every stone: Point {
    if before.enemy.holds(stone) {
      after.enemy.holds(stone) or board.touches(point, board.group(before.enemy, stone))
    }
  }

  claim every stone: Point {
    if after.enemy.holds(stone) { board.group(before.enemy, stone).is_in(after.enemy) }
  } by {
    groups_after_move(board, before, point, stone)
  }

  stone_joins_its_neighbors(board, before.own, point)
  self_capture_takes_one_group(board, before, point)
}

// Whether a stone's group has one that's in atari, and is next to this point.
pub spec fn is_doomed<n>(
  board: Board<n>,
  stones: Mask<n>,
  in_atari: Mask<n>,
  point: Point,
  stone: Point,
) -> Bool {
  any next: Point {
    board.joins(point, next) and in_atari.holds(next) and board.group(stones, stone).holds(next)
  }
}

// A move removes the enemy's doomed groups, or if its stone has no breath, the mover's.
pub proof fn ataris_decide<n>(
  board: Board<n>,
  before: Sides<n>,
  point: Point,
  in_atari: Mask<n>,
  next: Sides<n>,
  taken: Mask<n>,
) {
  spec after = after_move(board, before, point)

  require is_open(board, before, point),
    are_in_atari(board, before, in_atari),
    next.color == before.color
  require every stone: Point {
    taken.holds(stone)
      == if after.own.holds(point) {
        is_doomed(board, before.enemy, in_atari, point, stone)
      } else {
        stone == point or is_doomed(board, before.own, in_atari, point, stone)
      }
  }

  require every stone: Point {
    next.own.holds(stone)
        == ((stone == point or before.own.holds(stone)) and not taken.holds(stone))
      and next.enemy.holds(stone) == (before.enemy.holds(stone) and not taken.holds(stone))
  }

  claim next == after and taken == removed(board, before, point)

  stone_stays_if_it_breathes(board, before, point)
  prove every stone: Point { next.enemy.holds(stone) == after.enemy.holds(stone) } by {
    move_captures_ataris(board, before, point)
    liberties_are_shared(board, before.enemy, before.own, stone)
  }

  prove every stone: Point { next.own.holds(stone) == after.own.holds(stone) } by {
    stones_after_move(board, before, point)
  }

  next.own.same_points(after.own)
  next.enemy.same_points(after.enemy)
  taken.same_points(removed(board, before, point))
}

// Whether these are the points that are still empty once a stone is placed.
pub spec fn are_left_empty<n>(
  board: Board<n>,
  before: Sides<n>,
  point: Point,
  empty: Mask<n>,
) -> Bool {
  every other: Point {
    empty.holds(other)
      == (board.has(other)
        and other != point
        and not before.own.holds(other)
        and not before.enemy.holds(other))
  }
}

// A chase doesn't know which groups are in atari, so it asks whether each still has a liberty.
pub proof fn enemy_stays_if_it_reaches<n>(
  board: Board<n>,
  before: Sides<n>,
  point: Point,
  empty: Mask<n>,
  stone: Point,
) {
  require is_open(board, before, point), are_left_empty(board, before, point, empty)
  claim after_move(board, before, point).enemy.holds(stone)
    == board.reaches(board.group(before.enemy, stone), empty)
}

pub spec fn are_captured<n>(
  board: Board<n>,
  before: Sides<n>,
  point: Point,
  captured: Mask<n>,
) -> Bool {
  every stone: Point {
    captured.holds(stone)
      == (before.enemy.holds(stone) and not after_move(board, before, point).enemy.holds(stone))
  }
}

pub proof fn stone_stays_if_it_reaches<n>(
  board: Board<n>,
  before: Sides<n>,
  point: Point,
  empty: Mask<n>,
  captured: Mask<n>,
) {
  require is_open(board, before, point),
    are_left_empty(board, before, point, empty),
    are_captured(board, before, point, captured)

  spec after = after_move(board, before, point)
  spec group = joined(board, before.own, point)
  claim after.own.holds(point)
      == (board.reaches(group, empty) or board.reaches(group, captured)) by {
    unfold after_move(board, before, point)
    left = liberties(board, board.adding(before.own, point), after.enemy, point)
    prove every other: Point {
      left.holds(other)
        == ((empty.holds(other) or captured.holds(other)) and board.touches(other, group))
    }
  }

  claim board.reaches(group, captured) == board.touches(point, captured) by {
    prove every stone: Point {
      if captured.holds(stone) { board.touches(point, captured) }
    } by {
      move_captures_ataris(board, before, point)
      liberties_are_shared(board, before.enemy, before.own, stone)
    }
  }
}

// A move can only put a group in atari by filling one of its liberties.
pub proof fn distant_ataris_are_old<n>(
  board: Board<n>,
  before: Sides<n>,
  point: Point,
  stone: Point,
) {
  require is_open(board, before, point)

  spec after = after_move(board, before, point)
  claim if is_in_atari(board, after.own, after.enemy, stone) {
    joined(board, before.own, point).holds(stone)
      or is_in_atari(board, before.own, before.enemy, stone)
  } by {
    if not joined(board, before.own, point).holds(stone) {
      has_had_no_more(
        board,
        before.own,
        before.enemy,
        stone,
        liberties(board, after.own, after.enemy, stone),
      )
    }
  }

  claim if is_in_atari(board, after.enemy, after.own, stone) {
    board.touches(point, board.group(before.enemy, stone))
      or is_in_atari(board, before.enemy, before.own, stone)
  } by {
    if not board.touches(point, board.group(before.enemy, stone)) {
      has_had_no_more(
        board,
        before.enemy,
        before.own,
        stone,
        liberties(board, after.enemy, after.own, stone),
      )
    }
  }

  stones_after_move(board, before, point)
  groups_after_move(board, before, point, stone)
}

proof fn has_had_no_more<n>(
  board: Board<n>,
  own: Mask<n>,
  enemy: Mask<n>,
  stone: Point,
  later: Mask<n>,
) {
  require all_breathe(board, own, enemy),
    own.holds(stone),
    liberties(board, own, enemy, stone).is_in(later),
    later.size() == 1
  claim is_in_atari(board, own, enemy, stone)

  liberties(board, own, enemy, stone).size_is_zero()
  liberties(board, own, enemy, stone).is_no_larger_than(later)
}
