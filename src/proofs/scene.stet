// Why the groups that a chase works out, from the game's and its own stones, are the real ones.
part of game

// Whether the game's table can be used to find the groups of a color's stones in a scene.
spec fn Game.can_group<n>(self, scene: Scene<n>, color: Color, stones: Mask<n>) -> Bool {
  not @table.is_pending
    and stones.is_in(@board.all)
    and keeps_groups(@board, @sides(color).own, scene.placed, stones)
}

// Whether these are exactly the groups of friends that have a seed, and are next to none of empty.
spec fn are_smothered<n>(
  board: Board<n>,
  friends: Mask<n>,
  seeds: Mask<n>,
  empty: Mask<n>,
  stones: Mask<n>,
) -> Bool {
  every stone: Point {
    group = board.group(friends, stone)
    stones.holds(stone) == (group.meets(seeds) and not board.reaches(group, empty))
  }
}

// Whether each of these stones is in a group of friends that's next to one of empty.
spec fn all_reach<n>(board: Board<n>, friends: Mask<n>, stones: Mask<n>, empty: Mask<n>) -> Bool {
  every stone: Point {
    if stones.holds(stone) { board.reaches(board.group(friends, stone), empty) }
  }
}

// Whether a chain has this stone, and perhaps more of its group.
spec fn is_part<n>(board: Board<n>, chain: Chain<n>, stones: Mask<n>, stone: Point) -> Bool {
  chain.stones.holds(stone)
    and chain.stones.is_in(board.group(stones, stone))
    and board.is_border(chain.border, chain.stones)
}

proof fn part_grows<n>(
  board: Board<n>,
  chain: Chain<n>,
  stones: Mask<n>,
  stone: Point,
  added: Chain<n>,
  next: Point,
) {
  require is_part(board, chain, stones, stone),
    chain.border.holds(next),
    is_part(board, added, stones, next)
  claim is_part(board, chain.union(added), stones, stone)

  board.is_the_group(board.group(stones, stone), stones, next)
}

// A part that has no more stones around it is the whole group.
proof fn part_is_whole<n>(board: Board<n>, chain: Chain<n>, stones: Mask<n>, stone: Point) {
  require is_part(board, chain, stones, stone)
  claim if chain.border.intersection(stones).is_in(chain.stones) {
    chain.stones == board.group(stones, stone)
  } by {
    board.stays_inside(board.group(stones, stone), chain.stones, stones)
    chain.stones.same_points(board.group(stones, stone))
  }
}

proof fn group_is_shared<n>(board: Board<n>, stones: Mask<n>, stone: Point) {
  require stones.is_in(board.all), stones.holds(stone)
  claim every other: Point {
    if board.group(stones, other).meets(board.group(stones, stone))
        or board.group(stones, stone).holds(other) {
      board.group(stones, other) == board.group(stones, stone)
        and board.group(stones, stone).holds(other)
    }
  } by {
    board.groups_are_apart(stones)
  }
}

proof fn visit_finds_a_group<n>(board: Board<n>, stones: Mask<n>, point: Point, calls: Int) {
  require stones.is_in(board.all), board.has(point), 0 <= calls < board.near(point).size

  spec next = board.near(point)[calls]
  claim every stone: Point {
    board.has_visited(point, calls + 1, board.group(stones, stone))
      == (board.has_visited(point, calls, board.group(stones, stone))
        or board.group(stones, next).holds(stone))
  } by {
    prove board.group(stones, next).holds(stone) == board.group(stones, stone).holds(next) by {
      board.groups_are_apart(stones)
    }
  }
}

proof fn placing_keeps_groups<n>(
  board: Board<n>,
  start: Mask<n>,
  placed: Mask<n>,
  stones: Mask<n>,
  point: Point,
) {
  require keeps_groups(board, start, placed, stones), stones.is_in(board.all), board.has(point)

  spec more = stones.union(Mask<n>.only(point))
  claim more == board.adding(stones, point)
    and keeps_groups(board, start, placed.union(Mask<n>.only(point)), more)
  claim every stone: Point { board.group(stones, stone).is_in(board.group(more, stone)) }

  more.same_points(board.adding(stones, point))
  prove every stone: Point { board.group(stones, stone).is_in(board.group(more, stone)) } by {
    board.stays_inside(board.group(stones, stone), board.group(more, stone), more)
  }
}

// The game's groups around a point are part of what a stone there joins, if they're untouched.
proof fn Game.old_friends_join<n>(
  self,
  scene: Scene<n>,
  defender: Color,
  point: Point,
  friends: Mask<n>,
) {
  spec start = @sides(defender).own

  require @can_group(scene, defender, scene.defenders),
    @board.has(point),
    not scene.defenders.holds(point)
  require every stone: Point {
    friends.holds(stone)
      == @board.has_visited(point, @board.near(point).size, @board.group(start, stone))
  }

  require friends.is_in(scene.defenders.difference(scene.placed))

  claim friends.is_in(rules.joined(@board, scene.defenders, point))

  prove every stone: Point {
    if friends.holds(stone) { @board.touches(point, @board.group(scene.defenders, stone)) }
  }

  rules.stone_joins_its_neighbors(@board, scene.defenders, point)
}

proof fn Scene.checks_a_group<n>(
  self,
  board: Board<n>,
  weak: Mask<n>,
  unchecked: Mask<n>,
  stone: Point,
  chain: Chain<n>,
  now_weak: Mask<n>,
) {
  spec found = chain.border.intersection(@empty(board))

  require @knows_ataris(board, weak, unchecked),
    @attackers.is_in(board.all),
    is_part(board, chain, @attackers, stone)
  require found.size() > 1 or chain.stones == board.group(@attackers, stone)
  require every other: Point {
    now_weak.holds(other)
      == if chain.stones.holds(other) { found.size() == 1 } else { weak.holds(other) }
  }

  claim @knows_ataris(board, now_weak, unchecked.difference(chain.stones))

  liberties = rules.liberties(board, @attackers, @defenders, stone)
  prove if liberties.size() == 1 { found.size() == 1 } by {
    found.is_no_larger_than(liberties)
    found.same_points(liberties)
  }

  rules.liberties_are_shared(board, @attackers, @defenders, stone)
  group_is_shared(board, @attackers, stone)
  unfold @knows_ataris(board, weak, unchecked)
}
