// What committing a move does to a table, and why that keeps it exact.
part of group_table

// A move, the slot that its stone goes to, and the stones that it leaves on the board.
spec data Step<n> { move: Move, home: Int, stones: [Mask<n>; 2] }

spec fn sides_of<n>(stones: [Mask<n>; 2], color: Color) -> Sides<n> {
  Sides { color, own: stones[Int(color)], enemy: stones[1 - Int(color)] }
}

spec fn Layout.side_at<n>(self, stone: Point) -> Int { Int(@stones[1].holds(stone)) }

spec fn Layout.allows<n>(self, board: Board<n>, step: Step<n>) -> Bool {
  Move { color, point } = step.move
  @is_sound(board)
    and rules.is_open(board, sides_of(@stones, color), point)
    and sides_of(step.stones, color) == rules.after_move(board, sides_of(@stones, color), point)
    and @has_home(step)
}

spec fn Layout.has_home<n>(self, step: Step<n>) -> Bool {
  if not step.stones[Int(step.move.color)].holds(step.move.point) { return step.home == no_slot }
  step.home == @chains.size or @is_friend(step.move, step.home)
}

// Whether a slot has one of the groups that a move joins.
spec fn Layout.is_friend<n>(self, move: Move, at: Int) -> Bool {
  no_slot < at < @chains.size
    and @chains[at].border.holds(move.point)
    and any stone: Point { @slot(stone, Int(move.color)) == at }
}

proof fn Layout.finds_a_friend<n>(self, board: Board<n>, move: Move, neighbor: Point) {
  require @is_sound(board), not @is_occupied(move.point), board.has(neighbor)
  require neighbor == move.point or board.joins(move.point, neighbor)

  spec at = @slot(neighbor, Int(move.color))
  claim at == no_slot or @is_friend(move, at)

  @look_up(board, neighbor, Int(move.color))
}

// Whether another layout is this one, but for some empty slots at its end.
spec fn Layout.is_start_of<n>(self, longer: Layout<n>) -> Bool {
  @stones == longer.stones
    and @slot_of == longer.slot_of
    and @chains.is_prefix_of(longer.chains)
    and @colors.is_prefix_of(longer.colors)
    and every at in @chains.size..longer.chains.size { longer.chains[at] == Chain<n>.empty() }
}

// Whether a step absorbs or removes the group that has this stone.
spec fn Layout.retires<n>(self, step: Step<n>, stone: Point, side: Int) -> Bool {
  opaque
  @has_stone(stone, side)
    and @chain(stone, side).border.holds(step.move.point)
    and if side == Int(step.move.color) {
      @slot(stone, side) != step.home
    } else {
      not step.stones[side].holds(stone)
    }
}

// What a step does to one stone's group.
proof fn Layout.fate_of<n>(self, board: Board<n>, step: Step<n>, stone: Point, side: Int) {
  require @allows(board, step), board.has(stone), 0 <= side < 2

  spec (color, point) = (step.move.color, step.move.point)
  spec joined = rules.joined(board, @stones[Int(color)], point)
  spec is_joined = side == Int(color) and joined.holds(stone)
  spec stays = step.stones[side].holds(stone)
  claim is_joined
    == (side == Int(color) and (stone == point or @chain(stone, side).border.holds(point)))
  claim if is_joined {
    stays == (step.home != no_slot)
  } else {
    stays == (@has_stone(stone, side) and not @retires(step, stone, side))
  }

  claim if is_joined and stone != point {
    @has_stone(stone, side) and @retires(step, stone, side) == (@slot(stone, side) != step.home)
  }

  claim if @has_stone(stone, side) and not is_joined {
    @slot(stone, side) != step.home and not joined.holds(stone)
  }

  claim if @retires(step, stone, side) {
    @has_stone(stone, side) and is_joined == (side == Int(color))
  }

  claim if stays {
    board.group(step.stones[side], stone)
      == if is_joined { joined } else { @chain(stone, side).stones }
  }

  @look_up(board, stone, side)
  rules.stones_after_move(board, sides_of(@stones, color), point)
  rules.groups_after_move(board, sides_of(@stones, color), point, stone)
}

proof fn Layout.retires_whole_groups<n>(
  self,
  board: Board<n>,
  step: Step<n>,
  stone: Point,
  side: Int,
) {
  require @allows(board, step), board.has(stone), 0 <= side < 2
  claim every other: Point {
    if @chain(stone, side).stones.holds(other) {
      @retires(step, other, side) == @retires(step, stone, side)
    }
  } by {
    before = sides_of(@stones, step.move.color)
    prove if side != Int(step.move.color) {
      step.stones[side].holds(other) == step.stones[side].holds(stone)
    } by {
      rules.groups_are_captured_whole(board, before, step.move.point, stone, other)
    }
  }
}

// Whether a step has retired all that it has to, except the groups with a remaining stone.
spec fn Layout.has_retired<n>(
  self,
  step: Step<n>,
  remaining: Mask<n>,
  retired: [u32],
  slot_of: [[u32; 2]],
) -> Bool {
  opaque
  slot_of.size == @slot_of.size
    and (every stone: Point {
      if remaining.holds(stone) { @retires(step, stone, @side_at(stone)) }
    })
    and (every at in retired { @is_in_use(at) })
    and every stone in 0..slot_of.size {
      every side in 0..2 {
        is_done = @retires(step, stone, side) and not @chain(stone, side).stones.meets(remaining)
        is_listed(retired, @slot(stone, side)) == is_done
          and slot_of[stone][side] == if is_done { step.slot_for(side) } else { @slot(stone, side) }
      }
    }
}

spec fn is_listed(slots: [u32], at: Int) -> Bool {
  any slot in slots { slot == at }
}

// Where the stones of a retired group go.
spec fn Step.slot_for<n>(self, side: Int) -> Int {
  if side == Int(@move.color) { @home } else { no_slot }
}

proof fn Layout.retiring_starts<n>(self, board: Board<n>, step: Step<n>, remaining: Mask<n>) {
  require @allows(board, step)

  spec home = @chains.get(step.home) else Chain<n>.empty()

  require every stone: Point {
    remaining.holds(stone)
      == (board.joins(step.move.point, stone)
        and @is_occupied(stone)
        and not home.stones.holds(stone)
        and not step.stones[1 - Int(step.move.color)].holds(stone))
  }

  claim @has_retired(step, remaining, [], @slot_of)

  prove every stone: Point {
    remaining.holds(stone)
      == (board.joins(step.move.point, stone) and @retires(step, stone, @side_at(stone)))
  } by {
    @look_up(board, stone, @side_at(stone))
    @home_has_its_stones(board, step)
    @fate_of(board, step, stone, 1 - Int(step.move.color))
    unfold @retires(step, stone, @side_at(stone))
  }

  prove every stone in 0..@slot_of.size {
    every side in 0..2 {
      if @retires(step, stone, side) { @chain(stone, side).stones.meets(remaining) }
    }
  } by {
    @look_up(board, stone, side)
    @retires_whole_groups(board, step, stone, side)
    unfold @retires(step, stone, side)
  }

  unfold @has_retired(step, remaining, [], @slot_of)
}

proof fn Layout.home_has_its_stones<n>(self, board: Board<n>, step: Step<n>) {
  require @is_sound(board), @has_home(step)

  spec home = @chains.get(step.home) else Chain<n>.empty()
  claim every stone: Point {
    home.stones.holds(stone)
      == (step.home != no_slot and @slot(stone, Int(step.move.color)) == step.home)
  }

  claim board.is_border(home.border, home.stones) and 0 <= step.home <= @chains.size
  claim if no_slot < step.home < @chains.size { @colors.get(step.home) == step.move.color }

  friend = range_list(0, @slot_of.size)
      .first_where(stone => @slot(stone, Int(step.move.color)) == step.home)
    else 0
  @look_up(board, friend, Int(step.move.color))
}

proof fn Layout.next_to_retire<n>(
  self,
  board: Board<n>,
  step: Step<n>,
  remaining: Mask<n>,
  retired: [u32],
  slot_of: [[u32; 2]],
  next: Point,
) {
  require @allows(board, step),
    @has_retired(step, remaining, retired, slot_of),
    remaining.holds(next)

  spec owner = @side_at(next)
  spec at = @slot(next, owner)
  claim 0 <= next < slot_of.size
    and slot_of[next][owner] == at
    and slot_of[next][1 - owner] == no_slot
  claim no_slot < at < @chains.size == @colors.size and Int(@colors[at]) == owner
  claim board.has(next) and @retires(step, next, owner)

  unfold @has_retired(step, remaining, retired, slot_of)
  @look_up(board, next, owner)
}

proof fn Layout.retiring_goes_on<n>(
  self,
  board: Board<n>,
  step: Step<n>,
  remaining: Mask<n>,
  retired: [u32],
  slot_of: [[u32; 2]],
  next: Point,
  assigned: [[u32; 2]],
) {
  require @allows(board, step),
    @has_retired(step, remaining, retired, slot_of),
    remaining.holds(next)

  spec owner = @side_at(next)
  spec stones = @chain(next, owner).stones

  require is_assigned(assigned, slot_of, stones, owner, step.slot_for(owner))

  spec longer = retired + [u32(@slot(next, owner))]
  claim @has_retired(step, remaining.difference(stones), longer, assigned)

  @next_to_retire(board, step, remaining, retired, slot_of, next)
  prove every stone in 0..slot_of.size {
    every side in 0..2 {
      group = @chain(stone, side).stones
      if side == owner and stones.holds(stone) {
        @slot(stone, side) == @slot(next, owner)
          and @retires(step, stone, side)
          and group.meets(remaining)
          and not group.meets(remaining.difference(stones))
      } else {
        @slot(stone, side) != @slot(next, owner)
          and group.meets(remaining) == group.meets(remaining.difference(stones))
      }
    }
  } by {
    @look_up(board, next, owner)
    @look_up(board, stone, side)
    @retires_whole_groups(board, step, next, owner)
  }

  prove every at: Int {
    is_listed(longer, at) == (is_listed(retired, at) or at == @slot(next, owner))
  }
}

// How a step changes the layout, given the slots that it retires.
spec fn Layout.leads_to<n>(
  self,
  board: Board<n>,
  step: Step<n>,
  retired: [u32],
  after: Layout<n>,
) -> Bool {
  opaque
  @allows(board, step)
    and after.stones == step.stones
    and @moves_stones(step, retired, after)
    and @fills_home(board, step, after)
}

spec fn Layout.moves_stones<n>(self, step: Step<n>, retired: [u32], after: Layout<n>) -> Bool {
  after.slot_of.size == @slot_of.size
    and (every at in retired { @is_in_use(at) })
    and every stone in 0..@slot_of.size {
      every side in 0..2 {
        is_moved =
          @retires(step, stone, side) or (stone == step.move.point and side == Int(step.move.color))
        is_listed(retired, @slot(stone, side)) == @retires(step, stone, side)
          and after.slot(stone, side)
            == if is_moved { step.slot_for(side) } else { @slot(stone, side) }
      }
    }
}

spec fn Layout.fills_home<n>(self, board: Board<n>, step: Step<n>, after: Layout<n>) -> Bool {
  Step { move, home, .. } = step
  @colors.size == @chains.size
    and after.colors.size == after.chains.size == max(@chains.size, home + 1)
    and (every at in 0..@chains.size {
      if at == no_slot or at != home {
        after.chains[at] == @chains[at] and after.colors[at] == @colors[at]
      }
    })
    and (home <= no_slot
      or (after.colors[home] == move.color
        and after.chains[home].stones == rules.joined(board, @stones[Int(move.color)], move.point)
        and board.is_border(after.chains[home].border, after.chains[home].stones)))
}

// Where a step leaves one stone.
proof fn Layout.follow<n>(
  self,
  board: Board<n>,
  step: Step<n>,
  retired: [u32],
  after: Layout<n>,
  stone: Point,
  side: Int,
) {
  require @leads_to(board, step, retired, after), board.has(stone), 0 <= side < 2

  spec joined = rules.joined(board, @stones[Int(step.move.color)], step.move.point)
  claim after.slot(stone, side)
    == if not after.stones[side].holds(stone) {
      no_slot
    } else if joined.holds(stone) {
      step.home
    } else {
      @slot(stone, side)
    }

  unfold @leads_to(board, step, retired, after)
  @fate_of(board, step, stone, side)
}

proof fn Layout.step_files<n>(
  self,
  board: Board<n>,
  step: Step<n>,
  retired: [u32],
  after: Layout<n>,
  stone: Point,
  side: Int,
) {
  require @leads_to(board, step, retired, after), board.has(stone), 0 <= side < 2
  require after.slot_of.size == board.size(), after.stones[side].holds(stone)
  claim after.is_filed(board, stone, side)

  group = board.group(after.stones[side], stone)
  prove @allows(board, step) and @fills_home(board, step, after) and after.stones == step.stones
  @follow(board, step, retired, after, stone, side)
  @fate_of(board, step, stone, side)
  @look_up(board, stone, side)
  prove every other in 0..board.size() {
    if group.holds(other) { after.slot(other, side) == after.slot(stone, side) }
  } by {
    @follow(board, step, retired, after, other, side)
    @fate_of(board, step, other, side)
  }
}

proof fn Layout.step_is_sound<n>(
  self,
  board: Board<n>,
  step: Step<n>,
  retired: [u32],
  after: Layout<n>,
) {
  require @leads_to(board, step, retired, after)
  claim after.is_sound(board)

  prove after.slot_of.size == board.size()
    and rules.fits(board, after.stones[0], after.stones[1])
    and after.colors.size == after.chains.size
    and after.chains.get(no_slot) == Chain<n>.empty()

  prove every stone in 0..board.size() {
    every side in 0..2 {
      if after.stones[side].holds(stone) {
        after.is_filed(board, stone, side)
      } else {
        after.slot_of[stone][side] == no_slot
      }
    }
  } by {
    @follow(board, step, retired, after, stone, side)
    @step_files(board, step, retired, after, stone, side)
  }
}

spec fn Undo.step<n>(self, stones: [Mask<n>; 2]) -> Step<n> {
  Step { move: Move { color: @color, point: @point }, home: @home, stones }
}

// All that committing a move does to a table, which is all that it takes to undo that.
spec fn Snapshot.leads_to<n>(self, board: Board<n>, undo: Undo, after: Snapshot<n>) -> Bool {
  opaque
  @is_sound(board)
    and after.retired.size == @retired.size + undo.retired_count
    and @retired.is_prefix_of(after.retired)
    and @layout.leads_to(
      board,
      undo.step(after.layout.stones),
      after.retired[@retired.size..],
      after.layout,
    )
    and after.keeps_unused_slots(self)
}

// Whether the only liberties that have changed are the home's, which have just been worked out.
spec fn Snapshot.counts_only_home<n>(self, before: Snapshot<n>, home: Int, empty: Mask<n>) -> Bool {
  chain = @layout.chains.get(home) else Chain<n>.empty()
  liberties = chain.border.intersection(empty)
  @liberties.size == @layout.chains.size
    and (every at, counted in @liberties {
      if at != no_slot and at == home {
        counted == liberties
      } else {
        before.liberties.get(at) == counted
      }
    })
    and every point: Point {
      @atari.holds(point)
        == if chain.stones.holds(point) { liberties.size() == 1 } else { before.atari.holds(point) }
    }
}

// placed is the table with the pending stone in its home, before its neighbors are counted again.
proof fn GroupTable.placing_is_a_step<n>(
  self,
  board: Board<n>,
  undo: Undo,
  placed: Snapshot<n>,
  empty: Mask<n>,
) {
  spec before = @snapshot()
  spec step = undo.step(@stones[1])

  require before.is_sound(board), @follows_rules(board), step.move == @move
  require placed.retired.size == @retired.size + undo.retired_count,
    @retired.is_prefix_of(placed.retired)

  spec retired = placed.retired[@retired.size..]

  require before.layout.leads_to(board, step, retired, placed.layout)
  require placed.counts_only_home(before, step.home, empty),
    are_empty_points(empty, board.all, @stones[1])

  spec others = @freed_border.difference(@joined_chain.stones)
  claim before.leads_to(board, undo, placed) and placed.can_refresh(board, empty)
  claim placed.is_current_except(@move, others)

  before.layout.step_is_sound(board, step, retired, placed.layout)
  prove before.layout.allows(board, step)
    and before.layout.fills_home(board, step, placed.layout)
    and placed.layout.stones == step.stones
  prove before.is_tidy()
  prove placed.keeps_unused_slots(before) by {
    before.layout.follow(board, step, retired, placed.layout, @move.point, Int(@move.color))
  }

  prove every stone: Point {
    every side in 0..2 {
      placed.is_current(stone, side) or placed.layout.is_due(@move, others, stone, side)
    }
  } by {
    prove board.has(stone) by { placed.layout.look_up(board, stone, side) }
    @placed_stone_is_current(board, step, retired, placed, empty, stone, side)
  }
}

proof fn GroupTable.placed_stone_is_current<n>(
  self,
  board: Board<n>,
  step: Step<n>,
  retired: [u32],
  placed: Snapshot<n>,
  empty: Mask<n>,
  stone: Point,
  side: Int,
) {
  spec before = @snapshot()
  spec others = @freed_border.difference(@joined_chain.stones)

  require before.is_sound(board),
    @follows_rules(board),
    step.move == @move,
    step.stones == @stones[1]
  require before.layout.leads_to(board, step, retired, placed.layout)
  require placed.counts_only_home(before, step.home, empty),
    are_empty_points(empty, board.all, @stones[1])
  require board.has(stone),
    placed.layout.has_stone(stone, side),
    not placed.layout.is_due(@move, others, stone, side)

  claim placed.is_current(stone, side)

  prove before.layout.allows(board, step)
    and before.layout.fills_home(board, step, placed.layout)
    and placed.layout.stones == step.stones
  before.layout.follow(board, step, retired, placed.layout, stone, side)
  before.layout.fate_of(board, step, stone, side)
  if @joined_chain.stones.holds(stone) { return }

  @bystander_is_committed(board, stone, side)
  @slot_is_exact(board, stone, side)
  slot = @slot(stone, side)
  prove placed.layout.chain(stone, side) == slot.chain == before.layout.chain(stone, side)
  prove placed.liberties.get(placed.layout.slot(stone, side)) == slot.liberties()
  prove placed.atari.holds(stone) == @atari.holds(stone)

  // The move doesn't reach this group, so the liberties that it had are still right.
  prove not @reaches(slot.chain)
  @keeps_liberties(board, slot.chain)
}

proof fn Snapshot.step_is_counted<n>(
  self,
  board: Board<n>,
  undo: Undo,
  placed: Snapshot<n>,
  after: Snapshot<n>,
) {
  require @leads_to(board, undo, placed),
    after.only_counts_since(placed),
    after.liberties.size == placed.liberties.size
  claim @leads_to(board, undo, after)
}
