// Why undoing a committed move brings back the very table that it was played on.
part of group_table

// Whether each undo describes the step from one snapshot to the next, and the last one leads to
// now.
spec fn is_record<n>(
  board: Board<n>,
  earlier: [Snapshot<n>],
  undos: [Undo],
  now: Snapshot<n>,
) -> Bool {
  opaque
  earlier.size == undos.size and every i, undo in undos {
    earlier[i].leads_to(board, undo, earlier.get(i + 1) else now)
  }
}

proof fn record_grows<n>(
  board: Board<n>,
  earlier: [Snapshot<n>],
  undos: [Undo],
  now: Snapshot<n>,
  undo: Undo,
  next: Snapshot<n>,
) {
  require is_record(board, earlier, undos, now), now.leads_to(board, undo, next)
  claim is_record(board, earlier + [now], undos + [undo], next)
}

proof fn record_shrinks<n>(
  board: Board<n>,
  earlier: [Snapshot<n>],
  undos: [Undo],
  now: Snapshot<n>,
) {
  require is_record(board, earlier, undos, now), earlier.size > 0

  spec last = earlier.size - 1
  claim undos.size == earlier.size and earlier[last].leads_to(board, undos[last], now)
  claim is_record(board, earlier[..last], undos[..last], earlier[last])
}

// The job of taking a table from start back to goal.
spec data Reversal<n> { board: Board<n>, goal: Snapshot<n>, undo: Undo, start: Snapshot<n> }

// What `revert` changes as it brings the retired slots back.
spec data Revived<n> {
  slot_of: List<[u32; 2]>,
  atari: Mask<n>,
  added: Chain<n>,
  refilled_border: Mask<n>,
}

spec fn GroupTable.revived<n>(self, added: Chain<n>, refilled_border: Mask<n>) -> Revived<n> {
  Revived { slot_of: @slot_of, atari: @atari, added, refilled_border }
}

spec fn Reversal.is_possible<n>(self) -> Bool {
  @goal.leads_to(@board, @undo, @start) and @start.is_sound(@board)
}

spec fn Reversal.step<n>(self) -> Step<n> { @undo.step(@start.layout.stones) }

spec fn Reversal.retired<n>(self) -> [u32] {
  @start.retired[min(@goal.retired.size, @start.retired.size)..]
}

proof fn Reversal.basics<n>(self) {
  require @is_possible()
  claim @goal.is_sound(@board)
    and @goal.is_tidy()
    and @start.is_tidy()
    and @start.keeps_unused_slots(@goal)
  claim @start.retired.size == @goal.retired.size + @undo.retired_count
    and @goal.retired.is_prefix_of(@start.retired)
  claim @goal.layout.leads_to(@board, @step(), @retired(), @start.layout)
  claim @goal.layout.allows(@board, @step())
    and @goal.layout.fills_home(@board, @step(), @start.layout)
}

// Nothing has touched a retired slot since its group left the board.
proof fn Reversal.slot_is_intact<n>(self, stone: Point, side: Int) {
  spec layout = @goal.layout
  spec at = layout.slot(stone, side)

  require @is_possible(), @board.has(stone), 0 <= side < 2, is_listed(@retired(), at)

  claim layout.retires(@step(), stone, side) and no_slot < at < layout.chains.size
  claim @start.layout.chains.get(at) == layout.chains[at]
    and @start.layout.colors.get(at) == layout.colors.get(at)
  claim @start.liberties.get(at) == @goal.liberties.get(at)

  @basics()

  prove layout.retires(@step(), stone, side)
      and no_slot < at < layout.chains.size
      and at != @undo.home by {
    layout.look_up(@board, stone, side)
  }

  prove not @start.layout.is_in_use(at)
}

// Whether the first few retired slots have been brought back.
spec fn Reversal.has_revived<n>(self, count: Int, now: Revived<n>) -> Bool {
  opaque
  0 <= count <= @retired().size
    and now.slot_of.size == @board.size()
    and now.atari.is_in(@board.all)
    and @board.is_border(now.added.border, now.added.stones)
    and every stone in 0..@board.size() {
      @accounts_for(
        stone,
        is_listed(@retired()[..count], @goal.layout.slot(stone, @goal.layout.side_at(stone))),
        now,
      )
    }
}

spec fn Reversal.accounts_for<n>(self, stone: Point, is_back: Bool, now: Revived<n>) -> Bool {
  opaque
  owner = @goal.layout.side_at(stone)
  is_added = is_back or stone == @undo.point
  0 <= stone < now.slot_of.size
    and now.added.stones.holds(stone) == is_added
    and now.atari.holds(stone) == (if is_back { @goal.atari } else { @start.atari }).holds(stone)
    and (not is_back
      or @start.layout.is_occupied(stone)
      or @goal.layout.chain(stone, owner).border.is_in(now.refilled_border))
    and every side in 0..2 {
      now.slot_of[stone][side]
        == if is_added { @goal.layout.slot(stone, side) } else { @start.layout.slot(stone, side) }
    }
}

// What the step did to one point.
proof fn Reversal.look_up<n>(self, stone: Point) {
  require @is_possible(), @board.has(stone)

  spec layout = @goal.layout
  spec owner = layout.side_at(stone)
  claim layout.slot_of.size == @start.layout.slot_of.size == @board.size()
  claim is_listed(@retired(), layout.slot(stone, owner)) == layout.retires(@step(), stone, owner)
  claim every side in 0..2 {
    if stone == @undo.point and side == Int(@undo.color) {
      layout.slot(stone, side) == no_slot
    } else {
      @start.layout.slot(stone, side) == layout.slot(stone, side)
        or (side == owner and layout.retires(@step(), stone, owner))
    }
  }

  @basics()
  unfold layout.leads_to(@board, @step(), @retired(), @start.layout)
  layout.look_up(@board, stone, Int(@undo.color))
}

proof fn Reversal.reviving_starts<n>(self, now: Revived<n>) {
  require @is_possible(),
    now.atari == @start.atari,
    @board.is_border(now.added.border, now.added.stones)
  require every stone: Point { now.added.stones.holds(stone) == (stone == @undo.point) }
  require is_assigned(
    now.slot_of,
    @start.layout.slot_of,
    now.added.stones,
    Int(@undo.color),
    no_slot,
  )
  claim @has_revived(0, now)

  prove now.slot_of.size == @board.size() and now.atari.is_in(@board.all) by {
    @start.layout.look_up(@board, 0, 0)
  }

  prove every stone in 0..@board.size() { @accounts_for(stone, false, now) } by {
    @look_up(stone)
    unfold @accounts_for(stone, false, now)
  }
}

proof fn Reversal.reviving_goes_on<n>(
  self,
  done: Int,
  slot: Slot<n>,
  was_empty: Mask<n>,
  now: Revived<n>,
  next: Revived<n>,
) {
  require @is_possible(), @has_revived(done, now), 0 <= done < @retired().size

  spec at = @retired()[done]

  require @start.layout.chains.get(at) == slot.chain,
    @start.layout.colors.get(at) == slot.group.color,
    @start.liberties.get(at) == slot.liberties()
  require are_empty_points(was_empty, @board.all, @start.layout.stones)
  require is_assigned(next.slot_of, now.slot_of, slot.chain.stones, Int(slot.group.color), at)
  require next.added == now.added.union(slot.chain)
  require next.atari == with_atari(now.atari, slot.chain.stones, slot.group.liberty_count)
  require next.refilled_border
    == now.refilled_border.union(slot.chain.border.only_if(slot.chain.stones.has_any(was_empty)))

  claim @has_revived(done + 1, next)

  layout = @goal.layout
  prove layout.is_sound(@board)
      and layout.is_in_use(at)
      and layout.slot_of.size == @board.size() by {
    @basics()
    layout.look_up(@board, 0, 0)
    unfold layout.leads_to(@board, @step(), @retired(), @start.layout)
  }

  member = range_list(0, @board.size())
      .first_where(stone => layout.slot(stone, 0) == at or layout.slot(stone, 1) == at)
    else 0
  side = Int(layout.slot(member, 1) == at)
  prove @board.has(member) and layout.slot(member, side) == at
  @slot_is_intact(member, side)
  layout.look_up(@board, member, side)
  unfold @has_revived(done, now)
  union_has_its_border(@board, now.added, slot.chain)
  prove every stone in 0..@board.size() {
    @accounts_for(
      stone,
      is_listed(@retired()[..done + 1], layout.slot(stone, layout.side_at(stone))),
      next,
    )
  } by {
    own_slot = layout.slot(stone, layout.side_at(stone))
    was_back = is_listed(@retired()[..done], own_slot)
    is_back = is_listed(@retired()[..done + 1], own_slot)
    prove is_back == (was_back or own_slot == at)
    prove (own_slot == at) == slot.chain.stones.holds(stone)
    prove if own_slot == at {
      layout.side_at(stone) == side and @goal.atari.holds(stone) == (slot.group.liberty_count == 1)
    } by {
      @basics()
      unfold @goal.is_sound(@board)
      unfold @goal.is_current(stone, side)
    }

    @look_up(stone)
    unfold @accounts_for(stone, was_back, now)
    unfold @accounts_for(stone, is_back, next)
  }

  unfold @has_revived(done + 1, next)
}

proof fn Reversal.has_accounted_for<n>(self, now: Revived<n>, stone: Point) {
  require @is_possible(), @has_revived(@retired().size, now), @board.has(stone)
  claim @accounts_for(stone, @goal.layout.retires(@step(), stone, @goal.layout.side_at(stone)), now)
}

proof fn Reversal.reviving_ends<n>(self, now: Revived<n>) {
  require @is_possible(), @has_revived(@retired().size, now)
  claim now.slot_of == @goal.layout.slot_of

  layout = @goal.layout

  prove every stone in 0..@board.size() { now.slot_of[stone] == layout.slot_of[stone] } by {
    @look_up(stone)
  }
}

// Without what the move added, the home has the stones that it had before.
proof fn Reversal.home_splits<n>(self, now: Revived<n>, rest: Mask<n>) {
  spec layout = @goal.layout
  spec joined = @start.layout.chains.get(@undo.home) else Chain<n>.empty()
  spec home = layout.chains.get(@undo.home) else Chain<n>.empty()

  require @is_possible(),
    @has_revived(@retired().size, now),
    rest == joined.stones.difference(now.added.stones)

  claim rest == home.stones and @board.is_border(home.border, rest)
  claim @board.is_border(joined.border, joined.stones)
    and @board.is_border(now.added.border, now.added.stones)
  claim rest.is_empty() == (@undo.home == no_slot or @undo.home == layout.chains.size)
  claim rest.is_empty() or layout.colors.get(@undo.home) == @undo.color

  @basics()
  layout.home_has_its_stones(@board, @step())
  prove every stone in 0..@board.size() { rest.holds(stone) == home.stones.holds(stone) } by {
    @has_accounted_for(now, stone)
    layout.look_up(@board, stone, Int(@undo.color))
    layout.fate_of(@board, @step(), stone, Int(@undo.color))
  }

  rest.same_points(home.stones)
}

// placed has the goal's layout, but the liberties around the move haven't been counted again.
proof fn Reversal.only_neighbors_are_due<n>(
  self,
  now: Revived<n>,
  placed: Snapshot<n>,
  empty: Mask<n>,
) {
  require @is_possible(), @has_revived(@retired().size, now), placed.layout == @goal.layout
  require placed.counts_only_home(Snapshot { ..@start, atari: now.atari }, @undo.home, empty)
  require are_empty_points(empty, @board.all, @goal.layout.stones)
  claim placed.can_refresh(@board, empty)
    and placed.is_current_except(@step().move, now.refilled_border)
  claim placed.keeps_unused_slots(@goal)

  layout = @goal.layout
  prove placed.can_refresh(@board, empty) by {
    @basics()
    layout.look_up(@board, 0, 0)
    layout.home_has_its_stones(@board, @step())
    unfold @has_revived(@retired().size, now)
  }

  prove placed.keeps_unused_slots(@goal) by {
    @basics()
    prove every at in 0..layout.chains.size {
      if @start.layout.is_in_use(at) { layout.is_in_use(at) }
    } by {
      unfold layout.leads_to(@board, @step(), @retired(), @start.layout)
    }

    unfold @start.keeps_unused_slots(@goal)
    unfold placed.keeps_unused_slots(@goal)
  }

  prove every stone: Point {
    every side in 0..2 {
      placed.is_current(stone, side)
        or layout.is_due(@step().move, now.refilled_border, stone, side)
    }
  } by {
    unfold placed.is_current(stone, side)
    @stone_is_current(now, placed, empty, stone, side)
  }

  unfold placed.is_current_except(@step().move, now.refilled_border)
}

proof fn Reversal.stone_is_current<n>(
  self,
  now: Revived<n>,
  placed: Snapshot<n>,
  empty: Mask<n>,
  stone: Point,
  side: Int,
) {
  spec layout = @goal.layout

  require @is_possible(), @has_revived(@retired().size, now), placed.layout == layout
  require placed.counts_only_home(Snapshot { ..@start, atari: now.atari }, @undo.home, empty)
  require are_empty_points(empty, @board.all, layout.stones)
  require layout.has_stone(stone, side),
    not layout.is_due(@step().move, now.refilled_border, stone, side)

  claim placed.is_current(stone, side)

  @basics()
  layout.look_up(@board, stone, side)
  layout.fate_of(@board, @step(), stone, side)
  layout.home_has_its_stones(@board, @step())
  unfold placed.is_current(stone, side)
  if layout.slot(stone, side) == @undo.home { return }

  @look_up(stone)
  @has_accounted_for(now, stone)
  unfold @accounts_for(stone, layout.retires(@step(), stone, side), now)
  prove placed.atari.holds(stone) == now.atari.holds(stone)
  if layout.retires(@step(), stone, side) {
    @slot_is_intact(stone, side)
    unfold @goal.is_sound(@board)
    unfold @goal.is_current(stone, side)
    return
  }

  chain = layout.chain(stone, side)
  prove not chain.border.holds(@undo.point)
  prove every point: Point {
    if chain.border.holds(point) {
      layout.is_occupied(point) == @start.layout.is_occupied(point)
    }
  } by {
    @change_is_noticed(now, point)
  }

  unfold @start.is_sound(@board)
  unfold @start.is_current(stone, side)
}

// A point that the undo fills has all its neighbors in refilled_border.
proof fn Reversal.change_is_noticed<n>(self, now: Revived<n>, point: Point) {
  spec layout = @goal.layout

  require @is_possible(),
    @has_revived(@retired().size, now),
    @board.has(point),
    point != @undo.point
  require layout.is_occupied(point) != @start.layout.is_occupied(point)

  claim every next: Point {
    if @board.joins(point, next) { now.refilled_border.holds(next) }
  }

  owner = layout.side_at(point)
  prove layout.retires(@step(), point, owner) and layout.has_stone(point, owner) by {
    layout.fate_of(@board, @step(), point, 0)
    layout.fate_of(@board, @step(), point, 1)
  }

  layout.look_up(@board, point, owner)
  @has_accounted_for(now, point)
}

// The layout decides all the rest of a sound snapshot, except for its unused slots.
proof fn Snapshot.is_restored<n>(self, board: Board<n>, placed: Snapshot<n>, goal: Snapshot<n>) {
  require @is_sound(board),
    goal.is_sound(board),
    @only_counts_since(placed),
    placed.only_counts_since(goal)
  require placed.liberties.size == placed.layout.chains.size
  claim self == goal

  unfold goal.is_sound(board)
  prove every stone: Point {
    every side in 0..2 {
      at = @layout.slot(stone, side)
      @liberties.get(at) == goal.liberties.get(at)
        and (not @layout.has_stone(stone, side) or @atari.holds(stone) == goal.atari.holds(stone))
    }
  } by {
    @layout.look_up(board, stone, side)
    unfold @is_current(stone, side)
    unfold goal.is_current(stone, side)
    @liberties[@layout.slot(stone, side)].same_points(goal.liberties[@layout.slot(stone, side)])
  }

  @atari.same_points(goal.atari)
  prove every at, counted in @liberties { counted == goal.liberties[at] } by {
    unfold @keeps_unused_slots(placed)
  }
}
