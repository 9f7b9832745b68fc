// Why `refresh_around` leaves every group's liberties up to date.
part of group_table

spec fn GroupTable.snapshot_with<n>(self, atari: Mask<n>) -> Snapshot<n> {
  Snapshot { ..@snapshot(), atari }
}

spec fn Snapshot.can_refresh<n>(self, board: Board<n>, empty: Mask<n>) -> Bool {
  @layout.is_sound(board)
    and @liberties.size == @layout.chains.size
    and @liberties.get(no_slot) == Mask<n>()
    and @atari.is_in(board.all)
    and are_empty_points(empty, board.all, @layout.stones)
}

// Only the enemies next to a move, and the groups with a stone in others, may be out of date.
spec fn Snapshot.is_current_except<n>(self, move: Move, others: Mask<n>) -> Bool {
  opaque
  every stone: Point {
    every side in 0..2 {
      @is_current(stone, side) or @layout.is_due(move, others, stone, side)
    }
  }
}

spec fn Layout.is_due<n>(self, move: Move, others: Mask<n>, stone: Point, side: Int) -> Bool {
  chain = @chain(stone, side)
  chain.stones.meets(others) or (side != Int(move.color) and chain.border.holds(move.point))
}

// Whether a slot has a group that's on the board.
spec fn Layout.is_in_use<n>(self, at: Int) -> Bool {
  at != no_slot and any point: Point {
    any side in 0..2 { @slot(point, side) == at }
  }
}

// Whether nothing has changed but the liberties of the groups on the board.
spec fn Snapshot.only_counts_since<n>(self, before: Snapshot<n>) -> Bool {
  @layout == before.layout and @retired == before.retired and @keeps_unused_slots(before)
}

// An undo relies on this, since it doesn't count a retired group's liberties again.
spec fn Snapshot.keeps_unused_slots<n>(self, before: Snapshot<n>) -> Bool {
  opaque
  every at in 0..min(@liberties.size, before.liberties.size) {
    @layout.is_in_use(at) or @liberties[at] == before.liberties[at]
  }
}

spec fn Snapshot.improves_on<n>(self, before: Snapshot<n>) -> Bool {
  opaque
  @only_counts_since(before) and @is_tidy() and @loses_nothing_of(before)
}

spec fn Snapshot.loses_nothing_of<n>(self, before: Snapshot<n>) -> Bool {
  every stone: Point {
    every side in 0..2 {
      if before.is_current(stone, side) { @is_current(stone, side) }
    }
  }
}

// Whether all of the group at a point is up to date.
spec fn Snapshot.is_fresh<n>(self, point: Point, side: Int) -> Bool {
  opaque
  every stone: Point {
    if @layout.chain(point, side).stones.holds(stone) { @is_current(stone, side) }
  }
}

spec fn Snapshot.refreshed<n>(self, at: Int, empty: Mask<n>) -> Snapshot<n> {
  if not (0 <= at < min(@liberties.size, @layout.chains.size)) { return self }
  chain = @layout.chains[at]
  liberties = chain.border.intersection(empty)
  Snapshot {
    ..self,
    liberties: @liberties.with_item_at(at, liberties),
    atari: with_atari(@atari, chain.stones, liberties.count()),
  }
}

proof fn Snapshot.refreshing_starts<n>(self, board: Board<n>, empty: Mask<n>) {
  require @can_refresh(board, empty)
  claim Snapshot { ..self, atari: @atari.difference(empty) }.improves_on(self)
}

proof fn Snapshot.refreshing_goes_on<n>(
  self,
  board: Board<n>,
  before: Snapshot<n>,
  empty: Mask<n>,
  point: Point,
  owner: Int,
) {
  require before.can_refresh(board, empty), @improves_on(before), board.has(point), 0 <= owner < 2

  spec next = @refreshed(@layout.slot(point, owner), empty)
  claim next.improves_on(before) and next.is_fresh(point, owner)
  claim every stone: Point {
    every side in 0..2 {
      if @is_fresh(stone, side) or @layout.chain(point, owner).stones.holds(stone) {
        next.is_fresh(stone, side)
      }
    }
  } by {
    @layout.look_up(board, stone, side)
    unfold @is_fresh(stone, side)
    unfold next.is_fresh(stone, side)
  }

  claim @layout == before.layout
  claim @layout.has_stone(point, 1 - owner) == (@layout.slot(point, 1 - owner) != no_slot)
  claim not (@layout.has_stone(point, 0) and @layout.has_stone(point, 1))

  unfold @improves_on(before)
  @layout.look_up(board, point, owner)
  prove @layout.has_stone(point, 1 - owner) == (@layout.slot(point, 1 - owner) != no_slot) by {
    @layout.look_up(board, point, 1 - owner)
  }

  prove every stone: Point {
    every side in 0..2 {
      if @is_current(stone, side) or @layout.chain(point, owner).stones.holds(stone) {
        next.is_current(stone, side)
      }
    }
  } by {
    @layout.look_up(board, stone, side)
    unfold @is_current(stone, side)
    unfold next.is_current(stone, side)
  }

  prove next.is_tidy() by { Mask<n>().intersection(empty).same_points(Mask<n>()) }
  prove next.keeps_unused_slots(before) by { unfold @keeps_unused_slots(before) }
}

proof fn Snapshot.refreshing_ends<n>(
  self,
  board: Board<n>,
  before: Snapshot<n>,
  empty: Mask<n>,
  move: Move,
  others: Mask<n>,
) {
  require before.can_refresh(board, empty),
    @improves_on(before),
    before.is_current_except(move, others)
  require board.has(move.point),
    every next in board.near(move.point) { @is_fresh(next, 1 - Int(move.color)) }
  require every other: Point {
    every side in 0..2 {
      if others.holds(other) { @is_fresh(other, side) }
    }
  }

  claim @is_sound(board) and @only_counts_since(before)

  unfold @improves_on(before)
  prove every stone: Point {
    every side in 0..2 { @is_current(stone, side) }
  } by {
    @layout.look_up(board, stone, side)
    prove @layout.is_due(move, others, stone, side)
    prove every other: Point {
      if @layout.chain(stone, side).stones.holds(other) { not @is_fresh(other, side) }
    }

    prove side == 1 - Int(move.color)
    prove board.touches(move.point, @layout.chain(stone, side).stones)
  }
}
