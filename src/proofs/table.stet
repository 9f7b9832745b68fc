// What it means for a table's committed groups to be the ones on the board.
//
// A side is a color's number, which is what the table's arrays are indexed by.
part of group_table

// Which stones are in which slot. It leaves the liberties out, so it stays the same while those are
// worked out.
spec data Layout<n> {
  stones: [Mask<n>; 2],
  chains: List<Chain<n>>,
  colors: List<Color>,
  slot_of: List<[u32; 2]>,
}

// All that a table has committed.
spec data Snapshot<n> {
  layout: Layout<n>,
  liberties: List<Mask<n>>,
  atari: Mask<n>,
  retired: List<u32>,
}

spec fn Slot.liberties<n>(self) -> Mask<n> { Mask<n>.of(@group.liberties) }

// The slot that a point leads to. Unlike an index, it can be asked of any point.
spec fn GroupTable.slot<n>(self, point: Point, side: Int) -> Slot<n> {
  if 0 <= point < @slot_of.size and 0 <= side < 2 and @slot_of[point][side] < @slots.size {
    @slots[@slot_of[point][side]]
  } else {
    Slot<n>.empty()
  }
}

spec fn GroupTable.layout<n>(self) -> Layout<n> {
  Layout {
    stones: @stones[0],
    chains: @slots.map(slot => slot.chain),
    colors: @slots.map(slot => slot.group.color),
    slot_of: @slot_of,
  }
}

spec fn GroupTable.snapshot<n>(self) -> Snapshot<n> {
  Snapshot {
    layout: @layout(),
    liberties: @slots.map(slot => slot.liberties()),
    atari: @atari,
    retired: @retired,
  }
}

// Unlike indexes, these two can be asked of any point.
spec fn Layout.slot<n>(self, point: Point, side: Int) -> Int {
  if 0 <= point < @slot_of.size and 0 <= side < 2 { @slot_of[point][side] } else { no_slot }
}

spec fn Layout.chain<n>(self, point: Point, side: Int) -> Chain<n> {
  @chains.get(@slot(point, side)) else Chain<n>.empty()
}

spec fn Layout.has_stone<n>(self, point: Point, side: Int) -> Bool {
  0 <= side < 2 and @stones[side].holds(point)
}

spec fn Layout.is_occupied<n>(self, point: Point) -> Bool {
  @stones[0].holds(point) or @stones[1].holds(point)
}

// Each point leads to a slot, and no_slot is empty.
spec fn Layout.is_in_range<n>(self, board: Board<n>) -> Bool {
  @slot_of.size == board.size()
    and @colors.size == @chains.size
    and @chains.size > 0
    and @chains[no_slot] == Chain<n>.empty()
    and rules.fits(board, @stones[0], @stones[1])
    and every point in 0..@slot_of.size {
      every side in 0..2 { @slot_of[point][side] < @chains.size }
    }
}

// A stone's slot has its whole group and nothing more, and the rest of that group leads there too.
spec fn Layout.is_filed<n>(self, board: Board<n>, stone: Point, side: Int) -> Bool {
  require 0 <= side < 2, 0 <= stone < @slot_of.size

  at = @slot_of[stone][side]
  stone < n
    and no_slot < at < min(@chains.size, @colors.size)
    and Int(@colors[at]) == side
    and @chains[at].stones == board.group(@stones[side], stone)
    and board.is_border(@chains[at].border, @chains[at].stones)
    and every other in 0..@slot_of.size {
      if @chains[at].stones.holds(other) { @slot_of[other][side] == at }
    }
}

spec fn Layout.is_sound<n>(self, board: Board<n>) -> Bool {
  opaque
  @is_in_range(board) and every point in 0..@slot_of.size {
    every side in 0..2 {
      if @stones[side].holds(point) {
        @is_filed(board, point, side)
      } else {
        @slot_of[point][side] == no_slot
      }
    }
  }
}

// If there's such a stone, its slot's liberties are up to date, and so is its bit in atari.
spec fn Snapshot.is_current<n>(self, stone: Point, side: Int) -> Bool {
  opaque
  at = @layout.slot(stone, side)
  not @layout.has_stone(stone, side)
    or (at < @liberties.size
      and @atari.holds(stone) == (@liberties[at].size() == 1)
      and are_empty_points(@liberties[at], @layout.chain(stone, side).border, @layout.stones))
}

// Whether points are exactly those of a border that have no stone.
spec fn are_empty_points<n>(points: Mask<n>, border: Mask<n>, stones: [Mask<n>; 2]) -> Bool {
  every point: Point {
    points.holds(point)
      == (border.holds(point) and not (stones[0].holds(point) or stones[1].holds(point)))
  }
}

spec fn Snapshot.is_sound<n>(self, board: Board<n>) -> Bool {
  opaque
  @layout.is_sound(board) and @is_tidy() and every stone: Point {
    every side in 0..2 { @is_current(stone, side) }
  }
}

// Nothing is recorded for stones that aren't there.
spec fn Snapshot.is_tidy<n>(self) -> Bool {
  @liberties.size == @layout.chains.size
    and @liberties.get(no_slot) == Mask<n>()
    and every point: Point {
      if @atari.holds(point) { @layout.is_occupied(point) }
    }
}

// The same while a table is being set up, when only the stones that are done have slots.
spec fn Snapshot.has_filed<n>(self, board: Board<n>, done: Mask<n>) -> Bool {
  opaque
  @layout.is_in_range(board)
    and @liberties.size == @layout.chains.size
    and @liberties[no_slot] == Mask<n>()
    and @atari.is_in(done)
    and every point in 0..@layout.slot_of.size {
      every side in 0..2 {
        if done.holds(point) and @layout.stones[side].holds(point) {
          @layout.is_filed(board, point, side) and @is_current(point, side)
        } else {
          @layout.slot_of[point][side] == no_slot
        }
      }
    }
}

// Whether some stones of one side now lead to a slot, and every other point leads where it did.
spec fn is_assigned<n>(
  now: [[u32; 2]],
  before: [[u32; 2]],
  stones: Mask<n>,
  owner: Int,
  at: Int,
) -> Bool {
  now.size == before.size and every point in 0..now.size {
    every side in 0..2 {
      now[point][side]
        == if side == owner and stones.holds(point) { at } else { before[point][side] }
    }
  }
}

proof fn Snapshot.files_a_group<n>(
  self,
  board: Board<n>,
  before: Snapshot<n>,
  done: Mask<n>,
  color: Color,
  chain: Chain<n>,
  empty: Mask<n>,
) {
  spec was = before.layout
  spec liberties = chain.border.intersection(empty)

  require before.has_filed(board, done),
    not done.meets(chain.stones),
    are_empty_points(empty, board.all, was.stones)
  require board.is_group(chain.stones, was.stones[Int(color)]),
    board.is_border(chain.border, chain.stones)
  require @layout.stones == was.stones,
    @layout.chains == was.chains + [chain],
    @layout.colors == was.colors + [color]
  require is_assigned(@layout.slot_of, was.slot_of, chain.stones, Int(color), was.chains.size)
  require @liberties == before.liberties + [liberties],
    @atari == with_atari(before.atari, chain.stones, liberties.count())

  claim @has_filed(board, done.union(chain.stones))

  unfold before.has_filed(board, done)
  prove every stone in 0..was.slot_of.size {
    every side in 0..2 {
      if was.stones[side].holds(stone) and (done.holds(stone) or chain.stones.holds(stone)) {
        @layout.is_filed(board, stone, side) and @is_current(stone, side)
      }
    }
  } by {
    unfold before.is_current(stone, side)
    unfold @is_current(stone, side)
    if chain.stones.holds(stone) { board.is_the_group(chain.stones, was.stones[side], stone) }
  }

  unfold @has_filed(board, done.union(chain.stones))
}

// What a new table is like. Some of its groups may have no liberty.
pub spec fn GroupTable.is_set_up<n>(self, board: Board<n>) -> Bool {
  @snapshot().is_sound(board) and not @is_pending and @undos.is_empty() and @earlier.is_empty()
}

// A chain that a point leads to has just the stones that lead to its slot.
proof fn GroupTable.slots_are_apart<n>(self, board: Board<n>) {
  require @snapshot().is_sound(board)
  claim @slot_of.size == board.size() and rules.fits(board, @stones[0][0], @stones[0][1])
  claim @slots.size > 0 and @slots[no_slot].chain == Chain<n>.empty()
  claim every point in 0..@slot_of.size {
    every side in 0..2 {
      at = @slot_of[point][side]
      at < @slots.size
        and (at != no_slot) == @stones[0][side].holds(point)
        and board.is_border(@slots[at].chain.border, @slots[at].chain.stones)
        and every other: Point {
          @slots[at].chain.stones.holds(other)
            == (at != no_slot and board.has(other) and @slot_of[other][side] == at)
        }
    }
  }
}

// Each call of `Board.each_near` accounts for all the stones of one slot.
proof fn GroupTable.visit_finds_a_slot<n>(
  self,
  board: Board<n>,
  point: Point,
  calls: Int,
  side: Int,
) {
  require @snapshot().is_sound(board),
    board.has(point),
    0 <= calls < board.near(point).size,
    0 <= side < 2

  spec found = @slot(board.near(point)[calls], side)
  claim every stone: Point {
    stones = @slot(stone, side).chain.stones
    board.has_visited(point, calls + 1, stones)
      == (board.has_visited(point, calls, stones) or found.chain.stones.holds(stone))
  }

  claim every stone: Point {
    if found.chain.stones.holds(stone) { @slot(stone, side) == found }
  }

  @slots_are_apart(board)
}

// Together, they find the chains that are next to an empty point.
proof fn GroupTable.visits_find_the_neighbors<n>(self, board: Board<n>, point: Point, side: Int) {
  require @snapshot().is_sound(board),
    board.has(point),
    0 <= side < 2,
    not @stones[0][side].holds(point)
  claim every stone: Point {
    chain = @slot(stone, side).chain
    board.has_visited(point, board.near(point).size, chain.stones) == chain.border.holds(point)
  }

  @slots_are_apart(board)
}

pub proof fn union_has_its_border<n>(board: Board<n>, a: Chain<n>, b: Chain<n>) {
  require board.is_border(a.border, a.stones), board.is_border(b.border, b.stones)
  claim board.is_border(a.union(b).border, a.union(b).stones)
}

// What a sound layout says of one point.
proof fn Layout.look_up<n>(self, board: Board<n>, point: Point, side: Int) {
  require @is_sound(board), 0 <= side < 2

  spec at = @slot(point, side)
  spec chain = @chain(point, side)
  claim @slot_of.size == board.size() and rules.fits(board, @stones[0], @stones[1])
  claim at < @chains.size == @colors.size and @chains[no_slot] == Chain<n>.empty()
  claim (at != no_slot) == @stones[side].holds(point)
    and board.is_border(chain.border, chain.stones)
  claim if at != no_slot {
    Int(@colors[at]) == side
      and chain.stones == board.group(@stones[side], point)
      and chain.stones.holds(point)
  }

  claim every other: Point {
    chain.stones.holds(other) == (at != no_slot and @slot(other, side) == at)
  }

  claim every other: Point { at == no_slot or @slot(other, 1 - side) != at }
}
