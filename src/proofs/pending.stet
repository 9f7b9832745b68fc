// What it means for a table's answers to be right, whether or not a move is pending.
part of group_table

pub spec fn GroupTable.is_exact<n>(self, board: Board<n>) -> Bool {
  opaque
  @snapshot().is_sound(board)
    and rules.can_stand(board, @stones[0][0], @stones[0][1])
    and (not @is_pending or @is_previewed(board))
    and is_record(board, @earlier, @undos, @snapshot())
}

// The committed stones, as the pending move's color sees them.
spec fn GroupTable.before_move<n>(self) -> Sides<n> {
  Sides {
    color: @move.color,
    own: @stones[0][Int(@move.color)],
    enemy: @stones[0][1 - Int(@move.color)],
  }
}

spec fn GroupTable.is_previewed<n>(self, board: Board<n>) -> Bool {
  @follows_rules(board)
    and @joined.color == @move.color
    and @joined.has_stones(@joined_chain.stones)
    and is_counted(@joined, @joined_chain, @stones[1])
    and @counts_bystanders()
}

spec fn GroupTable.counts_bystanders<n>(self) -> Bool {
  every stone: Point {
    every side in 0..2 {
      slot = @slot(stone, side)
      if @is_bystander(stone, side) and @reaches(slot.chain) {
        is_counted(slot.touched, slot.chain, @stones[1])
      }
    }
  }
}

spec fn GroupTable.follows_rules<n>(self, board: Board<n>) -> Bool {
  (before, point) = (@before_move(), @move.point)
  rules.is_open(board, before, point)
    and @stones[1][Int(@move.color)] == rules.after_move(board, before, point).own
    and @stones[1][1 - Int(@move.color)] == rules.after_move(board, before, point).enemy
    and @joined_chain.stones == rules.joined(board, before.own, point)
    and board.is_border(@joined_chain.border, @joined_chain.stones)
    and board.is_border(@freed_border, rules.removed(board, before, point))
}

// Whether the pending move leaves a stone on the board, in the group that it had.
spec fn GroupTable.is_bystander<n>(self, stone: Point, side: Int) -> Bool {
  require 0 <= side < 2

  @stones[1][side].holds(stone) and not @joined_chain.stones.holds(stone)
}

spec fn GroupTable.reaches<n>(self, chain: Chain<n>) -> Bool {
  chain.border.holds(@move.point) or chain.stones.meets(@freed_border)
}

// Whether a group has the liberties that these stones leave a chain.
spec fn is_counted<n>(group: Group<n>, chain: Chain<n>, stones: [Mask<n>; 2]) -> Bool {
  liberties = Mask<n>.of(group.liberties)
  are_empty_points(liberties, chain.border, stones) and group.liberty_count == liberties.size()
}

// The chain that has a stone, once any pending move is taken into account.
pub spec fn GroupTable.chain_with<n>(self, color: Color, stone: Point) -> Chain<n> {
  if @is_pending and @joined_chain.stones.holds(stone) { return @joined_chain }
  @slot(stone, Int(color)).chain
}

// The record that `group_of` reads.
pub spec fn GroupTable.group_with<n>(self, color: Color, stone: Point) -> Group<n> {
  if @is_pending and @joined_chain.stones.holds(stone) { return @joined }
  slot = @slot(stone, Int(color))
  if @is_pending and @reaches(slot.chain) { slot.touched } else { slot.group }
}

pub proof fn GroupTable.can_stand<n>(self, board: Board<n>, color: Color) {
  require @is_exact(board)
  claim rules.can_stand(board, @sides(color).own, @sides(color).enemy)

  if @is_pending { rules.move_can_stand(board, @before_move(), @move.point) }
}

// What the layout says of one committed stone.
proof fn GroupTable.slot_is_exact<n>(self, board: Board<n>, stone: Point, side: Int) {
  require @snapshot().is_sound(board), 0 <= side < 2, @stones[0][side].holds(stone)
  claim 0 <= stone < @slot_of.size
    and @slot_of[stone][side] < @slots.size
    and @slot_of[stone][1 - side] == no_slot

  spec slot = @slots[@slot_of[stone][side]]
  claim slot.chain.stones == board.group(@stones[0][side], stone)
  claim board.is_border(slot.chain.border, slot.chain.stones)
  claim Int(slot.group.color) == side and is_counted(slot.group, slot.chain, @stones[0])
  claim @atari.holds(stone) == (slot.group.liberty_count == 1)
  claim every other: Point {
    if slot.chain.stones.holds(other) {
      0 <= other < @slot_of.size and @slot_of[other][side] == @slot_of[stone][side]
    }
  }

  claim @slots[no_slot].chain == Chain<n>.empty()

  unfold @snapshot().is_current(stone, side)
  @layout().look_up(board, stone, side)
}

pub proof fn GroupTable.chain_is_exact<n>(self, board: Board<n>, color: Color, stone: Point) {
  require @is_exact(board), @sides(color).own.holds(stone)

  spec chain = @chain_with(color, stone)
  claim chain.stones == board.group(@sides(color).own, stone)
  claim board.is_border(chain.border, chain.stones)

  unfold @is_exact(board)
  if @is_pending {
    rules.stones_after_move(board, @before_move(), @move.point)
    rules.groups_after_move(board, @before_move(), @move.point, stone)
  }

  if @stones[0][Int(color)].holds(stone) { @slot_is_exact(board, stone, Int(color)) }
}

// With no move pending, that's true of an empty point too.
pub proof fn GroupTable.committed_chain_is_exact<n>(
  self,
  board: Board<n>,
  color: Color,
  point: Point,
) {
  require @is_exact(board), not @is_pending, board.has(point)

  spec chain = @chain_with(color, point)
  claim chain.stones == board.group(@sides(color).own, point)
  claim board.is_border(chain.border, chain.stones)

  @layout().look_up(board, point, Int(color))
}

// A group that the pending move doesn't reach keeps its liberties.
proof fn GroupTable.keeps_liberties<n>(self, board: Board<n>, chain: Chain<n>) {
  require @follows_rules(board),
    board.is_border(chain.border, chain.stones),
    not chain.stones.meets(@freed_border)
  claim every point: Point {
    if chain.border.holds(point) {
      (@stones[1][0].holds(point) or @stones[1][1].holds(point))
        == (point == @move.point or @stones[0][0].holds(point) or @stones[0][1].holds(point))
    }
  }
}

pub proof fn GroupTable.group_is_exact<n>(self, board: Board<n>, color: Color, stone: Point) {
  require @is_exact(board) or @is_set_up(board), @sides(color).own.holds(stone)
  claim rules.is_group_at(board, @sides(color), stone, @group_with(color, stone))
  claim 0 <= stone < @slot_of.size and @slot_of[stone][Int(color)] < @slots.size

  if @stones[0][Int(color)].holds(stone) { @slot_is_exact(board, stone, Int(color)) }
  prove 0 <= stone < @slot_of.size and @slot_of[stone][Int(color)] < @slots.size by {
    if @is_pending { @can_stand(board, color) }
  }

  chain = @chain_with(color, stone)
  if @is_pending {
    @chain_is_exact(board, color, stone)
    rules.stones_after_move(board, @before_move(), @move.point)
    if not @reaches(chain) { @keeps_liberties(board, chain) }
  }

  (group, now) = (@group_with(color, stone), @sides(color))
  prove is_counted(group, chain, @stones[Int(@is_pending)])
  Mask<n>.of(group.liberties).same_points(rules.liberties(board, now.own, now.enemy, stone))
}

// Says which count to read for a stone, while a move is pending.
proof fn GroupTable.count_is_exact<n>(self, board: Board<n>, stone: Point, side: Int) {
  require @is_exact(board), @is_pending, 0 <= side < 2, @stones[1][side].holds(stone)

  spec count = rules.liberties(board, @stones[1][side], @stones[1][1 - side], stone).size()
  spec slot = @slot(stone, side)
  claim if @joined_chain.stones.holds(stone) {
    count == @joined.liberty_count
  } else if @reaches(slot.chain) {
    count == slot.touched.liberty_count
  } else {
    @atari.holds(stone) == (count == 1)
  }

  claim if @is_bystander(stone, side) and slot.chain.border.holds(@move.point) {
    side != Int(@move.color) and not @atari.holds(stone)
  }

  rules.stones_after_move(board, @before_move(), @move.point)
  if @stones[0][side].holds(stone) { @slot_is_exact(board, stone, side) }
  @group_is_exact(board, if side == 0 { :black } else { :white }, stone)
  if side != Int(@move.color) {
    rules.move_captures_ataris(board, @before_move(), @move.point)
    had = rules.liberties(board, @stones[0][side], @stones[0][1 - side], stone)
    had.same_points(@slots[@slot_of[stone][side]].liberties())
  }
}

// A bystander is a committed stone, and the rest of its group are bystanders too.
proof fn GroupTable.bystander_is_committed<n>(self, board: Board<n>, stone: Point, side: Int) {
  require @snapshot().is_sound(board),
    @follows_rules(board),
    0 <= side < 2,
    @is_bystander(stone, side)
  claim 0 <= stone < @slot_of.size
    and @slot_of[stone][side] < @slots.size
    and @slot_of[stone][1 - side] == no_slot
  claim @slot(stone, side).chain.stones.holds(stone) and not @stones[1][1 - side].holds(stone)
  claim every other: Point {
    if @slot(stone, side).chain.stones.holds(other) {
      0 <= other < @slot_of.size
        and @slot_of[other][side] == @slot_of[stone][side]
        and @is_bystander(other, side)
    }
  }

  claim @slot(stone, 1 - side).chain == Chain<n>.empty()

  rules.stones_after_move(board, @before_move(), @move.point)
  @slot_is_exact(board, stone, side)
  group = board.group(@stones[0][side], stone)
  prove every other: Point {
    if group.holds(other) { @is_bystander(other, side) }
  } by {
    board.is_the_group(group, @stones[0][side], other)
    if side != Int(@move.color) {
      rules.groups_are_captured_whole(board, @before_move(), @move.point, stone, other)
    }
  }
}

// Whether atari is right for every bystander, except in the groups that have a remaining stone.
spec fn GroupTable.marks_all_but<n>(
  self,
  board: Board<n>,
  atari: Mask<n>,
  remaining: Mask<n>,
) -> Bool {
  opaque
  every stone: Point {
    every side in 0..2 { @marks(board, atari, remaining, stone, side) }
  }
}

spec fn GroupTable.marks<n>(
  self,
  board: Board<n>,
  atari: Mask<n>,
  remaining: Mask<n>,
  stone: Point,
  side: Int,
) -> Bool {
  require 0 <= side < 2

  not @is_bystander(stone, side)
    or @slot(stone, side).chain.stones.meets(remaining)
    or atari.holds(stone) == rules.is_in_atari(board, @stones[1][side], @stones[1][1 - side], stone)
}

proof fn GroupTable.marking_starts<n>(self, board: Board<n>, enemies: Mask<n>, remaining: Mask<n>) {
  require @is_exact(board), @is_pending, @are_put_in_atari(enemies)
  require remaining
    == @freed_border.intersection(@sides(:black).occupied()).difference(@joined_chain.stones)
  claim @marks_all_but(board, @atari.union(enemies), remaining)

  prove every stone: Point {
    every side in 0..2 { @marks(board, @atari.union(enemies), remaining, stone, side) }
  } by {
    @bystander_is_committed(board, stone, side)
    @count_is_exact(board, stone, side)
  }
}

spec fn GroupTable.are_put_in_atari<n>(self, enemies: Mask<n>) -> Bool {
  every stone in 0..@slot_of.size {
    slot = @slot(stone, 1 - Int(@move.color))
    enemies.holds(stone)
      == (slot.chain.border.holds(@move.point) and slot.touched.liberty_count == 1)
  }
}

proof fn GroupTable.marking_goes_on<n>(
  self,
  board: Board<n>,
  atari: Mask<n>,
  remaining: Mask<n>,
  next: Point,
  slot: Slot<n>,
) {
  require @is_exact(board), @is_pending, @marks_all_but(board, atari, remaining)
  require @freed_border.holds(next), @is_bystander(next, 0) or @is_bystander(next, 1)
  require 0 <= next < @slot_of.size, @slots.get(@slot_at(next)) == slot

  spec marked = with_atari(atari, slot.chain.stones, slot.touched.liberty_count)
  spec left = remaining.difference(slot.chain.stones)
  claim @marks_all_but(board, marked, left)

  owner = Int(@is_bystander(next, 1))
  @bystander_is_committed(board, next, owner)
  prove slot == @slot(next, owner)
  unfold @marks_all_but(board, atari, remaining)
  prove every stone: Point {
    every side in 0..2 { @marks(board, marked, left, stone, side) }
  } by {
    prove @marks(board, atari, remaining, stone, side)
    @bystander_is_committed(board, stone, side)
    @count_is_exact(board, stone, side)
    @can_stand(board, :black)
  }
}

proof fn GroupTable.marking_ends<n>(self, board: Board<n>, atari: Mask<n>, remaining: Mask<n>) {
  require @is_exact(board),
    @is_pending,
    @marks_all_but(board, atari, remaining),
    remaining.is_empty()

  spec marked = with_atari(atari, @joined_chain.stones, @joined.liberty_count)
  claim rules.are_in_atari(board, @sides(:black), marked.intersection(@sides(:black).occupied()))

  unfold @marks_all_but(board, atari, remaining)
  prove every stone: Point {
    every side in 0..2 {
      if @stones[1][side].holds(stone) {
        marked.holds(stone)
          == rules.is_in_atari(board, @stones[1][side], @stones[1][1 - side], stone)
      }
    }
  } by {
    @count_is_exact(board, stone, side)
  }
}

proof fn GroupTable.atari_is_exact<n>(self, board: Board<n>) {
  require @is_exact(board), not @is_pending
  claim rules.are_in_atari(board, @sides(:black), @atari)

  unfold @is_exact(board)
  prove every stone: Point {
    every side in 0..2 {
      if @stones[0][side].holds(stone) {
        @atari.holds(stone)
          == rules.is_in_atari(board, @stones[0][side], @stones[0][1 - side], stone)
      }
    }
  } by {
    @slot_is_exact(board, stone, side)
    @group_is_exact(board, if side == 0 { :black } else { :white }, stone)
  }

  unfold @snapshot().is_sound(board)
}
