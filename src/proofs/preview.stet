// Why `preview` leaves the right liberties for every group that a move reaches.
part of group_table

// Whether nothing has changed but the slots' second copies of their groups.
spec fn GroupTable.only_touched_since<n>(self, before: GroupTable<n>) -> Bool {
  identical(self, GroupTable { ..before, slots: @slots })
    and @slots.size == before.slots.size
    and every at, slot in @slots {
      slot.chain == before.slots[at].chain and slot.group == before.slots[at].group
    }
}

proof fn GroupTable.has_same_snapshot<n>(self, before: GroupTable<n>) {
  require @only_touched_since(before)
  claim @snapshot() == before.snapshot()
}

spec fn Slot.has_lost_a_liberty<n>(self, empty: Mask<n>) -> Bool {
  opaque
  Mask<n>.of(@touched.liberties) == @chain.border.intersection(empty)
    and @touched.liberty_count == @group.liberty_count - 1
}

spec fn Slot.is_recounted<n>(self, empty: Mask<n>) -> Bool {
  opaque
  @touched.has_liberties(@chain.border.intersection(empty))
}

spec fn GroupTable.enemies_lost<n>(self, point: Point, enemies: Int, empty: Mask<n>) -> Bool {
  every stone: Point {
    if @slot(stone, enemies).chain.border.holds(point) {
      @slot(stone, enemies).has_lost_a_liberty(empty)
    }
  }
}

spec fn GroupTable.has_recounted<n>(
  self,
  before: GroupTable<n>,
  seeds: Mask<n>,
  empty: Mask<n>,
) -> Bool {
  every stone: Point {
    every side in 0..2 {
      slot = @slot(stone, side)
      slot.is_recounted(empty)
        or (slot == before.slot(stone, side) and not slot.chain.stones.meets(seeds))
    }
  }
}

proof fn GroupTable.visits_find_the_joined<n>(
  self,
  board: Board<n>,
  color: Color,
  point: Point,
  stones: Mask<n>,
) {
  require @snapshot().is_sound(board), not @is_pending, rules.is_open(board, @sides(color), point)
  require every stone: Point {
    stones.holds(stone)
      == (stone == point
        or board.has_visited(point, board.near(point).size, @slot(stone, Int(color)).chain.stones))
  }

  spec own = @stones[0][Int(color)]
  claim stones == rules.joined(board, own, point)

  rules.stone_joins_its_neighbors(board, own, point)

  stones.same_points(rules.joined(board, own, point))
}

// middle is the table from before the groups around the removed stones were counted again.
spec fn GroupTable.has_touched_all<n>(
  self,
  board: Board<n>,
  middle: GroupTable<n>,
  freed: Mask<n>,
  empty: Mask<n>,
) -> Bool {
  @snapshot().is_sound(board)
    and @follows_rules(board)
    and are_empty_points(empty, board.all, @stones[1])
    and freed == @freed_border.difference(empty).difference(@joined_chain.stones)
    and middle.enemies_lost(@move.point, 1 - Int(@move.color), empty)
    and @has_recounted(middle, freed, empty)
}

proof fn GroupTable.bystanders_are_counted<n>(
  self,
  board: Board<n>,
  middle: GroupTable<n>,
  freed: Mask<n>,
  empty: Mask<n>,
) {
  require @has_touched_all(board, middle, freed, empty)
  claim @counts_bystanders()

  prove every stone: Point {
    every side in 0..2 {
      if @is_bystander(stone, side) and @reaches(@slot(stone, side).chain) {
        is_counted(@slot(stone, side).touched, @slot(stone, side).chain, @stones[1])
      }
    }
  } by {
    @bystander_is_counted(board, middle, freed, empty, stone, side)
  }
}

proof fn GroupTable.bystander_is_counted<n>(
  self,
  board: Board<n>,
  middle: GroupTable<n>,
  freed: Mask<n>,
  empty: Mask<n>,
  stone: Point,
  side: Int,
) {
  require @has_touched_all(board, middle, freed, empty), 0 <= side < 2, @is_bystander(stone, side)

  spec slot = @slot(stone, side)

  require @reaches(slot.chain)

  claim is_counted(slot.touched, slot.chain, @stones[1])

  @bystander_is_committed(board, stone, side)
  rules.stones_after_move(board, @before_move(), @move.point)
  @slot_is_exact(board, stone, side)
  if slot.is_recounted(empty) { return }

  // It's an enemy that no removed stone was next to, so it has lost just the point that was played.
  prove not slot.chain.stones.meets(@freed_border)
  prove side != Int(@move.color)
  prove slot.has_lost_a_liberty(empty)
  slot.liberties().one_more_than(slot.chain.border.intersection(empty), @move.point)
}
