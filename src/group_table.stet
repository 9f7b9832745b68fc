// The groups on a board, kept up to date through moves and undos.
//
// A search takes most of its moves back at once, so a move is made in two stages. `preview` writes
// the groups that it changes beside the committed ones, which makes `cancel` a single store.
// `commit` then makes those the real ones, and keeps what `revert` needs to go back.
//
// Its calls are `internal`. If one with a `proved require` were `pub`, each program that imports
// the package would have to prove all of this again.
part proofs/commit, proofs/pending, proofs/preview, proofs/refresh, proofs/revert, proofs/table

import ./board { Board }
import ./chain { Chain }
import ./group { Group }
import ./mask { Mask }
import ./rules
import ./sides { Sides }
import ./points { Point }
import ./position { Color, Move, Position }

// What stands on a neighbor is too random for the processor to predict. So a point that has no
// stone of a color leads to this slot, which has no stones, and loops treat it like any other.
const no_slot = 0

// touched is a second copy of group. If the pending move reaches the group, it has the liberties
// that the move leaves.
type Slot<n> { chain: Chain<n>, group: Group<n>, touched: Group<n> }
  claim @group.has_stones(@chain.stones) and @touched.has_stones(@chain.stones)
  claim @touched.color == @group.color
  claim @group.liberty_count == Mask<n>.of(@group.liberties).size()

// A committed move, the slot that its stone went to, and how many slots it retired.
type Undo { point: u32, color: Color, home: u32, retired_count: u32 }

// The slots are a stack. A group that's absorbed or removed is retired, but left in its slot, so
// none has to be rebuilt when the move is undone.
pub type GroupTable<n> {
  stones: [[Mask<n>; 2]; 2],  // Each color's stones before the pending move, and then after it.
  atari: Mask<n>,             // The stones whose committed group has one liberty.
  slots: List<Slot<n>>,
  slot_of: List<[u32; 2]>,  // By point, and then by color.
  undos: List<Undo> = [],
  retired: List<u32> = [],
  earlier: ProofOnly<List<Snapshot<n>>> = proof_only([]),  // What each undo has to bring back.

  // The rest describes the pending move. joined is its stone, and the groups which that joins.
  pub readonly is_pending: Bool = false,
  move: Move = Move { color: :black, point: 0 },
  joined: Group<n>,
  joined_chain: Chain<n>,
  freed_border: Mask<n>,  // The border of the stones that it removes.
} where n > 0

internal simd fn GroupTable.new<n>(
  board: Board<n>,
  position: Position<n>,
  expected_moves: Size,
) -> GroupTable<n> {
  require n > 0
  proved require rules.fits(board, Mask<n>.of(position.black), Mask<n>.of(position.white))
  claim result.is_set_up(board) and result.sides(:black) == Sides<n>.of(position, :black)

  var table = GroupTable {
    stones: [[Mask<n>.of(position.black), Mask<n>.of(position.white)]; 2],
    atari: Mask<n>(),
    slots: [Slot<n>.empty()],
    slot_of: List.filled(board.size(), [u32(no_slot); 2]),
    joined: Group<n>.empty(),
    joined_chain: Chain<n>.empty(),
    freed_border: Mask<n>(),
  }

  table.slots.reserve_exact(expected_moves / 2)
  table.undos.reserve_exact(expected_moves)
  table.add_groups(board, :black, proof_only(Mask<n>()))
  table.add_groups(board, :white, proof_only(Mask<n>().union(table.stones[0][0])))
  table
}

// Gives each of a color's groups a slot. done has the stones that already have one.
inline fn GroupTable.add_groups<n>(
  edit self,
  board: Board<n>,
  color: Color,
  done: ProofOnly<Mask<n>>,
) {
  spec own = (old @stones)[0][Int(color)]

  proved require @snapshot().has_filed(board, done), not done.meets(own)
  claim @snapshot().has_filed(board, done.union(own))
  claim identical(self, GroupTable { ..old self, atari: @atari, slots: @slots, slot_of: @slot_of })

  empty = @committed_empty(board)
  var remaining = @stones[0][Int(color)]
  spec var filed = done
  while remaining.first() is some(start) {
    invariant remaining.is_in(own), board.is_closed(remaining, own)
    invariant every point: Point {
      filed.holds(point) == (done.holds(point) or (own.holds(point) and not remaining.holds(point)))
    }

    invariant @snapshot().has_filed(board, filed)

    (stones, border) = board.flood(start, remaining)
    spec before = @snapshot()
    slot = @slots.size
    @slots.push(Slot<n>.empty())
    @fill(slot, color, Chain { stones, border }, empty)
    assign(edit @slot_of, @slots[slot].group, slot)
    proof @snapshot().files_a_group(board, before, filed, color, Chain { stones, border }, empty)
    remaining = remaining.difference(stones)
    spec filed = filed.union(stones)
  }
}

inline fn Slot.empty<n>() -> Slot<n> {
  claim result.chain == Chain<n>.empty() and result.liberties() == Mask<n>()

  Slot { chain: Chain<n>.empty(), group: Group<n>.empty(), touched: Group<n>.empty() }
}

internal inline fn GroupTable.sides<n>(self, color: Color) -> Sides<n> {
  now = Int(@is_pending)
  Sides { color, own: @stones[now][Int(color)], enemy: @stones[now][1 - Int(color)] }
}

// The color of each move that stands, from the first.
internal spec fn GroupTable.movers<n>(self) -> [Color] {
  committed = @undos.map(undo => undo.color)
  if @is_pending { committed + [@move.color] } else { committed }
}

// The point has to have a stone of this color.
internal inline fn GroupTable.group_of<n>(self, color: Color, stone: Point) -> read Group<n> {
  claim result == @group_with(color, stone)

  slot = @slots[@slot_of[stone][Int(color)]]
  if not @is_pending { return slot.group }
  if @joined_chain.stones.has(stone) { return @joined }
  is_touched = slot.chain.border.has(@move.point) | slot.chain.stones.has_any(@freed_border)
  if is_touched { slot.touched } else { slot.group }
}

// Returns the committed group of this color at a point. If there's none, the chain is empty.
internal inline fn GroupTable.chain_at<n>(self, color: Color, point: Point) -> Chain<n> {
  claim @is_pending or result == @chain_with(color, point)

  @slots[@slot_of[point][Int(color)]].chain
}

// Returns the stones of the group at a point, which has to have a stone of this color.
internal inline fn GroupTable.stones_with<n>(self, color: Color, stone: Point) -> Mask<n> {
  claim result == @chain_with(color, stone).stones

  committed = @chain_at(color, stone).stones
  if @is_pending & @joined_chain.stones.has(stone) { @joined_chain.stones } else { committed }
}

// Returns the groups that have one of the seeds, which have to be stones of this color.
internal inline fn GroupTable.chains_of<n>(
  self,
  board: ProofOnly<Board<n>>,
  color: Color,
  seeds: Mask<n>,
) -> Chain<n> {
  spec own = @sides(color).own

  proved require @is_exact(board), seeds.is_in(own)
  claim every stone: Point {
    result.stones.holds(stone) == board.group(own, stone).meets(seeds)
  }

  claim board.is_border(result.border, result.stones)

  proof {
    @can_stand(board, color)
    board.groups_are_apart(own)
  }

  prove every stone: Point {
    if seeds.holds(stone) {
      @chain_with(color, stone).stones == board.group(own, stone)
        and board.is_border(@chain_with(color, stone).border, board.group(own, stone))
    }
  } by {
    @chain_is_exact(board, color, stone)
  }

  var chain = Chain<n>.empty()
  if @is_pending and @joined_chain.stones.has_any(seeds) { chain = @joined_chain }
  while seeds.difference(chain.stones).first() is some(stone) {
    invariant not (@is_pending and @joined_chain.stones.meets(seeds.difference(chain.stones)))
    invariant every other: Point {
      if chain.stones.holds(other) {
        board.group(own, other).meets(seeds) and board.group(own, other).is_in(chain.stones)
      }
    }

    prove @chain_at(color, stone) == @chain_with(color, stone)
    chain = chain.union(@chain_at(color, stone))
  }

  chain
}

// Returns the stones of both colors whose group has one liberty.
internal inline fn GroupTable.in_atari<n>(self, board: Board<n>) -> Mask<n> {
  proved require @is_exact(board)
  claim rules.are_in_atari(board, @sides(:black), result)

  if @is_pending { return @pending_atari(board) }
  proof @atari_is_exact(board)
  @atari
}

inline fn GroupTable.pending_atari<n>(self, board: Board<n>) -> Mask<n> {
  proved require @is_exact(board), @is_pending
  claim rules.are_in_atari(board, @sides(:black), result)

  enemies = @enemies_put_in_atari(board)
  var atari = @atari.union(enemies)

  // A group that's next to a removed stone has that point, as well as any liberty that it had.
  occupied = @sides(:black).occupied()
  var remaining = @freed_border.intersection(occupied).difference(@joined_chain.stones)
  proof @marking_starts(board, enemies, remaining)
  while remaining.first() is some(stone) {
    invariant remaining.is_in(@freed_border.intersection(occupied).difference(@joined_chain.stones))

    // Only the groups that are still to be visited may be marked wrongly.
    invariant @marks_all_but(board, atari, remaining)

    slot = @slots[@slot_at(stone)]
    proof @marking_goes_on(board, atari, remaining, stone, slot)
    atari = with_atari(atari, slot.chain.stones, slot.touched.liberty_count)
    remaining = remaining.difference(slot.chain.stones)
  }

  proof @marking_ends(board, atari, remaining)
  with_atari(atari, @joined_chain.stones, @joined.liberty_count).intersection(occupied)
}

// Returns the enemy's groups that are next to the pending move, and have one liberty after it.
inline fn GroupTable.enemies_put_in_atari<n>(self, board: Board<n>) -> Mask<n> {
  proved require @snapshot().is_sound(board), rules.is_open(board, @before_move(), @move.point)
  claim @are_put_in_atari(result)

  var stones = Mask<n>()
  board.each_near(@move.point, (_calls, neighbor) => {
    invariant every stone in 0..@slot_of.size {
      slot = @slot(stone, 1 - Int(@move.color))
      stones.holds(stone)
        == (slot.touched.liberty_count == 1
          and board.has_visited(@move.point, _calls, slot.chain.stones))
    }

    prove neighbor == board.near(@move.point)[_calls]
    proof @visit_finds_a_slot(board, @move.point, _calls, 1 - Int(@move.color))
    enemy = @slots[@slot_of[neighbor][1 - Int(@move.color)]]
    stones = stones.union(enemy.chain.stones.only_if(enemy.touched.liberty_count == 1))
  })

  proof @visits_find_the_neighbors(board, @move.point, 1 - Int(@move.color))
  stones
}

inline fn with_atari<n>(atari: Mask<n>, stones: Mask<n>, liberty_count: Int) -> Mask<n> {
  claim every point: Point {
    result.holds(point) == if stones.holds(point) { liberty_count == 1 } else { atari.holds(point) }
  }

  atari.difference(stones).union(stones.only_if(liberty_count == 1))
}

// Returns the slot of the committed stone at a point, whatever its color.
inline fn GroupTable.slot_at<n>(self, point: Point) -> u32 {
  claim every side in 0..2 {
    if @slot_of[point][1 - side] == no_slot { result == @slot_of[point][side] }
  }

  @slot_of[point][0] | @slot_of[point][1]
}

inline fn GroupTable.committed_empty<n>(self, board: Board<n>) -> Mask<n> {
  claim are_empty_points(result, board.all, @stones[0])

  board.all.difference(@stones[0][0].union(@stones[0][1]))
}

// Makes a move pending, given the position that it leads to and the groups that it removes.
internal inline fn GroupTable.preview<n>(
  edit self,
  board: Board<n>,
  point: Point,
  next: Sides<n>,
  removed: Chain<n>,
) {
  proved require @is_exact(board), not @is_pending
  proved require rules.is_outcome(board, @sides(next.color), point, next, removed)
  claim @is_exact(board) and @is_pending and @sides(next.color) == next
  claim @move == Move { color: next.color, point }
  claim @stood() == (old self).stood() + [@sides(:black)]
  claim @movers() == (old self).movers() + [next.color]

  spec before = self
  proof unfold @is_exact(board)
  color = next.color
  empty = board.all.difference(next.occupied())
  @stones[1][Int(color)] = next.own
  @stones[1][1 - Int(color)] = next.enemy
  joined = @touch_neighbors(board, color, point, empty)
  spec middle = self

  @is_pending = true
  @move = Move { color, point }
  @joined.set(color, joined, empty)
  @joined_chain.set(joined)
  @freed_border = removed.border

  // The groups around removed stones gain their points.
  freed = removed.border.difference(empty).difference(joined.stones)
  @touch_groups(proof_only(board), freed, empty)
  prove @follows_rules(board)
  proof @bystanders_are_counted(board, middle, freed, empty)
  prove @is_previewed(board)
}

// Takes a point from the liberties of the enemy's groups around it, and returns the chain that a
// stone there would be part of.
inline fn GroupTable.touch_neighbors<n>(
  edit self,
  board: Board<n>,
  color: Color,
  point: Point,
  empty: Mask<n>,
) -> Chain<n> {
  spec before = old self
  spec enemies = 1 - Int(color)

  proved require @snapshot().is_sound(board),
    not @is_pending,
    rules.is_open(board, @sides(color), point)
  claim @only_touched_since(before) and @snapshot() == before.snapshot()
  claim result.stones == rules.joined(board, @stones[0][Int(color)], point)
  claim board.is_border(result.border, result.stones)
  claim @enemies_lost(point, enemies, empty)

  proof @slots_are_apart(board)

  // A group can touch a point from several sides, so each of these steps may be repeated.
  var joined = Chain { stones: Mask<n>.only(point), border: board.mask_around(point) }
  board.each_near(point, (_calls, neighbor) => {
    invariant @only_touched_since(before), board.is_border(joined.border, joined.stones)
    invariant every stone: Point {
      joined.stones.holds(stone)
        == (stone == point
          or board.has_visited(point, _calls, before.slot(stone, Int(color)).chain.stones))
    }

    invariant every i, stone in board.near(point) {
      i >= _calls or @slot(stone, enemies).has_lost_a_liberty(empty)
    }

    prove neighbor == board.near(point)[_calls]
    proof before.visit_finds_a_slot(board, point, _calls, Int(color))
    proof union_has_its_border(board, joined, @chain_at(color, neighbor))
    joined = joined.union(@chain_at(color, neighbor))
    @slots[@slot_of[neighbor][1 - Int(color)]].lose_a_liberty(empty)
  })

  proof before.visits_find_the_neighbors(board, point, enemies)
  proof before.visits_find_the_joined(board, color, point, joined.stones)
  proof @has_same_snapshot(before)
  joined
}

inline fn Slot.lose_a_liberty<n>(edit self, empty: Mask<n>) {
  claim @has_lost_a_liberty(empty) and @chain == old @chain and @group == old @group

  @touched.set_liberties(@chain.border.intersection(empty), @group.liberty_count - 1)
}

// Works out the liberties that a pending move leaves each group that has one of the seeds.
inline fn GroupTable.touch_groups<n>(
  edit self,
  board: ProofOnly<Board<n>>,
  seeds: Mask<n>,
  empty: Mask<n>,
) {
  spec before = old self

  proved require @snapshot().is_sound(board)
  claim @only_touched_since(before) and @snapshot() == before.snapshot()
  claim @has_recounted(before, seeds, empty)

  proof @slots_are_apart(board)
  var remaining = seeds
  while remaining.first() is some(stone) {
    invariant every at, slot in @slots { slot == before.slots[at] or slot.is_recounted(empty) }
    invariant every seed in 0..@slot_of.size {
      every side in 0..2 {
        if seeds.holds(seed) and @stones[0][side].holds(seed) {
          remaining.holds(seed) or @slot(seed, side).is_recounted(empty)
        }
      }
    }

    edit slot = @slots[@slot_at(stone)]
    slot.recount(empty)
    remaining = remaining.difference(slot.chain.stones)
  }
}

inline fn Slot.recount<n>(edit self, empty: Mask<n>) {
  claim @is_recounted(empty) and @chain == old @chain and @group == old @group

  liberties = @chain.border.intersection(empty)
  @touched.set_liberties(liberties, liberties.count())
}

// Drops the pending move, and returns it.
internal inline fn GroupTable.cancel<n>(edit self, board: ProofOnly<Board<n>>) -> Move {
  proved require @is_exact(board), @is_pending
  claim @is_exact(board)
  claim (old self).sides(result.color)
    == rules.after_move(board, @sides(result.color), result.point)
  claim identical(self, GroupTable { ..old self, is_pending: false })

  @is_pending = false
  @move
}

internal inline fn GroupTable.commit<n>(edit self, board: Board<n>) {
  spec before = old self

  proved require @is_exact(board), @is_pending
  claim @is_exact(board) and not @is_pending and @stones[0] == before.stones[1]
  claim @stood() == before.stood() and @movers() == before.movers()

  Move { color, point } = @move
  home = @find_home(board)
  retired_size = @retired.size
  @retire_neighbors(board, home, proof_only(before.layout()))

  undo = Undo {
    point: u32(point),
    color,
    home: u32(home),
    retired_count: u32(@retired.size - retired_size),
  }

  @undos.push(undo)
  @earlier = proof_only(@earlier + [before.snapshot()])
  @is_pending = false
  @stones[0][0] = @stones[1][0]
  @stones[0][1] = @stones[1][1]
  @slot_of[point][Int(color)] = u32(home)
  empty = @committed_empty(board)
  if home != no_slot { @fill(home, color, @joined_chain, empty) }

  spec placed = @snapshot()
  spec step = undo.step(before.stones[1])
  prove before.layout().moves_stones(step, @retired[retired_size..], placed.layout)

  prove before.layout().fills_home(board, step, placed.layout)

  proof before.placing_is_a_step(board, undo, placed, empty)
  @refresh_around(board, @move, @freed_border.difference(@joined_chain.stones), empty)
  proof before.snapshot().step_is_counted(board, undo, placed, @snapshot())
  proof before.can_stand(board, :black)
  proof record_grows(board, before.earlier, before.undos, before.snapshot(), undo, @snapshot())
}

// Every neighboring group is absorbed or removed, but for the home and the enemies that survive.
// The layout is the table's own, from before a slot was added for the home.
inline fn GroupTable.retire_neighbors<n>(
  edit self,
  board: Board<n>,
  home: Size,
  layout: ProofOnly<Layout<n>>,
) {
  spec step = Step { move: old @move, home, stones: (old @stones)[1] }
  spec kept = old @retired

  proved require layout.allows(board, step), layout.is_start_of(@layout())
  claim kept.is_prefix_of(@retired)
  claim layout.has_retired(step, Mask<n>(), @retired[kept.size..], @slot_of)
  claim identical(self, GroupTable { ..old self, slot_of: @slot_of, retired: @retired })

  Move { color, point } = @move
  staying = @slots[home].chain.stones.union(@stones[1][1 - Int(color)])
  var remaining = board.mask_around(point).difference(@committed_empty(board).union(staying))
  proof layout.retiring_starts(board, step, remaining)
  spec var retired = List<u32>()
  while remaining.first() is some(stone) {
    invariant layout.has_retired(step, remaining, retired, @slot_of)

    spec before = @slot_of
    proof layout.next_to_retire(board, step, remaining, retired, before, stone)
    slot = @slot_at(stone)
    @retired.push(slot)
    group = @slots[slot].group
    assign(edit @slot_of, group, if group.color == color { home } else { no_slot })
    proof layout.retiring_goes_on(board, step, remaining, retired, before, stone, @slot_of)
    remaining = remaining.difference(@slots[slot].chain.stones)
    spec retired = retired + [slot]
  }

  proof remaining.same_points(Mask<n>())
}

// Returns the slot for the pending stone. It joins its largest neighbor, so that the fewest stones
// change slots. If it's alone it gets a new slot, and after a self-capture it has none.
inline fn GroupTable.find_home<n>(edit self, board: Board<n>) -> Size {
  spec before = (old self).snapshot()

  proved require @snapshot().is_sound(board), @follows_rules(board)
  claim before.layout.has_home(Step { move: @move, home: result, stones: @stones[1] })
  claim identical(self, GroupTable { ..old self, slots: @slots })
  claim @slots == if result < old @slots.size { old @slots } else { old @slots + [Slot<n>.empty()] }

  Move { color, point } = @move
  if not @stones[1][Int(color)].has(point) { return no_slot }

  var home: Size = no_slot, largest = 0

  board.each_near(point, (_calls, neighbor) => {
    invariant home == no_slot or before.layout.is_friend(@move, home)

    prove neighbor == board.near(point)[_calls]
    proof before.layout.finds_a_friend(board, @move, neighbor)
    slot = Int(@slot_of[neighbor][Int(color)])
    size = @slots[slot].group.size
    home += Int(size > largest) * (slot - home)
    largest = max(largest, size)
  })

  if home != no_slot { return home }
  @slots.push(Slot<n>.empty())
  @slots.size - 1
}

// Takes back the latest committed move, given the position before it, as Black sees it.
internal inline fn GroupTable.revert<n>(edit self, board: Board<n>, before: Sides<n>) -> Move {
  proved require @is_exact(board), not @is_pending, @stood().size > 1
  proved require before == @stood()[@stood().size - 2]
  claim @is_exact(board) and not @is_pending
  claim @stood() == (old self).stood()[..(old self).stood().size - 1]
  claim @movers() + [result.color] == (old self).movers()

  // Every slot is as it was before the move was committed.
  claim @earlier + [@snapshot()] == old @earlier
  claim (old self).sides(result.color)
    == rules.after_move(board, @sides(result.color), result.point)

  spec (goal, start) = (@earlier[@earlier.size - 1], @snapshot())
  proof record_shrinks(board, @earlier, @undos, start)
  undo = @undos.pop() else panic("there's a move to take back")
  @earlier = proof_only(@earlier[..@earlier.size - 1])
  spec reversal = Reversal { board, goal, undo, start }
  proof reversal.basics()

  (move, home) = (Move { color: undo.color, point: undo.point }, undo.home)
  was_empty = @committed_empty(board)
  @stones[0][0] = before.own
  @stones[0][1] = before.enemy
  @slot_of[move.point][Int(move.color)] = no_slot
  prove @stones[0] == goal.layout.stones

  var added = Chain { stones: Mask<n>.only(move.point), border: board.mask_around(move.point) }
  var refilled_border = Mask<n>()
  retired_size = @retired.size - undo.retired_count
  proof reversal.reviving_starts(@revived(added, refilled_border))

  for done, retired in @retired[retired_size..] {
    spec so_far = @revived(added, refilled_border)

    // The slots that are done have their stones back.
    invariant reversal.has_revived(done, so_far)

    slot = @slots[retired]
    assign(edit @slot_of, slot.group, retired)
    added = added.union(slot.chain)
    @atari = with_atari(@atari, slot.chain.stones, slot.group.liberty_count)
    refilled_border =
      refilled_border.union(slot.chain.border.only_if(slot.chain.stones.has_any(was_empty)))
    proof reversal.reviving_goes_on(done, slot, was_empty, so_far, @revived(added, refilled_border))
  }

  spec revived = @revived(added, refilled_border)
  @retired.truncate(retired_size)
  empty = @committed_empty(board)
  stones = @slots[home].chain.stones.difference(added.stones)
  proof reversal.home_splits(revived, stones)
  if not stones.is_empty() {
    border = border_of_rest(board, @slots[home].chain, added, stones)
    proof border.same_points(goal.layout.chains[home].border)
    @fill(home, move.color, Chain { stones, border }, empty)
  } else if home != no_slot {
    @slots.truncate(home)
  }

  proof reversal.reviving_ends(revived)
  prove @layout() == goal.layout
  proof reversal.only_neighbors_are_due(revived, @snapshot(), empty)
  spec placed = @snapshot()
  @refresh_around(board, move, refilled_border, empty)
  proof @snapshot().is_restored(board, placed, goal)
  move
}

// Returns the border of the stones that are left of a chain once others are taken out of it. Only
// the points around those can drop out of the border.
inline fn border_of_rest<n>(
  board: Board<n>,
  chain: Chain<n>,
  taken: Chain<n>,
  rest: Mask<n>,
) -> Mask<n> {
  proved require board.is_border(chain.border, chain.stones),
    board.is_border(taken.border, taken.stones)
  proved require rest == chain.stones.difference(taken.stones)
  claim board.is_border(result, rest)

  chain.border.difference(taken.border).union(board.touching(taken.border, rest))
}

inline fn GroupTable.fill<n>(edit self, at: Size, color: Color, chain: Chain<n>, empty: Mask<n>) {
  claim @slots == (old @slots).with_item_at(at, @slots[at])
  claim @slots[at].chain == chain and @slots[at].group.color == color
  claim @slots[at].liberties() == chain.border.intersection(empty)
  claim @atari == with_atari(old @atari, chain.stones, @slots[at].group.liberty_count)
  claim identical(self, GroupTable { ..old self, atari: @atari, slots: @slots })

  edit slot = @slots[at]
  slot.chain.set(chain)
  slot.group.set(color, chain, empty)
  slot.touched.set(color, chain, empty)
  @atari = with_atari(@atari, chain.stones, slot.group.liberty_count)
}

// Works out the liberties of the enemy groups next to a move, and of any that has a stone in
// others.
inline fn GroupTable.refresh_around<n>(
  edit self,
  board: Board<n>,
  move: Move,
  others: Mask<n>,
  empty: Mask<n>,
) {
  spec before = (old self).snapshot()
  spec enemies = 1 - Int(move.color)

  proved require before.can_refresh(board, empty),
    before.is_current_except(move, others),
    board.has(move.point)
  claim @snapshot().is_sound(board) and @snapshot().only_counts_since(before)
  claim identical(self, GroupTable { ..old self, atari: @atari, slots: @slots })

  var atari = @atari.difference(empty)
  proof before.refreshing_starts(board, empty)
  board.each_near(move.point, (_calls, neighbor) => {
    // A group that was up to date stays so, and no unused slot changes.
    invariant @snapshot_with(atari).improves_on(before)
    invariant every i, stone in board.near(move.point) {
      i >= _calls or @snapshot_with(atari).is_fresh(stone, enemies)
    }

    proof @snapshot_with(atari).refreshing_goes_on(board, before, empty, neighbor, enemies)
    atari = @refresh(@slot_of[neighbor][1 - Int(move.color)], empty, atari)
  })

  var remaining = others.difference(empty)
  while remaining.first() is some(stone) {
    invariant every other: Point {
      every side in 0..2 {
        if others.holds(other) {
          remaining.holds(other) or @snapshot_with(atari).is_fresh(other, side)
        }
      }
    }

    at = @slot_at(stone)
    spec owner = Int(@stones[0][1].holds(stone))
    proof @snapshot_with(atari).refreshing_goes_on(board, before, empty, stone, owner)
    prove at == @slot_of[stone][owner]
    atari = @refresh(at, empty, atari)
    remaining = remaining.difference(@slots[at].chain.stones)
  }

  proof @snapshot_with(atari).refreshing_ends(board, before, empty, move, others)
  @atari = atari
}

// Works out one slot's liberties. Returns the stones in atari, brought up to date for its group.
inline fn GroupTable.refresh<n>(edit self, at: Size, empty: Mask<n>, atari: Mask<n>) -> Mask<n> {
  claim @snapshot_with(result) == (old self).snapshot_with(atari).refreshed(at, empty)
  claim identical(self, GroupTable { ..old self, slots: @slots })

  edit slot = @slots[at]
  liberties = slot.chain.border.intersection(empty)
  count = liberties.count()
  slot.group.set_liberties(liberties, count)
  with_atari(atari, slot.chain.stones, count)
}

inline fn assign<n>(edit slot_of: [[u32; 2]], group: Group<n>, slot: Size) {
  claim is_assigned(slot_of, old slot_of, Mask<n>.of(group.stones), Int(group.color), slot)

  for i, word in group.stones.words {
    var remaining = word
    while remaining != 0 {
      invariant every bit in remaining.trailing_zeros()..64 {
        (remaining >> bit) & 1 == (word >> bit) & 1
      }

      invariant every point in 0..slot_of.size {
        every side in 0..2 {
          is_done = side == Int(group.color)
            and group.stones.has(point)
            and point < 64 * i + remaining.trailing_zeros()
          slot_of[point][side] == if is_done { slot } else { (old slot_of)[point][side] }
        }
      }

      slot_of[64 * i + remaining.trailing_zeros()][Int(group.color)] = u32(slot)
      remaining = without_lowest_bit(remaining)
    }
  }
}

inline fn without_lowest_bit(word: u64) -> u64 {
  require word != 0
  claim result.trailing_zeros() > word.trailing_zeros()
  claim every bit in word.trailing_zeros() + 1..64 { (result >> bit) & 1 == (word >> bit) & 1 }
  claim every bit in 0..result.trailing_zeros() {
    ((word >> bit) & 1 == 1) == (bit == word.trailing_zeros())
  }

  word & (word - 1)
}

// The positions that `cancel` and `revert` can go back to, and then the current one.
pub spec fn GroupTable.stood<n>(self) -> [Sides<n>] {
  committed = @earlier.map(snapshot => sides_of(snapshot.layout.stones, :black))
    + [sides_of(@stones[0], :black)]
  if @is_pending { committed + [@sides(:black)] } else { committed }
}
