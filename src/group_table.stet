// The groups on a board, kept up to date through moves and undos.
//
// A search takes most of its moves back at once, so a move is made in two stages. `preview` writes
// the groups that it changes beside the settled ones, which makes `cancel` a single store. `settle`
// then makes those the real ones, and keeps what `unsettle` needs to go back.
import ./board { Board }
import ./chain { Chain }
import ./group { Group }
import ./mask { Mask }
import ./sides { Sides }
import ./points { Point }
import ./position { Color, Move, Position }

// What stands on a neighbor is too random for the processor to predict. So a point that has no
// stone of a color leads to this slot, which has no stones, and loops treat it like any other.
const no_slot = 0

// The border has every point next to the stones, so the liberties are its empty points, and only a
// stone that joins the group changes it. touched is a second copy of group, which has the liberties
// that the pending move leaves, if that move reaches the group.
type Slot<n> { stones: Mask<n>, border: Mask<n>, group: Group<n>, touched: Group<n> }

// A settled move, the slot that its stone went to, that slot's border before it, and the size of
// the stack of retired slots.
type Undo<n> { move: Move, home: Size, border: Mask<n>, retired_size: Size }

// The slots are a stack. A group that's absorbed or removed is retired, but left in its slot, so
// none has to be rebuilt when the move is undone.
pub type GroupTable<n> {
  stones: [[Mask<n>; 2]; 2],  // Each color's stones before the pending move, and then after it.
  atari: Mask<n>,             // The stones whose settled group has one liberty.
  slots: List<Slot<n>>,
  slot_of: List<[u32; 2]>,  // By point, and then by color.
  undos: List<Undo<n>> = [],
  retired: List<u32> = [],

  // The rest describes the pending move.
  pub readonly is_pending: Bool = false,
  move: Move = Move { color: :black, point: 0 },
  reach: Mask<n>,    // The points next to its stone, or to one that it removes.
  joined: Group<n>,  // Its stone, and the groups which that joins.
  joined_stones: Mask<n>,
  joined_border: Mask<n>,
} where n > 0

pub simd fn GroupTable.new<n>(board: Board<n>, position: Position<n>) -> GroupTable<n> {
  require n > 0

  nothing = Mask<n>()
  blank = Group<n>(:black, nothing, nothing)
  var table = GroupTable {
    stones: [[Mask<n>.of(position.black), Mask<n>.of(position.white)]; 2],
    joined: blank,
    joined_stones: nothing,
    joined_border: nothing,
    reach: nothing,
    slots: [Slot { stones: nothing, border: nothing, group: blank, touched: blank }],
    slot_of: List.filled(board.size(), [u32(no_slot); 2]),
    atari: nothing,
  }

  for color in Color.all {
    var remaining = Mask<n>.of(position.stones(color))
    while remaining.first() is some(start) {
      (stones, border) = board.flood(start, remaining)
      group = Group<n>(color, stones, nothing)
      assign(edit table.slot_of, group, table.slots.size)
      table.slots.push(Slot { stones: stones, border: border, group, touched: group })

      remaining = remaining.difference(stones)
    }
  }

  table.refresh(board, board.all)
  table
}

pub inline fn GroupTable.sides<n>(self, color: Color) -> Sides<n> {
  now = Int(@is_pending)
  Sides { color, own: @stones[now][Int(color)], enemy: @stones[now][1 - Int(color)] }
}

// The point has to have a stone of this color.
pub inline fn GroupTable.group_of<n>(self, color: Color, stone: Point) -> read Group<n> {
  slot = @slots[@slot_of[stone][Int(color)]]
  if not @is_pending { return slot.group }
  if @joined_stones.has(stone) { return @joined }
  if slot.stones.has_any(@reach) { slot.touched } else { slot.group }
}

// Returns the settled group of this color at a point. If there's none, the chain is empty.
pub inline fn GroupTable.chain_at<n>(self, color: Color, point: Point) -> Chain<n> {
  slot = @slots[@slot_of[point][Int(color)]]
  Chain { stones: slot.stones, border: slot.border }
}

// Returns the stones of each group of this color that's next to every one of points, which have
// none of its stones.
pub inline fn GroupTable.touching_all<n>(
  self,
  board: Board<n>,
  color: Color,
  points: Mask<n>,
) -> Mask<n> {
  first = points.first() else return Mask<n>()
  var stones = @joined_stones.only_if(@is_pending & @joined_border.has_all(points))
  board.each_near(first, neighbor => {
    chain = @chain_at(color, neighbor)
    stones = stones.union(chain.stones.only_if(chain.border.has_all(points)))
  })

  // The pending move may be the other color's, or may have removed one of those groups.
  stones.intersection(@sides(color).own)
}

// Returns the groups that have one of the seeds, which have to be of this color.
pub inline fn GroupTable.chains_of<n>(self, color: Color, seeds: Mask<n>) -> Chain<n> {
  var chain = Chain<n>.empty()
  if @is_pending and @joined_stones.has_any(seeds) {
    chain = Chain { stones: @joined_stones, border: @joined_border }
  }

  while seeds.difference(chain.stones).first() is some(stone) {
    chain = chain.union(@chain_at(color, stone))
  }

  chain
}

// Returns the stones of both colors whose group has one liberty.
pub inline fn GroupTable.in_atari<n>(self) -> Mask<n> {
  if not @is_pending { return @atari }

  occupied = @sides(:black).occupied()
  var atari = with_atari(@atari, @joined_stones, @joined.liberty_count)
  var remaining = @reach.intersection(occupied).difference(@joined_stones)
  while remaining.first() is some(stone) {
    slot = @slots[@slot_at(stone)]
    atari = with_atari(atari, slot.stones, slot.touched.liberty_count)
    remaining = remaining.difference(slot.stones)
  }

  atari.intersection(occupied)
}

inline fn with_atari<n>(atari: Mask<n>, stones: Mask<n>, liberty_count: Int) -> Mask<n> {
  atari.difference(stones).union(stones.only_if(liberty_count == 1))
}

inline fn GroupTable.slot_at<n>(self, point: Point) -> u32 {
  @slot_of[point][0] | @slot_of[point][1]
}

// Makes a move pending, given the position that it leads to and the groups that it removes.
pub inline fn GroupTable.preview<n>(
  edit self,
  board: Board<n>,
  point: Point,
  next: Sides<n>,
  removed: Chain<n>,
) {
  color = next.color
  empty = board.all.difference(next.occupied())
  @stones[1][Int(color)] = next.own
  @stones[1][1 - Int(color)] = next.enemy

  // A group can touch a point from several sides, so each of these steps may be repeated.
  var stones = Mask<n>.only(point), border = board.mask_around(point)
  reach = border.union(removed.border)
  @reach = reach
  board.each_near(point, neighbor => {
    friend = @slots[@slot_of[neighbor][Int(color)]]
    stones = stones.union(friend.stones)
    border = border.union(friend.border)

    edit enemy = @slots[@slot_of[neighbor][1 - Int(color)]]
    enemy.touched.set_liberties(enemy.border.intersection(empty), enemy.group.liberty_count - 1)
  })

  @is_pending = true
  @move = Move { color, point }
  @joined.set(color, stones, border.intersection(empty))
  @joined_stones = stones
  @joined_border = border
  if removed.stones.is_empty() { return }

  // The groups around removed stones gain their points.
  var remaining = removed.border.difference(empty).difference(stones)
  while remaining.first() is some(stone) {
    edit slot = @slots[@slot_at(stone)]
    liberties = slot.border.intersection(empty)
    slot.touched.set_liberties(liberties, liberties.count())
    remaining = remaining.difference(slot.stones)
  }
}

// The stone joins its largest neighbor, so that the fewest stones change slots.
pub inline fn GroupTable.settle<n>(edit self, board: Board<n>) {
  Move { color, point } = @move
  var home: Size = no_slot
  if @stones[1][Int(color)].has(point) {  // It has no home after a self-capture.
    for neighbor in board.neighbor_list(point) {
      slot = @slot_of[neighbor][Int(color)]
      home = if @slots[slot].group.size > @slots[home].group.size { slot } else { home }
    }

    if home == no_slot {
      home = @slots.size
      @slots.push(@slots[no_slot])
    }
  }

  @undos.push(Undo { move: @move, home, border: @slots[home].border, retired_size: @retired.size })
  var remaining = board.mask_around(point)
    .intersection(@stones[0][0].union(@stones[0][1]))
    .difference(@stones[1][1 - Int(color)])
    .difference(@slots[home].stones)
  while remaining.first() is some(stone) {
    slot = @slot_at(stone)
    @retired.push(slot)
    group = @slots[slot].group
    assign(edit @slot_of, group, if group.color == color { home } else { no_slot })
    remaining = remaining.difference(@slots[slot].stones)
  }

  if home != no_slot {
    @slot_of[point][Int(color)] = u32(home)
    @slots[home] = Slot {
      stones: @joined_stones,
      border: @joined_border,
      group: @joined,
      touched: @joined,
    }
  }

  @is_pending = false
  @stones[0][0] = @stones[1][0]
  @stones[0][1] = @stones[1][1]
  @refresh(board, @reach.union(@joined_stones))
}

pub inline fn GroupTable.cancel<n>(edit self) -> Move {
  @is_pending = false
  @move
}

// Takes back the latest settled move, given the position before it, as Black sees it.
pub inline fn GroupTable.unsettle<n>(edit self, board: Board<n>, before: Sides<n>) -> Move {
  undo = @undos.pop() else panic("there's a move to take back")
  Move { color, point } = undo.move
  var reach = board.mask_around(point)
  var stones = @slots[undo.home].stones.difference(Mask<n>.only(point))
  for retired in @retired[undo.retired_size..] {
    slot = @slots[retired]
    assign(edit @slot_of, slot.group, retired)
    stones = stones.difference(slot.stones)
    reach = reach.union(slot.border)
  }

  @retired.truncate(undo.retired_size)
  @slot_of[point][Int(color)] = no_slot
  if not stones.is_empty() {
    group = Group<n>(color, stones, Mask<n>())
    @slots[undo.home] = Slot { stones, border: undo.border, group, touched: group }
  } else if undo.home != no_slot {
    @slots.truncate(undo.home)
  }

  @stones[0][0] = before.own
  @stones[0][1] = before.enemy
  @refresh(board, reach)
  undo.move
}

// Works out the liberties of each settled group that has a stone within reach.
inline fn GroupTable.refresh<n>(edit self, board: Board<n>, reach: Mask<n>) {
  empty = board.all.difference(@stones[0][0].union(@stones[0][1]))
  var atari = @atari.difference(empty), remaining = reach.difference(empty)
  while remaining.first() is some(stone) {
    edit slot = @slots[@slot_at(stone)]
    liberties = slot.border.intersection(empty)
    slot.group.set_liberties(liberties, liberties.count())
    atari = with_atari(atari, slot.stones, slot.group.liberty_count)
    remaining = remaining.difference(slot.stones)
  }

  @atari = atari
}

inline fn assign<n>(edit slot_of: [[u32; 2]], group: Group<n>, slot: Size) {
  group.stones.each(stone => { slot_of[stone][Int(group.color)] = u32(slot) })
}
