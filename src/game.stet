// A game in progress: its stones, its groups and the positions that it has been in.
part chase, safety

import ./board { Board }
import ./group { Group }
import ./history { History }
import ./points { Point, Points }
import ./position { Color, Position }

// What happens to a move that captures nothing, and leaves its own group with no liberty. If it's
// allowed, that group is removed.
pub type SelfCapture = forbidden | allowed

// Why a move can't be played.
pub type Refusal = off_board | occupied | self_capture | repetition

Refusal is Shown {
  fn text(self) -> Text {
    match self {
      :off_board => "the point isn't on the board"
      :occupied => "the point already has a stone"
      :self_capture => "the stone's group would have no liberty"
      :repetition => "the move would repeat an earlier position"
    }
  }
}

// Why a game can't start from a position.
pub type SetupError = off_board(Point) | both_colors(Point) | no_liberty(Point)

SetupError is Shown {
  fn text(self) -> Text {
    match self {
      :off_board(point) => "the stone at point {point} isn't on the board"
      :both_colors(point) => "point {point} has a stone of each color"
      :no_liberty(point) => "the group at point {point} has no liberty"
    }
  }
}

pub data Move { color: Color, point: Point }

// What a move overwrote: its point's entries in ever_held and slot_of, the contents of the slot
// that it joined, and the size of the stack of absorbed slots.
type Undo<n> { move: Move, was_held: Bool, slot: Point, group: Group<n>, absorbed_size: Size }

// Each group is stored in the slot of one of its stones, and slot_of leads there from all of them.
//
// A group that's absorbed or removed is left in its slot, and removed stones keep their entries in
// slot_of. A later move saves whatever it overwrites, so by the time that a move is undone, those
// groups are all intact, and none has to be rebuilt.
//
// What stands on a neighbor is too random for the processor to predict. So the loops over neighbors
// read a slot even for an empty point, and discard it with & and not with a branch.
pub type Game<n> {
  pub readonly board: Board<n>,
  pub readonly self_capture: SelfCapture,
  pub readonly position: Position<n>,
  slots: List<Group<n>>,
  slot_of: List<Point>,
  history: History<n>,
  ever_held: Position<n>,  // All the positions in the history, laid over each other.
  undos: List<Undo<n>> = [],
  absorbed: List<Point> = [],
} where n > 0
  claim every pub method {
    if (old self).is_recorded() { @is_recorded() }
  }

// The history has the starting position and one for each move, and ends with the current one.
pub spec fn Game.is_recorded<n>(self) -> Bool {
  @history.positions.size == @undos.size + 1 and @history.positions[@undos.size] == @position
}

// Starts a game on an empty board.
pub fn Game.new<n>(take board: Board<n>, self_capture: SelfCapture = :forbidden) -> Game<n> {
  require n > 0
  claim result.is_recorded() and result.move_count() == 0

  set_up(board, Position<n>.empty(), self_capture)
}

// Starts a game with some stones in place. It knows of no position before that one.
pub fn Game.from_position<n>(
  take board: Board<n>,
  position: Position<n>,
  self_capture: SelfCapture = :forbidden,
) -> Game<n> fails SetupError {
  require n > 0
  claim if succeeds { result.is_recorded() and result.move_count() == 0 }

  if position.occupied().difference(board.points).first() is some(point) { fail :off_board(point) }
  if position.black.intersection(position.white).first() is some(point) { fail :both_colors(point) }

  game = set_up(board, position, self_capture)
  for stone in position.occupied().list() {
    if game.group_of(stone).liberty_count == 0 { fail :no_liberty(stone) }
  }

  game
}

fn set_up<n>(take board: Board<n>, position: Position<n>, self_capture: SelfCapture) -> Game<n> {
  claim result.is_recorded() and result.move_count() == 0

  size = board.size()
  var game = Game {
    board,
    self_capture,
    position: Position<n>.empty(),
    slots: List.filled(size, Group<n>.empty(:black)),
    slot_of: List.filled(size, 0),
    history: History<n>(),
    ever_held: position,
  }

  for color in Color.all {
    position.stones(color).each(stone => {
      game.join_groups(color, stone, game.slot_to_join(color, stone))
      game.position.stones(color).add(stone)
    })
  }

  game.absorbed.clear()
  _ = game.history.push_if_new(game.position)
  game
}

// Returns the positions that no move may repeat, from the starting one to the current one.
pub fn Game.positions<n>(self) -> [Position<n>] { @history.positions }

pub fn Game.empty_points<n>(self) -> Points<n> { @board.points.difference(@position.occupied()) }

// Returns the group that has a stone at this point, if there is one.
pub inline fn Game.group_at<n>(self, point: Point) -> read Group<n>? {
  if @position.color_at(point) is none { return none }
  @group_of(point)
}

// The same, for a point that's known to have a stone. For an empty one, it returns a stale group.
inline fn Game.group_of<n>(self, stone: Point) -> read Group<n> { @slots[@slot_of[stone]] }

// Returns one color's groups, in the order of their lowest stones.
pub fn Game.groups<n>(self, color: Color) -> List<Group<n>> {
  var groups = List<Group<n>>(), remaining = @position.stones(color)
  while remaining.first() is some(stone) {
    groups.push(@group_of(stone))
    remaining = remaining.difference(@group_of(stone).stones)
  }

  groups
}

// Returns why `play` would refuse this move, or none if it's legal.
pub fn Game.refusal<n>(self, color: Color, point: Point) -> Refusal? {
  next = @position_after(color, point) catch reason { return reason }
  if @history.has(next) { :repetition } else { none }
}

pub fn Game.legal_moves<n>(self, color: Color) -> Points<n> {
  var legal = Points<n>()
  @empty_points().each(point => if @refusal(color, point) is none { legal.add(point) })
  legal
}

// Places a stone, and returns the stones that this removes. Either color may move at any time, so
// to pass, do nothing.
pub fn Game.play<n>(edit self, color: Color, point: Point) -> ignorable Points<n> fails Refusal {
  claim if fails { identical(self, old self) }

  // No position is ever repeated, and only a whole earlier position can forbid a move.
  claim if succeeds {
    not (old self).positions().has(@position)
      and @positions() == (old self).positions() + [@position]
  }

  claim if fails :repetition { @positions().has(@position_after(color, point)) }

  next = @position_after(color, point)
  if not @history.push_if_new(next) { fail :repetition }

  home = @slot_to_join(color, point)
  @undos.push(Undo {
    move: Move { color, point },
    was_held: @ever_held.stones(color).has(point),
    slot: @slot_of[point],
    group: @slots[home],
    absorbed_size: @absorbed.size,
  })

  @ever_held.stones(color).add(point)
  @join_groups(color, point, home)
  removed = removed_between(@position, next, point)
  @position = next
  if not removed.is_empty() { @give_liberties(removed) }

  removed
}

// Takes back the latest move and returns it, or returns none at the start of the game. The position
// that the move made is forgotten, so it may be played again.
pub fn Game.undo<n>(edit self) -> ignorable Move? {
  claim (result is none) == ((old self).move_count() == 0)
  claim if result is none {
    identical(self, old self)
  } else {
    @positions() == (old self).positions()[..(old self).positions().size - 1]
  }

  undo = try @undos.pop()
  Move { color, point } = undo.move
  @history.pop()
  previous = @history.positions[@undos.size]

  removed = removed_between(previous, @position, point)
  if not removed.is_empty() { @take_liberties(removed) }

  @position = previous
  if not undo.was_held { @ever_held.stones(color).remove(point) }
  @slots[@slot_of[point]] = undo.group
  @slot_of[point] = undo.slot
  for slot in @absorbed[undo.absorbed_size..] { assign(edit @slot_of, @slots[slot].stones, slot) }
  @absorbed.truncate(undo.absorbed_size)
  for neighbor in @board.neighbor_list(point) {
    is_enemy = @position.stones(color.opponent()).has(neighbor)
    @slots[@slot_of[neighbor]].gain_liberty_if(is_enemy, point)
  }

  undo.move
}

// Returns how many moves have been played and not undone.
pub fn Game.move_count<n>(self) -> Size { @undos.size }

// Returns the stones that a move removed. After a self-capture, they include the one it placed.
inline fn removed_between<n>(before: Position<n>, after: Position<n>, placed: Point) -> Points<n> {
  var removed = before.occupied().difference(after.occupied())
  if after.color_at(placed) is none { removed.add(placed) }
  removed
}

// Applies every rule but the ban on repetition.
inline fn Game.position_after<n>(self, color: Color, point: Point) -> Position<n> fails Refusal {
  if not @board.has(point) { fail :off_board }
  if @position.color_at(point) is not none { fail :occupied }

  var next = @position, has_liberty = false
  for neighbor in @board.neighbor_list(point) {
    is_friend = @position.stones(color).has(neighbor)
    is_enemy = @position.stones(color.opponent()).has(neighbor)
    is_last_liberty = @group_of(neighbor).liberty_count == 1
    has_liberty |= (not is_enemy) & (not (is_friend & is_last_liberty))
    if is_enemy & is_last_liberty {
      remove_group(edit next, @group_of(neighbor))
      has_liberty = true
    }
  }

  if has_liberty {
    next.stones(color).add(point)
    return next
  }

  if @self_capture is :forbidden { fail :self_capture }
  for neighbor in @board.neighbor_list(point) {
    if @group_of(neighbor).color == color { remove_group(edit next, @group_of(neighbor)) }
  }

  next
}

inline fn remove_group<n>(edit position: Position<n>, group: Group<n>) {
  edit stones = position.stones(group.color)
  stones = stones.difference(group.stones)
}

// Updates the groups around a new stone, which isn't in @position yet.
inline fn Game.join_groups<n>(edit self, color: Color, point: Point, home: Point) {
  if home == point { @slots[home] = Group<n>.empty(color) }
  @slot_of[point] = home

  for neighbor in @board.neighbor_list(point) {
    slot = @slot_of[neighbor]
    @slots[slot].lose_liberty_if(@position.stones(color.opponent()).has(neighbor), point)
    if @position.stones(color).has(neighbor) & (slot != home) {
      @absorbed.push(slot)
      @slots[home].absorb(@slots[slot])
      assign(edit @slot_of, @slots[slot].stones, home)
    }
  }

  liberties = @board.neighbors(point).difference(@position.occupied())
  @slots[home].add_stone(point, liberties)
}

// A new stone joins its largest neighbor, so that the fewest stones change slots. If it's alone, it
// takes its own point's slot.
inline fn Game.slot_to_join<n>(self, color: Color, point: Point) -> Point {
  var home = point, largest = 0
  for neighbor in @board.neighbor_list(point) {
    size = Int(@position.stones(color).has(neighbor)) * @group_of(neighbor).size
    home = if size > largest { @slot_of[neighbor] } else { home }
    largest = max(largest, size)
  }

  home
}

inline fn assign<n>(edit slot_of: [Point], stones: Points<n>, slot: Point) {
  stones.each(stone => { slot_of[stone] = slot })
}

// Makes the points of removed stones liberties of the groups around them.
fn Game.give_liberties<n>(edit self, removed: Points<n>) {
  occupied = @position.occupied()
  removed.each(point => {
    for neighbor in @board.neighbor_list(point) {
      @slots[@slot_of[neighbor]].gain_liberty_if(occupied.has(neighbor), point)
    }
  })
}

// Undoes give_liberties.
fn Game.take_liberties<n>(edit self, removed: Points<n>) {
  occupied = @position.occupied()
  removed.each(point => {
    for neighbor in @board.neighbor_list(point) {
      @slots[@slot_of[neighbor]].lose_liberty_if(occupied.has(neighbor), point)
    }
  })
}
