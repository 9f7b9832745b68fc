// A game in progress: its stones, its groups and the positions that it has been in.
part chase, safety

import ./board { Board }
import ./chain { Chain }
import ./group { Group }
import ./group_table { GroupTable }
import ./history { History }
import ./mask { Mask }
import ./rules
import ./sides { Sides }
import ./points { Point, Points }
import ./position { Color, Move, Position }

// What happens to a move that captures nothing, and leaves its own group with no liberty. If it's
// allowed, that group is removed.
pub type SelfCapture = forbidden | allowed

// Why a move can't be played.
pub type Refusal = off_board | occupied | self_capture | repetition

Refusal is Shown {
  fn text(self) -> Text {
    match self {
      :off_board => "the point isn't on the board"
      :occupied => "the point already has a stone"
      :self_capture => "the stone's group would have no liberty"
      :repetition => "the move would repeat an earlier position"
    }
  }
}

// Why a game can't start from a position.
pub type SetupError = off_board(Point) | both_colors(Point) | no_liberty(Point)

SetupError is Shown {
  fn text(self) -> Text {
    match self {
      :off_board(point) => "the stone at point {point} isn't on the board"
      :both_colors(point) => "point {point} has a stone of each color"
      :no_liberty(point) => "the group at point {point} has no liberty"
    }
  }
}

// A move that has just been played is pending: every answer takes it into account, but the table
// and the history can still drop it at no cost. It's settled once another move, or a chase, builds
// on it.
pub type Game<n> {
  pub readonly board: Board<n>,
  pub readonly self_capture: SelfCapture,
  pub readonly position: Position<n>,
  table: GroupTable<n>,
  history: History<n>,
  // Room for a chase, which is kept so that the next needn't allocate it.
  turns: List<Turn<n>> = [],
} where n > 0
  claim @table.is_exact(@board)
  claim every pub method {
    if (old self).is_recorded() { @is_recorded() }
  }

// The table has exactly one move to undo for each position in the history after its first, and the
// history ends with the current position.
pub spec fn Game.is_recorded<n>(self) -> Bool {
  @history.positions.size == @table.moves_to_undo() + 1
    and @history.positions[@table.moves_to_undo()] == @position
}

// Starts a game on an empty board.
pub fn Game.new<n>(take board: Board<n>, self_capture: SelfCapture = :forbidden) -> Game<n> {
  require n > 0
  claim result.is_recorded() and result.move_count() == 0

  set_up(board, Position<n>.empty(), self_capture)
}

// Starts a game with some stones in place. It knows of no position before that one.
pub fn Game.from_position<n>(
  take board: Board<n>,
  position: Position<n>,
  self_capture: SelfCapture = :forbidden,
) -> Game<n> fails SetupError {
  require n > 0
  claim if succeeds { result.is_recorded() and result.move_count() == 0 }

  if position.occupied().difference(board.points).first() is some(point) { fail :off_board(point) }
  if position.black.intersection(position.white).first() is some(point) { fail :both_colors(point) }

  game = set_up(board, position, self_capture)
  for stone in position.occupied().list() {
    if game.group_at(stone)?.liberty_count == 0 { fail :no_liberty(stone) }
  }

  game
}

fn set_up<n>(take board: Board<n>, position: Position<n>, self_capture: SelfCapture) -> Game<n> {
  proved require rules.fits(board, Mask<n>.of(position.black), Mask<n>.of(position.white))
  claim result.is_recorded() and result.move_count() == 0

  // A list that grows leaves its old blocks behind, so these start with room for a usual game.
  expected_moves = min(2 * board.size(), 1024)
  table = GroupTable<n>(board, position, expected_moves)
  var history = History<n>(expected_moves + 1)
  history.push(Sides<n>.of(position, :black))
  history.link_newest()
  Game { board, self_capture, position, table, history }
}

// Returns the positions that no move may repeat, from the starting one to the current one.
pub fn Game.positions<n>(self) -> [Position<n>] { @history.positions }

pub fn Game.empty_points<n>(self) -> Points<n> { @board.points.difference(@position.occupied()) }

// Returns the group that has a stone at this point, if there is one.
pub inline fn Game.group_at<n>(self, point: Point) -> read Group<n>? {
  @table.group_of(try @position.color_at(point), point)
}

// Returns one color's groups, in the order of their lowest stones.
pub fn Game.groups<n>(self, color: Color) -> List<Group<n>> {
  var groups = List<Group<n>>(), remaining = @position.stones(color)
  groups.reserve(min(remaining.count(), 32))
  while remaining.first() is some(stone) {
    group = @table.group_of(color, stone)
    groups.push(group)
    remaining = remaining.difference(group.stones)
  }

  groups
}

// Returns why `play` would refuse this move, or none if it's legal.
pub simd fn Game.refusal<n>(self, color: Color, point: Point) -> Refusal? {
  (next, _) = @position_after(color, point) catch reason { return reason }
  if @history.has(next) { :repetition } else { none }
}

pub simd fn Game.legal_moves<n>(self, color: Color) -> Points<n> {
  now = @table.sides(color)
  in_atari = @table.in_atari(@board)
  empty = @board.all.difference(now.occupied())

  // A stone breathes next to an empty point, a friend with another liberty, or an enemy that it
  // captures.
  capturable = now.enemy.intersection(in_atari)
  breathing = @board.touching(empty, empty.union(now.own.difference(in_atari)).union(capturable))

  // Such a move can only repeat a position if its stone has been there before. So must all the
  // stones that it leaves on the board.
  held = @history.ever_held(color)
  var legal = breathing
  var doubtful = breathing.intersection(held.own).only_if(capturable.has_all(now.beyond(held)))
  if @self_capture is :allowed {
    legal = empty
    doubtful = doubtful.union(empty.difference(breathing))
  }

  doubtful.each(point => {
    (next, _) = @position_given(now, in_atari, point) catch _ { panic("the stone can be placed") }
    legal = legal.difference(Mask<n>.only(point).only_if(@history.has(next)))
  })

  legal.points()
}

// Places a stone, and returns the stones that this removes. Either color may move at any time, so
// to pass, do nothing.
pub simd fn Game.play<n>(edit self, color: Color, point: Point) -> ignorable Points<n>
    fails Refusal {
  claim if fails { identical(self, old self) }

  // No position is ever repeated, and only a whole earlier position can forbid a move.
  claim if succeeds {
    not (old self).positions().has(@position)
      and @positions() == (old self).positions() + [@position]
  }

  claim if fails :repetition { @positions().has(@position_after(color, point).0.position()) }

  (next, removed) = @position_after(color, point)
  if @history.has(next) { fail :repetition }
  if @table.is_pending { @settle() }

  @table.preview(@board, point, next, removed)
  next.store(edit @position)
  @history.push(next)
  removed.stones.points()
}

simd fn Game.settle<n>(edit self) {
  @table.settle(@board)
  @history.link_newest()
}

// Takes back the latest move and returns it, or returns none at the start of the game. The position
// that the move made is forgotten, so it may be played again.
pub inline fn Game.undo<n>(edit self) -> ignorable Move? {
  claim (result is none) == ((old self).move_count() == 0)
  claim if result is none {
    identical(self, old self)
  } else {
    @positions() == (old self).positions()[..(old self).positions().size - 1]
  }

  if @move_count() == 0 { return none }
  if not @table.is_pending { return @undo_settled() }
  @history.pop()
  @position = @history.positions[@move_count()]
  @table.cancel(proof_only(@board))
}

simd fn Game.undo_settled<n>(edit self) -> Move {
  @history.unlink_newest()
  @history.pop()
  @position = @history.positions[@move_count()]
  @table.unsettle(@board, Sides<n>.of(@position, :black))
}

// Returns how many moves have been played and not undone.
pub inline fn Game.move_count<n>(self) -> Size { @history.positions.size - 1 }

// Applies every rule but the ban on repetition. Also returns the groups that the move removes.
inline fn Game.position_after<n>(self, color: Color, point: Point) -> (Sides<n>, Chain<n>)
    fails Refusal {
  if not @board.has(point) { fail :off_board }

  now = @table.sides(color)
  if now.occupied().has_any(Mask<n>.only(point)) { fail :occupied }
  @position_given(now, @table.in_atari(@board), point)
}

// The same for an empty point, given the current position and its stones in atari.
inline fn Game.position_given<n>(
  self,
  now: Sides<n>,
  all_in_atari: Mask<n>,
  point: Point,
) -> (Sides<n>, Chain<n>) fails Refusal {
  Sides { color, own, enemy } = now
  stone = Mask<n>.only(point)
  neighbors = @board.mask_around(point)
  in_atari = neighbors.intersection(all_in_atari)
  if in_atari.has_any(enemy) {
    captured = @table.chains_of(proof_only(@board), color.opponent(), in_atari.intersection(enemy))
    return (
      Sides { color, own: own.union(stone), enemy: enemy.difference(captured.stones) },
      captured,
    )
  }

  if not enemy.union(in_atari).has_all(neighbors) {
    return (Sides { color, own: own.union(stone), enemy }, Chain<n>.empty())
  }

  if @self_capture is :forbidden { fail :self_capture }
  lost = @table.chains_of(proof_only(@board), color, in_atari)
    .union(Chain { stones: stone, border: neighbors })
  (Sides { color, own: own.difference(lost.stones), enemy }, lost)
}
