// A game in progress: its stones, its groups and the positions that it has been in.
part chase, count, early_result, safety, scene, territory
part proofs/certified, proofs/chase, proofs/count, proofs/early_result, proofs/legal_moves
part proofs/prisoners, proofs/scene, proofs/settled, proofs/survival, proofs/territory

import ./board { Board }
import ./chain { Chain }
import ./group { Group }
import ./group_table { GroupTable }
import ./history { History }
import ./mask { Mask }
import ./rules
import ./sides { Sides }
import ./points { Point, Points }
import ./position { Color, Move, Position }
import ./worths {
  Worth, WorthError, are_all_one, are_valid, check_worths, extra_stake, extra_worth, has_swamp,
  is_first_fault, lists_swamp, no_lead_is_worse, total_stake, total_worth, worst_lead,
  worst_lead_grows, worst_lead_is_exact,
}

// What happens to a move that captures nothing, and leaves its own group with no liberty. If it's
// allowed, that group is removed.
pub type SelfCapture = forbidden | allowed

// Why a move can't be played.
pub type Refusal = off_board | occupied | self_capture | repetition

Refusal is Shown {
  fn text(self) -> Text {
    match self {
      :off_board => "the point isn't on the board"
      :occupied => "the point already has a stone"
      :self_capture => "the stone's group would have no liberty"
      :repetition => "the move would repeat an earlier position"
    }
  }
}

// Why a game can't start from a position.
pub type SetupError = off_board(Point) | both_colors(Point) | no_liberty(Point)

SetupError is Shown {
  fn text(self) -> Text {
    match self {
      :off_board(point) => "the stone at point {point} isn't on the board"
      :both_colors(point) => "point {point} has a stone of each color"
      :no_liberty(point) => "the group at point {point} has no liberty"
    }
  }
}

// A move that has just been played is pending: every answer takes it into account, but the table
// and the history can still drop it at no cost. It's committed once another move, or a chase,
// builds on it.
pub type Game<n> {
  pub readonly board: Board<n>,
  pub readonly self_capture: SelfCapture,
  pub readonly position: Position<n>,
  table: GroupTable<n>,
  history: History<n>,
  placed: [Int; 2],  // How many stones of each color were set up or played.
  // Room for a chase, which is kept so that the next needn't allocate it.
  turns: List<Turn<n>> = [],
} where n > 0
  // The table has the groups that are on the board, and can go back to each earlier position.
  claim @table.is_exact(@board) and @table.sides(:black) == Sides<n>.of(@position, :black)
  claim @table.stood() == @history.positions.map(position => Sides<n>.of(position, :black))
  claim @history.positions.last() == @position and @history.is_linked() != @table.is_pending
  claim @table.movers().size + 1 == @history.positions.size
  claim @placed[0] == stones_placed(@history.positions[0], @table.movers(), :black)
  claim @placed[1] == stones_placed(@history.positions[0], @table.movers(), :white)
  claim every pub method {
    identical(@board, old @board) and @self_capture == old @self_capture
  }

internal spec fn Game.sides<n>(self, color: Color) -> Sides<n> { Sides<n>.of(@position, color) }

// The color of each move that has been played and not undone.
pub spec fn Game.movers<n>(self) -> [Color] { @table.movers() }

spec fn stones_placed<n>(start: Position<n>, movers: [Color], color: Color) -> Int {
  Mask<n>.of(start.stones(color)).size() + movers.count(mover => mover == color)
}

// How many of a color's stones have left the board.
pub spec fn Game.losses<n>(self, color: Color) -> Int {
  stones_placed(@history.positions[0], @movers(), color) - @sides(color).own.size()
}

// Why the rules refuse a move, or none if they allow it.
pub spec fn Game.ruling<n>(self, color: Color, point: Point) -> Refusal? {
  rules.refusal(@board, @self_capture, @history.positions, @sides(color), point)
}

// Starts a game on an empty board.
pub fn Game.new<n>(take board: Board<n>, self_capture: SelfCapture = :forbidden) -> Game<n> {
  require n > 0
  claim result.starts_from(board, Position<n>.empty(), self_capture)

  position = Position<n>.empty()
  table = GroupTable<n>(board, position, expected_moves(board))
  set_up(board, position, self_capture, table)
}

// Starts a game with some stones in place. It knows of no position before that one.
pub fn Game.from_position<n>(
  take board: Board<n>,
  position: Position<n>,
  self_capture: SelfCapture = :forbidden,
) -> Game<n> fails SetupError {
  require n > 0
  spec black = Mask<n>.of(position.black)
  spec white = Mask<n>.of(position.white)
  claim succeeds == rules.can_stand(board, black, white)
  claim if succeeds { result.starts_from(board, position, self_capture) }

  // A failure names a stone that really has that fault.
  claim if fails :off_board(point) { position.occupied().has(point) and not board.has(point) }
  claim if fails :both_colors(point) { black.holds(point) and white.holds(point) }
  claim if fails :no_liberty(point) {
    (black.holds(point) and not rules.breathes(board, black, white, point))
      or (white.holds(point) and not rules.breathes(board, white, black, point))
  }

  if position.occupied().difference(board.points).first() is some(point) { fail :off_board(point) }
  if position.black.intersection(position.white).first() is some(point) { fail :both_colors(point) }

  table = GroupTable<n>(board, position, expected_moves(board))
  for stone in 0..board.size() {
    invariant every done in 0..stone {
      (not black.holds(done) or rules.breathes(board, black, white, done))
        and (not white.holds(done) or rules.breathes(board, white, black, done))
    }

    color = position.color_at(stone) else continue
    group = table.group_of(color, stone)
    proof {
      table.group_is_exact(board, color, stone)
      Mask<n>.of(group.liberties).size_is_zero()
    }

    if group.liberty_count == 0 { fail :no_liberty(stone) }
  }

  set_up(board, position, self_capture, table)
}

// A list that grows leaves its old blocks behind, so each starts with room for a usual game.
fn expected_moves<n>(board: Board<n>) -> Size { min(2 * board.size(), 1024) }

fn set_up<n>(
  take board: Board<n>,
  position: Position<n>,
  self_capture: SelfCapture,
  take table: GroupTable<n>,
) -> Game<n> {
  spec sides = Sides<n>.of(position, :black)

  proved require table.is_set_up(board), table.sides(:black) == sides
  proved require rules.can_stand(board, sides.own, sides.enemy)
  claim result.starts_from(board, position, self_capture)

  var history = History<n>(expected_moves(board) + 1)
  history.push(Sides<n>.of(position, :black))
  history.link_newest()
  placed = [Mask<n>.of(position.black).count(), Mask<n>.of(position.white).count()]
  Game { board, self_capture, position, table, history, placed }
}

spec fn Game.starts_from<n>(
  self,
  board: Board<n>,
  position: Position<n>,
  self_capture: SelfCapture,
) -> Bool {
  identical(@board, board)
    and @self_capture == self_capture
    and @history.positions == [position]
    and every color: Color { @losses(color) == 0 }
}

// Returns the positions that no move may repeat, from the starting one to the current one.
pub fn Game.positions<n>(self) -> [Position<n>] { @history.positions }

pub fn Game.empty_points<n>(self) -> Points<n> { @board.points.difference(@position.occupied()) }

// Returns the group that has a stone at this point, if there is one.
pub inline fn Game.group_at<n>(self, point: Point) -> read Group<n>? {
  claim never panics
  claim if @position.color_at(point) is some(color) {
    result is some(group) and rules.is_group_at(@board, @sides(color), point, group)
  } else {
    result is none
  }

  color = try @position.color_at(point)
  proof @table.group_is_exact(@board, color, point)
  @table.group_of(color, point)
}

// Returns one color's groups, in the order of their lowest stones.
pub fn Game.groups<n>(self, color: Color) -> List<Group<n>> {
  spec own = @sides(color).own

  claim every group in result {
    any stone: Point {
      own.holds(stone) and rules.is_group_at(@board, @sides(color), stone, group)
    }
  }

  claim every stone: Point {
    result.count(group => Mask<n>.of(group.stones).holds(stone)) == Int(own.holds(stone))
  }

  claim every later in 0..result.size {
    every earlier in 0..later { starts_before(result[earlier].stones, result[later].stones) }
  }

  proof {
    @table.can_stand(@board, color)
    @board.groups_are_apart(own)
  }

  var groups = List<Group<n>>(), remaining = @position.stones(color)
  groups.reserve(min(remaining.count(), 32))
  while remaining.first() is some(stone) {
    invariant every group in groups {
      any other: Point {
        own.holds(other) and rules.is_group_at(@board, @sides(color), other, group)
      }
    }

    invariant every other: Point {
      groups.count(group => Mask<n>.of(group.stones).holds(other))
          + Int(Mask<n>.of(remaining).holds(other))
        == Int(own.holds(other))
    }

    invariant @board.is_closed(Mask<n>.of(remaining), own)
    invariant every group in groups { starts_before(group.stones, remaining) }

    prove Mask<n>.of(remaining).holds(stone)
    proof @table.group_is_exact(@board, color, stone)
    proof @board.stays_inside(@board.group(own, stone), Mask<n>.of(remaining), own)
    group = @table.group_of(color, stone)
    groups.push(group)
    remaining = remaining.difference(group.stones)
  }

  groups
}

// Whether one of a's points is lower than all of b's.
spec fn starts_before<n>(a: Points<n>, b: Points<n>) -> Bool {
  any point: Point {
    a.has(point) and every other in 0..point + 1 { not b.has(other) }
  }
}

// Returns why `play` would refuse this move, or none if it's legal.
pub simd fn Game.refusal<n>(self, color: Color, point: Point) -> Refusal? {
  claim result == @ruling(color, point)

  (next, _) = @position_after(color, point) catch reason { return reason }
  if @history.has(next) { :repetition } else { none }
}

pub simd fn Game.legal_moves<n>(self, color: Color) -> Points<n> {
  claim every point: Point { result.has(point) == (@ruling(color, point) is none) }

  proof @table.can_stand(@board, color)
  now = @table.sides(color)
  in_atari = @table.in_atari(@board)
  empty = @board.all.difference(now.occupied())

  // A stone breathes next to an empty point, a friend with another liberty, or an enemy that it
  // captures.
  capturable = now.enemy.intersection(in_atari)
  breathing = @board.touching(empty, empty.union(now.own.difference(in_atari)).union(capturable))
  proof @breath_decides(color, in_atari, breathing)

  // Such a move can only repeat a position if its stone has been there before. So must all the
  // stones that it leaves on the board.
  held = @history.ever_held(color)
  var legal = breathing
  var doubtful = breathing.intersection(held.own).only_if(capturable.has_all(now.beyond(held)))
  proof @repetitions_are_doubtful(color, in_atari, breathing)
  if @self_capture is :allowed {
    legal = empty
    doubtful = doubtful.union(empty.difference(breathing))
  }

  spec playable = legal
  while doubtful.first() is some(point) {
    invariant doubtful.is_in(playable)
    invariant every other: Point {
      legal.holds(other)
        == (playable.holds(other) and (doubtful.holds(other) or not @repeats(color, other)))
    }

    (next, _) = @position_given(now, in_atari, point) catch _ { panic("the stone can be placed") }
    legal = legal.difference(Mask<n>.only(point).only_if(@history.has(next)))
    doubtful = doubtful.difference(Mask<n>.only(point))
  }

  legal.points()
}

// Places a stone, and returns the stones that this removes. Either color may move at any time, so
// to pass, do nothing.
pub simd fn Game.play<n>(edit self, color: Color, point: Point) -> ignorable Points<n>
    fails Refusal {
  spec before = (old self).sides(color)
  spec after = rules.after_move(old @board, before, point)

  claim if fails reason {
    (old self).ruling(color, point) == reason and identical(self, old self)
  }

  claim if succeeds {
    (old self).ruling(color, point) is none
      and @sides(color) == after
      and result == rules.removed(@board, before, point).points()
  }

  // No position is ever repeated, and only a whole earlier position can forbid a move.
  claim if succeeds {
    not (old self).positions().has(@position)
      and @positions() == (old self).positions() + [@position]
  }

  claim if fails :repetition { @positions().has(after.position()) }

  // Each stone that's removed is a loss for its own color.
  claim if succeeds { @movers() == (old self).movers() + [color] }
  claim if succeeds {
    @has_lost(old self, color, rules.removed(@board, before, point))
  } by {
    @move_takes_prisoners(old self, color, point)
  }

  (next, removed) = @position_after(color, point)
  if @history.has(next) { fail :repetition }
  if @table.is_pending { @commit() }

  @table.preview(@board, point, next, removed)
  next.store(edit @position)
  @history.push(next)
  @placed[Int(color)] += 1
  removed.stones.points()
}

spec fn Game.has_lost<n>(self, earlier: Game<n>, mover: Color, removed: Mask<n>) -> Bool {
  (opponent, enemy) = (mover.opponent(), earlier.sides(mover).enemy)
  @losses(opponent) == earlier.losses(opponent) + removed.intersection(enemy).size()
    and @losses(mover) == earlier.losses(mover) + removed.difference(enemy).size()
}

simd fn Game.commit<n>(edit self) {
  proved require @table.is_pending
  claim not @table.is_pending and @history.positions == old @history.positions
  claim @movers() == (old self).movers()

  @table.commit(@board)
  @history.link_newest()
}

// Takes back the latest move and returns it, or returns none at the start of the game. The position
// that the move made is forgotten, so it may be played again.
pub inline fn Game.undo<n>(edit self) -> ignorable Move? {
  claim (result is none) == ((old self).move_count() == 0)
  claim if result is some(move) {
    @has_taken_back(move, old self)
  } else {
    identical(self, old self)
  }

  if @move_count() == 0 { return none }
  if not @table.is_pending { return @undo_committed() }
  move = @table.cancel(proof_only(@board))
  forget(move, edit @history, edit @position, edit @placed)
  move
}

spec fn Game.has_taken_back<n>(self, move: Move, later: Game<n>) -> Bool {
  @positions() + [later.position] == later.positions()
    and @movers() + [move.color] == later.movers()
    and rules.after_move(@board, @sides(move.color), move.point) == later.sides(move.color)
}

// This is apart from `undo`, so that only the cheap case is inlined.
simd fn Game.undo_committed<n>(edit self) -> Move {
  proved require not @table.is_pending, @move_count() > 0
  claim @has_taken_back(result, old self)

  @history.unlink_newest()
  before = @history.positions[@history.positions.size - 2]
  move = @table.revert(@board, Sides<n>.of(before, :black))
  forget(move, edit @history, edit @position, edit @placed)
  move
}

// Finishes an undo, once the table has taken the move back. It isn't a method, since Game's claims
// don't hold until it's done.
inline fn forget<n>(
  move: Move,
  edit history: History<n>,
  edit position: Position<n>,
  edit placed: [Int; 2],
) {
  history.pop()
  position = history.positions[history.positions.size - 1]
  placed[Int(move.color)] -= 1
}

// Returns how many moves have been played and not undone.
pub inline fn Game.move_count<n>(self) -> Size { @history.positions.size - 1 }

// Returns how many of the opponent's stones have been removed, even by self-capture.
pub fn Game.prisoners<n>(self, holder: Color) -> Int {
  claim result == @losses(holder.opponent())

  opponent = holder.opponent()
  @placed[Int(opponent)] - Mask<n>.of(@position.stones(opponent)).count()
}

// Applies every rule but the ban on repetition. Also returns the groups that the move removes.
inline fn Game.position_after<n>(self, color: Color, point: Point) -> (Sides<n>, Chain<n>)
    fails Refusal {
  claim if fails reason {
    @ruling(color, point) == reason and reason is not :repetition
  }

  claim if succeeds { @allows(@sides(color), point, result.0, result.1) }

  proof @table.can_stand(@board, color)

  if not @board.has(point) { fail :off_board }

  now = @table.sides(color)
  if now.occupied().has_any(Mask<n>.only(point)) { fail :occupied }
  @position_given(now, @table.in_atari(@board), point)
}

spec fn Game.allows<n>(
  self,
  now: Sides<n>,
  point: Point,
  next: Sides<n>,
  removed: Chain<n>,
) -> Bool {
  rules.is_outcome(@board, now, point, next, removed)
    and (next.own.holds(point) or @self_capture is :allowed)
}

// The same for an empty point, given the current position and its stones in atari.
inline fn Game.position_given<n>(
  self,
  now: Sides<n>,
  all_in_atari: Mask<n>,
  point: Point,
) -> (Sides<n>, Chain<n>) fails Refusal {
  proved require now == @table.sides(now.color), rules.is_open(@board, now, point)
  proved require rules.are_in_atari(@board, now, all_in_atari)
  claim if succeeds { @allows(now, point, result.0, result.1) }
  claim if fails reason {
    reason is :self_capture
      and @self_capture is :forbidden
      and not rules.after_move(@board, now, point).own.holds(point)
  }

  Sides { color, own, enemy } = now
  stone = Mask<n>.only(point)
  neighbors = @board.mask_around(point)
  in_atari = neighbors.intersection(all_in_atari)
  proof rules.stone_stays_if_it_breathes(@board, now, point)
  if in_atari.has_any(enemy) {
    captured = @table.chains_of(proof_only(@board), color.opponent(), in_atari.intersection(enemy))
    next = Sides { color, own: own.union(stone), enemy: enemy.difference(captured.stones) }
    proof rules.ataris_decide(@board, now, point, all_in_atari, next, captured.stones)
    return (next, captured)
  }

  if not enemy.union(in_atari).has_all(neighbors) {
    next = Sides { color, own: own.union(stone), enemy }
    proof rules.ataris_decide(@board, now, point, all_in_atari, next, Mask<n>())
    return (next, Chain<n>.empty())
  }

  prove not rules.after_move(@board, now, point).own.holds(point)
  if @self_capture is :forbidden { fail :self_capture }
  lost = @table.chains_of(proof_only(@board), color, in_atari)
    .union(Chain { stones: stone, border: neighbors })
  next = Sides { color, own: own.difference(lost.stones), enemy }
  proof rules.ataris_decide(@board, now, point, all_in_atari, next, lost.stones)
  (next, lost)
}
