// Reads forced chases, which Go players call ladders.
//
// The two sides take turns. Each of the attacker's moves has to fill a liberty of the prey, and
// leave it at most one. The defender may make any legal move, or pass. The prey has escaped once
// the attacker has no such move.
part of game

// How a chase ends with best play, and one line of moves that shows it. Passes are left out.
pub type Chase = captured(List<Move>) | escaped(List<Move>)

pub type ChaseError = no_stone | out_of_moves

ChaseError is Shown {
  fn text(self) -> Text {
    match self {
      :no_stone => "there's no stone to chase at that point"
      :out_of_moves => "the chase wasn't decided within max_moves"
    }
  }
}

// A turn that's being searched. Its untried choices are those from first_choice on, and move_count
// is the game's as the turn begins.
type Turn { color: Color, first_choice: Size, move_count: Size }

// A depth-first search. It keeps its own stacks, so a chase can be any length. A choice of none is
// a pass.
type Search { prey: Point, defender: Color, turns: List<Turn> = [], choices: List<Point?> = [] }

// Reads the chase of the group that has a stone at prey, where first is the color that moves first.
// The game is left as it was. A chase that keeps branching can take exponential time, so max_moves
// can limit how many moves the search tries.
pub fn Game.read_chase<n>(edit self, prey: Point, first: Color, max_moves: Size? = none) -> Chase
    fails ChaseError {
  defender = @position.color_at(prey) else fail :no_stone
  start = @move_count()
  var search = Search { prey, defender }, tried = 0
  search.begin_turn(self, first)

  // The last line that's searched has the winner's best moves, so it's collected while it's undone.
  var line = List<Move>(), has_won = false
  while search.turns.last() is some(turn) {
    if @move_count() > turn.move_count and @undo() is some(move) { line.push(move) }

    if has_won or search.choices.size == turn.first_choice {
      search.choices.truncate(turn.first_choice)
      _ = search.turns.pop()
      has_won = not has_won  // From here on, it's about the turn before.
      continue
    }

    if max_moves is some(limit) and tried >= limit {
      while @move_count() > start { @undo() }
      fail :out_of_moves
    }

    tried += 1
    if search.try_next_choice(edit self, turn.color) { line.clear() }
  }

  line.reverse()
  winner = if has_won { first.opponent() } else { first }
  if winner == defender { :escaped(line) } else { :captured(line) }
}

// Returns true if the chase went on to another turn. If the defender can't make a move, they pass
// in its place, so that a lost chase is always played out to the capture.
fn Search.try_next_choice<n>(edit self, edit game: Game<n>, color: Color) -> Bool {
  choice = @choices.pop() else panic("the turn has a choice left")
  was_played = choice is some(point) and @try_move(edit game, color, point)
  if not was_played and color != @defender { return false }

  @begin_turn(game, color.opponent())
  true
}

// Plays a move, unless it's illegal or is a self-capture that defeats its purpose: the defender's
// would remove the prey, and the attacker's would leave it its liberties.
fn Search.try_move<n>(self, edit game: Game<n>, color: Color, point: Point) -> Bool {
  removed = game.play(color, point) catch _ { return false }
  backfired = removed.has(if color == @defender { @prey } else { point })
  if backfired { game.undo() }
  not backfired
}

// Choices are tried in the reverse of the order in which they're pushed.
fn Search.begin_turn<n>(edit self, game: Game<n>, color: Color) {
  @turns.push(Turn { color, first_choice: @choices.size, move_count: game.move_count() })
  prey = game.group_at(@prey) else return

  if color != @defender {
    if prey.liberty_count <= 2 { @push_choices(prey.liberties) }
  } else if prey.liberty_count == 1 {
    @push_rescues(game, prey)
  } else {
    // This only happens on the first turn. With three liberties, a pass is enough.
    if prey.liberty_count > 2 { return @choices.push(none) }
    @push_all_but_liberties(game, prey)
    @push_choices(prey.liberties)
  }
}

inline fn Search.push_choices<n>(edit self, points: Points<n>) {
  points.each(point => @choices.push(point))
}

fn Search.push_all_but_liberties<n>(edit self, game: Game<n>, prey: Group<n>) {
  @choices.push(none)
  @push_choices(game.legal_moves(prey.color).difference(prey.liberties))
}

// A group with one liberty has to run, or capture a neighbor. But if taking it might repeat a
// position, then any other move, or a pass, could be what makes it so.
inline fn Search.push_rescues<n>(edit self, game: Game<n>, prey: Group<n>) {
  @push_choices(prey.liberties)
  ring = game.board.around(prey.stones).difference(prey.stones)
  if game.might_repeat_by_capturing(prey, ring) { return @push_all_but_liberties(game, prey) }

  var captures = Points<n>()
  ring.difference(prey.liberties).each(stone => {
    group = game.table.group_of(prey.color.opponent(), stone)
    if group.liberty_count == 1 { captures = captures.union(group.liberties) }
  })

  @push_choices(captures.difference(prey.liberties))
}

// A capture leaves a hole in the shape of the prey, inside a ring of the attacker's stones. It can
// only repeat a position that had the same hole.
inline fn Game.might_repeat_by_capturing<n>(self, prey: Group<n>, ring: Points<n>) -> Bool {
  attacker = prey.color.opponent()
  @history.ever_held(attacker).own.points().union(@position.stones(attacker)).has_all(ring)
    and @history.positions.any(earlier => {
      earlier.stones(attacker).has_all(ring) and not earlier.occupied().has_any(prey.stones)
    })
}
