// Reads forced chases, which Go players call ladders.
//
// The two sides take turns. Each of the attacker's moves has to fill a liberty of the prey, and
// leave it at most one. The defender may make any legal move, or pass. The prey has escaped once
// the attacker has no such move.
part of game

// How a chase ends with best play, and one line of moves that shows it. Passes are left out.
pub type Chase = captured(List<Move>) | escaped(List<Move>)

pub type ChaseError = no_stone | out_of_moves

ChaseError is Shown {
  fn text(self) -> Text {
    match self {
      :no_stone => "there's no stone to chase at that point"
      :out_of_moves => "the chase wasn't decided within max_moves"
    }
  }
}

// A turn that's being searched. Its untried choices go from the highest point down.
type Turn<n> { scene: Scene<n>, choices: Mask<n>, later: Later, played: Point }

// What the defender has left to try after the current choices. The others are the empty points that
// aren't liberties of the prey.
type Later = nothing | liberty | pass | pass_then_liberty | others_then_pass

const a_pass = -1

// Reads the chase of the group that has a stone at prey, where first is the color that moves first.
// The game is left as it was. A chase can take minutes or more on any board, so a caller that can't
// wait should pass max_moves, such as 1_000_000, which limits how many moves the search tries.
pub simd fn Game.read_chase<n>(
  edit self,
  prey: Point,
  first: Color,
  max_moves: Size? = none,
) -> Chase fails ChaseError {
  // Even if it runs out of moves. The groups and the legal moves follow from these.
  claim @position == old @position and @positions() == (old self).positions()
  claim @movers() == (old self).movers()
  claim (fails :no_stone) == (@position.color_at(prey) is none)
  claim if max_moves is none { never fails :out_of_moves }

  defender = @position.color_at(prey) else fail :no_stone
  if @table.is_pending { @commit() }

  // It's a depth-first search with its own stack, so a chase can be any length. The last line
  // that's searched has the winner's best moves, and it's still on the stack at the end.
  var depth = 0, line_size = 0, tried = 0, is_defending = first == defender
  is_counted = max_moves is not none
  @begin_turn(0, @opening_scene(defender, prey), defender, is_defending, is_counted)
  while depth >= 0 {
    invariant @is_searching(depth, defender, is_defending)

    spec turns = @turns
    point = @turns[depth].next_choice(@board) else {
      depth -= 2  // This side has lost, so it goes back to try something else.
      continue
    }

    proof @arena(defender).search_goes_on(turns, @turns, depth, is_defending)
    outcome = if is_defending {
      @defend(depth, defender, point)
    } else {
      @attack(depth, defender, point)
    }

    // One of the others only counts as a choice if it's legal.
    if outcome is :refused and @turns[depth].later is :pass | :pass_then_liberty { continue }
    if max_moves is some(limit) and tried >= limit { fail :out_of_moves }
    tried += 1
    if outcome is :refused and not is_defending { continue }

    // If the defender can't make a move, they pass in its place, so that a lost chase is always
    // played out to the capture.
    @turns[depth].played = if outcome is :refused { a_pass } else { point }
    line_size = depth + 1
    is_defending = not is_defending
    match outcome {
      :wins => depth -= 1
      :refused => {
        depth += 1
        @begin_turn(depth, @turns[depth - 1].scene, defender, false, is_counted)
      }
      :goes_on(next) => {
        depth += 1
        @begin_turn(depth, next, defender, is_defending, is_counted)
      }
    }
  }

  // The search ends on the loser's turn.
  line = line_of(@turns[..line_size], first)
  if is_defending { :captured(line) } else { :escaped(line) }
}

inline fn line_of<n>(turns: [Turn<n>], first: Color) -> List<Move> {
  var line = List<Move>(), color = first
  line.reserve_exact(turns.size)
  for turn in turns {
    if turn.played != a_pass { line.push(Move { color, point: turn.played }) }
    color = color.opponent()
  }

  line
}

// Only the first two turns can find the prey with more liberties than the last move allows. Unless
// the moves are counted, it leaves out some that are sure to lose, and would never be the last one
// tried.
inline fn Game.begin_turn<n>(
  edit self,
  depth: Size,
  scene: Scene<n>,
  defender: Color,
  is_defending: Bool,
  is_counted: Bool,
) {
  proved require @is_searching(depth - 1, defender, not is_defending),
    @arena(defender).has_scene(scene)
  proved require if depth == 0 {
    scene.sides(defender) == @sides(defender)
  } else {
    @turns[depth - 1].scene.placed.is_in(scene.placed)
  }

  claim @is_searching(depth, defender, is_defending)
    and @turns[depth].scene.sides(defender) == scene.sides(defender)
  claim identical(self, Game { ..old self, turns: @turns })

  proof unfold @arena(defender).has_scene(scene)

  empty = @empty_in(scene)
  liberties = scene.prey.border.intersection(empty)
  var choices = liberties, later = Later.nothing, weak = scene.weak, unchecked = scene.unchecked
  if not is_defending {
    if depth <= 1 { choices = liberties.only_if(liberties.count() <= 2) }
  } else {
    (weak_now, captures) = @find_ataris(scene, defender.opponent())
    (weak, unchecked) = (weak_now, Mask<n>())

    // A group with one liberty has to run, or capture a neighbor. But if taking it might repeat a
    // position, then any other move, or a pass, could be what makes it so.
    if depth == 0 and liberties.count() > 2 {
      (choices, later) = (Mask<n>(), Later.pass)
    } else if depth == 0 and liberties.count() == 2 {
      later = :others_then_pass
    } else if @defenders_around_hole(scene, defender) is some(earlier) {
      (choices, later) = (empty.difference(liberties), Later.pass_then_liberty)

      // A new stone only helps if it captures, if the repeated position had it too, or if it would
      // be removed along with the prey.
      if not is_counted and @self_capture is :forbidden and liberties.first() is some(liberty) {
        proof @arena(defender).prey_is_joined(scene, liberty)
        doomed = @join(scene, defender, liberty, scene.prey).border
        choices = choices.intersection(captures.union(earlier).union(doomed))
      }
    } else if not liberties.has_all(captures) {
      (choices, later) = (captures.difference(liberties), Later.liberty)
    }
  }

  spec checked = Scene { ..scene, weak, unchecked }
  prove @arena(defender).has_scene(checked)

  // Storing a whole Turn at once would copy it through the stack.
  if depth == @turns.size { @turns.push(Turn { scene, choices, later, played: a_pass }) }
  edit turn = @turns[depth]
  turn.scene.attackers = scene.attackers
  turn.scene.defenders = scene.defenders
  turn.scene.placed = scene.placed
  turn.scene.prey.stones = scene.prey.stones
  turn.scene.prey.border = scene.prey.border
  turn.scene.weak = weak
  turn.scene.unchecked = unchecked
  turn.choices = choices
  turn.later = later
  prove @turns[depth].scene == checked
  prove @turns[depth].is_ready(@board, is_defending)
}

inline fn Turn.next_choice<n>(edit self, board: Board<n>) -> Point? {
  spec before = old self

  claim @scene == before.scene
  claim every is_defending: Bool {
    if before.is_ready(board, is_defending) {
      @is_ready(board, is_defending)
        and if result is some(point) { @scene.offers(board, is_defending, point) }
    }
  }

  loop {
    invariant every is_defending: Bool {
      if before.is_ready(board, is_defending) { @is_ready(board, is_defending) }
    }

    if @choices.last() is some(point) {
      @choices = @choices.difference(Mask<n>.only(point))
      return point
    }

    if @later is :nothing { return none }
    if @later is :pass | :pass_then_liberty {
      @later = if @later is :pass { :nothing } else { :liberty }
      return a_pass
    }

    empty = board.all.difference(@scene.attackers.union(@scene.defenders))
    if @later is :liberty {
      @choices = empty.intersection(@scene.prey.border)
      @later = :nothing
    } else {
      @choices = empty.difference(@scene.prey.border)
      @later = :pass
    }
  }
}

// A capture leaves a hole in the shape of the prey, inside a ring of the attacker's stones, so it
// can only repeat a position that had the same hole. That has to be one of the game's, since the
// prey stands all through the chase. Returns none if there isn't one, and otherwise the points at
// which the defender had a stone in any of them.
inline fn Game.defenders_around_hole<n>(self, scene: Scene<n>, defender: Color) -> Mask<n>? {
  hole = scene.prey.stones
  ring = scene.prey.border.difference(hole)
  if not @history.ever_held(defender).enemy.has_all(ring) { return none }

  var is_found = false, defenders = Mask<n>()
  for position in @history.positions {
    earlier = Sides<n>.of(position, defender)
    if has_hole(earlier, hole, ring) {
      (is_found, defenders) = (true, defenders.union(earlier.own))
    }
  }

  if is_found { defenders } else { none }
}

inline fn has_hole<n>(sides: Sides<n>, hole: Mask<n>, ring: Mask<n>) -> Bool {
  ring.difference(sides.enemy).union(hole.intersection(sides.occupied())).is_empty()
}
