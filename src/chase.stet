// Reads forced chases, which Go players call ladders.
//
// The two sides take turns. Each of the attacker's moves has to fill a liberty of the prey, and
// leave it at most one. The defender may make any legal move, or pass. The prey has escaped once
// the attacker has no such move.
part of game

// How a chase ends with best play, and one line of moves that shows it. Passes are left out.
pub type Chase = captured(List<Move>) | escaped(List<Move>)

pub type ChaseError = no_stone | out_of_moves

ChaseError is Shown {
  fn text(self) -> Text {
    match self {
      :no_stone => "there's no stone to chase at that point"
      :out_of_moves => "the chase wasn't decided within max_moves"
    }
  }
}

// A turn that's being searched. played is the latest move that it tried, or none for a pass.
type Turn<n> { scene: Scene<n>, choices: Choices<n>, played: Point? }

// What a side may try: filling one of the prey's liberties, capturing an attacking group next to
// the prey, playing at any empty point but those liberties, or passing.
type Kind = liberty | capture | elsewhere | pass

// A pass has no point.
type Choice { kind: Kind, point: Point? }

// What a side has yet to try: these points of one kind, and then each later kind in order. The
// points of each kind go from the highest down. Most turns never reach a later kind, so its points
// aren't worked out until then.
type Choices<n> { kind: Kind, points: Mask<n>, later: [LaterKind?; 2] = [none, none] }

// Captures are only ever tried first.
type LaterKind = liberty | elsewhere | pass

// Reads the chase of the group that has a stone at prey, where first is the color that moves first.
// The game is left as it was. A chase can take minutes or more on any board, so a caller that can't
// wait should pass max_moves, such as 1_000_000, which limits how many moves the search tries.
pub simd fn Game.read_chase<n>(
  edit self,
  prey: Point,
  first: Color,
  max_moves: Size? = none,
) -> Chase fails ChaseError {
  // Even if it runs out of moves. The groups and the legal moves follow from these.
  claim @position == old @position and @positions() == (old self).positions()
  claim @movers() == (old self).movers()
  claim (fails :no_stone) == (@position.color_at(prey) is none)
  claim if max_moves is none { never fails :out_of_moves }

  defender = @position.color_at(prey) else fail :no_stone
  if @table.is_pending { @commit() }

  // It's a depth-first search with its own stack, so a chase can be any length. The last line
  // that's searched has the winner's best moves, and it's still on the stack at the end.
  var depth = 0, line_size = 0, tried = 0, is_defending = first == defender
  is_counted = max_moves is not none
  @begin_turn(0, @opening_scene(defender, prey), defender, is_defending, is_counted)
  while depth >= 0 {
    invariant @is_searching(depth, defender, is_defending)

    spec turns = @turns
    choice = @turns[depth].next_choice(@board) else {
      depth -= 2  // This side has lost, so it goes back to its last turn to try something else.
      continue
    }

    proof @arena(defender).search_goes_on(turns, @turns, depth, is_defending)
    outcome: Outcome<n> = match choice.point {
      none => :passes
      some(point) if is_defending => @defend(depth, defender, point)
      some(point) => @attack(depth, defender, point)
    }

    // Every choice counts toward max_moves, except for a refused move elsewhere.
    if outcome is :refused and choice.kind is :elsewhere { continue }
    if max_moves is some(limit) and tried >= limit { fail :out_of_moves }
    tried += 1
    if outcome is :refused and not is_defending { continue }

    @turns[depth].played = if outcome is :refused { none } else { choice.point }
    line_size = depth + 1
    is_defending = not is_defending
    match outcome {
      // The other side has no answer, so its last move has failed, and it goes back to try another.
      :wins => depth -= 1

      // The defender passes in place of a refused move, so that a lost chase is always played out
      // to the capture.
      :passes | :refused => {
        depth += 1
        @begin_turn(depth, @turns[depth - 1].scene, defender, false, is_counted)
      }
      :goes_on(next) => {
        depth += 1
        @begin_turn(depth, next, defender, is_defending, is_counted)
      }
    }
  }

  // The search ends on the loser's turn.
  line = line_of(@turns[..line_size], first)
  if is_defending { :captured(line) } else { :escaped(line) }
}

inline fn line_of<n>(turns: [Turn<n>], first: Color) -> List<Move> {
  var line = List<Move>(), color = first
  line.reserve_exact(turns.size)
  for turn in turns {
    if turn.played is some(point) { line.push(Move { color, point }) }
    color = color.opponent()
  }

  line
}

// Puts a turn on the stack at this depth, with all that its side will try.
inline fn Game.begin_turn<n>(
  edit self,
  depth: Size,
  scene: Scene<n>,
  defender: Color,
  is_defending: Bool,
  is_counted: Bool,
) {
  proved require @is_searching(depth - 1, defender, not is_defending),
    @arena(defender).has_scene(scene)
  proved require if depth == 0 {
    scene.sides(defender) == @sides(defender)
  } else {
    @turns[depth - 1].scene.placed.is_in(scene.placed)
  }

  claim @is_searching(depth, defender, is_defending)
    and @turns[depth].scene.sides(defender) == scene.sides(defender)
  claim identical(self, Game { ..old self, turns: @turns })

  if is_defending {
    (weak, captures) = @find_ataris(scene, defender.opponent())
    prove @arena(defender).has_scene(Scene { ..scene, weak, unchecked: Mask<n>() })
    choices = @defenses(depth, scene, defender, captures, is_counted)
    store_turn(edit @turns, depth, scene, weak, Mask<n>(), choices)
  } else {
    store_turn(edit @turns, depth, scene, scene.weak, scene.unchecked, @attacks(depth, scene))
  }
}

// The attacker tries each of the prey's liberties, if there are at most two.
inline fn Game.attacks<n>(self, depth: Size, scene: Scene<n>) -> Choices<n> {
  var liberties = @prey_liberties(scene)

  // Later on they needn't be counted, since a defense that left more would have won.
  if depth <= 1 { liberties = liberties.only_if(liberties.count() <= 2) }
  Choices { kind: :liberty, points: liberties }
}

// What the defender tries depends on how many liberties the prey has. captures are the points that
// would capture an attacking group next to it.
inline fn Game.defenses<n>(
  self,
  depth: Size,
  scene: Scene<n>,
  defender: Color,
  captures: Mask<n>,
  is_counted: Bool,
) -> Choices<n> {
  proved require not @table.is_pending, @arena(defender).has_scene(scene)
  claim result.points.is_in(scene.empty(@board).union(captures))

  liberties = @prey_liberties(scene)

  // An attack leaves at most one liberty, so only the first turn can find more. With three, the
  // prey needs no move at all.
  if depth == 0 and liberties.count() > 2 {
    return Choices { kind: :liberty, points: Mask<n>(), later: [:pass, none] }
  }

  if depth == 0 and liberties.count() == 2 {
    return Choices { kind: :liberty, points: liberties, later: [:elsewhere, :pass] }
  }

  // If taking the prey might repeat a position, then any move, or a pass, could be what makes it
  // so.
  if @defenders_around_hole(scene, defender) is some(earlier) {
    points = @moves_toward_repetition(scene, defender, captures, earlier, is_counted)
    return Choices { kind: :elsewhere, points, later: [:pass, :liberty] }
  }

  // Otherwise the prey has to capture a neighbor, or run.
  if liberties.has_all(captures) { return Choices { kind: :liberty, points: liberties } }
  Choices { kind: :capture, points: captures.difference(liberties), later: [:liberty, none] }
}

// Returns the moves elsewhere that might make taking the prey a repetition, given the points that
// the defender held in the positions that it might repeat. Unless max_moves is counting them, it
// leaves out some that are sure to lose. The prey's liberty is tried after these, so that changes
// no line.
inline fn Game.moves_toward_repetition<n>(
  self,
  scene: Scene<n>,
  defender: Color,
  captures: Mask<n>,
  earlier: Mask<n>,
  is_counted: Bool,
) -> Mask<n> {
  proved require not @table.is_pending, @arena(defender).has_scene(scene)
  claim result.is_in(scene.empty(@board))

  proof unfold @arena(defender).has_scene(scene)

  elsewhere = @empty_in(scene).difference(scene.prey.border)
  if is_counted or @self_capture is :allowed { return elsewhere }

  // A new stone only helps if it captures, if the repeated position had it too, or if it would be
  // removed along with the prey.
  liberty = @prey_liberties(scene).first() else return elsewhere
  proof @arena(defender).prey_is_joined(scene, liberty)
  doomed = @join(scene, defender, liberty, scene.prey).border
  elsewhere.intersection(captures.union(earlier).union(doomed))
}

inline fn Game.prey_liberties<n>(self, scene: Scene<n>) -> Mask<n> {
  scene.prey.border.intersection(@empty_in(scene))
}

// weak and unchecked replace the scene's own. Building a new Scene for them, or storing a whole
// Turn at once, would copy it through the stack.
inline fn store_turn<n>(
  edit turns: List<Turn<n>>,
  depth: Size,
  scene: Scene<n>,
  weak: Mask<n>,
  unchecked: Mask<n>,
  choices: Choices<n>,
) {
  claim depth < turns.size and turns[depth].scene == Scene { ..scene, weak, unchecked }
  claim turns[depth].choices == choices
  claim every at in 0..depth { turns[at] == (old turns)[at] }

  if depth == turns.size { turns.push(Turn { scene, choices, played: none }) }
  edit turn = turns[depth]
  turn.scene.attackers = scene.attackers
  turn.scene.defenders = scene.defenders
  turn.scene.placed = scene.placed
  turn.scene.prey.stones = scene.prey.stones
  turn.scene.prey.border = scene.prey.border
  turn.scene.weak = weak
  turn.scene.unchecked = unchecked
  turn.choices.kind = choices.kind
  turn.choices.points = choices.points
  turn.choices.later = choices.later
}

inline fn Turn.next_choice<n>(edit self, board: Board<n>) -> Choice? {
  spec before = old self

  claim @scene == before.scene
  claim every is_defending: Bool {
    if before.is_ready(board, is_defending) {
      @is_ready(board, is_defending)
        and if result is some(choice) { @scene.offers(board, is_defending, choice.point) }
    }
  }

  loop {
    invariant every is_defending: Bool {
      if before.is_ready(board, is_defending) { @is_ready(board, is_defending) }
    }

    if @choices.points.last() is some(point) {
      @choices.points = @choices.points.difference(Mask<n>.only(point))
      return Choice { kind: @choices.kind, point }
    }

    kind = try @choices.later[0]
    @choices.later = [@choices.later[1], none]
    empty = board.all.difference(@scene.attackers.union(@scene.defenders))
    match kind {
      :liberty => @choices.start(:liberty, empty.intersection(@scene.prey.border))
      :elsewhere => @choices.start(:elsewhere, empty.difference(@scene.prey.border))
      :pass => return Choice { kind: :pass, point: none }
    }
  }
}

inline fn Choices.start<n>(edit self, kind: Kind, points: Mask<n>) {
  @kind = kind
  @points = points
}

// A capture leaves a hole in the shape of the prey, inside a ring of the attacker's stones, so it
// can only repeat a position that had the same hole. That has to be one of the game's, since the
// prey stands all through the chase. Returns none if there isn't one, and otherwise the points at
// which the defender had a stone in any of them.
inline fn Game.defenders_around_hole<n>(self, scene: Scene<n>, defender: Color) -> Mask<n>? {
  hole = scene.prey.stones
  ring = scene.prey.border.difference(hole)
  if not @history.ever_held(defender).enemy.has_all(ring) { return none }

  var is_found = false, defenders = Mask<n>()
  for position in @history.positions {
    earlier = Sides<n>.of(position, defender)
    if has_hole(earlier, hole, ring) {
      (is_found, defenders) = (true, defenders.union(earlier.own))
    }
  }

  if is_found { defenders } else { none }
}

inline fn has_hole<n>(sides: Sides<n>, hole: Mask<n>, ring: Mask<n>) -> Bool {
  ring.difference(sides.enemy).union(hole.intersection(sides.occupied())).is_empty()
}
