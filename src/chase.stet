// Reads forced chases, which Go players call ladders.
//
// The two sides take turns. Each of the attacker's moves has to fill a liberty of the prey, and
// leave it at most one. The defender may make any legal move, or pass. The prey has escaped once
// the attacker has no such move.
part of game

// How a chase ends with best play, and one line of moves that shows it. Passes are left out.
pub type Chase = captured(List<Move>) | escaped(List<Move>)

pub type ChaseError = no_stone | out_of_moves

ChaseError is Shown {
  fn text(self) -> Text {
    match self {
      :no_stone => "there's no stone to chase at that point"
      :out_of_moves => "the chase wasn't decided within max_moves"
    }
  }
}

// A position that a chase has reached. The search plays no move in the game, and has nothing to
// undo. It works out any group that it needs from the game's groups and the stones that it has
// placed.
type Scene<n> {
  attackers: Mask<n>,
  defenders: Mask<n>,
  prey: Chain<n>,
  placed: Mask<n>,  // Every point that has been played on the way here.

  // An attacking group that's in atari either has all its stones in weak, or has one in unchecked.
  weak: Mask<n>,
  unchecked: Mask<n>,
}

// A turn that's being searched. Its untried choices go from the highest point down.
type Turn<n> { scene: Scene<n>, choices: Mask<n>, later: Later, played: Point }

// What the defender has left to try after the current choices. The others are the empty points that
// aren't liberties of the prey.
type Later = nothing | liberty | pass | pass_then_liberty | others_then_pass

const a_pass = -1

// What comes of a move. It wins if it leaves the other side with no choice.
type Outcome<n> = refused | wins | goes_on(Scene<n>)

// Reads the chase of the group that has a stone at prey, where first is the color that moves first.
// The game is left as it was. A chase can take minutes or more on any board, so a caller that can't
// wait should pass max_moves, such as 1_000_000, which limits how many moves the search tries.
pub simd fn Game.read_chase<n>(
  edit self,
  prey: Point,
  first: Color,
  max_moves: Size? = none,
) -> Chase fails ChaseError {
  // Even if it runs out of moves. The groups and the legal moves follow from these.
  claim @position == old @position and @positions() == (old self).positions()
  claim @movers() == (old self).movers()
  claim (fails :no_stone) == (@position.color_at(prey) is none)
  claim if max_moves is none { never fails :out_of_moves }

  defender = @position.color_at(prey) else fail :no_stone
  if @table.is_pending { @commit() }

  // It's a depth-first search with its own stack, so a chase can be any length. The last line
  // that's searched has the winner's best moves, and it's still on the stack at the end.
  var depth = 0, line_size = 0, tried = 0, is_defending = first == defender
  is_counted = max_moves is not none
  @begin_turn(0, @opening_scene(defender, prey), defender, is_defending, is_counted)
  while depth >= 0 {
    invariant @is_searching(depth, defender, is_defending)

    spec turns = @turns
    point = @turns[depth].next_choice(@board) else {
      depth -= 2  // This side has lost, so it goes back to try something else.
      continue
    }

    proof @arena(defender).search_goes_on(turns, @turns, depth, is_defending)
    outcome = if is_defending {
      @defend(depth, defender, point)
    } else {
      @attack(depth, defender, point)
    }

    // One of the others only counts as a choice if it's legal.
    if outcome is :refused and @turns[depth].later is :pass | :pass_then_liberty { continue }
    if max_moves is some(limit) and tried >= limit { fail :out_of_moves }
    tried += 1
    if outcome is :refused and not is_defending { continue }

    // If the defender can't make a move, they pass in its place, so that a lost chase is always
    // played out to the capture.
    @turns[depth].played = if outcome is :refused { a_pass } else { point }
    line_size = depth + 1
    is_defending = not is_defending
    match outcome {
      :wins => depth -= 1
      :refused => {
        depth += 1
        @begin_turn(depth, @turns[depth - 1].scene, defender, false, is_counted)
      }
      :goes_on(next) => {
        depth += 1
        @begin_turn(depth, next, defender, is_defending, is_counted)
      }
    }
  }

  // The search ends on the loser's turn.
  line = line_of(@turns[..line_size], first)
  if is_defending { :captured(line) } else { :escaped(line) }
}

inline fn line_of<n>(turns: [Turn<n>], first: Color) -> List<Move> {
  var line = List<Move>(), color = first
  line.reserve_exact(turns.size)
  for turn in turns {
    if turn.played != a_pass { line.push(Move { color, point: turn.played }) }
    color = color.opponent()
  }

  line
}

inline fn Game.opening_scene<n>(self, defender: Color, prey: Point) -> Scene<n> {
  proved require not @table.is_pending, @sides(defender).own.holds(prey)
  claim @arena(defender).has_scene(result) and result.sides(defender) == @sides(defender)

  proof {
    @table.can_stand(@board, defender)
    @table.chain_is_exact(@board, defender, prey)
  }

  now = @table.sides(defender)
  Scene {
    attackers: now.enemy,
    defenders: now.own,
    prey: @table.chain_at(defender, prey),
    placed: Mask<n>(),
    weak: @table.in_atari(@board),
    unchecked: Mask<n>(),
  }
}

inline fn Scene.sides<n>(self, defender: Color) -> Sides<n> {
  Sides { color: defender, own: @defenders, enemy: @attackers }
}

inline fn Game.empty_in<n>(self, scene: Scene<n>) -> Mask<n> {
  @board.all.difference(scene.attackers.union(scene.defenders))
}

// Only the first two turns can find the prey with more liberties than the last move allows. Unless
// the moves are counted, it leaves out some that are sure to lose, and would never be the last one
// tried.
inline fn Game.begin_turn<n>(
  edit self,
  depth: Size,
  scene: Scene<n>,
  defender: Color,
  is_defending: Bool,
  is_counted: Bool,
) {
  proved require @is_searching(depth - 1, defender, not is_defending),
    @arena(defender).has_scene(scene)
  proved require if depth == 0 {
    scene.sides(defender) == @sides(defender)
  } else {
    @turns[depth - 1].scene.placed.is_in(scene.placed)
  }

  claim @is_searching(depth, defender, is_defending)
    and @turns[depth].scene.sides(defender) == scene.sides(defender)
  claim identical(self, Game { ..old self, turns: @turns })

  proof unfold @arena(defender).has_scene(scene)

  empty = @empty_in(scene)
  liberties = scene.prey.border.intersection(empty)
  var choices = liberties, later = Later.nothing, weak = scene.weak, unchecked = scene.unchecked
  if not is_defending {
    if depth <= 1 { choices = liberties.only_if(liberties.count() <= 2) }
  } else {
    (weak_now, captures) = @find_ataris(scene, defender.opponent())
    (weak, unchecked) = (weak_now, Mask<n>())

    // A group with one liberty has to run, or capture a neighbor. But if taking it might repeat a
    // position, then any other move, or a pass, could be what makes it so.
    if depth == 0 and liberties.count() > 2 {
      (choices, later) = (Mask<n>(), Later.pass)
    } else if depth == 0 and liberties.count() == 2 {
      later = :others_then_pass
    } else if @defenders_around_hole(scene, defender) is some(earlier) {
      (choices, later) = (empty.difference(liberties), Later.pass_then_liberty)

      // A new stone only helps if it captures, if the repeated position had it too, or if it would
      // be removed along with the prey.
      if not is_counted and @self_capture is :forbidden and liberties.first() is some(liberty) {
        proof @arena(defender).prey_is_joined(scene, liberty)
        doomed = @join(scene, defender, liberty, scene.prey).border
        choices = choices.intersection(captures.union(earlier).union(doomed))
      }
    } else if not liberties.has_all(captures) {
      (choices, later) = (captures.difference(liberties), Later.liberty)
    }
  }

  spec checked = Scene { ..scene, weak, unchecked }
  prove @arena(defender).has_scene(checked)

  // Storing a whole Turn at once would copy it through the stack.
  if depth == @turns.size { @turns.push(Turn { scene, choices, later, played: a_pass }) }
  edit turn = @turns[depth]
  turn.scene.attackers = scene.attackers
  turn.scene.defenders = scene.defenders
  turn.scene.placed = scene.placed
  turn.scene.prey.stones = scene.prey.stones
  turn.scene.prey.border = scene.prey.border
  turn.scene.weak = weak
  turn.scene.unchecked = unchecked
  turn.choices = choices
  turn.later = later
  prove @turns[depth].scene == checked
  prove @turns[depth].is_ready(@board, is_defending)
}

// Returns the scene's weak stones once nothing is unchecked, and the points that would capture an
// attacking group next to the prey.
inline fn Game.find_ataris<n>(self, scene: Scene<n>, attacker: Color) -> (Mask<n>, Mask<n>) {
  proved require @can_group(scene, attacker, scene.attackers),
    scene.knows_ataris(@board, scene.weak, scene.unchecked)
  claim scene.knows_ataris(@board, result.0, Mask<n>()) and result.1.is_in(scene.empty(@board))

  empty = @empty_in(scene)
  var weak = scene.weak, captures = Mask<n>()
  var remaining =
    scene.unchecked.union(weak.intersection(scene.prey.border)).intersection(scene.attackers)
  while remaining.first() is some(stone) {
    invariant scene.knows_ataris(@board, weak, remaining),
      remaining.is_in(scene.attackers),
      captures.is_in(empty)

    spec was_weak = weak
    chain = @grow_until(
      scene,
      attacker,
      scene.attackers,
      stone,
      border => border.intersection(empty).count() > 1,
    )
    liberties = chain.border.intersection(empty)
    weak = weak.difference(chain.stones)
    if liberties.count() == 1 {
      weak = weak.union(chain.stones)
      if chain.stones.has_any(scene.prey.border) { captures = captures.union(liberties) }
    }

    proof scene.checks_a_group(@board, was_weak, remaining, stone, chain, weak)
    remaining = remaining.difference(chain.stones)
  }

  proof remaining.same_points(Mask<n>())
  (weak, captures)
}

inline fn Turn.next_choice<n>(edit self, board: Board<n>) -> Point? {
  spec before = old self

  claim @scene == before.scene
  claim every is_defending: Bool {
    if before.is_ready(board, is_defending) {
      @is_ready(board, is_defending)
        and if result is some(point) { @scene.offers(board, is_defending, point) }
    }
  }

  loop {
    invariant every is_defending: Bool {
      if before.is_ready(board, is_defending) { @is_ready(board, is_defending) }
    }

    if @choices.last() is some(point) {
      @choices = @choices.difference(Mask<n>.only(point))
      return point
    }

    if @later is :nothing { return none }
    if @later is :pass | :pass_then_liberty {
      @later = if @later is :pass { :nothing } else { :liberty }
      return a_pass
    }

    empty = board.all.difference(@scene.attackers.union(@scene.defenders))
    if @later is :liberty {
      @choices = empty.intersection(@scene.prey.border)
      @later = :nothing
    } else {
      @choices = empty.difference(@scene.prey.border)
      @later = :pass
    }
  }
}

// Fills one of the prey's liberties. A self-capture is refused even where it's allowed, since it
// would leave the prey its liberties.
inline fn Game.attack<n>(self, depth: Size, defender: Color, point: Point) -> Outcome<n> {
  proved require @is_searching(depth, defender, false),
    @turns[depth].scene.offers(@board, false, point)
  claim @judges_attack(depth, defender, @turns[depth].scene, point, result)

  scene = @turns[depth].scene
  spec arena = @arena(defender)
  prove arena.has_scene(scene)
  proof {
    unfold arena.has_scene(scene)
    arena.attack_takes_prey(scene, point)
  }

  proof @new_stones_never_repeat(depth, false, arena.after_attack(scene, point), point)

  attacker = defender.opponent()
  stone = Mask<n>.only(point)
  neighbors = @board.mask_around(point)
  empty = @empty_in(scene).difference(stone)
  is_new = not @history.ever_held(attacker).own.union(scene.placed).has_any(stone)
  takes_prey = not scene.prey.border.has_any(empty)
  if takes_prey & is_new { return :wins }

  // Most of the defender's other groups are plainly alive, and this finds them with no branch.
  breathing = @breathing_near(defender, point, empty)
  bystanders = neighbors.intersection(scene.defenders)
    .difference(scene.prey.stones)
    .difference(breathing.difference(scene.placed))
  others = @smothered(scene, defender, scene.defenders, bystanders, empty)
  captured = others.union(scene.prey.stones.only_if(takes_prey))
  next = Scene {
    ..scene,
    attackers: scene.attackers.union(stone),
    defenders: scene.defenders.difference(captured),
    placed: scene.placed.union(stone),
    unchecked: scene.unchecked.union(stone),
  }

  proof arena.attack_captures(scene, point, breathing, bystanders, others, captured)
  proof placing_keeps_groups(@board, arena.sides.enemy, scene.placed, scene.attackers, point)
  is_self_capture = not neighbors.has_any(empty.union(captured))
    and not @has_liberty(next, attacker, next.attackers, point, empty)
  prove is_self_capture != arena.after_attack(scene, point).enemy.holds(point) by {
    rules.stone_stays_if_it_reaches(@board, scene.attacking(defender), point, empty, captured)
  }

  if is_self_capture { return :refused }
  proof arena.attack_leads_to(scene, point, next)
  if not is_new and @has_stood(depth, next.sides(defender)) { return :refused }
  if takes_prey { :wins } else { :goes_on(next) }
}

// Returns the stones of those of the game's groups around a point that are next to one of empty.
inline fn Game.breathing_near<n>(self, color: Color, point: Point, empty: Mask<n>) -> Mask<n> {
  spec start = @sides(color).own

  proved require not @table.is_pending, @board.has(point)
  claim all_reach(@board, start, result, empty)

  proof {
    @table.can_stand(@board, color)
    @board.groups_are_apart(start)
  }

  var breathing = Mask<n>()
  @board.each_near(point, (_calls, neighbor) => {
    invariant all_reach(@board, start, breathing, empty)

    prove neighbor == @board.near(point)[_calls]
    proof @table.committed_chain_is_exact(@board, color, neighbor)
    chain = @table.chain_at(color, neighbor)
    breathing = breathing.union(chain.stones.only_if(chain.border.has_any(empty)))
    prove all_reach(@board, start, breathing, empty)
  })

  breathing
}

// Plays any move for the defender. A self-capture is refused if it would remove the prey.
inline fn Game.defend<n>(self, depth: Size, defender: Color, point: Point) -> Outcome<n> {
  proved require @is_searching(depth, defender, true),
    @turns[depth].scene.offers(@board, true, point)
  claim if point == a_pass {
    result is :refused
  } else {
    @judges_defense(depth, defender, @turns[depth].scene, point, result)
  }

  if point == a_pass { return :refused }

  scene = @turns[depth].scene
  spec arena = @arena(defender)
  prove arena.has_scene(scene) and scene.unchecked == Mask<n>()
  proof {
    unfold arena.has_scene(scene)
    arena.prey_is_joined(scene, point)
  }

  proof @new_stones_never_repeat(depth, true, arena.after_defense(scene, point), point)

  stone = Mask<n>.only(point)
  neighbors = @board.mask_around(point)
  empty = @empty_in(scene).difference(stone)
  is_new = not @history.ever_held(defender).own.union(scene.placed).has_any(stone)
  joins_prey = scene.prey.border.has_any(stone)
  joined = @join(scene, defender, point, scene.prey.only_if(joins_prey))
  prey = if joins_prey { joined } else { scene.prey }
  proof arena.defense_leaves_prey(scene, point, joined, prey)
  if is_new & joins_prey & (prey.border.intersection(empty).count() > 2) { return :wins }

  suspects = neighbors.intersection(scene.attackers).intersection(scene.weak)
  captured = @smothered(scene, defender.opponent(), scene.attackers, suspects, empty)
  proof arena.defense_captures(scene, point, suspects, captured)
  is_self_capture = not joined.border.has_any(empty.union(captured))
  prove is_self_capture != arena.after_defense(scene, point).own.holds(point) by {
    rules.stone_stays_if_it_reaches(@board, scene.sides(defender), point, empty, captured)
  }

  if is_self_capture and (joins_prey or @self_capture is :forbidden) { return :refused }

  next = Scene {
    attackers: scene.attackers.difference(captured),
    defenders: scene.defenders.union(stone).difference(joined.stones.only_if(is_self_capture)),
    prey,
    placed: scene.placed.union(stone),
    weak: scene.weak,
    unchecked: neighbors,
  }

  proof arena.defense_leads_to(scene, point, joined, captured, next)
  if (is_self_capture or not is_new) and @has_stood(depth, next.sides(defender)) { return :refused }
  if prey.border.intersection(empty.union(captured)).count() > 2 { :wins } else { :goes_on(next) }
}

// Returns the group that a defender's stone would make at an empty point, given part of it.
inline fn Game.join<n>(
  self,
  scene: Scene<n>,
  defender: Color,
  point: Point,
  known: Chain<n>,
) -> Chain<n> {
  spec stones = @board.adding(scene.defenders, point)

  proved require @can_group(scene, defender, scene.defenders),
    @board.has(point),
    not scene.defenders.holds(point)
  proved require known.stones.is_in(@board.group(stones, point)),
    @board.is_border(known.border, known.stones)
  claim result.stones == @board.group(stones, point)
    and @board.is_border(result.border, result.stones)

  // The game's groups around the point are usually all still there, and they take no branch to add.
  friends = @groups_near(defender, point)
  lone = @lone_stone(point)
  proof group_table.union_has_its_border(@board, known, lone)
  var chain = known.union(lone)
  if scene.defenders.difference(scene.placed).has_all(friends.stones) {
    proof @old_friends_join(scene, defender, point, friends.stones)
    proof group_table.union_has_its_border(@board, chain, friends)
    chain = chain.union(friends)
  }

  while chain.border.intersection(scene.defenders).difference(chain.stones).first() is some(stone) {
    invariant is_part(@board, chain, stones, point)

    added = @chain_in(scene, defender, proof_only(scene.defenders), stone)
    prove is_part(@board, added, stones, stone) by {
      placing_keeps_groups(@board, @sides(defender).own, scene.placed, scene.defenders, point)
    }

    proof part_grows(@board, chain, stones, point, added, stone)
    chain = chain.union(added)
  }

  proof part_is_whole(@board, chain, stones, point)
  chain
}

// Returns the game's groups of one color that `Board.each_near` finds around a point.
inline fn Game.groups_near<n>(self, color: Color, point: Point) -> Chain<n> {
  spec start = @sides(color).own

  proved require not @table.is_pending, @board.has(point)
  claim @board.is_border(result.border, result.stones)
  claim every stone: Point {
    result.stones.holds(stone)
      == @board.has_visited(point, @board.near(point).size, @board.group(start, stone))
  }

  var groups = Chain<n>.empty()
  @board.each_near(point, (_calls, neighbor) => {
    invariant @board.is_border(groups.border, groups.stones)
    invariant every stone: Point {
      groups.stones.holds(stone) == @board.has_visited(point, _calls, @board.group(start, stone))
    }

    prove neighbor == @board.near(point)[_calls]
    proof @table.committed_chain_is_exact(@board, color, neighbor)
    proof visit_finds_a_group(@board, start, point, _calls)
    group = @table.chain_at(color, neighbor)
    groups = groups.union(group)
  })

  groups
}

// Returns the groups that have one of the seeds, and no liberty. friends are all that color's
// stones.
inline fn Game.smothered<n>(
  self,
  scene: Scene<n>,
  color: Color,
  friends: Mask<n>,
  seeds: Mask<n>,
  empty: Mask<n>,
) -> Mask<n> {
  proved require @can_group(scene, color, friends), seeds.is_in(friends)
  claim are_smothered(@board, friends, seeds, empty, result)

  var stones = Mask<n>(), remaining = seeds
  while remaining.first() is some(seed) {
    invariant remaining.is_in(seeds)
    invariant every stone: Point {
      group = @board.group(friends, stone)
      if group.meets(seeds) and not @board.reaches(group, empty) {
        stones.holds(stone) or group.meets(remaining)
      } else {
        not stones.holds(stone)
      }
    }

    chain = @grow_until(scene, color, friends, seed, border => border.has_any(empty))
    proof group_is_shared(@board, friends, seed)
    stones = stones.union(chain.stones.only_if(not chain.border.has_any(empty)))
    remaining = remaining.difference(chain.stones)
  }

  stones
}

inline fn Game.has_liberty<n>(
  self,
  scene: Scene<n>,
  color: Color,
  friends: Mask<n>,
  stone: Point,
  empty: Mask<n>,
) -> Bool {
  proved require @can_group(scene, color, friends), friends.holds(stone)
  claim result == @board.reaches(@board.group(friends, stone), empty)

  @grow_until(scene, color, friends, stone, border => border.has_any(empty)).border.has_any(empty)
}

// Returns the group that has this stone, or just enough of it to have the border that's asked for.
inline fn Game.grow_until<n>(
  self,
  scene: Scene<n>,
  color: Color,
  friends: Mask<n>,
  stone: Point,
  is_enough: fn(Mask<n>) -> Bool,
) -> Chain<n> {
  proved require @can_group(scene, color, friends), friends.holds(stone)
  claim is_part(@board, result, friends, stone)
  claim is_enough(result.border) or result.stones == @board.group(friends, stone)

  var chain = @chain_in(scene, color, proof_only(friends), stone)
  while not is_enough(chain.border) {
    friend = chain.border.intersection(friends).difference(chain.stones).first() else break
    added = @chain_in(scene, color, proof_only(friends), friend)
    proof part_grows(@board, chain, friends, stone, added, friend)
    chain = chain.union(added)
  }

  proof part_is_whole(@board, chain, friends, stone)
  chain
}

// A stone that the chase didn't place still has all of the group that it had in the game.
inline fn Game.chain_in<n>(
  self,
  scene: Scene<n>,
  color: Color,
  friends: ProofOnly<Mask<n>>,
  stone: Point,
) -> Chain<n> {
  proved require @can_group(scene, color, friends), friends.holds(stone)
  claim is_part(@board, result, friends, stone)

  proof @table.committed_chain_is_exact(@board, color, stone)
  if scene.placed.has(stone) { @lone_stone(stone) } else { @table.chain_at(color, stone) }
}

inline fn Game.lone_stone<n>(self, point: Point) -> Chain<n> {
  claim result.stones == Mask<n>.only(point) and @board.is_border(result.border, result.stones)

  Chain { stones: Mask<n>.only(point), border: @board.mask_around(point) }
}

// Returns true if a position has stood in the game, or in the chase up to this depth.
inline fn Game.has_stood<n>(self, depth: Size, sides: Sides<n>) -> Bool {
  proved require @turns.first() is some(turn)
    and turn.scene.sides(sides.color) == @sides(sides.color)
  claim result == @is_repeated(depth, sides)

  if @history.has(sides) { return true }
  for turn in @turns[1..depth + 1] {
    if sides.is_same_as(turn.scene.sides(sides.color)) { return true }
  }

  false
}

// A capture leaves a hole in the shape of the prey, inside a ring of the attacker's stones, so it
// can only repeat a position that had the same hole. That has to be one of the game's, since the
// prey stands all through the chase. Returns none if there isn't one, and otherwise the points at
// which the defender had a stone in any of them.
inline fn Game.defenders_around_hole<n>(self, scene: Scene<n>, defender: Color) -> Mask<n>? {
  hole = scene.prey.stones
  ring = scene.prey.border.difference(hole)
  if not @history.ever_held(defender).enemy.has_all(ring) { return none }

  var is_found = false, defenders = Mask<n>()
  for position in @history.positions {
    earlier = Sides<n>.of(position, defender)
    if has_hole(earlier, hole, ring) {
      (is_found, defenders) = (true, defenders.union(earlier.own))
    }
  }

  if is_found { defenders } else { none }
}

inline fn has_hole<n>(sides: Sides<n>, hole: Mask<n>, ring: Mask<n>) -> Bool {
  ring.difference(sides.enemy).union(hole.intersection(sides.occupied())).is_empty()
}
