// The positions that a chase reaches, and what a move does to one.
part of game

// A position that a chase has reached. The search plays no move in the game, and has nothing to
// undo. It works out any group that it needs from the game's groups and the stones that it has
// placed.
type Scene<n> {
  attackers: Mask<n>,
  defenders: Mask<n>,
  prey: Chain<n>,
  placed: Mask<n>,  // Every point that has been played on the way here.

  // An attacking group that's in atari either has all its stones in weak, or has one in unchecked.
  weak: Mask<n>,
  unchecked: Mask<n>,
}

// What comes of a choice. A move wins if it leaves the other side with no choice.
type Outcome<n> = passes | refused | wins | goes_on(Scene<n>)

inline fn Game.opening_scene<n>(self, defender: Color, prey: Point) -> Scene<n> {
  proved require not @table.is_pending, @sides(defender).own.holds(prey)
  claim @arena(defender).has_scene(result) and result.sides(defender) == @sides(defender)

  proof {
    @table.can_stand(@board, defender)
    @table.chain_is_exact(@board, defender, prey)
  }

  now = @table.sides(defender)
  Scene {
    attackers: now.enemy,
    defenders: now.own,
    prey: @table.chain_at(defender, prey),
    placed: Mask<n>(),
    weak: @table.in_atari(@board),
    unchecked: Mask<n>(),
  }
}

inline fn Scene.sides<n>(self, defender: Color) -> Sides<n> {
  Sides { color: defender, own: @defenders, enemy: @attackers }
}

inline fn Game.empty_in<n>(self, scene: Scene<n>) -> Mask<n> {
  @board.all.difference(scene.attackers.union(scene.defenders))
}

// Returns the scene's weak stones once nothing is unchecked, and the points that would capture an
// attacking group next to the prey.
inline fn Game.find_ataris<n>(self, scene: Scene<n>, attacker: Color) -> (Mask<n>, Mask<n>) {
  proved require @can_group(scene, attacker, scene.attackers),
    scene.knows_ataris(@board, scene.weak, scene.unchecked)
  claim scene.knows_ataris(@board, result.0, Mask<n>()) and result.1.is_in(scene.empty(@board))

  empty = @empty_in(scene)
  var weak = scene.weak, captures = Mask<n>()
  var remaining =
    scene.unchecked.union(weak.intersection(scene.prey.border)).intersection(scene.attackers)
  while remaining.first() is some(stone) {
    invariant scene.knows_ataris(@board, weak, remaining),
      remaining.is_in(scene.attackers),
      captures.is_in(empty)

    spec was_weak = weak
    chain = @grow_until(
      scene,
      attacker,
      scene.attackers,
      stone,
      border => border.intersection(empty).count() > 1,
    )
    liberties = chain.border.intersection(empty)
    weak = weak.difference(chain.stones)
    if liberties.count() == 1 {
      weak = weak.union(chain.stones)
      if chain.stones.has_any(scene.prey.border) { captures = captures.union(liberties) }
    }

    proof scene.checks_a_group(@board, was_weak, remaining, stone, chain, weak)
    remaining = remaining.difference(chain.stones)
  }

  proof remaining.same_points(Mask<n>())
  (weak, captures)
}

// Fills one of the prey's liberties. A self-capture is refused even where it's allowed, since it
// would leave the prey its liberties.
inline fn Game.attack<n>(self, depth: Size, defender: Color, point: Point) -> Outcome<n> {
  proved require @is_searching(depth, defender, false),
    @turns[depth].scene.offers(@board, false, point)
  claim @judges_attack(depth, defender, @turns[depth].scene, point, result)

  scene = @turns[depth].scene
  spec arena = @arena(defender)
  prove arena.has_scene(scene)
  proof {
    unfold arena.has_scene(scene)
    arena.attack_takes_prey(scene, point)
  }

  proof @new_stones_never_repeat(depth, false, arena.after_attack(scene, point), point)

  attacker = defender.opponent()
  stone = Mask<n>.only(point)
  neighbors = @board.mask_around(point)
  empty = @empty_in(scene).difference(stone)
  is_new = not @history.ever_held(attacker).own.union(scene.placed).has_any(stone)
  takes_prey = not scene.prey.border.has_any(empty)
  if takes_prey & is_new { return :wins }

  // Most of the defender's other groups are plainly alive, and this finds them with no branch.
  breathing = @breathing_near(defender, point, empty)
  bystanders = neighbors.intersection(scene.defenders)
    .difference(scene.prey.stones)
    .difference(breathing.difference(scene.placed))
  others = @smothered(scene, defender, scene.defenders, bystanders, empty)
  captured = others.union(scene.prey.stones.only_if(takes_prey))
  next = Scene {
    ..scene,
    attackers: scene.attackers.union(stone),
    defenders: scene.defenders.difference(captured),
    placed: scene.placed.union(stone),
    unchecked: scene.unchecked.union(stone),
  }

  proof arena.attack_captures(scene, point, breathing, bystanders, others, captured)
  proof placing_keeps_groups(@board, arena.sides.enemy, scene.placed, scene.attackers, point)
  is_self_capture = not neighbors.has_any(empty.union(captured))
    and not @has_liberty(next, attacker, next.attackers, point, empty)
  prove is_self_capture != arena.after_attack(scene, point).enemy.holds(point) by {
    rules.stone_stays_if_it_reaches(@board, scene.attacking(defender), point, empty, captured)
  }

  if is_self_capture { return :refused }
  proof arena.attack_leads_to(scene, point, next)
  if not is_new and @has_stood(depth, next.sides(defender)) { return :refused }
  if takes_prey { :wins } else { :goes_on(next) }
}

// Returns the stones of those of the game's groups around a point that are next to one of empty.
inline fn Game.breathing_near<n>(self, color: Color, point: Point, empty: Mask<n>) -> Mask<n> {
  spec start = @sides(color).own

  proved require not @table.is_pending, @board.has(point)
  claim all_reach(@board, start, result, empty)

  proof {
    @table.can_stand(@board, color)
    @board.groups_are_apart(start)
  }

  var breathing = Mask<n>()
  @board.each_near(point, (_calls, neighbor) => {
    invariant all_reach(@board, start, breathing, empty)

    prove neighbor == @board.near(point)[_calls]
    proof @table.committed_chain_is_exact(@board, color, neighbor)
    chain = @table.chain_at(color, neighbor)
    breathing = breathing.union(chain.stones.only_if(chain.border.has_any(empty)))
    prove all_reach(@board, start, breathing, empty)
  })

  breathing
}

// Plays any move for the defender. A self-capture is refused if it would remove the prey.
inline fn Game.defend<n>(self, depth: Size, defender: Color, point: Point) -> Outcome<n> {
  proved require @is_searching(depth, defender, true),
    @turns[depth].scene.offers(@board, true, point)
  claim @judges_defense(depth, defender, @turns[depth].scene, point, result)

  scene = @turns[depth].scene
  spec arena = @arena(defender)
  prove arena.has_scene(scene) and scene.unchecked == Mask<n>()
  proof {
    unfold arena.has_scene(scene)
    arena.prey_is_joined(scene, point)
  }

  proof @new_stones_never_repeat(depth, true, arena.after_defense(scene, point), point)

  stone = Mask<n>.only(point)
  neighbors = @board.mask_around(point)
  empty = @empty_in(scene).difference(stone)
  is_new = not @history.ever_held(defender).own.union(scene.placed).has_any(stone)
  joins_prey = scene.prey.border.has_any(stone)
  joined = @join(scene, defender, point, scene.prey.only_if(joins_prey))
  prey = if joins_prey { joined } else { scene.prey }
  proof arena.defense_leaves_prey(scene, point, joined, prey)
  if is_new & joins_prey & (prey.border.intersection(empty).count() > 2) { return :wins }

  suspects = neighbors.intersection(scene.attackers).intersection(scene.weak)
  captured = @smothered(scene, defender.opponent(), scene.attackers, suspects, empty)
  proof arena.defense_captures(scene, point, suspects, captured)
  is_self_capture = not joined.border.has_any(empty.union(captured))
  prove is_self_capture != arena.after_defense(scene, point).own.holds(point) by {
    rules.stone_stays_if_it_reaches(@board, scene.sides(defender), point, empty, captured)
  }

  if is_self_capture and (joins_prey or @self_capture is :forbidden) { return :refused }

  next = Scene {
    attackers: scene.attackers.difference(captured),
    defenders: scene.defenders.union(stone).difference(joined.stones.only_if(is_self_capture)),
    prey,
    placed: scene.placed.union(stone),
    weak: scene.weak,
    unchecked: neighbors,
  }

  proof arena.defense_leads_to(scene, point, joined, captured, next)
  if (is_self_capture or not is_new) and @has_stood(depth, next.sides(defender)) { return :refused }
  if prey.border.intersection(empty.union(captured)).count() > 2 { :wins } else { :goes_on(next) }
}

// Returns the group that a defender's stone would make at an empty point, given part of it.
inline fn Game.join<n>(
  self,
  scene: Scene<n>,
  defender: Color,
  point: Point,
  known: Chain<n>,
) -> Chain<n> {
  spec stones = @board.adding(scene.defenders, point)

  proved require @can_group(scene, defender, scene.defenders),
    @board.has(point),
    not scene.defenders.holds(point)
  proved require known.stones.is_in(@board.group(stones, point)),
    @board.is_border(known.border, known.stones)
  claim result.stones == @board.group(stones, point)
    and @board.is_border(result.border, result.stones)

  // The game's groups around the point are usually all still there, and they take no branch to add.
  friends = @groups_near(defender, point)
  lone = @lone_stone(point)
  proof group_table.union_has_its_border(@board, known, lone)
  var chain = known.union(lone)
  if scene.defenders.difference(scene.placed).has_all(friends.stones) {
    proof @old_friends_join(scene, defender, point, friends.stones)
    proof group_table.union_has_its_border(@board, chain, friends)
    chain = chain.union(friends)
  }

  while chain.border.intersection(scene.defenders).difference(chain.stones).first() is some(stone) {
    invariant is_part(@board, chain, stones, point)

    added = @chain_in(scene, defender, proof_only(scene.defenders), stone)
    prove is_part(@board, added, stones, stone) by {
      placing_keeps_groups(@board, @sides(defender).own, scene.placed, scene.defenders, point)
    }

    proof part_grows(@board, chain, stones, point, added, stone)
    chain = chain.union(added)
  }

  proof part_is_whole(@board, chain, stones, point)
  chain
}

// Returns the game's groups of one color that `Board.each_near` finds around a point.
inline fn Game.groups_near<n>(self, color: Color, point: Point) -> Chain<n> {
  spec start = @sides(color).own

  proved require not @table.is_pending, @board.has(point)
  claim @board.is_border(result.border, result.stones)
  claim every stone: Point {
    result.stones.holds(stone)
      == @board.has_visited(point, @board.near(point).size, @board.group(start, stone))
  }

  var groups = Chain<n>.empty()
  @board.each_near(point, (_calls, neighbor) => {
    invariant @board.is_border(groups.border, groups.stones)
    invariant every stone: Point {
      groups.stones.holds(stone) == @board.has_visited(point, _calls, @board.group(start, stone))
    }

    prove neighbor == @board.near(point)[_calls]
    proof @table.committed_chain_is_exact(@board, color, neighbor)
    proof visit_finds_a_group(@board, start, point, _calls)
    group = @table.chain_at(color, neighbor)
    groups = groups.union(group)
  })

  groups
}

// Returns the groups that have one of the seeds, and no liberty. friends are all that color's
// stones.
inline fn Game.smothered<n>(
  self,
  scene: Scene<n>,
  color: Color,
  friends: Mask<n>,
  seeds: Mask<n>,
  empty: Mask<n>,
) -> Mask<n> {
  proved require @can_group(scene, color, friends), seeds.is_in(friends)
  claim are_smothered(@board, friends, seeds, empty, result)

  var stones = Mask<n>(), remaining = seeds
  while remaining.first() is some(seed) {
    invariant remaining.is_in(seeds)
    invariant every stone: Point {
      group = @board.group(friends, stone)
      if group.meets(seeds) and not @board.reaches(group, empty) {
        stones.holds(stone) or group.meets(remaining)
      } else {
        not stones.holds(stone)
      }
    }

    chain = @grow_until(scene, color, friends, seed, border => border.has_any(empty))
    proof group_is_shared(@board, friends, seed)
    stones = stones.union(chain.stones.only_if(not chain.border.has_any(empty)))
    remaining = remaining.difference(chain.stones)
  }

  stones
}

inline fn Game.has_liberty<n>(
  self,
  scene: Scene<n>,
  color: Color,
  friends: Mask<n>,
  stone: Point,
  empty: Mask<n>,
) -> Bool {
  proved require @can_group(scene, color, friends), friends.holds(stone)
  claim result == @board.reaches(@board.group(friends, stone), empty)

  @grow_until(scene, color, friends, stone, border => border.has_any(empty)).border.has_any(empty)
}

// Returns the group that has this stone, or just enough of it to have the border that's asked for.
inline fn Game.grow_until<n>(
  self,
  scene: Scene<n>,
  color: Color,
  friends: Mask<n>,
  stone: Point,
  is_enough: fn(Mask<n>) -> Bool,
) -> Chain<n> {
  proved require @can_group(scene, color, friends), friends.holds(stone)
  claim is_part(@board, result, friends, stone)
  claim is_enough(result.border) or result.stones == @board.group(friends, stone)

  var chain = @chain_in(scene, color, proof_only(friends), stone)
  while not is_enough(chain.border) {
    friend = chain.border.intersection(friends).difference(chain.stones).first() else break
    added = @chain_in(scene, color, proof_only(friends), friend)
    proof part_grows(@board, chain, friends, stone, added, friend)
    chain = chain.union(added)
  }

  proof part_is_whole(@board, chain, friends, stone)
  chain
}

// A stone that the chase didn't place still has all of the group that it had in the game.
inline fn Game.chain_in<n>(
  self,
  scene: Scene<n>,
  color: Color,
  friends: ProofOnly<Mask<n>>,
  stone: Point,
) -> Chain<n> {
  proved require @can_group(scene, color, friends), friends.holds(stone)
  claim is_part(@board, result, friends, stone)

  proof @table.committed_chain_is_exact(@board, color, stone)
  if scene.placed.has(stone) { @lone_stone(stone) } else { @table.chain_at(color, stone) }
}

inline fn Game.lone_stone<n>(self, point: Point) -> Chain<n> {
  claim result.stones == Mask<n>.only(point) and @board.is_border(result.border, result.stones)

  Chain { stones: Mask<n>.only(point), border: @board.mask_around(point) }
}

// Returns true if a position has stood in the game, or in the chase up to this depth.
inline fn Game.has_stood<n>(self, depth: Size, sides: Sides<n>) -> Bool {
  proved require @turns.first() is some(turn)
    and turn.scene.sides(sides.color) == @sides(sides.color)
  claim result == @is_repeated(depth, sides)

  if @history.has(sides) { return true }
  for turn in @turns[1..depth + 1] {
    if sides.is_same_as(turn.scene.sides(sides.color)) { return true }
  }

  false
}

// The rest is the rule that the claims compare the code with.

// An attack is refused if it removes its own stone or repeats a position. It wins if the prey is
// gone.
spec fn Game.judges_attack<n>(
  self,
  depth: Int,
  defender: Color,
  scene: Scene<n>,
  point: Point,
  outcome: Outcome<n>,
) -> Bool {
  after = @arena(defender).after_attack(scene, point)
  if not after.enemy.holds(point) or @is_repeated(depth, after) { return outcome is :refused }
  if not scene.prey.stones.meets(after.own) { return outcome is :wins }
  outcome is :goes_on(next) and @arena(defender).goes_on(scene, after, next)
}

// A defense is refused if it's illegal or removes the prey. It wins if the prey has three
// liberties.
spec fn Game.judges_defense<n>(
  self,
  depth: Int,
  defender: Color,
  scene: Scene<n>,
  point: Point,
  outcome: Outcome<n>,
) -> Bool {
  after = @arena(defender).after_defense(scene, point)
  is_legal =
    (after.own.holds(point) or @self_capture is :allowed) and not @is_repeated(depth, after)
  if not (is_legal and scene.prey.stones.meets(after.own)) { return outcome is :refused }
  if rules.liberties(@board, after.own, after.enemy, scene.prey_stone()).size() > 2 {
    return outcome is :wins
  }

  outcome is :goes_on(next) and @arena(defender).goes_on(scene, after, next)
}

// The defender may pass or play at any empty point, and the attacker has to fill a liberty.
spec fn Scene.offers<n>(self, board: Board<n>, is_defending: Bool, move: Point?) -> Bool {
  point = move else return is_defending
  @empty(board).holds(point) and (is_defending or @prey.border.holds(point))
}

spec fn Game.is_repeated<n>(self, depth: Int, sides: Sides<n>) -> Bool {
  opaque
  @history.positions.has(sides.position())
    or any at, turn in @turns { at <= depth and turn.scene.sides(sides.color) == sides }
}

// What a chase starts from. The sides are the game's, as the defender sees them.
spec data Arena<n> { board: Board<n>, sides: Sides<n> }

spec fn Game.arena<n>(self, defender: Color) -> Arena<n> {
  Arena { board: @board, sides: @sides(defender) }
}

// Both of these are seen by the defender.
spec fn Arena.after_attack<n>(self, scene: Scene<n>, point: Point) -> Sides<n> {
  after = rules.after_move(@board, scene.attacking(@sides.color), point)
  Sides { color: @sides.color, own: after.enemy, enemy: after.own }
}

spec fn Arena.after_defense<n>(self, scene: Scene<n>, point: Point) -> Sides<n> {
  rules.after_move(@board, scene.sides(@sides.color), point)
}

spec fn Arena.goes_on<n>(self, scene: Scene<n>, after: Sides<n>, next: Scene<n>) -> Bool {
  @has_scene(next)
    and next.sides(@sides.color) == after
    and scene.prey.stones.is_in(next.prey.stones)
    and scene.placed.is_in(next.placed)
}

// Whether a scene's fields mean what Scene says that they do.
spec fn Arena.has_scene<n>(self, scene: Scene<n>) -> Bool {
  opaque
  rules.can_stand(@board, scene.defenders, scene.attackers)
    and scene.prey.stones.holds(scene.prey_stone())
    and scene.prey.stones == @board.group(scene.defenders, scene.prey_stone())
    and @board.is_border(scene.prey.border, scene.prey.stones)
    and keeps_groups(@board, @sides.own, scene.placed, scene.defenders)
    and keeps_groups(@board, @sides.enemy, scene.placed, scene.attackers)
    and scene.knows_ataris(@board, scene.weak, scene.unchecked)
}

// Whether each of these stones was either placed, or still has all the group that it started in.
spec fn keeps_groups<n>(board: Board<n>, start: Mask<n>, placed: Mask<n>, stones: Mask<n>) -> Bool {
  opaque
  every stone: Point {
    if stones.holds(stone) and not placed.holds(stone) {
      start.holds(stone) and board.group(start, stone).is_in(board.group(stones, stone))
    }
  }
}

// Whether each attacking stone in atari is weak, or else has one of unchecked in its group.
spec fn Scene.knows_ataris<n>(self, board: Board<n>, weak: Mask<n>, unchecked: Mask<n>) -> Bool {
  opaque
  every stone: Point {
    if rules.is_in_atari(board, @attackers, @defenders, stone) {
      weak.holds(stone) or board.group(@attackers, stone).meets(unchecked)
    }
  }
}

spec fn Scene.attacking<n>(self, defender: Color) -> Sides<n> {
  Sides { color: defender.opponent(), own: @attackers, enemy: @defenders }
}

spec fn Scene.empty<n>(self, board: Board<n>) -> Mask<n> {
  board.all.difference(@attackers.union(@defenders))
}

// One of the prey's stones, since the rules name a group by a stone.
spec fn Scene.prey_stone<n>(self) -> Point {
  opaque

  claim every stone: Point {
    if @prey.stones.holds(stone) { @prey.stones.holds(result) }
  }

  @prey.stones.first() else 0
}
