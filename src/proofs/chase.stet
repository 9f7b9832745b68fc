// Why a chase judges each move as the rules do, although it plays none of them in the game.
part of game

spec fn Turn.is_ready<n>(self, board: Board<n>, is_defending: Bool) -> Bool {
  @choices.points.is_in(@scene.empty(board))
    and if is_defending {
      @scene.unchecked == Mask<n>()
    } else {
      @choices.later[0] is none and @choices.points.is_in(@scene.prey.border)
    }
}

// What stays true of the turns up to this depth, given whose turn the last is.
spec fn Game.is_searching<n>(self, depth: Int, defender: Color, is_defending: Bool) -> Bool {
  not @table.is_pending and @arena(defender).has_turns(@turns, depth, is_defending)
}

spec fn Arena.has_turns<n>(self, turns: [Turn<n>], depth: Int, is_defending: Bool) -> Bool {
  depth < turns.size
    and (depth < 0 or turns[0].scene.sides(@sides.color) == @sides)
    and every at in 0..depth + 1 {
      @has_scene(turns[at].scene)
        and turns[at].is_ready(@board, is_defending == ((depth - at) % 2 == 0))
        and every earlier in 0..at { turns[earlier].scene.placed.is_in(turns[at].scene.placed) }
    }
}

// The search can try another choice at this depth, or go back.
proof fn Arena.search_goes_on<n>(
  self,
  before: [Turn<n>],
  turns: [Turn<n>],
  depth: Int,
  is_defending: Bool,
) {
  require @has_turns(before, depth, is_defending),
    0 <= depth < turns.size,
    every at in 0..depth { turns[at] == before[at] }
  require turns[depth].scene == before[depth].scene, turns[depth].is_ready(@board, is_defending)
  claim @has_turns(turns, depth, is_defending)
  claim @has_turns(turns, depth - 1, not is_defending)
  claim @has_turns(turns, depth - 2, is_defending)
}

// A position can't be a repetition if it has a stone that has never stood at its point before.
proof fn Game.new_stones_never_repeat<n>(
  self,
  depth: Int,
  is_defending: Bool,
  sides: Sides<n>,
  point: Point,
) {
  require depth >= 0, @is_searching(depth, sides.color, is_defending)
  claim if @is_repeated(depth, sides) and not @turns[depth].scene.placed.holds(point) {
    (@history.ever_held(sides.color).own.holds(point) or not sides.own.holds(point))
      and (@history.ever_held(sides.color.opponent()).own.holds(point)
        or not sides.enemy.holds(point))
  }

  unfold @is_repeated(depth, sides)
  prove Sides<n>.of(sides.position(), sides.color) == sides
  (arena, placed) = (@arena(sides.color), @turns[depth].scene.placed)
  prove every at in 0..depth + 1 {
    placed.holds(point)
      or ((arena.sides.own.holds(point) or not @turns[at].scene.defenders.holds(point))
        and (arena.sides.enemy.holds(point) or not @turns[at].scene.attackers.holds(point)))
  }
}

// No move splits a group, since only whole ones are removed.
proof fn move_keeps_groups<n>(
  board: Board<n>,
  own: Mask<n>,
  enemy: Mask<n>,
  placed: Mask<n>,
  before: Sides<n>,
  point: Point,
) {
  require rules.is_open(board, before, point),
    keeps_groups(board, own, placed, before.own),
    keeps_groups(board, enemy, placed, before.enemy)

  spec after = rules.after_move(board, before, point)
  spec more = placed.union(Mask<n>.only(point))
  claim keeps_groups(board, own, more, after.own) and keeps_groups(board, enemy, more, after.enemy)

  prove every stone: Point {
    (not after.own.holds(stone)
        or stone == point
        or (before.own.holds(stone)
          and board.group(before.own, stone).is_in(board.group(after.own, stone))))
      and (not after.enemy.holds(stone)
        or (before.enemy.holds(stone)
          and board.group(before.enemy, stone) == board.group(after.enemy, stone)))
  } by {
    rules.groups_after_move(board, before, point, stone)
    joined = rules.joined(board, before.own, point)
    if joined.holds(stone) and before.own.holds(stone) {
      board.stays_inside(board.group(before.own, stone), joined, board.adding(before.own, point))
    }
  }
}

spec fn Scene.left_empty<n>(self, board: Board<n>, point: Point) -> Mask<n> {
  require board.has(point)

  @empty(board).difference(Mask<n>.only(point))
}

proof fn Arena.attack_takes_prey<n>(self, scene: Scene<n>, point: Point) {
  require @has_scene(scene), scene.offers(@board, false, point)

  spec after = @after_attack(scene, point)
  spec empty = scene.left_empty(@board, point)
  claim every stone: Point {
    if scene.prey.stones.holds(stone) { after.own.holds(stone) == scene.prey.border.meets(empty) }
  }

  claim scene.prey.border.meets(empty) or after.enemy.holds(point)

  before = scene.attacking(@sides.color)
  prove every stone: Point {
    if scene.prey.stones.holds(stone) { after.own.holds(stone) == scene.prey.border.meets(empty) }
  } by {
    @board.is_the_group(scene.prey.stones, scene.defenders, stone)
    rules.enemy_stays_if_it_reaches(@board, before, point, empty, stone)
  }

  rules.move_captures_ataris(@board, before, point)
  rules.stone_stays_if_it_breathes(@board, before, point)
}

proof fn Arena.attack_captures<n>(
  self,
  scene: Scene<n>,
  point: Point,
  breathing: Mask<n>,
  bystanders: Mask<n>,
  others: Mask<n>,
  captured: Mask<n>,
) {
  require @has_scene(scene), scene.offers(@board, false, point)

  spec empty = scene.left_empty(@board, point)
  spec before = scene.attacking(@sides.color)

  require all_reach(@board, @sides.own, breathing, empty),
    are_smothered(@board, scene.defenders, bystanders, empty, others)
  require every stone: Point {
    if @board.joins(point, stone) and scene.defenders.holds(stone) {
      bystanders.holds(stone)
        or scene.prey.stones.holds(stone)
        or (breathing.holds(stone) and not scene.placed.holds(stone))
    }
  }

  require captured == others.union(scene.prey.stones.only_if(not scene.prey.border.has_any(empty)))

  claim rules.are_captured(@board, before, point, captured)

  after = @after_attack(scene, point)
  prove every stone: Point {
    captured.holds(stone) == (scene.defenders.holds(stone) and not after.own.holds(stone))
  } by {
    rules.enemy_stays_if_it_reaches(@board, before, point, empty, stone)
    @attack_takes_prey(scene, point)
    group = @board.group(scene.defenders, stone)
    prove not scene.prey.stones.holds(stone)
      and not group.meets(bystanders)
      and not @board.reaches(group, empty)
    prove every next: Point {
      if group.holds(next) { not @board.joins(point, next) }
    } by {
      @board.is_the_group(group, scene.defenders, next)
      prove not scene.prey.stones.holds(next) by {
        if scene.prey.stones.holds(next) {
          @board.is_the_group(scene.prey.stones, scene.defenders, next)
        }
      }
    }
  }
}

proof fn Arena.attack_leads_to<n>(self, scene: Scene<n>, point: Point, next: Scene<n>) {
  require @has_scene(scene), scene.offers(@board, false, point)

  spec after = @after_attack(scene, point)
  spec only = Mask<n>.only(point)

  require after.enemy.holds(point),
    every stone: Point {
      next.defenders.holds(stone) == (scene.defenders.holds(stone) and after.own.holds(stone))
    }

  require next == Scene {
    ..scene,
    attackers: scene.attackers.union(only),
    defenders: next.defenders,
    placed: scene.placed.union(only),
    unchecked: scene.unchecked.union(only),
  }

  claim next.sides(@sides.color) == after
  claim if scene.prey.stones.is_in(after.own) { @has_scene(next) }

  before = scene.attacking(@sides.color)
  prove next.attackers == after.enemy and next.defenders == after.own by {
    rules.stones_after_move(@board, before, point)
    next.attackers.same_points(after.enemy)
    next.defenders.same_points(after.own)
  }

  prove every stone: Point {
    if rules.is_in_atari(@board, next.attackers, next.defenders, stone) {
      next.weak.holds(stone) or @board.group(next.attackers, stone).meets(next.unchecked)
    }
  } by {
    rules.distant_ataris_are_old(@board, before, point, stone)
    rules.groups_after_move(@board, before, point, stone)
  }

  rules.move_can_stand(@board, before, point)
  move_keeps_groups(@board, @sides.enemy, @sides.own, scene.placed, before, point)
  if not scene.prey.stones.is_in(after.own) { return }
  @board.is_the_group(scene.prey.stones, after.own, next.prey_stone())
}

proof fn Arena.prey_is_joined<n>(self, scene: Scene<n>, point: Point) {
  require @has_scene(scene), scene.empty(@board).holds(point)
  claim every stone: Point {
    if scene.prey.stones.holds(stone) {
      rules.joined(@board, scene.defenders, point).holds(stone) == scene.prey.border.holds(point)
    }
  } by {
    unfold @has_scene(scene)
    @board.is_the_group(scene.prey.stones, scene.defenders, stone)
    rules.stone_joins_its_neighbors(@board, scene.defenders, point)
  }
}

proof fn Arena.defense_leaves_prey<n>(
  self,
  scene: Scene<n>,
  point: Point,
  joined: Chain<n>,
  prey: Chain<n>,
) {
  require @has_scene(scene), scene.empty(@board).holds(point)
  require joined.stones == rules.joined(@board, scene.defenders, point),
    @board.is_border(joined.border, joined.stones)
  require prey == if scene.prey.border.holds(point) { joined } else { scene.prey }

  spec after = @after_defense(scene, point)
  spec stays = after.own.holds(point) or not scene.prey.border.holds(point)
  spec had = prey.border.intersection(scene.left_empty(@board, point))
  claim scene.prey.stones.is_in(prey.stones) and scene.prey.stones.meets(after.own) == stays
  claim if stays { prey.stones == @board.group(after.own, scene.prey_stone()) }
  claim if had.size() > 2 {
    stays and rules.liberties(@board, after.own, after.enemy, scene.prey_stone()).size() > 2
  }

  unfold @has_scene(scene)
  before = scene.sides(@sides.color)
  @prey_is_joined(scene, point)
  rules.stones_after_move(@board, before, point)
  rules.groups_after_move(@board, before, point, scene.prey_stone())
  if stays {
    had.is_no_larger_than(rules.liberties(@board, after.own, after.enemy, scene.prey_stone()))
  } else {
    had.size_is_zero()
    rules.stone_stays_if_it_reaches(
      @board,
      before,
      point,
      scene.left_empty(@board, point),
      before.enemy.difference(after.enemy),
    )
  }
}

proof fn Arena.defense_captures<n>(
  self,
  scene: Scene<n>,
  point: Point,
  suspects: Mask<n>,
  captured: Mask<n>,
) {
  require @has_scene(scene), scene.empty(@board).holds(point), scene.unchecked == Mask<n>()

  spec empty = scene.left_empty(@board, point)
  spec before = scene.sides(@sides.color)

  require are_smothered(@board, scene.attackers, suspects, empty, captured)
  require every stone: Point {
    if @board.joins(point, stone) and scene.attackers.holds(stone) and scene.weak.holds(stone) {
      suspects.holds(stone)
    }
  }

  claim rules.are_captured(@board, before, point, captured)

  prove every stone: Point {
    captured.holds(stone)
      == (scene.attackers.holds(stone) and not @after_defense(scene, point).enemy.holds(stone))
  } by {
    rules.enemy_stays_if_it_reaches(@board, before, point, empty, stone)
    prove not @board.group(scene.attackers, stone).meets(suspects)
    rules.move_captures_ataris(@board, before, point)
    rules.liberties_are_shared(@board, scene.attackers, scene.defenders, stone)
    unfold scene.knows_ataris(@board, scene.weak, scene.unchecked)
  }
}

proof fn Arena.defense_leads_to<n>(
  self,
  scene: Scene<n>,
  point: Point,
  joined: Chain<n>,
  captured: Mask<n>,
  next: Scene<n>,
) {
  require @has_scene(scene), scene.empty(@board).holds(point), scene.unchecked == Mask<n>()

  spec before = scene.sides(@sides.color)
  spec after = @after_defense(scene, point)
  spec only = Mask<n>.only(point)

  require joined.stones == rules.joined(@board, scene.defenders, point),
    @board.is_border(joined.border, joined.stones)
  require rules.are_captured(@board, before, point, captured)
  require next == Scene {
    attackers: scene.attackers.difference(captured),
    defenders: scene.defenders.union(only)
      .difference(joined.stones.only_if(not after.own.holds(point))),
    prey: if scene.prey.border.holds(point) { joined } else { scene.prey },
    placed: scene.placed.union(only),
    weak: scene.weak,
    unchecked: @board.mask_around(point),
  }

  require scene.prey.stones.meets(after.own)

  spec liberties = next.prey.border.intersection(scene.left_empty(@board, point).union(captured))
  claim next.sides(@sides.color) == after and @has_scene(next)
  claim liberties == rules.liberties(@board, after.own, after.enemy, scene.prey_stone())

  prove next.attackers == after.enemy and next.defenders == after.own by {
    rules.stones_after_move(@board, before, point)
    next.attackers.same_points(after.enemy)
    next.defenders.same_points(after.own)
  }

  prove every stone: Point {
    if rules.is_in_atari(@board, next.attackers, next.defenders, stone) {
      next.weak.holds(stone) or @board.group(next.attackers, stone).meets(next.unchecked)
    }
  } by {
    rules.distant_ataris_are_old(@board, before, point, stone)
    rules.groups_after_move(@board, before, point, stone)
  }

  @defense_leaves_prey(scene, point, joined, next.prey)
  liberties.same_points(rules.liberties(@board, after.own, after.enemy, scene.prey_stone()))
  rules.move_can_stand(@board, before, point)
  move_keeps_groups(@board, @sides.own, @sides.enemy, scene.placed, before, point)
  @board.is_the_group(next.prey.stones, after.own, next.prey_stone())
}
