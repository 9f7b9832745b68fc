// Laws that span several calls. This file is only here for its proofs, and users can't import it.
import ./liberties { Board, Bonus, Color, Game, Move, Point, Points, Worth }

// A certified stone is still there after any number of the opponent's moves, legal or not.
fn certify_then_attack<n>(edit game: Game<n>, owner: Color, attack: [Point]) -> Points<n> {
  claim game.position.stones(owner).has_all(result)

  safety = game.certify(owner)
  proof game.certified_are_alive(owner, safety)
  for point in attack {
    invariant game.are_alive(owner, safety.stones)

    spec before = game
    _ = game.play(owner.opponent(), point) catch _ { continue }
    proof game.stay_alive(before, owner, safety.stones, point)
  }

  safety.stones
}

// No point is settled for both colors.
fn settled_for_both<n>(game: Game<n>) -> Points<n> {
  claim result.is_empty()

  game.territory(:black).settled.intersection(game.territory(:white).settled)
}

// A settled point is still settled after any number of the opponent's moves, legal or not.
fn unsettled_by_attack<n>(edit game: Game<n>, owner: Color, attack: [Point]) -> Points<n> {
  spec start = old game

  claim result.is_empty()
  claim identical(game.board, start.board) and game.keeps_settled(start, owner)

  settled = game.territory(owner).settled
  for point in attack {
    invariant game.keeps_settled(start, owner)

    spec before = game
    _ = game.play(owner.opponent(), point) catch _ { continue }
    proof game.stay_settled(before, owner, point)
  }

  settled.difference(game.territory(owner).settled)
}

// An early winner can pass to the end and win by area, whichever stones are agreed to be dead.
fn early_winner_wins<n>(edit game: Game<n>, bonus: Bonus, attack: [Point], dead: [Point]) -> Bool {
  claim if succeeds { result }

  spec start = game
  :won(winner) = game.early_result(bonus) else return true
  _ = unsettled_by_attack(edit game, winner, attack)
  proof game.margin_never_shrinks(start, [], winner, bonus)
  game.count(:area, bonus, dead).winner == winner
}

// That holds with any worths too, even if the opponent gives up its own swamps.
fn early_winner_wins_with<n>(
  edit game: Game<n>,
  worths: [(Point, Worth)],
  bonus: Bonus,
  attack: [Point],
  dead: [Point],
) -> Bool {
  claim if succeeds { result }

  spec start = game
  :won(winner) = game.early_result_with(worths, bonus) else return true
  _ = unsettled_by_attack(edit game, winner, attack)
  proof game.margin_never_shrinks(start, worths, winner, bonus)
  game.count_with(worths, :area, bonus, dead).winner == winner
}

// After an early draw, either color can pass to the end and not lose by area, whichever stones are
// agreed to be dead.
fn early_draw_is_never_lost<n>(
  edit game: Game<n>,
  worths: [(Point, Worth)],
  bonus: Bonus,
  passer: Color,
  attack: [Point],
  dead: [Point],
) -> Bool {
  claim if succeeds { result }

  spec start = game
  if game.early_result_with(worths, bonus) is not :draw { return true }
  _ = unsettled_by_attack(edit game, passer, attack)
  proof game.margin_never_shrinks(start, worths, passer, bonus)
  game.count_with(worths, :area, bonus, dead).winner != passer.opponent()
}

// Once every point is settled, the early result is never open, and agrees with the count by area on
// who's ahead.
fn settled_game_matches_count<n>(
  game: Game<n>,
  worths: [(Point, Worth)],
  bonus: Bonus,
  dead: [Point],
) -> Bool {
  claim if succeeds { result }

  settled = game.territory(:black).settled.union(game.territory(:white).settled)
  if not settled.has_all(game.board.points) { return true }
  prove game.is_all_settled()
  ahead = game.count_with(worths, :area, bonus, dead).winner
  match game.early_result_with(worths, bonus) {
    :won(color) => ahead == color
    :draw => ahead is none
    :finished(color) => ahead == color
    :open => false
  }
}

// Whatever some moves capture, undoing them restores every stone, group and liberty, and the same
// moves are legal again. Chases may be read on the way, and may run out of moves.
fn play_then_undo<n>(edit game: Game<n>, moves: [Move], chases: [Move], max_moves: Size?) {
  spec start = old game

  claim is_continued(game, start)
  claim game.position == start.position and game.positions() == start.positions()
  claim every point: Point { game.group_at(point) == start.group_at(point) }
  claim every color: Color {
    every point: Point { game.ruling(color, point) == start.ruling(color, point) }
  }

  count = game.move_count()
  for move in moves {
    // The starting position stays in the history, and decides every answer.
    invariant is_continued(game, start)

    _ = game.play(move.color, move.point) catch _ {}
    for chase in chases {
      _ = game.read_chase(chase.point, chase.color, max_moves) catch _ {}
    }
  }

  while game.move_count() > count {
    invariant is_continued(game, start)

    game.undo()
  }
}

fn undo_restores_territory<n>(edit game: Game<n>, moves: [Move], owner: Color) -> Bool {
  claim result

  spec start = game
  territory = game.territory(owner)
  play_then_undo(edit game, moves, [], none)
  proof game.position_decides_territory(start, owner)
  game.territory(owner) == territory
}

fn undo_restores_prisoners<n>(edit game: Game<n>, moves: [Move], holder: Color) -> Bool {
  claim result

  prisoners = game.prisoners(holder)
  play_then_undo(edit game, moves, [], none)
  game.prisoners(holder) == prisoners
}

spec fn is_continued<n>(game: Game<n>, start: Game<n>) -> Bool {
  identical(game.board, start.board)
    and game.self_capture == start.self_capture
    and start.positions().is_prefix_of(game.positions())
    and start.movers().is_prefix_of(game.movers())
}

// A proof covers one n at a time, and only the code that's called with it. So this calls everything
// that has a claim. Each claim is still proved for all arguments, and not just for these.
fn call_everything<n>(other: Game<n>, points: Points<n>) {
  var game = Game<n>.from_position(Board<n>(n, []), other.position)
  _ = Game<n>(other.board)
  _ = game.board.around(points).has_any(game.board.neighbors(0))
  _ = game.groups(:black)
  _ = game.group_at(0)
  _ = game.refusal(:black, 0)
  _ = game.legal_moves(:black).has_all(points)
  _ = settled_for_both(game)
  _ = early_winner_wins(edit game, 0, [], [])
  _ = early_winner_wins_with(edit game, [], 0, [], [])
  _ = early_draw_is_never_lost(edit game, [], 0, :black, [], [])
  _ = settled_game_matches_count(game, [], 0, [])
  _ = certify_then_attack(edit game, :black, [])
  play_then_undo(edit game, [], [], none)
  _ = undo_restores_prisoners(edit game, [], :black)
  _ = undo_restores_territory(edit game, [], :black)
}

// There's one of these for each form that the masks take. A set has 1, 2, 3, 4, 6, 8 or 18 words,
// and its mask has 2, 2, 4, 4, 8, 8 or 24.
pub fn prove_for_64(game: Game<64>, points: Points<64>) { call_everything(game, points) }
pub fn prove_for_128(game: Game<128>, points: Points<128>) { call_everything(game, points) }
pub fn prove_for_180(game: Game<180>, points: Points<180>) { call_everything(game, points) }
pub fn prove_for_256(game: Game<256>, points: Points<256>) { call_everything(game, points) }
pub fn prove_for_361(game: Game<361>, points: Points<361>) { call_everything(game, points) }
pub fn prove_for_512(game: Game<512>, points: Points<512>) { call_everything(game, points) }
pub fn prove_for_1100(game: Game<1100>, points: Points<1100>) { call_everything(game, points) }
