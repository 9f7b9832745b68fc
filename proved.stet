// Laws that span several calls. This file is only here for its proofs, and users can't import it.
import ./liberties { Color, Game, Move, Point, Points }

// A certified stone is still there after any number of the opponent's moves, legal or not.
fn certify_then_attack<n>(edit game: Game<n>, owner: Color, attack: [Point]) -> Points<n> {
  claim game.position.stones(owner).has_all(result)

  safety = game.certify(owner)
  proof game.certified_are_alive(owner, safety)
  for point in attack {
    invariant game.are_alive(owner, safety.stones)

    spec before = game
    _ = game.play(owner.opponent(), point) catch _ { continue }
    proof game.stay_alive(before, owner, safety.stones, point)
  }

  safety.stones
}

// Whatever some moves capture, undoing them restores every stone, group and liberty, and the same
// moves are legal again. Chases may be read on the way, and may run out of moves.
fn play_then_undo<n>(edit game: Game<n>, moves: [Move], chases: [Move], max_moves: Size?) {
  spec start = old game

  claim game.position == start.position and game.positions() == start.positions()
  claim every point: Point { game.group_at(point) == start.group_at(point) }
  claim every color: Color {
    every point: Point { game.ruling(color, point) == start.ruling(color, point) }
  }

  count = game.move_count()
  for move in moves {
    invariant is_continued(game, start)

    _ = game.play(move.color, move.point) catch _ {}
    for chase in chases {
      invariant is_continued(game, start)

      _ = game.read_chase(chase.point, chase.color, max_moves) catch _ {}
    }
  }

  while game.move_count() > count {
    invariant is_continued(game, start)

    game.undo()
  }
}

spec fn is_continued<n>(game: Game<n>, start: Game<n>) -> Bool {
  identical(game.board, start.board)
    and game.self_capture == start.self_capture
    and start.positions().is_prefix_of(game.positions())
}

pub fn laws_for_361(edit game: Game<361>, color: Color, points: [Point], moves: [Move]) {
  play_then_undo(edit game, moves, moves, none)
  _ = certify_then_attack(edit game, color, points)
}
