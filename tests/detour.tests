// A detour is some moves that are played and then undone. It has to change no later answer.
import liberties { Chase, Color, Drawing, Game, Scoring, SelfCapture, Worth }
import random { Rng }
import ./pair { Pair }

// A chase that runs longer than this has to be cut short in both games.
const longest_chase = 100

fn short_chase<n>(edit game: Game<n>, prey: Int, first: Color) -> Chase? {
  game.read_chase(prey, first, longest_chase) catch :out_of_moves { return none }
}

// It may branch on the way, and read chases.
fn take_detour<n>(edit pair: Pair<n>, edit rng: Rng) {
  start = pair.game.move_count()
  for _ in 0..rng.below(40) {
    step = rng.below(8)
    if step == 0 and pair.game.move_count() > start {
      pair.undo()
    } else if step == 1 and rng.choice(pair.game.position.occupied().list()) is some(prey) {
      _ = short_chase(edit pair.game, prey, Color.all[rng.below(2)])
    } else {
      _ = pair.play_at_random(edit rng)
    }
  }

  while pair.game.move_count() > start { pair.undo() }
}

fn expect_same_answers<n>(edit game: Game<n>, edit direct: Game<n>) {
  expect game.positions() == direct.positions()
  expect game.early_result() == direct.early_result()
  for scoring in Scoring.all { expect game.count(scoring) == direct.count(scoring) }

  worths = game.board.points.list().map(point => (point, Worth(point % 5 - 1)))
  expect game.early_result_with(worths) == direct.early_result_with(worths)
  for scoring in Scoring.all {
    expect game.count_with(worths, scoring) == direct.count_with(worths, scoring)
  }

  for color in Color.all {
    expect game.groups(color) == direct.groups(color)
    expect game.legal_moves(color) == direct.legal_moves(color)
    expect game.certify(color) == direct.certify(color)
    expect game.territory(color) == direct.territory(color)
    expect game.prisoners(color) == direct.prisoners(color)
    for group in game.groups(color) {
      prey = group.stones.list()[0]
      for first in Color.all {
        expect short_chase(edit game, prey, first) == short_chase(edit direct, prey, first)
      }
    }
  }
}

// Sets up a position and plays on from it, with detours. The game is compared with the model, and
// with a direct one that takes no detour.
fn study<n>(take pair: Pair<n>, edit rng: Rng, check_every: Int) {
  size = pair.game.board.size()
  for _ in 0..size / 2 + rng.below(size / 2 + 1) { pair.play_at_random(edit rng) }
  pair.restart()

  var direct = copy pair.game
  for _ in 0..20 { take_detour(edit pair, edit rng) }
  for _ in 0..2 * size {
    color = Color.all[rng.below(2)]
    point = rng.choice(pair.model.points_with(none)) else return
    if pair.play(color, point) { direct.play(color, point) }
    if rng.below(16) == 0 { take_detour(edit pair, edit rng) }
    if rng.below(check_every) > 0 { continue }

    pair.expect_same_groups()
    expect_same_answers(edit pair.game, edit direct)

    // The model tries every attack, which it can only do on a small map.
    if size <= 10 {
      expect pair.game.certify(color).stones.list() == pair.model.uncapturable(color)
    }
  }
}

test "detours change no answer on any map" (seed: u64, self_capture: SelfCapture) {
  var rng = random.new(seed)
  size = if rng.below(16) == 0 { 70 } else { rng.below(30) }
  study(Pair<70>.random(edit rng, size, self_capture), edit rng, check_every: 1 + size / 16)
}

test "detours change no answer on a 9 by 9 grid" {
  var rng = random.new(each(1, 2, 3))
  study(Pair<81>.grid(9, 9, each(SelfCapture.all)), edit rng, check_every: 5)
}

test "detours change no answer on a hex map" {
  var rng = random.new(each(1, 2, 3))
  board = Drawing<180>.parse(". . . . . . .\n . . .   . . .\n".repeat(4), :hex).board
  study(Pair<180>.on(board, each(SelfCapture.all)), edit rng, check_every: 5)
}

test "detours change no answer on a grid that's wider than a word" {
  var rng = random.new(1)
  study(Pair<361>.grid(65, 2, each(SelfCapture.all)), edit rng, check_every: 20)
}
