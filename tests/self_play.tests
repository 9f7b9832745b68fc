// Plays whole games as a study would, and compares every answer with the model's or a plain one.
import liberties { Board, Color, Drawing, Game, SelfCapture }
import random { Rng }
import ./pair { Pair }
import ./plain { plain_certify, plain_chase, plain_legal_moves }

// A chase that runs longer than this is left out, since the plain search has no limit.
const longest_chase = 2000

const pond = """
  . . . . . . . . .
   . . . . . . . . .
  . . .     . . . .
   . .     . . . . .
  . . . . . . .   .
   . . . . . . . . .
  . . . . . . . . .
   . . . . . . . . .
  """

fn expect_plain_chase<n>(edit game: Game<n>, prey: Int, first: Color) {
  chase = game.read_chase(prey, first, longest_chase) catch :out_of_moves { return }
  plain = plain_chase(edit game, prey, first)
  expect chase == plain.chase and game.read_chase(prey, first) == chase
  expect game.read_chase(prey, first, plain.tried) == chase
  if plain.tried > 0 {
    expect game.read_chase(prey, first, plain.tried - 1) fails :out_of_moves
  }
}

fn expect_plain_survey<n>(edit game: Game<n>) {
  for owner in Color.all {
    expect game.certify(owner) == plain_certify(game, owner)
    for group in game.groups(owner) {
      if group.liberty_count > 3 { continue }
      for first in Color.all { expect_plain_chase(edit game, group.stones.list()[0], first) }
    }
  }
}

// Checks a position in one move of every few, both while a trial move stands and once it's undone.
fn play_and_compare<n>(take pair: Pair<n>, edit rng: Rng, check_every: Int) {
  for turn in 0..2 * pair.game.board.size() {
    color = Color.all[turn % 2]
    legal = pair.game.legal_moves(color)
    expect legal == plain_legal_moves(pair.game, color)

    own = pair.game.position.stones(color)
    moves = legal.list().filter(point => not own.has_all(pair.game.board.neighbors(point)))
    trial = rng.choice(moves) else continue
    is_checked = rng.below(check_every) == 0
    expect pair.play(color, trial)
    if is_checked { pair.expect_same_groups() }
    pair.undo()
    if is_checked { pair.expect_same_legal_moves() }

    expect pair.play(color, moves[rng.below(moves.size)])
    if not is_checked { continue }
    pair.expect_same_territory()
    pair.expect_same_count(:prisoners, bonus: 0, dead: [])
    expect_plain_survey(edit pair.game)
  }

  while pair.game.move_count() > 0 {
    pair.undo()
    if rng.below(4 * check_every) == 0 { pair.expect_same_groups() }
  }
}

test "games on a 9 by 9 grid have the plain answers" {
  var rng = random.new(each(1, 2))
  play_and_compare(Pair<81>.grid(9, 9, each(SelfCapture.all)), edit rng, check_every: 5)
}

test "games on a hex map with lakes have the plain answers" {
  var rng = random.new(each(1, 2))
  board = Drawing<180>.parse(pond, :hex).board
  play_and_compare(Pair<180>.on(board, each(SelfCapture.all)), edit rng, check_every: 5)
}

test "a game on a 19 by 19 grid has the plain answers" {
  var rng = random.new(19)
  play_and_compare(Pair<361>.grid(19, 19, :forbidden), edit rng, check_every: 60)
}

test "a game on a grid that's wider than a word has the plain answers" {
  var rng = random.new(3)
  play_and_compare(Pair<130>.grid(each(63, 64, 65), 2, :allowed), edit rng, check_every: 30)
}

test "a game has the plain answers when its masks take several vectors" {
  var rng = random.new(4)
  play_and_compare(Pair<1100>.grid(7, 7, each(SelfCapture.all)), edit rng, check_every: 5)
}

test "games on any map have the plain answers" (seed: u64, self_capture: SelfCapture) {
  var rng = random.new(seed)
  size = if rng.below(16) == 0 { 70 } else { rng.below(16) }
  pair = Pair<70>.random(edit rng, size, self_capture)
  play_and_compare(pair, edit rng, check_every: 1 + size / 8)
}
