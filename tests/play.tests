import liberties { Board, Color, Game, Points, Position, SelfCapture }
import random
import ./pair { Pair }

// The points are numbered like this:
//   0 1  2  3
//   4 5  6  7
//   8 9 10 11
fn game_with(black: [Int], white: [Int], self_capture: SelfCapture = :forbidden) -> Game<64> {
  position = Position { black: Points<64>.of(black), white: Points<64>.of(white) }
  Game<64>.from_position(Board<64>.grid(4, 3), position, self_capture)
}

test "a group is removed when its last liberty is filled" {
  var game = game_with([4, 5], [0, 1])
  expect game.play(:black, 2).list() == [0, 1]
  expect game.group_at(4)?.liberties == Points<64>.of([0, 1, 6, 8, 9])
}

test "a ko can only be retaken once the position has changed elsewhere" {
  var game = game_with([1, 4, 9], [2, 5, 7, 10])
  expect game.play(:black, 6).list() == [5]
  expect game.play(:white, 5) fails :repetition
  expect game.legal_moves(:white).list() == [3, 11]
  game.play(:white, 3)
  expect game.play(:white, 5).list() == [6]
}

test "a game chooses whether a group may fill its own last liberty" {
  var strict = game_with([0], [2, 4, 5]), lenient = game_with([0], [2, 4, 5], :allowed)
  expect strict.play(:black, 1) fails :self_capture
  expect lenient.play(:black, 1).list() == [0, 1]

  // A lone stone that removes itself leaves the position as it was.
  expect lenient.play(:white, 1).is_empty()
  expect lenient.play(:black, 0) fails :repetition
}

test "a stone needs an empty point of the board" {
  var game = game_with([0], [1])
  expect game.play(:black, each(0, 1)) fails :occupied
  expect game.play(:black, each(-1, 12, 64, Int.max_value())) fails :off_board
}

test "a game can't start from an impossible position" {
  expect game_with([12], []) fails :off_board(12)
  expect game_with([0], [63]) fails :off_board(63)
  expect game_with([3], [3]) fails :both_colors(3)
  expect game_with([1, 4], [0]) fails :no_liberty(0)
  expect game_with([0, 11], [7, 10]) fails :no_liberty(11)
}

test "on any map, moves and groups agree with the model" (seed: u64, self_capture: SelfCapture) {
  var rng = random.new(seed)
  size = if rng.below(8) == 0 { 130 } else { rng.below(12) }
  var pair = Pair<130>.random(edit rng, size, self_capture)
  for turn in 0..60 + 2 * size {
    pair.play_at_random(edit rng)
    if size < 12 or turn % 20 == 0 { pair.expect_same_groups() }
  }

  // Setting the stones down all at once makes the same groups.
  pair.game = Game<130>.from_position(pair.game.board, pair.game.position)
  pair.expect_same_groups()
}
