import liberties { Board, Color, Drawing, Game, Move, Points, Position, SelfCapture }
import random
import ./pair { Pair }

test "undoing a capture restores every stone and group" {
  // Black's move at the hub of a star joins two groups and captures two more.
  star = Board<8>(6, [(0, 1), (0, 2), (0, 3), (0, 4), (4, 5)])
  position = Position { black: Points<8>.of([1, 2]), white: Points<8>.of([3, 4, 5]) }
  var game = Game<8>.from_position(star, position)
  groups = game.groups(:black) + game.groups(:white)

  expect game.play(:black, 0).list() == [3, 4, 5] and game.move_count() == 1
  expect game.undo() == Move { color: :black, point: 0 }
  expect game.position == position and game.groups(:black) + game.groups(:white) == groups
  expect game.undo() is none and game.move_count() == 0
  expect game.refusal(:black, 0) is none
}

test "a join that was undone leaves no false liberty" {
  var game = Drawing<64>.parse(". X X . X X . . .").game(each(SelfCapture.all))
  is_tried_first = each(false, true)
  if is_tried_first {
    for point in [3, 6] { game.play(:black, point) }
    game.play(:white, 8)
    for _ in 0..3 { game.undo() }
  }

  game.play(:white, 6)
  expect game.play(:white, 3).list() == [4, 5]
  expect game.group_at(1)?.liberties == Points<64>.of([0]) and game.group_at(1)?.liberty_count == 1
  expect game.read_chase(1, :white) == :captured([Move { color: :white, point: 0 }])
  expect game.play(:white, 0).list() == [1, 2]
}

test "a join that was undone after a chase was read leaves no false liberty" {
  var game = Drawing<64>.parse(". O O . O O . . .").game()
  for point in [3, 6] { game.play(:white, point) }
  expect game.read_chase(1, :black) is :escaped(_)
  for _ in 0..2 { game.undo() }

  game.play(:black, 6)
  expect game.play(:black, 3).list() == [4, 5]
  expect game.group_at(1)?.liberties == Points<64>.of([0]) and game.group_at(1)?.liberty_count == 1
}

test "a join that was undone leaves no false certificate" {
  var game = Drawing<64>.parse(". . X X\nX X . .").game()
  is_tried_first = each(false, true)
  if is_tried_first {
    for point in [6, 0, 1] { game.play(:black, point) }
    for _ in 0..3 { game.undo() }
  }

  for point in [1, 6] { game.play(:white, point) }
  expect game.play(:white, 0).list() == [4, 5]
  game.play(:black, 5)
  expect game.play(:black, 7).list() == [6]
  expect game.certify(:black).stones.is_empty()
  expect game.play(:white, 6).list() == [2, 3, 7]
}

test "any mix of moves and undos agrees with the model" (seed: u64, self_capture: SelfCapture) {
  var rng = random.new(seed)
  size = rng.below(14)
  var pair = Pair<64>.random(edit rng, size, self_capture)
  for _ in 0..120 {
    if rng.below(5) == 0 { pair.undo() } else { _ = pair.play_at_random(edit rng) }
    pair.expect_same_groups()
    pair.expect_same_legal_moves()
  }

  while pair.game.move_count() > 0 {
    pair.undo()
    pair.expect_same_groups()
  }
}

fn try_every_line(edit pair: Pair<64>, depth: Int) {
  if depth == 0 { return }
  for color in Color.all {
    for point in 0..pair.game.board.size() {
      if not pair.play(color, point) { continue }
      pair.expect_same_groups()
      try_every_line(edit pair, depth - 1)
      pair.undo()
      pair.expect_same_groups()
    }
  }
}

test "every game of six moves on a 2 by 2 board agrees with the model" {
  var pair = Pair<64>.grid(2, 2, each(SelfCapture.all))
  try_every_line(edit pair, 6)
}

test "a long game on a full Go board unwinds through the same groups" {
  var rng = random.new(19), pair = Pair<361>.grid(19, 19, each(SelfCapture.all))
  for _ in 0..1500 { pair.play_at_random(edit rng) }
  expect pair.game.move_count() > 1000
  while pair.game.move_count() > 0 {
    pair.undo()
    if pair.game.move_count() % 25 == 0 { pair.expect_same_groups() }
  }
}
