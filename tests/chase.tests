import liberties { Board, Color, Drawing, Game, Move, SelfCapture }
import random
import ./maps { drawn }
import ./pair { Pair }

// White's stone can be driven from one corner to the other.
//   . X . .
//   X O . .
//   X . . .
fn ladder<n>(side: Size) -> Game<n> {
  var game = Game<n>(Board<n>.grid(side, side))
  game.play(:white, side + 1)
  for point in [1, side, 2 * side] { game.play(:black, point) }
  game
}

test "a ladder runs across the whole board" {
  var game = ladder<361>(19)
  :captured(line) = game.read_chase(20, :black) else panic("the prey escaped")
  expect line.size > 60
  for move in line { game.play(move.color, move.point) }
  expect game.position.white.is_empty()
}

test "a stone in its path breaks a ladder, and one beside its path doesn't" {
  var game = ladder<361>(19)
  game.play(:white, 3 * 19 + 15)
  expect game.read_chase(20, :black) is :captured(_)
  game.play(:white, 15 * 19 + 15)
  expect game.read_chase(20, :black) is :escaped(_)
}

test "the prey gets away if it moves first" {
  var game = ladder<361>(19)
  expect game.read_chase(20, :white) == :escaped([Move { color: :white, point: 39 }])
}

test "the prey may escape by capturing a chaser" {
  var game = Drawing<64>.parse(". X X\n  X O . X .").game()
  expect game.read_chase(4, :white) == :escaped([Move { color: :white, point: 0 }])

  var with_room = Drawing<64>.parse(". X X\n. X O . X .").game()
  expect with_room.read_chase(5, :white) is :captured(_)
}

test "two liberties are enough, if the attacker can't fill either" {
  var pair = Pair<64>.grid(8, 1, :forbidden)
  for point in [1, 2, 3, 6] { pair.play(:black, point) }
  pair.play(:white, 4)
  expect pair.game.read_chase(4, :white) is :escaped(_)
  expect_same_reading(edit pair, 4, :white, :white)
}

test "the ban on repetition can save the prey" {
  var game = Drawing<64>.parse(". X O .\nX O . O\n. X O .").game()
  game.play(:black, 6)
  expect game.read_chase(6, :white) == :escaped([])

  var without_history = Game<64>.from_position(game.board, game.position)
  expect without_history.read_chase(6, :white) == :captured([Move { color: :white, point: 5 }])
}

test "a search that's cut short says so, and leaves the game as it was" {
  var game = ladder<361>(19)
  before = (game.position, game.groups(:black), game.groups(:white), game.move_count())
  expect game.read_chase(20, :black, max_moves: each(0..60)) fails :out_of_moves
  expect (game.position, game.groups(:black), game.groups(:white), game.move_count()) == before
  expect game.read_chase(20, :black, max_moves: 1000) is :captured(_)
}

test "a prey with four liberties escapes at once, but its pass counts toward max_moves" {
  var game = drawn(". . . / . O . / . . .")
  expect game.read_chase(4, :black, max_moves: 0) == :escaped([])
  expect game.read_chase(4, :white, max_moves: 0) fails :out_of_moves
  expect game.read_chase(4, :white, max_moves: 1) == :escaped([])
}

// White's stone is at the start of a road with two lanes, which opens out at its far end. Each
// point is next to both of those ahead, so Black has two ways to block at every step, and all of
// them fail.
fn two_lane_road(length: Size) -> Game<64> {
  var edges = List<(Int, Int)>(), behind: List<Int> = [0], size: Size = 1
  for width in List.filled(length, 2) + [3] {
    ahead = List.filled_by(width, lane => size + lane)
    edges += behind.flat_map(from => ahead.map(to => (from, to)))
    behind = ahead
    size += width
  }

  var game = Game<64>(Board<64>(size, edges))
  game.play(:white, 0)
  game
}

test "max_moves stops a chase that branches at every step" {
  var short = two_lane_road(10), long = two_lane_road(26)
  expect short.read_chase(0, :black, max_moves: 100_000) is :escaped(_)
  expect long.read_chase(0, :black, max_moves: 100_000) fails :out_of_moves
}

// White's big group has one liberty, and twelve captures that Black takes straight back.
const many_captures = """
  X X X X X X X X X X X X X X X X X X .
  X X X . O X X . O X X . O X X . O X .
  X X O X O X O X O X O X O X O X O X .
  X X O O X X O O X X O O X X O O X X .
  O O O O O O O O O O O O O O O O . X .
  O X O O X X O O X X O O X X O O X X .
  O X O X O X O X O X O X O X O X O X .
  O X X . O X X . O X X . O X X . O X .
  O X X X X X X X X X X X X X X X X X .
  O X X . O X X . O X X . O X X . O X .
  O X O X O X O X O X O X O X O X O X .
  O X O O X X O O X X O O X X O O X X .
  O O O O O O O O O O O O O O O O X X .
  X X X X X X X X X X X X X X X X X X .
  X X X X X X X X X X X X X X X X X X .
  X X X X X X X X X X X X X X X X X X .
  X X X X X X X X X X X X X X X X X X .
  . . . . . . . . . . . . . . . . . . .
  . . . . . . . . . . . . . . . . . . .
  """

test "the README's limit stops a chase that would take minutes on a standard board" {
  var game = Drawing<361>.parse(many_captures).game()
  expect game.read_chase(76, :white, max_moves: 1_000_000) fails :out_of_moves
  expect game.read_chase(76, :black, max_moves: 1_000_000)
    == :captured([Move { color: :black, point: 92 }])
}

test "a chase has no limit by default" {
  var game = two_lane_road(18)
  expect game.read_chase(0, :black, max_moves: 1_000_000) fails :out_of_moves
  expect game.read_chase(0, :black) is :escaped(_)
}

test "there has to be a stone to chase" {
  var game = ladder<361>(19)
  expect game.read_chase(each(-1, 0, 361), :black) fails :no_stone
}

// Checks the verdict against the model's, and then plays the line out on the model. A search with
// no limit skips more moves, so it's read both ways.
fn expect_same_reading(edit pair: Pair<64>, prey: Int, defender: Color, first: Color) {
  chase = pair.game.read_chase(prey, first)
  expect pair.game.read_chase(prey, first, max_moves: 1_000_000) == chase

  (is_caught, line) = match chase {
    :captured(moves) => (true, moves)
    :escaped(moves) => (false, moves)
  }

  expect is_caught == pair.model.is_caught(prey, first)
  for move in line {
    if move.color == defender {
      expect pair.model.play(move.color, move.point) is :removed(_)
    } else {
      expect pair.model.play_if_forcing(prey, move.color, move.point)
    }

    // The winner never throws the win away.
    expect is_caught == pair.model.is_caught(prey, move.color.opponent())
  }

  expect is_caught == (pair.model.cells[prey] is none)
  for _ in line { pair.model.undo() }
}

// The prey has one liberty, and it's only saved by a move elsewhere. Each case needs one of the
// kinds of move that a search with no limit has to keep.
fn expect_escape_by_repetition(
  take pair: Pair<64>,
  start: [(Color, Int)],
  moves: [(Color, Int)],
  prey: Int,
) {
  for (color, point) in start { expect pair.play(color, point) }
  pair.restart()
  for (color, point) in moves { expect pair.play(color, point) }

  defender = pair.game.position.color_at(prey) else panic("the prey is on the board")
  expect pair.game.group_at(prey)?.liberty_count == 1
  expect pair.game.read_chase(prey, defender) is :escaped(_)
  expect_same_reading(edit pair, prey, defender, defender)
}

test "the defender may put back a stone, so that the capture would repeat a position" {
  row = Pair<64>.grid(4, 1, :forbidden)
  expect_escape_by_repetition(
    row,
    [(:black, 1), (:white, 3)],
    [(:black, 2), (:black, 3), (:white, 0)],
    prey: 0,
  )
}

test "the defender may add a stone that would be captured along with the prey" {
  row = Pair<64>.grid(4, 1, :forbidden)
  expect_escape_by_repetition(row, [(:black, 2)], [(:black, 3), (:white, 1), (:white, 3)], prey: 3)
}

test "where self-capture is allowed, any other move may bring the repetition about" {
  pair = Pair<64>(6, [(0, 1), (0, 2), (1, 3), (1, 4), (2, 4), (3, 5)], :allowed)
  expect_escape_by_repetition(pair, [(:white, 1)], [(:white, 4), (:black, 0), (:black, 3)], prey: 0)
}

fn read_every_chase_of_every_game(edit pair: Pair<64>, moves_left: Size) {
  for group in pair.game.groups(:black) + pair.game.groups(:white) {
    for first in Color.all {
      expect_same_reading(edit pair, group.stones.list()[0], group.color, first)
    }
  }

  if moves_left == 0 { return }
  for point in pair.model.points_with(none) {
    for color in Color.all {
      if not pair.play(color, point) { continue }
      read_every_chase_of_every_game(edit pair, moves_left - 1)
      pair.undo()
    }
  }
}

test "chases agree with the model after every game of five moves on a short row" {
  var pair = Pair<64>.grid(4, 1, each(SelfCapture.all))
  read_every_chase_of_every_game(edit pair, 5)
}

// With restarts, each chase is read in a game that has just been set up.
fn read_every_chase_of_a_game(edit rng: random.Rng, self_capture: SelfCapture, restarts: Bool) {
  size = 2 + rng.below(11)
  var pair = if size == 12 {
    Pair<64>.grid(4, 3, self_capture)
  } else {
    Pair<64>.random(edit rng, size, self_capture)
  }

  for _ in 0..40 {
    if rng.below(8) == 0 { pair.undo() } else if not pair.play_at_random(edit rng) { continue }
    if restarts {
      pair.restart()
      pair.play_at_random(edit rng)
    }

    for group in pair.game.groups(:black) + pair.game.groups(:white) {
      prey = group.stones.list()[rng.below(group.size)]
      for first in Color.all { expect_same_reading(edit pair, prey, group.color, first) }
    }

    pair.expect_same_groups()
  }
}

test "on any map, a chase agrees with a search that tries every defense" {
  var rng = random.new(each(1, 2, 3))
  self_capture = each(SelfCapture.all)
  restarts = each(false, true)
  for _ in 0..60 { read_every_chase_of_a_game(edit rng, self_capture, restarts) }
}

test "in generated games, a chase agrees with a search that tries every defense" (
  seed: u64,
  self_capture: SelfCapture,
  restarts: Bool,
) {
  var rng = random.new(seed)
  read_every_chase_of_a_game(edit rng, self_capture, restarts)
}
