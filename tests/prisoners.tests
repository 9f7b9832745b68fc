import liberties { Game }
import ./maps { cornered, drawn }

fn held<n>(game: Game<n>) -> (Int, Int) { (game.prisoners(:black), game.prisoners(:white)) }

test "each captured stone is a prisoner, until the move is undone" {
  var game = drawn("O O . . . X")
  expect held(game) == (0, 0)
  game.play(:black, 2)
  expect held(game) == (2, 0)
  game.play(:white, 4)
  expect held(game) == (2, 1)
  game.undo()
  expect held(game) == (2, 0)
  game.undo()
  expect held(game) == (0, 0)
  expect game.undo() is none and held(game) == (0, 0)
}

test "a group that removes itself goes to the opponent, with its last stone" {
  var game = drawn(cornered, :allowed)
  expect game.play(:white, 1).list() == [0, 1]
  expect held(game) == (2, 0)
  game.undo()
  expect held(game) == (0, 0)
}

test "a refused capture takes no prisoner, and nor does a chase" {
  var game = drawn("O .")
  game.play(:black, 1)
  expect game.play(:white, 0) fails :repetition
  expect held(game) == (1, 0)

  game = drawn(cornered)
  expect game.read_chase(0, :black) is :captured(_)
  expect held(game) == (0, 0)
}

test "a copy of a game has its own stones, prisoners and moves to undo" {
  var original = drawn("O O . . . X")
  original.play(:black, 2)

  var variation = copy original
  variation.undo()
  expect variation.play(:white, 4).list() == [5] and held(variation) == (0, 1)
  expect held(original) == (2, 0)
  expect original.position.black.list() == [2, 5] and original.position.white.is_empty()

  original.undo()
  expect original.position.white.list() == [0, 1] and variation.position.white.list() == [0, 1, 4]
}
