// The exact text that each error shows.
import liberties { Board, Drawing, Game, Points, Position }
import ./maps { drawn, halves }

fn message<T, E: Shown>(call: fn() -> T fails E) -> Text {
  _ = call() catch error { return "{error}" }
  panic("the call didn't fail")
}

test "a refused move says why" {
  var game = drawn(". X O . / X O . O / . X O .")
  expect message(() => game.play(:black, 12)) == "the point isn't on the board"
  expect message(() => game.play(:black, 1)) == "the point already has a stone"
  expect game.play(:black, 6).list() == [5]
  expect message(() => game.play(:white, 5)) == "the move would repeat an earlier position"
  expect message(() => game.play(:white, 0)) == "the stone's group would have no liberty"
}

fn setup_message(black: [Int], white: [Int]) -> Text {
  board = Board<64>.grid(4, 3)
  position = Position { black: Points<64>.of(black), white: Points<64>.of(white) }
  message(() => Game<64>.from_position(board, position))
}

test "a refused start names a stone off the board, then a shared point, then a smothered group" {
  expect setup_message([1, 3, 4, 13], [0, 3, 12]) == "the stone at point 12 isn't on the board"
  expect setup_message([1, 3, 4], [0, 3]) == "point 3 has a stone of each color"
  expect setup_message([1, 4], [0]) == "the group at point 0 has no liberty"
}

test "a refused board names its size, and then its first bad edge" {
  expect message(() => Board<8>(9, [(2, 2)]))
    == "the board has more points than the n in its type allows"
  expect message(() => Board<8>(4, [(2, 2), (0, 7)])) == "an edge joins point 2 to itself"
  expect message(() => Board<8>(4, [(7, 7), (2, 2)]))
    == "an edge ends at point 7, which isn't on the board"
}

test "a refused drawing says where and why" {
  expect message(() => Drawing<4>.parse("..\n. x"))
    == "line 2, column 3: expected X, O, a period or a space"
  expect message(() => Drawing<4>.parse("..\n. X"))
    == "line 1, column 2: this point doesn't line up with the first one"
  expect message(() => Drawing<4>.parse(". . .\n. ."))
    == "the drawing has more points than the n in its type allows"
}

test "a drawing of an impossible position can be read, but its game is refused" {
  drawing = Drawing<4>.parse("X O")
  expect message(() => drawing.game()) == "the group at point 0 has no liberty"
}

test "a refused list of dead stones or worths names the point and the reason" {
  game = drawn(halves)
  expect message(() => game.count(dead: [3])) == "point 3 was named as dead, but has no stone"
  expect message(() => game.count(dead: [1]))
    == "the stone at point 1 was named as dead, but is certified safe"
  expect message(() => game.early_result_with([(16, 2)]))
    == "point 16 was given a worth, but isn't on the board"
  expect message(() => game.early_result_with([(5, 2), (5, 3)]))
    == "point 5 was given a worth twice"
}

test "a chase that fails says why" {
  var game = drawn(". . . / . O . / . . .")
  expect message(() => game.read_chase(4, :white, max_moves: 0))
    == "the chase wasn't decided within max_moves"
  expect message(() => game.read_chase(0, :black)) == "there's no stone to chase at that point"
}
