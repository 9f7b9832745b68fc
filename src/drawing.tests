const ring = """
  X . .
  .   O
  . . .
  """

const flower = """
   . X
  . O .
   . .
  """

test "a gap in a square drawing is off the board" {
  drawing = Drawing<8>.parse(ring)
  expect drawing.board.neighbor_list(1) == [0, 2] and drawing.board.neighbor_list(3) == [0, 5]
  expect drawing.position.black.list() == [0] and drawing.position.white.list() == [4]
  expect drawing.point_at(1, 1) == 4
  expect drawing.point_at(1, each(-1, 2)) is none and drawing.point_at(each(-1, 3), 0) is none
}

test "a hexagon has six neighbors" {
  drawing = Drawing<8>.parse(flower, :hex)
  expect drawing.board.neighbor_list(3) == [0, 1, 2, 4, 5, 6]
  expect drawing.board.neighbor_list(2) == [0, 3, 5]
  expect drawing.draw(drawing.position) == flower
}

test "a later position is drawn in the same shape" {
  drawing = Drawing<8>.parse(ring)
  var game = drawing.game()
  game.play(:white, 1)
  game.play(:white, 3)
  expect drawing.draw(game.position) == ". O .\nO   O\n. . ."
}

test "a bad drawing is refused" {
  expect Drawing<7>.parse(ring) fails :too_many_points
  expect Drawing<8>.parse(". .\n. x") fails :unknown_symbol(Cell { row: 1, column: 2 })
  expect Drawing<8>.parse("..") fails :misaligned(Cell { row: 0, column: 1 })
  expect Drawing<8>.parse(flower) fails :misaligned(Cell { row: 1, column: 0 })
  expect Drawing<8>.parse(ring, :hex) fails :misaligned(Cell { row: 1, column: 0 })
}

table Piece | symbols: Str {
  black     | "X "
  white     | "O "
  empty     | ". "
  gap       | "  "
  new_row   | "\n"
}

test "what's drawn reads back the same" (pieces: List<Piece>) {
  text = pieces.map(piece => piece.symbols).join("")
  if pieces.count(piece => piece is :black | :white | :empty) > 64 {
    expect Drawing<64>.parse(text) fails :too_many_points
    return
  }

  first = Drawing<64>.parse(text)
  second = Drawing<64>.parse(first.draw(first.position))
  expect second.cells == first.cells and second.position == first.position
}
