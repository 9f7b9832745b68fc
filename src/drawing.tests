import random
import ./position { Color }

const ring = """
  X . .
  .   O
  . . .
  """

const flower = """
   . X
  . O .
   . .
  """

test "a gap in a square drawing is off the board" {
  drawing = Drawing<8>.parse(ring)
  expect drawing.board.neighbor_list(1) == [0, 2] and drawing.board.neighbor_list(3) == [0, 5]
  expect drawing.position.black.list() == [0] and drawing.position.white.list() == [4]
  expect drawing.point_at(1, 1) == 4
  expect drawing.point_at(1, each(-1, 2)) is none and drawing.point_at(each(-1, 3), 0) is none
}

test "a hexagon has six neighbors" {
  drawing = Drawing<8>.parse(flower, :hex)
  expect drawing.board.neighbor_list(3) == [0, 1, 2, 4, 5, 6]
  expect drawing.board.neighbor_list(2) == [0, 3, 5]
  expect drawing.draw(drawing.position) == flower
}

test "a later position is drawn in the same shape" {
  drawing = Drawing<8>.parse(ring)
  var game = drawing.game()
  game.play(:white, 1)
  game.play(:white, 3)
  expect drawing.draw(game.position) == ". O .\nO   O\n. . ."
}

test "a bad drawing is refused" {
  expect Drawing<7>.parse(ring) fails :too_many_points
  expect Drawing<8>.parse(". .\n. x") fails :unknown_symbol(Cell { row: 1, column: 2 })
  expect Drawing<8>.parse("..") fails :misaligned(Cell { row: 0, column: 1 })
  expect Drawing<8>.parse(flower) fails :misaligned(Cell { row: 1, column: 0 })
  expect Drawing<8>.parse(ring, :hex) fails :misaligned(Cell { row: 1, column: 0 })
}

table Piece | symbols: Str {
  black     | "X "
  white     | "O "
  empty     | ". "
  gap       | "  "
  new_row   | "\n"
}

test "what's drawn reads back the same" (pieces: List<Piece>) {
  text = pieces.map(piece => piece.symbols).join("")
  if pieces.count(piece => piece is :black | :white | :empty) > 64 {
    expect Drawing<64>.parse(text) fails :too_many_points
    return
  }

  first = Drawing<64>.parse(text)
  second = Drawing<64>.parse(first.draw(first.position))
  expect second.cells == first.cells and second.position == first.position
}

// A tile's place on a lattice, which knows nothing of the text's columns. On a hex lattice the two
// axes are 60 degrees apart.
type Tile { row: Int, along: Int, stone: Color? }

fn Tile.steps_to(self, other: Tile, tiling: Tiling) -> Int {
  (down, along) = (other.row - @row, other.along - @along)
  match tiling {
    :square => down.abs() + along.abs()
    :hex => (down.abs() + along.abs() + (down + along).abs()) / 2
  }
}

// Returns a map of up to 12 by 12 tiles, with gaps, and its tiles in reading order.
fn random_map(edit rng: random.Rng, tiling: Tiling) -> (Text, List<Tile>) {
  (height, width, margin) = (rng.below(13), rng.below(13), rng.below(3))
  line_end = if rng.below(2) == 0 { "\n" } else { "\r\n" }
  var text = "", tiles = List<Tile>()
  for row in 0..height {
    text.add(" ".repeat(margin + if tiling is :hex { row } else { 0 }))
    for along in 0..width {
      piece = [Piece.black, Piece.white, Piece.empty, Piece.gap][rng.below(4)]
      text.add(piece.symbols)
      if piece is not :gap {
        tiles.push(Tile { row, along, stone: Color.from_name(piece.name) })
      }
    }

    text.add(line_end)
  }

  (text, tiles)
}

test "any map has the neighbors and stones that were drawn" (seed: u64, tiling: Tiling) {
  var rng = random.new(seed)
  (text, tiles) = random_map(edit rng, tiling)
  drawing = Drawing<144>.parse(text, tiling)
  expect drawing.board.size() == tiles.size

  points = drawing.board.points.list()
  for point, tile in tiles {
    near = points.filter(other => tile.steps_to(tiles[other], tiling) == 1)
    expect drawing.board.neighbors(point).list() == near
    expect drawing.board.neighbor_list(point) == near
    expect drawing.position.color_at(point) == tile.stone
  }

  for row in -1..=12 {
    in_row = points.filter(point => tiles[point].row == row)
    for place in -1..=12 { expect drawing.point_at(row, place) == in_row.get(place) }
  }

  trimmed = text.trim_end().lines().map(line => line.trim_end()).join("\n")
  expect drawing.draw(drawing.position) == trimmed
}
