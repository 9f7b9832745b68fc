// Boards and positions, drawn as text.
import ./board { Board }
import ./game { Game, SelfCapture, SetupError }
import ./points { Point }
import ./position { Position }

// In both tilings, the points of a row are two columns apart. A square's other neighbors are
// straight above and below it. A hexagon's are one column to each side in those rows.
pub type Tiling = square | hex

// A place in the text. Both numbers count from 0.
pub data Cell { row: Size, column: Size }

pub type DrawingError = too_many_points | unknown_symbol(Cell) | misaligned(Cell)

DrawingError is Shown {
  fn text(self) -> Text {
    match self {
      :too_many_points => "the drawing has more points than the n in its type allows"
      :unknown_symbol(cell) => "{cell.describe()}: expected X, O, a period or a space"
      :misaligned(cell) => "{cell.describe()}: this point doesn't line up with the first one"
    }
  }
}

fn Cell.describe(self) -> Text { "line {@row + 1}, column {@column + 1}" }

pub type Drawing<n> {
  pub readonly board: Board<n>,
  pub readonly position: Position<n>,
  cells: List<Cell>,
}

// Reads a drawing in which X is a black stone, O is a white one, a period is an empty point, and a
// space is off the board. The points are numbered in reading order.
pub fn Drawing.parse<n>(text: Str, tiling: Tiling = :square) -> Drawing<n> fails DrawingError {
  var points = Map<Cell, Point>(), position = Position<n>.empty()
  for row, line in text.lines() {
    for column, symbol in line.bytes {
      if symbol == ' ' { continue }
      cell = Cell { row, column }
      if symbol is not 'X' | 'O' | '.' { fail :unknown_symbol(cell) }

      point = points.size
      if point >= n { fail :too_many_points }
      points[cell] = point
      if symbol == 'X' { position.black.add(point) }
      if symbol == 'O' { position.white.add(point) }
    }
  }

  // A point that's off by one column would look joined to the others, but wouldn't be.
  cells = points.keys()
  for cell in cells {
    if parity(cell, tiling) != parity(cells[0], tiling) { fail :misaligned(cell) }
  }

  board = Board<n>(cells.size, edges_between(points, tiling)) catch error { panic("{error}") }
  Drawing { board, position, cells }
}

fn parity(cell: Cell, tiling: Tiling) -> Int {
  match tiling {
    :square => cell.column % 2
    :hex => (cell.row + cell.column) % 2
  }
}

// The steps, in rows and columns, to the neighbors that come later in reading order.
fn forward_steps(tiling: Tiling) -> List<(Size, Int)> {
  match tiling {
    :square => [(0, 2), (1, 0)]
    :hex => [(0, 2), (1, -1), (1, 1)]
  }
}

fn edges_between(points: Map<Cell, Point>, tiling: Tiling) -> List<(Point, Point)> {
  var edges = List<(Point, Point)>()
  for (down, across) in forward_steps(tiling) {
    for cell, point in points {
      column = Size.of(cell.column + across) else continue
      neighbor = points.get(Cell { row: cell.row + down, column }) else continue
      edges.push((point, neighbor))
    }
  }

  edges
}

// Starts a game from the position that was drawn.
pub fn Drawing.game<n>(self, self_capture: SelfCapture = :forbidden) -> Game<n> fails SetupError {
  require n > 0

  Game<n>.from_position(@board, @position, self_capture)
}

// Returns a point by its row, and its place among that row's points. Both count from 0.
pub fn Drawing.point_at<n>(self, row: Int, place: Int) -> Point? {
  first = try @cells.find_where(cell => cell.row == row)
  cell = try @cells[first..].get(place)
  if cell.row == row { first + place } else { none }
}

// Draws a position on this board, in the form that `parse` reads.
pub fn Drawing.draw<n>(self, position: Position<n>) -> Text {
  @draw_with(point => match position.color_at(point) {
    some(:black) => 'X'
    some(:white) => 'O'
    none => '.'
  })
}

// Draws the board with a symbol of your choice at each point.
pub fn Drawing.draw_with<n>(self, symbol_at: fn(Point) -> Char) -> Text {
  var text = "", row = 0, column = 0
  for point, cell in @cells {
    if cell.row > row { column = 0 }
    text.add("\n".repeat(cell.row - row))
    text.add(" ".repeat(cell.column - column))
    text.push_char(symbol_at(point))
    (row, column) = (cell.row, cell.column + 1)
  }

  text
}
