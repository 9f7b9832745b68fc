// A short tour of the package, on three boards of different shapes.
import liberties { Board, Drawing, Game, SelfCapture }

const island = """
    . X X O .
   X X . O O O
  . X X     O .
   X O X . X O
    . O X X .
  """

const courtyard = """
  . X . . . . .
  X O . . . . .
  X . . . . . .
  . . . .     .
  . . . .     .
  . . . . . . .
  """

fn show_safe_groups() {
  drawing = Drawing<64>.parse(island, :hex)
  game = drawing.game()
  safe = game.certify(:black).stones.union(game.certify(:white).stones)

  Console.print("On a hex island with a lake, the stones in capitals can never be captured:\n")
  Console.print(drawing.draw_with(point => match game.position.color_at(point) {
    some(:black) => if safe.has(point) { 'X' } else { 'x' }
    some(:white) => if safe.has(point) { 'O' } else { 'o' }
    none => '.'
  }))
}

fn show_chase() {
  drawing = Drawing<64>.parse(courtyard)
  var game = drawing.game()
  prey = drawing.point_at(1, 1) else panic("the drawing has that point")
  chase = game.read_chase(prey, first: :black, max_moves: 1_000_000)
  :captured(line) = chase else return Console.print("\nWhite's stone escapes.")

  for move in line { game.play(move.color, move.point) }
  last = game.undo() else panic("a capture takes a move")
  Console.print(
    "\nBlack chases White into the side of a well, and captures at * on move {line.size}:\n"
  )
  Console.print(drawing.draw_with(point => match game.position.color_at(point) {
    some(:black) => 'X'
    some(:white) => 'O'
    none => if point == last.point { '*' } else { '.' }
  }))
}

fn show_own_map() {
  // A town with two roads. One is a dead end, and the other leads on to a white stone.
  board = Board<64>(4, [(0, 1), (0, 2), (2, 3)])
  Console.print("\nOn a map of four towns, is a lone black stone safe?\n")
  for self_capture in SelfCapture.all {
    var game = Game<64>(board, self_capture)
    game.play(:black, 0)
    game.play(:white, 3)
    answer = if game.certify(:black).stones.has(0) { "yes" } else { "no" }
    Console.print("  if self-capture is {self_capture}: {answer}")
  }
}

fn main() {
  show_safe_groups()
  show_chase()
  show_own_map()
}
