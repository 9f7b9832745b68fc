import system { FakeLog, FakeStdout }

const tour = """
  On a hex island with a lake, the stones in capitals can never be captured:

    . X X O .
   X X . O O O
  . X X     O .
   X o X . X O
    . o X X .

  Black chases White into the side of a well, and captures at * on move 9:

  . X . . . . .
  X O X . . . .
  X O O X . . .
  . X O O     .
  . . X *     .
  . . . . . . .

  On a map of four towns, is a lone black stone safe?

    if self-capture is forbidden: yes
    if self-capture is allowed: no
  """

test "the tour prints its three boards" {
  var stdout = FakeStdout.new()
  code = with Console = edit stdout, Log = FakeLog.new() { main() }
  expect code == 0 and stdout.out.utf8_lossy() == tour + "\n"
}
