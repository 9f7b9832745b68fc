// Times the package on Go boards, from a small one to one that's far larger than usual.
import liberties { Board, Color, Game, Move, Worth }
import random { Rng }

// Repeats work for a while, and prints the best time for each of the things that it says it did.
fn measure(name: Str, work: fn() -> Int) {
  deadline = Clock.monotonic() + 500ms
  var nanoseconds = Int.max_value()
  while Clock.monotonic() < deadline {
    start = Clock.monotonic()
    var count = work()
    while Clock.monotonic() - start < 2ms { count += work() }
    nanoseconds = min(nanoseconds, (Clock.monotonic() - start).micros() * 1000 / count)
  }

  Console.print("  {name.pad_end(34)}{nanoseconds.with_commas().pad_start(12)} ns")
}

// Plays at random, without filling an eye, until neither side can move. Kos could keep that going
// almost forever, so it also stops at the length of a long game.
fn random_game<n>(side: Size, edit rng: Rng) -> Game<n> {
  var game = Game<n>(Board<n>.grid(side, side)), color = Color.black, passes = 0
  while passes < 2 and game.move_count() < side * side * 3 / 2 {
    own = game.position.stones(color)
    moves =
      game.legal_moves(color).list().filter(point => not own.has_all(game.board.neighbors(point)))
    if rng.choice(moves) is some(point) {
      game.play(color, point)
      passes = 0
    } else {
      passes += 1
    }

    color = color.opponent()
  }

  game
}

fn moves_of<n>(take game: Game<n>) -> List<Move> {
  var moves = List<Move>()
  while game.undo() is some(move) { moves.push(move) }
  moves.reversed()
}

// Replays games, asks a question after every move, and returns how many moves there were.
fn ask_after_each_move<n>(
  edit game: Game<n>,
  records: [List<Move>],
  question: fn(Game<n>) -> Bool,
) -> Int {
  var yeses = 0
  for moves in records {
    for move in moves {
      _ = game.play(move.color, move.point) catch why { panic("{why}") }
      yeses += Int(question(game))
    }

    for _ in moves { game.undo() }
  }

  if yeses == 0 { panic("the answer was never yes") }
  records.sum(moves => moves.size)
}

fn measure_random_games<n>(side: Size, count: Size) {
  var rng = random.new(1), games = List<Game<n>>()
  for _ in 0..count { games.push(random_game<n>(side, edit rng)) }

  records = games.map(game => moves_of(game))
  var replay = Game<n>(Board<n>.grid(side, side))
  measure("replay a move, and undo it later", () => {
    for moves in records {
      for move in moves {
        _ = replay.play(move.color, move.point) catch why { panic("{why}") }
      }

      for _ in moves { replay.undo() }
    }

    records.sum(moves => moves.size)
  })

  measure("replay, and certify both colors", () => {
    ask_after_each_move(edit replay, records, game => {
      game.certify(:black).stones.count() > game.certify(:white).stones.count()
    })
  })

  measure("replay, and ask the early result", () => {
    ask_after_each_move(edit replay, records, game => game.early_result() is :open)
  })

  worths = List.filled_by(12, i => (i * 29 % (side * side), Worth(i - 4)))
  measure("the same, with a dozen worths", () => {
    ask_after_each_move(edit replay, records, game => {
      (game.early_result_with(worths) catch why { panic("{why}") }) is :open
    })
  })

  measure("certify a finished game", () => {
    safe = games.sum(game => game.certify(:black).stones.count())
    if safe == 0 { panic("no stone was safe") }
    count
  })

  for edit game in games {
    while game.move_count() > side * side * 2 / 3 { game.undo() }
  }

  measure("list the legal moves", () => {
    if games.sum(game => game.legal_moves(:black).count()) == 0 { panic("no move was legal") }
    count
  })

  choices = games.map(game => game.legal_moves(:black).list())
  measure("try a move, and undo it at once", () => {
    for i, edit game in games {
      for point in choices[i] {
        _ = game.play(:black, point) catch why { panic("{why}") }
        game.undo()
      }
    }

    choices.sum(points => points.size)
  })

  measure("read a chase in mid-game", () => {
    var chases = 0
    for edit game in games {
      for group in game.groups(:white) {
        if group.liberty_count == 2 and group.stones.first() is some(prey) {
          _ = game.read_chase(prey, :black) catch why { panic("{why}") }
          chases += 1
        }
      }
    }

    chases
  })
}

fn measure_ladder<n>(side: Size) {
  var game = Game<n>(Board<n>.grid(side, side))
  game.play(:white, side + 1)
  for point in [1, side, 2 * side] { game.play(:black, point) }
  measure("read a ladder across the board", () => {
    chase = game.read_chase(side + 1, :black) catch why { panic("{why}") }
    if chase is :escaped(_) { panic("the prey escaped") }
    1
  })
}

// On a line of stones and eyes that's open at one end, each of Benson's rounds discards one group.
fn measure_cascade<n>(size: Size) {
  var game = Game<n>(Board<n>.grid(size, 1))
  for point in 0..size by 2 { game.play(:black, point) }
  measure("certify, at its worst", () => {
    if not game.certify(:black).stones.is_empty() { panic("a stone was safe") }
    1
  })
}

fn measure_board<n>(side: Size, game_count: Size) {
  Console.print("{side} by {side}")
  measure_random_games<n>(side, game_count)
  measure_ladder<n>(side)
  measure_cascade<n>(side * side)
}

fn main() {
  measure_board<81>(9, 200)
  measure_board<361>(19, 50)
  measure_board<4096>(64, 2)
}
