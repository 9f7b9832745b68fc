import liberties { Board, Bonus, Color, Drawing, EarlyResult, Game, SelfCapture, Worth }
import random { Rng }
import ./maps { drawn, halves, one_eye, open_end, road_and_island }
import ./model { worth_of }
import ./pair { Pair, walk_at_random }
import ./scoring { random_worths, totals }

test "when every point is settled, the bonus decides between equal halves" {
  expect drawn(halves).early_result() == :draw
  expect drawn(halves).early_result(1) == :won(:white)
  expect drawn(halves).early_result(-1) == :won(:black)
}

test "a color hasn't won while the unsettled points could tie the game" {
  expect drawn(open_end).early_result(3) == :won(:black)
  expect drawn(open_end).early_result(each(4, 8, 12)) == :open
  expect drawn(open_end).early_result(13) == :won(:white)
}

test "the rule for self-capture can keep a game open" {
  expect drawn(one_eye).early_result() == :won(:black)
  expect drawn(one_eye, :allowed).early_result() == :open
}

test "a point that nobody can own still counts against an early win" {
  var game = road_and_island()
  expect game.early_result() == :open
  game.play(:black, 1)
  expect game.early_result() == :won(:black) and game.early_result(2) == :open
}

test "a bonus alone can win" {
  expect road_and_island().early_result(1_000_000) == :won(:white)
  expect road_and_island().early_result(-1_000_000) == :won(:black)
}

test "a board with no points is a draw" {
  expect Game<64>(Board<64>(0, [])).early_result() == :draw
}

test "a settled town decides between equal halves" {
  game = drawn(halves)
  expect game.early_result_with([(3, 5)]) == :won(:white)
  expect game.early_result_with([(3, 5)], -4) == :draw
  expect game.early_result_with([(3, 5)], -5) == :won(:black)
  expect game.early_result_with([]) == :draw
}

test "an unsettled town can keep a game open" {
  var game = drawn(open_end)
  expect game.early_result_with([(11, 4)]) == :won(:black)
  expect game.early_result_with([(11, 5)]) == :open
  game.play(:black, 10)
  expect game.early_result_with([(11, 5)]) == :won(:black)
  game.undo()
  expect game.early_result_with([(11, 5)]) == :open
}

test "an unsettled swamp can keep a game open, since the leader may be left with it" {
  expect drawn(open_end).early_result_with([(11, -4)]) == :won(:black)
  expect drawn(open_end).early_result_with([(11, -5)]) == :open
}

test "a color hasn't won while its opponent could hand it a settled swamp" {
  var game = drawn(halves)
  worths: List<(Int, Worth)> = [(0, -999), (3, -1_000)]
  expect totals(game.count_with(worths)) == (-992, -993)
  expect game.count_with(worths).winner == :black
  expect game.early_result_with(worths) == :finished(:black)

  game.play(:white, 11)
  game.play(:white, 15)
  expect game.count_with(worths).black.has(3) and game.count_with(worths).winner == :white
}

test "a color has won if it could afford to be handed its opponent's swamp" {
  expect drawn(halves).early_result_with([(0, 6), (3, -5)]) == :won(:black)
  expect drawn(halves).early_result_with([(0, -5), (3, 6)]) == :won(:white)
}

test "a game with every point settled isn't open, even with a swamp" {
  game = drawn(halves)
  expect totals(game.count_with([(3, -1)])) == (8, 6)
  expect game.early_result_with([(3, -1)], each(0, 1)) == :finished(:black)
  expect totals(game.count_with([(0, -1)])) == (6, 8)
  expect game.early_result_with([(0, -1)]) == :finished(:white)
}

test "with a large enough lead, a game with a swamp is won and not just finished" {
  game = drawn(halves)
  expect game.early_result_with([(3, -1)], 3) == :won(:white)
  expect game.early_result_with([(3, -1)], -1) == :won(:black)
  expect totals(game.count_with([(0, -3), (1, 10)])) == (13, 8)
  expect game.early_result_with([(0, -3), (1, 10)]) == :won(:black)
}

test "a level game isn't a draw if a color could lose it by passing" {
  var game = drawn(halves)
  worths: List<(Int, Worth)> = [(0, -20), (3, -20)]
  for point in [11, 15] {
    expect totals(game.count_with(worths)) == (-13, -13)
    expect game.early_result_with(worths) == :finished(none)
    game.play(:white, point)
  }

  expect game.territory(:black).settled == game.board.points
  expect totals(game.count_with(worths)) == (-26, 0)
  expect game.early_result_with(worths) == :finished(:white)

  for _ in 0..2 { game.undo() }
  expect game.early_result_with(worths) == :finished(none)
}

test "any swamp rules out a draw, but a point that's worth nothing doesn't" {
  game = drawn(halves)
  expect game.early_result_with([(3, -1)], 2) == :finished(none)
  expect game.early_result_with([(0, -5), (3, -5)]) == :finished(none)
  expect game.early_result_with([(0, 3), (1, -1)]) == :finished(none)
  expect totals(game.count_with([(0, 0), (3, 0)])) == (7, 7)
  expect game.early_result_with([(0, 0), (3, 0)]) == :draw
}

const hex_halves = """
  . X X O O .
   X X X O O O
  . X X O O .
  """

test "on a hex map, swamps turn an early draw into a finished game" {
  game = Drawing<64>.parse(hex_halves, :hex).game()
  expect game.early_result() == :draw and totals(game.count()) == (9, 9)
  expect game.early_result_with([(5, -1)]) == :finished(:black)
  expect totals(game.count_with([(5, -1)])) == (9, 7)
  expect game.early_result_with([(0, -4), (5, -4)]) == :finished(none)
  expect totals(game.count_with([(0, -4), (5, -4)])) == (4, 4)
}

test "a draw needs every point settled, even one that's worth nothing" {
  expect drawn(open_end).early_result_with([(4, 0), (5, 0), (10, 0), (11, 0)], 8) == :open
}

test "the early result refuses a list as a count does" {
  expect drawn(halves).early_result_with([(16, 2), (5, 2), (5, 2)]) fails :named_twice(5)
  expect drawn(halves).early_result_with([(5, 2), (5, 2), (-1, 2)]) fails :off_board(-1)
}

// Whether a color is still ahead when each point that it hasn't settled goes the worse way for it.
fn leads_at_worst<n>(game: Game<n>, color: Color, worths: [(Int, Worth)], bonus: Int) -> Bool {
  settled = game.territory(color).settled
  var lead = if color is :white { bonus } else { -bonus }
  for point in 0..game.board.size() {
    worth = worth_of(worths, point)
    lead += if settled.has(point) { worth } else { min(worth, -worth) }
  }

  lead > 0
}

test "on any map, the early result is the model's" (seed: u64, self_capture: SelfCapture) {
  walk_at_random(seed, self_capture, usual_size: 16, (pair, edit rng) => {
    size = pair.game.board.size()
    (worths, bonus) = (random_worths(edit rng, size), rng.below(7) - 3)
    early = pair.game.early_result_with(worths, bonus)
    for color in Color.all {
      expect (early == :won(color)) == leads_at_worst(pair.game, color, worths, bonus)
    }

    settled = Color.all.sum(color => pair.game.territory(color).settled.count())
    ahead = pair.game.count_with(worths, :area, bonus).winner
    has_swamp = pair.game.board.points.list().any(point => worth_of(worths, point) < 0)
    expect (early is :draw) == (settled == size and ahead is none and not has_swamp)
    expect has_swamp or early is not :finished(_)
    if early is not :won(_) | :draw {
      expect early == if settled < size { :open } else { :finished(ahead) }
    }

    ones = worths.map(((point, _)) => (point, Worth(1)))
    expect pair.game.early_result_with(ones, bonus) == pair.game.early_result(bonus)
  })
}

// With no worths, the call that takes none has to give the same answer.
fn early_result<n>(game: Game<n>, worths: [(Int, Worth)], bonus: Bonus) -> EarlyResult {
  early = game.early_result_with(worths, bonus)
  if worths.is_empty() { expect game.early_result(bonus) == early }
  early
}

test "an early winner can pass to the end and win by area, with or without worths" {
  (self_capture, has_worths) = (each(SelfCapture.all), each(false, true))
  (seed, games) = if has_worths { (u64(3), 600) } else { (u64(2), 200) }
  var rng = random.new(seed), wins = [0, 0]
  for _ in 0..games {
    (size, bonus) = (3 + rng.below(20), rng.below(5) - 2)
    worths = if has_worths { random_worths(edit rng, size) } else { [] }
    var pair = Pair<70>.random(edit rng, size, self_capture)
    for _ in 0..3 * size {
      if early_result(pair.game, worths, bonus) is :open { pair.play_at_random(edit rng) }
    }

    :won(winner) = early_result(pair.game, worths, bonus) else continue
    wins[Int(winner)] += 1
    for _ in 0..3 * size {
      expect early_result(pair.game, worths, bonus) == :won(winner)
      expect pair.game.count_with(worths, :area, bonus).winner == winner
      expect has_worths or pair.game.count(:area, bonus).winner == winner
      _ = pair.game.play(winner.opponent(), rng.below(size)) catch _ {}
    }
  }

  expect wins.all(count => count > 20)
}

// Plays at unsettled points of random maps, until a game has none left.
fn settled_game(edit rng: Rng, self_capture: SelfCapture) -> Game<70> {
  loop {
    var pair = Pair<70>.random(edit rng, 3 + rng.below(20), self_capture)
    for _ in 0..100 {
      settled = pair.game.territory(:black).settled.union(pair.game.territory(:white).settled)
      point = rng.choice(pair.game.board.points.difference(settled).list()) else return pair.game
      pair.play(Color.all[rng.below(2)], point)
    }
  }
}

fn ahead_in(early: EarlyResult) -> Color? {
  match early {
    :won(color) => color
    :finished(ahead) => ahead
    :draw | :open => none
  }
}

test "with every point settled, the early result agrees with the count on who's ahead" {
  self_capture = each(SelfCapture.all)
  var rng = random.new(4)
  for _ in 0..300 {
    game = settled_game(edit rng, self_capture)
    (worths, bonus) = (random_worths(edit rng, game.board.size()), rng.below(7) - 3)
    early = game.early_result_with(worths, bonus)
    expect early is not :open
    expect ahead_in(early) == game.count_with(worths, :area, bonus).winner
  }
}

test "after an early draw, either color can pass to the end, and not lose by area" {
  (self_capture, passer) = (each(SelfCapture.all), each(Color.all))
  var rng = random.new(5), draws = 0
  for _ in 0..300 {
    var game = settled_game(edit rng, self_capture)
    size = game.board.size()
    worths = random_worths(edit rng, size)
    (black_total, white_total) = totals(game.count_with(worths))
    bonus = black_total - white_total
    if game.early_result_with(worths, bonus) is not :draw { continue }
    draws += 1
    for _ in 0..3 * size {
      _ = game.play(passer.opponent(), rng.below(size)) catch _ {}
      expect game.count_with(worths, :area, bonus).winner != passer.opponent()
    }
  }

  expect draws > 20
}
