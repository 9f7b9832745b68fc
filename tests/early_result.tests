import liberties { Board, Color, Game, SelfCapture }
import random
import ./pair { Pair }
import ./territory { drawn, halves, one_eye, open_end, road_and_island }

test "when every point is settled, the bonus decides between equal halves" {
  expect drawn(halves).early_result() == :draw
  expect drawn(halves).early_result(1) == :won(:white)
  expect drawn(halves).early_result(-1) == :won(:black)
}

test "a color hasn't won while the unsettled points could tie the game" {
  expect drawn(open_end).early_result(3) == :won(:black)
  expect drawn(open_end).early_result(each(4, 8, 12)) == :open
  expect drawn(open_end).early_result(13) == :won(:white)
}

test "the rule for self-capture can keep a game open" {
  expect drawn(one_eye).early_result() == :won(:black)
  expect drawn(one_eye, :allowed).early_result() == :open
}

test "a point that nobody can own is still given to the opponent" {
  var game = road_and_island()
  expect game.early_result() == :open
  game.play(:black, 1)
  expect game.early_result() == :won(:black) and game.early_result(2) == :open
}

test "a bonus alone can win" {
  expect road_and_island().early_result(1_000_000) == :won(:white)
  expect road_and_island().early_result(-1_000_000) == :won(:black)
}

test "a board with no points is a draw" {
  expect Game<64>(Board<64>(0, [])).early_result() == :draw
}

test "an early winner can pass to the end, and win by area" {
  self_capture = each(SelfCapture.all)
  var rng = random.new(2), wins = [0, 0]
  for _ in 0..200 {
    (size, bonus) = (3 + rng.below(20), rng.below(5) - 2)
    var pair = Pair<70>.random(edit rng, size, self_capture)
    for _ in 0..3 * size {
      if pair.game.early_result(bonus) is :open { pair.play_at_random(edit rng) }
    }

    :won(winner) = pair.game.early_result(bonus) else continue
    wins[Int(winner)] += 1
    for _ in 0..3 * size {
      expect pair.game.early_result(bonus) == :won(winner)
      expect pair.game.count(:area, bonus).winner == winner
      _ = pair.game.play(winner.opponent(), rng.below(size)) catch _ {}
    }
  }

  expect wins.all(count => count > 20)
}
