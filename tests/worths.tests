import liberties { Board, Color, CountError, Game, Scoring, SelfCapture, Worth, WorthError }
import ./maps { cornered, drawn, halves, open_end, two_walls }
import ./model { worth_of }
import ./pair { walk_at_random }
import ./scoring { random_worths, totals }

test "one game can be counted with several lists of worths" {
  game = drawn(halves)
  expect totals(game.count_with([(3, 5)])) == (8, 12)
  expect totals(game.count_with([(3, 5)], :prisoners)) == (4, 7)
  expect totals(game.count_with([])) == (8, 8)
  expect totals(drawn(open_end).count_with([(11, 5)])) == (16, 0)
}

test "by prisoners, only empty points score their worth, and a stone taken off adds 1" {
  expect totals(drawn(halves).count_with([(12, 10), (1, 4)])) == (20, 8)
  expect totals(drawn(halves).count_with([(12, 10), (1, 4)], :prisoners)) == (13, 3)
}

test "the higher total wins, even below zero" {
  game = drawn(halves)
  expect totals(game.count_with([(0, -3), (15, 0)])) == (4, 7)
  expect totals(game.count_with([(0, -3), (15, 0)], :prisoners)) == (0, 2)

  count = game.count_with([(0, -999), (3, -1_000)])
  expect totals(count) == (-992, -993) and count.winner == :black
  expect game.count_with([(0, -999), (3, -1_000)], bonus: 1).winner is none
}

test "a neutral town adds to neither total" {
  game = drawn(two_walls)
  worths: List<(Int, Worth)> = [(0, 20), (6, 3)]
  expect game.count_with(worths).neutral.has(0) and totals(game.count_with(worths)) == (3, 12)
  expect totals(game.count_with(worths, dead: [6])) == (30, 9)
  expect totals(game.count_with(worths, :prisoners, dead: [6])) == (28, 6)
}

test "a prisoner from a town scores 1" {
  var game = drawn(cornered, :allowed)
  expect totals(game.count_with([(0, 7)])) == (7, 7)
  expect game.play(:white, 1).list() == [0, 1] and game.prisoners(:black) == 2
  expect totals(game.count_with([(0, 7)])) == (15, 0)
  expect totals(game.count_with([(0, 7)], :prisoners)) == (14, 0)
}

test "a list of worths is refused at its lowest point that's off the board or named twice" {
  game = drawn(halves)
  expect game.count_with([(16, 2), (5, 2), (5, 2)]) fails WorthError.named_twice(5)
  expect game.count_with([(5, 2), (5, 2), (-1, 2)]) fails WorthError.off_board(-1)

  expect game.count_with([(9, 1), (4, 1), (9, 1), (0, 1), (4, 1)]) fails WorthError.named_twice(4)
  expect game.count_with([(Int.max_value(), 1), (16, 1), (16, 1)]) fails WorthError.off_board(16)
  expect Game<64>(Board<64>(0, [])).count_with([(0, 1)]) fails WorthError.off_board(0)
}

test "a list of worths is refused before the agreed dead stones are" {
  expect drawn(halves).count_with([(16, 2)], dead: [1]) fails WorthError.off_board(16)
  expect drawn(halves).count_with([(15, 2)], dead: [1]) fails CountError.certified(1)
}

test "a worth is at most a thousand either way" {
  expect totals(drawn(halves).count_with([(0, 1_000), (3, -1_000)])) == (1_007, -993)
  expect Worth.of(each(-1_001, 1_001)) is none
}

test "on any map, worths change just the totals and the winner" (
  seed: u64,
  self_capture: SelfCapture,
  scoring: Scoring,
) {
  walk_at_random(seed, self_capture, usual_size: 24, (pair, edit rng) => {
    size = pair.game.board.size()
    (worths, bonus) = (random_worths(edit rng, size), rng.below(7) - 3)
    dead = List.filled_by(rng.below(2), _ => rng.below(size + 1))
    plain = pair.game.count(scoring, bonus, dead) catch _ {
      expect pair.game.count_with(worths, scoring, bonus, dead) fails CountError(_)
      return
    }

    ones = worths.map(((point, _)) => (point, Worth(1)))
    expect pair.game.count_with(ones, scoring, bonus, dead) == plain

    count = pair.game.count_with(worths, scoring, bonus, dead)
    expect count.black == plain.black and count.white == plain.white
    expect count.neutral == plain.neutral and count.taken_off == plain.taken_off

    var sums = [0, bonus]
    for side, points in [count.black, count.white] {
      color = Color.all[side]
      for point in points.list() {
        is_empty = pair.model.cells[point] is none or count.taken_off.has(point)
        if scoring is :area or is_empty { sums[side] += worth_of(worths, point) }
      }

      if scoring is :prisoners {
        sums[side] += pair.prisoners(color)
        sums[side] += count.taken_off.list().count(stone => pair.model.cells[stone] != color)
      }
    }

    expect totals(count) == (sums[0], sums[1])
    for side, color in Color.all {
      expect (count.winner == color) == (sums[side] > sums[1 - side])
    }
  })
}
