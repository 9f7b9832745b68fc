import liberties { Bonus, Scoring, SelfCapture }
import ./maps { cornered, drawn, halves, one_eye, open_end, road_and_island, two_walls }
import ./pair { walk_at_random }
import ./scoring { totals }

test "a dead stone is taken off once, however often it's named" {
  dead = List.filled(each(0..3), 12)
  by_area = drawn(halves).count(dead: dead)
  expect totals(by_area) == (8, 8) and by_area.winner is none
  expect by_area.taken_off.list() == [12] and by_area.black.list() == [0, 1, 4, 5, 8, 9, 12, 13]

  by_prisoners = drawn(halves).count(:prisoners, dead: dead)
  expect totals(by_prisoners) == (4, 3) and by_prisoners.winner == :black
}

test "empty points needn't be territory to belong to a color" {
  expect totals(drawn(open_end).count()) == (12, 0)
}

test "the rule for self-capture decides whether a group is taken off" {
  expect totals(drawn(one_eye).count()) == (16, 0)
  expect totals(drawn(one_eye).count(:prisoners)) == (15, 0)

  game = drawn(one_eye, :allowed)
  expect game.count().neutral.list() == [4, 12] and game.count().taken_off.is_empty()
  expect totals(game.count()) == (8, 6) and totals(game.count(:prisoners)) == (2, 1)
}

test "a doomed stone outside territory is alive unless it's named" {
  game = drawn(two_walls)
  expect game.count().neutral.list() == [0, 1, 7, 12, 13]
  expect totals(game.count()) == (3, 10) and game.count().winner == :white

  expect game.count(dead: [6]).neutral.is_empty() and totals(game.count(dead: [6])) == (9, 9)
  expect totals(game.count(:prisoners, dead: [6])) == (7, 6)
}

test "naming a stone takes off its whole group" {
  expect drawn(two_walls).count(dead: [8]).taken_off.list() == [2, 8, 14]
}

test "a stone that's named in its own territory leaves the point to its owner" {
  count = drawn(". X . X . X / X X X X").count(:prisoners, dead: [5])
  expect count.black.has(5) and totals(count) == (4, 1)
}

test "the lowest point that can't be named as dead is refused, with the reason" {
  expect drawn(halves).count(dead: [1, 3]) fails :certified(1)
  expect drawn(two_walls).count(dead: [6, 7]) fails :no_stone(7)

  expect drawn(halves).count(dead: [12, 4, 3]) fails :no_stone(3)
  expect drawn(halves).count(dead: [Int.max_value(), 3, 2]) fails :certified(2)
  expect drawn(halves).count(dead: [1, -1]) fails :no_stone(-1)
  expect drawn(halves).count(dead: [64, 16]) fails :no_stone(16)
}

test "prisoners count until they're given back" {
  var game = drawn(cornered, :allowed)
  game.play(:white, 1)
  expect totals(game.count(:prisoners)) == (8, 0)
  game.undo()
  expect game.count().neutral.list() == [1] and totals(game.count(:prisoners)) == (4, 0)
}

test "points that touch no stone are neutral" {
  var game = road_and_island()
  expect game.count().neutral.list() == [0, 1, 2, 3]
  expect totals(game.count()) == (0, 0) and game.count().winner is none
  game.play(:black, 1)
  expect game.count().neutral.list() == [3] and totals(game.count()) == (3, 0)
}

test "a bonus of up to a million either way goes to White" {
  expect totals(drawn(halves).count(bonus: 1_000_000)) == (8, 1_000_008)
  expect totals(drawn(halves).count(:prisoners, -1_000_000)) == (4, -999_997)
  expect drawn(halves).count(:prisoners, 1).winner is none
  expect Bonus.of(each(-1_000_001, 1_000_001)) is none
}

test "on any map, a count is the model's" (seed: u64, self_capture: SelfCapture) {
  walk_at_random(seed, self_capture, usual_size: 24, (pair, edit rng) => {
    size = pair.game.board.size()
    dead = List.filled_by(rng.below(4), _ => rng.below(size + 2) - 1)
    pair.expect_same_count(Scoring.all[rng.below(2)], rng.below(7) - 3, dead)
  })
}
