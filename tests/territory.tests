import liberties { Color, SelfCapture }
import random
import ./maps { drawn, halves, one_eye, open_end, road_and_island, two_walls }
import ./pair { Pair, walk_at_random }

test "each color has its territory, and an opposing stone in it is dead" {
  (black, white) = (drawn(halves).territory(:black), drawn(halves).territory(:white))
  expect black.points.list() == [0, 8, 12] and black.dead.list() == [12]
  expect black.settled.list() == [0, 1, 4, 5, 8, 9, 12, 13]
  expect white.points.list() == [3, 11, 15] and white.dead.is_empty()
}

test "an area with two inner points isn't territory" {
  var game = drawn(open_end)
  expect game.territory(:black).points.list() == [0, 2]
  game.play(:black, 10)
  expect game.territory(:black).points.list() == [0, 2, 4, 5, 11]
  game.undo()
  expect game.territory(:black).points.list() == [0, 2]
}

test "a group with room for just one eye is dead" {
  territory = drawn(one_eye).territory(:black)
  expect territory.dead.list() == [5, 6, 13, 14, 15] and territory.settled.count() == 16
}

test "a group with one eye isn't dead if it could remove itself, and start again" {
  game = drawn(one_eye, :allowed)
  expect game.territory(:black).points.list() == [0, 2]
  expect game.territory(each(Color.all)).dead.is_empty()
}

test "nothing is settled without a certified stone" {
  expect drawn(two_walls).territory(each(Color.all)).settled.is_empty()
}

test "an island is nobody's territory" {
  var game = road_and_island()
  game.play(:black, 1)
  expect game.territory(:black).points.list() == [0, 2]
  expect not game.territory(each(Color.all)).settled.has(3)
  expect drawn(". X .   O .").territory(:black).settled.list() == [0, 1, 2]
}

test "territory may hold its owner's uncertified stones" {
  game = drawn(". X . X . X / X X X X")
  expect not game.certify(:black).stones.has(5)
  expect game.territory(:black).points.list() == [0, 2, 4, 5]
}

test "on any map, territory is the model's" (seed: u64, self_capture: SelfCapture) {
  walk_at_random(seed, self_capture, usual_size: 24, (pair, _) => pair.expect_same_territory())
}

test "a settled point stays settled while its owner passes, and is never the opponent's" {
  self_capture = each(SelfCapture.all)
  var rng = random.new(1), with_territory = 0
  for _ in 0..300 {
    size = 3 + rng.below(20)
    var pair = Pair<70>.random(edit rng, size, self_capture)
    for _ in 0..size { pair.play_at_random(edit rng) }

    owner = Color.all[rng.below(2)]
    if not pair.game.territory(owner).points.is_empty() { with_territory += 1 }
    for _ in 0..3 * size {
      settled = pair.game.territory(owner).settled
      _ = pair.game.play(owner.opponent(), rng.below(size)) catch _ { continue }
      expect pair.game.territory(owner).settled.has_all(settled)
      expect not pair.game.territory(owner.opponent()).settled.has_any(settled)
    }
  }

  expect with_territory > 30
}
