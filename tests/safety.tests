import liberties { Board, Color, Drawing, Game, Points, Position, SelfCapture }
import random
import ./pair { Pair }

// Draws the board with a # on each of Black's safe stones.
fn safe(text: Str, self_capture: SelfCapture = :forbidden) -> Text {
  drawing = Drawing<361>.parse(text)
  stones = drawing.game(self_capture).certify(:black).stones
  drawing.draw_with(point => if stones.has(point) { '#' } else { '.' })
}

test "two eyes are safe, and one isn't" {
  expect safe(". X . X\nX X X X") == ". # . #\n# # # #"
  expect safe(". . X X\nX X X X") == ". . . .\n. . . ."
}

test "groups may share their eyes" { expect safe(". X X\nX   X\nX X .") == ". # #\n#   #\n# # ." }

test "an enclosure with room for the opponent's own eye doesn't count" {
  expect safe(". X . .") == ". . . ."
}

test "a stone that could remove itself doesn't plug an enclosure" {
  text = ". X . O"
  expect safe(text, :forbidden) == ". # . ." and safe(text, :allowed) == ". . . ."

  var game = Drawing<361>.parse(text).game(:allowed)
  expect game.play(:white, 2).list() == [2, 3]
  game.play(:white, 2)
  expect game.play(:white, 0).list() == [1]
}

test "one weak wall brings down every group that leans on it" {
  chain = ". X ".repeat(180)
  expect safe(chain + ".").count("#") == 180
  expect safe(chain).count("#") == 0
}

test "the secure enclosures are reported" {
  game = Drawing<361>.parse(". X . O X . .\nX X X X X . .").game()
  expect game.certify(:black).enclosures.map(enclosure => enclosure.points.list()) == [[0], [2, 3]]
  expect game.certify(:white).enclosures.is_empty()
}

// Returns true if any stone is safe.
fn expect_exact(pair: Pair<64>, owner: Color) -> Bool {
  certified = pair.game.certify(owner).stones.list()
  expect certified == pair.model.uncapturable(owner)
  not certified.is_empty()
}

test "on any map, a stone is certified exactly when no attack captures it" {
  self_capture = each(SelfCapture.all)
  var rng = random.new(1976), with_safe_stones = 0
  for _ in 0..300 {
    size = 3 + rng.below(12)
    var pair = Pair<64>.random(edit rng, size, self_capture)
    owner = if rng.below(2) == 0 { Color.black } else { Color.white }
    for turn in 0..2 * size {
      pair.play_at_random(edit rng, black_share: if owner is :black { 7 } else { 3 })
      if turn >= size / 2 and expect_exact(pair, owner) { with_safe_stones += 1 }
    }
  }

  expect with_safe_stones > 300
}

test "in every 4 by 2 position, a stone is certified exactly when no attack captures it" {
  self_capture = each(SelfCapture.all)
  var pair = Pair<64>.grid(4, 2, self_capture), legal = 0
  states: List<Color?> = [none, :black, :white]
  for code in 0..3.pow(8) {
    pair.model.cells = List.filled_by(8, point => states[code / 3.pow(point) % 3])
    position = Position {
      black: Points<64>.of(pair.model.points_with(:black)),
      white: Points<64>.of(pair.model.points_with(:white)),
    }

    pair.game = Game<64>.from_position(
      Board<64>.grid(4, 2),
      position,
      self_capture,
    ) catch :no_liberty(_) {
      continue
    }

    _ = expect_exact(pair, :black)
    legal += 1
  }

  expect legal == 4125  // This is Tromp and Farnebäck's count of the legal positions.
}
