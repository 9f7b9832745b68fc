import random
import ./liberties { SelfCapture }
import ./tests/pair { Pair }

data Attack { start: Game, positions: List<Position> }

// Plays on a random map for a while, and then lets White move alone.
fn random_attack(seed: u64, self_capture: SelfCapture) -> Attack {
  tested claim succeeds and are_owners(result.start, :black, result.start.certify(:black).stones)
  tested claim succeeds and is_attack(result.start, :black, result.positions)

  var rng = random.new(seed)
  var pair = Pair<361>.random(edit rng, 14, self_capture)
  for _ in 0..12 { pair.play_at_random(edit rng, black_share: 7) }

  start = pair.game
  for _ in 0..20 { pair.play_at_random(edit rng, black_share: 0) }
  Attack { start, positions: pair.game.positions()[start.move_count()..] }
}

test "real attacks keep to the rules that the proof assumes" {
  self_capture = each(SelfCapture.all)
  var with_safe_stones = 0
  for seed in u64(0)..20 {
    attack = random_attack(seed, self_capture)
    safe = attack.start.certify(:black).stones
    expect attack.positions.all(position => position.black.has_all(safe))
    if not safe.is_empty() { with_safe_stones += 1 }
  }

  expect with_safe_stones >= 3
}
