import random
import ./liberties { SelfCapture }
import ./tests/pair { Pair }

// The law would also hold if nothing were ever certified, or no attack ever captured a stone.
test "real attacks capture stones, but none that are certified" {
  self_capture = each(SelfCapture.all)
  var with_safe_stones = 0, with_captures = 0
  for seed in u64(0)..20 {
    var rng = random.new(seed)
    var pair = Pair<361>.random(edit rng, 14, self_capture)
    for _ in 0..12 { pair.play_at_random(edit rng, black_share: 7) }

    stones = pair.game.position.black
    attack = List.filled_by(60, _ => rng.below(14))
    safe = certify_then_attack(edit pair.game, :black, attack)
    expect pair.game.position.black.has_all(safe)
    if not safe.is_empty() { with_safe_stones += 1 }
    if pair.game.position.black != stones { with_captures += 1 }
  }

  expect with_safe_stones >= 3 and with_captures >= 3
}
