import random
import /tests/pair { Pair }

// A wrong point in a border shows in no answer until that point is empty, which may be long after
// the mistake. So this looks at the borders themselves.
fn Game.expect_exact_borders<n>(self) {
  for color in Color.all {
    for group in @groups(color) {
      chain = @table.chains_of(proof_only(@board), color, Mask<n>.of(group.stones))
      expect chain.stones.points() == group.stones
      expect chain.border.points() == @board.around(group.stones)
    }
  }
}

test "a group's border depends on its stones, and not on how they got there" (
  seed: u64,
  self_capture: SelfCapture,
) {
  var rng = random.new(seed)
  size = if rng.below(16) == 0 { 70 } else { rng.below(20) }
  var pair = Pair<70>.random(edit rng, size, self_capture)
  for _ in 0..100 {
    match rng.below(12) {
      0 => pair.restart()
      1..=3 => pair.undo()
      else => _ = pair.play_at_random(edit rng)
    }

    pair.game.expect_exact_borders()
  }
}
