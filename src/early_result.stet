// Whether the settled points already decide a game, before it's counted.
part of game

// The answer is the first of these that applies. Each promise is about a count by area, with the
// same bonus and worths.
pub type EarlyResult =
  // That color is ahead even if every point that it hasn't settled goes against it, so it can pass
  // to the end and win.
  | won(Color)
  // Every point is settled, the totals are level and there's no swamp, so either color can pass to
  // the end and not lose.
  | draw
  // Some point is unsettled. It promises nothing about who wins.
  | open
  // Every point is settled, on a map with a swamp. It holds the color that's ahead, or none if
  // they're level, and promises nothing to a color that passes.
  | finished(Color?)

// Says whether the settled points already decide the game by area. A color has won if it would be
// ahead even if every other point went to its opponent.
pub simd fn Game.early_result<n>(self, bonus: Bonus = 0) -> EarlyResult {
  claim every color: Color { (result == :won(color)) == @has_won(color, bonus) }
  claim (result is :draw)
    == (@is_all_settled() and @settled(:black).size() == @settled(:white).size() + bonus)
  claim result is not :finished(_)

  @decide_early([], bonus)
}

// The same with worths. A color has won if it would be ahead even if every other point went against
// it: to its opponent, or to itself if it's worth less than 0. That includes the opponent's settled
// points, since the opponent can give those up. For the same reason, a level game on a map with a
// swamp is only finished, and isn't a draw.
pub simd fn Game.early_result_with<n>(
  self,
  worths: [(Point, Worth)],
  bonus: Bonus = 0,
) -> EarlyResult fails WorthError {
  claim succeeds == are_valid(@board, worths)
  claim if fails error { is_first_fault(@board, worths, error) }
  claim if succeeds {
    every color: Color {
      (result == :won(color)) == @has_won_with(worths, color, bonus)
    }
  }

  claim if succeeds { (result is :draw) == @is_drawn_with(worths, bonus) }
  claim if succeeds and result is not :won(_) { (result is :open) == not @is_all_settled() }
  claim if succeeds and result is :finished(ahead) {
    (ahead == :black) == (@settled_lead(worths) > bonus)
      and (ahead == :white) == (@settled_lead(worths) < bonus)
  }

  claim if succeeds and result is :finished(_) { has_swamp(worths) }
  claim if succeeds and are_all_one(worths) { result == @early_result(bonus) }

  check_worths(@board, worths)
  proof {
    @settled_leads_are_no_worse(worths)
    @settled_points_are_apart()
    if @is_all_settled() and not has_swamp(worths) {
      worst_lead_is_exact(@board, worths, @settled(:black), @settled(:white))
      worst_lead_is_exact(@board, worths, @settled(:white), @settled(:black))
    }
  }

  @decide_early(worths, bonus)
}

inline fn Game.decide_early<n>(self, worths: [(Point, Worth)], bonus: Bonus) -> EarlyResult {
  proof @settled_points_are_apart()
  proof @shares_add_up(@settled(:black), @settled(:white))
  (black, white) = (Mask<n>.of(@territory(:black).settled), Mask<n>.of(@territory(:white).settled))
  black_total = black.count() + extra_worth(worths, black)
  white_total = white.count() + extra_worth(worths, white) + bonus
  if black_total > @stake_outside(worths, black) + bonus { return :won(:black) }
  if white_total > @stake_outside(worths, white) { return :won(:white) }
  if black.count() + white.count() < @board.size() { return :open }
  if black_total == white_total and not lists_swamp(worths) { return :draw }
  :finished(leader(black_total, white_total))
}

inline fn Game.stake_outside<n>(self, worths: [(Point, Worth)], settled: Mask<n>) -> Int {
  proved require settled.is_in(@board.all)
  claim if are_all_one(worths) { result == @board.size() - settled.size() }
  claim if are_valid(@board, worths) {
    result == total_stake(worths, @board.all.difference(settled))
  }

  others = @board.all.difference(settled)
  proof @shares_add_up(settled, others)
  @board.size() - settled.count() + extra_stake(worths, others)
}

// The rest is the rule that the claims compare the code with.

pub spec fn Game.has_won<n>(self, color: Color, bonus: Bonus) -> Bool {
  own = @settled(color).size()
  others = @board.size() - own
  if color is :black { own > others + bonus } else { own + bonus > others }
}

pub spec fn Game.has_won_with<n>(
  self,
  worths: [(Point, Worth)],
  color: Color,
  bonus: Bonus,
) -> Bool {
  lead = worst_lead(@board, worths, @settled(color))
  if color is :black { lead > bonus } else { lead + bonus > 0 }
}

pub spec fn Game.cannot_lose<n>(
  self,
  worths: [(Point, Worth)],
  color: Color,
  bonus: Bonus,
) -> Bool {
  lead = worst_lead(@board, worths, @settled(color))
  if color is :black { lead >= bonus } else { lead + bonus >= 0 }
}

pub spec fn Game.is_drawn_with<n>(self, worths: [(Point, Worth)], bonus: Bonus) -> Bool {
  @is_all_settled() and @settled_lead(worths) == bonus and not has_swamp(worths)
}

pub spec fn Game.is_all_settled<n>(self) -> Bool {
  @board.all.is_in(@settled(:black).union(@settled(:white)))
}

// How much more Black's settled points are worth than White's.
spec fn Game.settled_lead<n>(self, worths: [(Point, Worth)]) -> Int {
  total_worth(worths, @settled(:black)) - total_worth(worths, @settled(:white))
}
