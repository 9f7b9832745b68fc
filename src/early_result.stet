// Whether the settled points already decide a game, before it's counted.
part of game

// The answer is the first of these that applies. Each promise is about a count by area, with the
// same bonus and worths.
pub type EarlyResult =
  // That color is ahead even if every point that it hasn't settled goes against it, so it can pass
  // to the end and win.
  | won(Color)
  // Every point is settled, the totals are level and there's no swamp, so either color can pass to
  // the end and not lose.
  | draw
  // Some point is unsettled. It promises nothing about who wins.
  | open
  // Every point is settled, on a map with a swamp. It holds the color that's ahead, or none if
  // they're level, and promises nothing to a color that passes.
  | finished(Color?)

// Says whether the settled points already decide the game by area. A color has won if it would be
// ahead even if every other point went to its opponent.
pub simd fn Game.early_result<n>(self, bonus: Bonus = 0) -> EarlyResult {
  claim @is_early_result([], bonus, result)
  claim result is not :finished(_)

  @decide_early([], bonus)
}

// The same with worths. A color has won if it would be ahead even if every other point went against
// it: to its opponent, or to itself if it's worth less than 0. That includes the opponent's settled
// points, since the opponent can give those up. For the same reason, a level game on a map with a
// swamp is only finished, and isn't a draw.
pub simd fn Game.early_result_with<n>(
  self,
  worths: [(Point, Worth)],
  bonus: Bonus = 0,
) -> EarlyResult fails WorthError {
  claim succeeds == are_valid(@board, worths)
  claim if fails error { is_first_fault(@board, worths, error) }
  claim if succeeds { @is_early_result(worths, bonus, result) }
  claim if succeeds and result is :draw {
    every color: Color { @sure_margin(worths, color, bonus) == 0 }
  }

  claim if succeeds and are_all_one(worths) { result == @early_result(bonus) }

  check_worths(@board, worths)
  @decide_early(worths, bonus)
}

inline fn Game.decide_early<n>(self, worths: [(Point, Worth)], bonus: Bonus) -> EarlyResult {
  proof {
    @settled_leads_are_no_worse(worths)
    @settled_points_are_apart()
    @shares_add_up(@settled(:black), @settled(:white))
    if @is_all_settled() and not has_swamp(worths) {
      worst_lead_is_exact(@board, worths, @settled(:black), @settled(:white))
      worst_lead_is_exact(@board, worths, @settled(:white), @settled(:black))
    }
  }

  (black, white) = (Mask<n>.of(@territory(:black).settled), Mask<n>.of(@territory(:white).settled))
  black_total = black.count() + extra_worth(worths, black)
  white_total = white.count() + extra_worth(worths, white) + bonus
  if black_total > @stake_outside(worths, black) + bonus { return :won(:black) }
  if white_total > @stake_outside(worths, white) { return :won(:white) }
  if black.count() + white.count() < @board.size() { return :open }
  if black_total == white_total and not lists_swamp(worths) { return :draw }
  :finished(leader(black_total, white_total))
}

inline fn Game.stake_outside<n>(self, worths: [(Point, Worth)], settled: Mask<n>) -> Int {
  proved require settled.is_in(@board.all)
  claim if are_all_one(worths) { result == @board.size() - settled.size() }
  claim if are_valid(@board, worths) {
    result == total_stake(worths, @board.all.difference(settled))
  }

  others = @board.all.difference(settled)
  proof @shares_add_up(settled, others)
  @board.size() - settled.count() + extra_stake(worths, others)
}

// The rest is the rule that the claims compare the code with.

spec fn Game.is_early_result<n>(
  self,
  worths: [(Point, Worth)],
  bonus: Bonus,
  early: EarlyResult,
) -> Bool {
  black_lead = @settled_lead(worths) - bonus
  (every color: Color {
    (early == :won(color)) == (@sure_margin(worths, color, bonus) > 0)
  })
    and (early is :draw) == (@is_all_settled() and black_lead == 0 and not has_swamp(worths))
    and (early is :won(_) or (early is :open) == not @is_all_settled())
    and (early is not :finished(ahead) or (has_swamp(worths) and is_leader(ahead, black_lead)))
}

// How far a color is ahead, with the bonus, if every point that it hasn't settled goes against it.
// Above 0 it has won, and at 0 it can't lose.
internal spec fn Game.sure_margin<n>(
  self,
  worths: [(Point, Worth)],
  color: Color,
  bonus: Bonus,
) -> Int {
  lead = worst_lead(@board, worths, @settled(color))
  if color is :black { lead - bonus } else { lead + bonus }
}

// Whether each color does at least as well in a count as it was sure to.
spec fn Game.keeps_margins<n>(
  self,
  worths: [(Point, Worth)],
  bonus: Bonus,
  count: Count<n>,
) -> Bool {
  count.black_total - count.white_total >= @sure_margin(worths, :black, bonus)
    and count.white_total - count.black_total >= @sure_margin(worths, :white, bonus)
}

pub spec fn Game.is_all_settled<n>(self) -> Bool {
  @board.all.is_in(@settled(:black).union(@settled(:white)))
}

// How much more Black's settled points are worth than White's.
spec fn Game.settled_lead<n>(self, worths: [(Point, Worth)]) -> Int {
  total_worth(worths, @settled(:black)) - total_worth(worths, @settled(:white))
}
