// A game and the plain model, which are given the same moves and have to agree.
import liberties { Board, Bonus, Color, CountError, Game, Scoring, SelfCapture }
import random { Rng }
import ./model { Model }

// For each move that stands, losses has the colors of the stones that it removed.
pub data Pair<n> { game: Game<n>, model: Model, losses: List<List<Color>> = [] }

pub fn Pair.new<n>(size: Size, edges: [(Int, Int)], self_capture: SelfCapture) -> Pair<n> {
  Pair {
    game: Game<n>(Board<n>(size, edges), self_capture),
    model: Model(size, edges, self_capture),
  }
}

// Makes a map in which most edges join nearby numbers, so that it has eyes and kos. It may also
// have long edges, hubs, islands and points with no neighbor.
pub fn Pair.random<n>(edit rng: Rng, size: Size, self_capture: SelfCapture) -> Pair<n> {
  var edges = List<(Int, Int)>()
  density = 1 + rng.below(6)
  for point in 1..size {
    if rng.below(20) > 0 { edges.push((point, point - 1 - rng.below(min(point, 2)))) }
    if rng.below(6) < density { edges.push((point, point - 1 - rng.below(min(point, 5)))) }
    if rng.below(40) < density { edges.push((point, rng.below(point))) }
  }

  Pair<n>(size, edges, self_capture)
}

pub fn Pair.grid<n>(width: Size, height: Size, self_capture: SelfCapture) -> Pair<n> {
  Pair<n>.on(Board<n>.grid(width, height), self_capture)
}

pub fn Pair.on<n>(board: Board<n>, self_capture: SelfCapture) -> Pair<n> {
  edges = board.points.list().flat_map(a => board.neighbor_list(a).map(b => (a, b)))
  Pair<n>(board.size(), edges, self_capture)
}

// Starts a new game from the current position.
pub fn Pair.restart<n>(edit self) {
  @game = Game<n>.from_position(@game.board, @game.position, @game.self_capture)
  @model.earlier.clear()
  @losses.clear()
}

// Returns true if the move was legal.
pub fn Pair.play<n>(edit self, color: Color, point: Int) -> ignorable Bool {
  match @model.play(color, point) {
    :removed(stones) => {
      expect @game.refusal(color, point) is none
      expect @game.play(color, point).list() == stones
      before = @model.earlier[@model.earlier.size - 1]
      @losses.push(stones.map(stone => before[stone] else color))
      @expect_same_prisoners()
      true
    }
    :refused(reason) => {
      expect @game.refusal(color, point) == reason
      @game.play(color, point) catch failure {
        expect failure == reason
        return false
      }

      panic("{color} was allowed to play at {point}")
    }
  }
}

// Tries a move at an empty point. Black makes black_share of every ten.
pub fn Pair.play_at_random<n>(edit self, edit rng: Rng, black_share: Int = 5) -> ignorable Bool {
  empty = @model.points_with(none)
  point = rng.choice(empty) else return false
  @play(if rng.below(10) < black_share { :black } else { :white }, point)
}

pub fn Pair.undo<n>(edit self) {
  expect (@game.undo() is none) == @model.earlier.is_empty()
  @model.undo()
  _ = @losses.pop()
  @expect_same_prisoners()
}

// Plays and undoes random moves on a random map, and calls check after each step. Most maps have
// fewer points than usual_size, but a few have more than fit in a word.
pub fn walk_at_random<E>(
  seed: u64,
  self_capture: SelfCapture,
  usual_size: Size,
  check: fn(Pair<70>, edit Rng) fails E,
) {
  var rng = random.new(seed)
  size = if rng.below(16) == 0 { 70 } else { rng.below(usual_size) }
  var pair = Pair<70>.random(edit rng, size, self_capture)
  for _ in 0..3 * size + 1 {
    if rng.below(8) == 0 { pair.undo() } else { _ = pair.play_at_random(edit rng) }
    check(pair, edit rng)
  }
}

pub fn Pair.prisoners<n>(self, holder: Color) -> Int {
  @losses.sum(colors => colors.count(color => color != holder))
}

fn Pair.expect_same_prisoners<n>(self) {
  for holder in Color.all { expect @game.prisoners(holder) == @prisoners(holder) }
}

pub fn Pair.expect_same_groups<n>(self) {
  expect @game.empty_points().list() == @model.points_with(none)
  for point in @model.points_with(none) { expect @game.group_at(point) is none }

  for color in Color.all {
    groups = @game.groups(color)
    expect @game.position.stones(color).list() == @model.points_with(color)
    expect groups.flat_map(group => group.stones.list()).sorted() == @model.points_with(color)
    expect groups.map(group => group.stones.list()[0]).is_sorted()
    for group in groups {
      stones = group.stones.list()
      liberties = @model.liberties(stones[0])
      expect group.color == color
      expect stones == @model.group(stones[0]) and group.size == stones.size
      expect group.liberties.list() == liberties and group.liberty_count == liberties.size
      for stone in stones { expect @game.group_at(stone) == group }
    }
  }
}

pub fn Pair.expect_same_legal_moves<n>(edit self) {
  for color in Color.all {
    legal = @game.legal_moves(color)
    expect @game.empty_points().has_all(legal)
    for point in @model.points_with(none) {
      is_legal = @model.play(color, point) is :removed(_)
      if is_legal { @model.undo() }
      expect legal.has(point) == is_legal and (@game.refusal(color, point) is none) == is_legal
    }
  }
}

// The model is given the certified stones, since it can only find them on a small map.
pub fn Pair.expect_same_territory<n>(self) {
  for owner in Color.all {
    certified = @game.certify(owner).stones.list()
    points = @model.territory(owner, certified)
    territory = @game.territory(owner)
    expect territory.points.list() == points
    expect territory.dead.list() == points.filter(point => @model.cells[point] == owner.opponent())
    expect territory.settled.list() == (points + certified).sorted()
  }
}

fn Pair.naming_error<n>(self, point: Int) -> CountError? {
  if not (0 <= point < @model.cells.size) { return :no_stone(point) }
  color = @model.cells[point] else return :no_stone(point)
  if @game.certify(color).stones.has(point) { :certified(point) } else { none }
}

pub fn Pair.expect_same_count<n>(self, scoring: Scoring, bonus: Bonus, dead: [Int]) {
  errors = dead.sorted().filter_map(point => @naming_error(point))
  count = @game.count(scoring, bonus, dead) catch error {
    expect errors.first() == error
    return
  }

  expect errors.is_empty()
  var cleared = Model { ..@model, earlier: [] }
  for stone in dead.flat_map(named => @model.group(named)) { cleared.cells[stone] = none }
  for owner in Color.all {
    for point in @model.territory(owner, @game.certify(owner).stones.list()) {
      if cleared.cells[point] != owner { cleared.cells[point] = none }
    }
  }

  emptied = cleared.points_with(none).filter(point => @model.cells[point] is not none)
  expect count.taken_off.list() == emptied

  var totals = [0, Int(bonus)]
  for side, points in [count.black, count.white] {
    color = Color.all[side]
    empty = cleared.surrounded_by(color)
    expect points.list() == (cleared.points_with(color) + empty).sorted()
    expect points.has_all(@game.territory(color).settled)
    totals[side] += empty.size + match scoring {
      :area => cleared.points_with(color).size
      :prisoners => @prisoners(color) + emptied.count(stone => @model.cells[stone] != color)
    }
  }

  given = count.black.list() + count.white.list() + count.neutral.list()
  expect given.sorted() == @game.board.points.list()
  expect [count.black_total, count.white_total] == totals
  for side, color in Color.all {
    expect (count.winner == color) == (totals[side] > totals[1 - side])
  }
}
