import ./board { Board }
import ./game { Game }
import ./points { Points }

fn points_of(bits: u64) -> Points<64> {
  Points<64>.of(List.filled_by(64, point => point).filter(point => (bits >> point) & 1 == 1))
}

// These black stones cancel their seed, so the hash is 0 wherever the white stones are.
fn colliding(white: u64) -> Position<64> {
  Position { black: points_of(black_seed), white: points_of(white) }
}

fn ordinary(white: u64) -> Position<64> {
  Position { black: Points<64>(), white: points_of(white) }
}

fn History.holds<n>(self, position: Position<n>) -> Bool {
  expect @has(Sides<n>.of(position, :white)) == @has(Sides<n>.of(position, :black))
  @has(Sides<n>.of(position, :black))
}

// These two link and unlink positions just when a game would.
fn History.push_if_new<n>(edit self, position: Position<n>) -> Bool {
  if @holds(position) { return false }
  if not @is_linked() { @link_newest() }
  @push(Sides<n>.of(position, :white))
  true
}

fn History.forget_newest<n>(edit self) {
  if @is_linked() { @unlink_newest() }
  @pop()
}

test "positions that have the same hash are told apart" {
  expect hash_of(colliding(2)) == hash_of(colliding(8))

  var history = History<64>()
  expect history.push_if_new(colliding(2)) and not history.holds(colliding(8))
  expect history.push_if_new(colliding(8))
  expect not history.push_if_new(colliding(2))

  // This has only stones that have been there before, so it takes the table to rule it out.
  history.link_newest()
  expect not history.holds(colliding(2 | 8))
}

test "a hash collision never forbids a move" {
  // Every stone breathes through the hub of a star, which stays empty.
  hub = 1
  spokes = List.filled_by(64, point => (hub, point)).filter(edge => edge.1 != hub)
  var game = Game<64>.from_position(Board<64>(64, spokes), colliding(0))
  for point in game.empty_points().list() {
    if point != hub { game.play(:white, point) }
  }

  expect game.move_count() == 25 and game.positions().all(position => hash_of(position) == 0)
}

type Few = u64 where it < 6
type Step = push_ordinary(Few) | push_colliding(Few) | pop

test "a history agrees with a plain list of positions" (steps: List<Step>) {
  var history = History<64>(), model = List<Position<64>>()
  for step in steps {
    position = match step {
      :push_ordinary(white) => ordinary(white)
      :push_colliding(white) => colliding(white)
      :pop => {
        if model.pop() is not none { history.forget_newest() }
        continue
      }
    }

    expect history.holds(position) == model.has(position)
    expect history.push_if_new(position) == not model.has(position)
    model.push_unique(position)
    expect history.positions == model
  }
}

test "positions are found and forgotten after the table has grown" {
  var history = History<64>()
  for white in u64(0)..3000 { expect history.push_if_new(ordinary(white)) }
  expect history.heads.size > initial_buckets
  for white in reverse u64(0)..3000 {
    expect history.holds(ordinary(white))
    history.forget_newest()
    expect not history.holds(ordinary(white))
  }
}
