// Benson's algorithm, which finds the groups that can't be captured even if their owner always
// passes.
//
// An enclosure is a connected region with none of the owner's stones. It serves a group if every
// point of it that could ever be empty touches that group. The opponent can then only fill it by
// capturing, and one move can't fill two enclosures. So a group that two enclosures serve is safe,
// as long as their walls are.
part of game

// The stones of the safe groups, and the secure enclosures that keep them so.
pub data Safety<n> { stones: Points<n>, enclosures: List<Enclosure<n>> }

// The walls are the owner's stones next to the enclosure, and served has all the stones of the
// groups that it serves.
pub data Enclosure<n> { points: Points<n>, walls: Points<n>, served: Points<n> }

// Finds the owner's groups that no series of the opponent's moves can capture.
pub fn Game.certify<n>(self, owner: Color) -> Safety<n> {
  var enclosures = @enclosures(owner)
  loop {
    safe = served_twice(enclosures)
    if enclosures.all(enclosure => safe.has_all(enclosure.walls)) {
      return Safety { stones: safe, enclosures }
    }

    enclosures.retain(enclosure => safe.has_all(enclosure.walls))
  }
}

// Counts to two for every group at once.
fn served_twice<n>(enclosures: [Enclosure<n>]) -> Points<n> {
  var once = Points<n>(), twice = Points<n>()
  for enclosure in enclosures {
    twice = twice.union(once.intersection(enclosure.served))
    once = once.union(enclosure.served)
  }

  twice
}

// Returns the enclosures that serve at least one group.
fn Game.enclosures<n>(self, owner: Color) -> List<Enclosure<n>> {
  var enclosures = List<Enclosure<n>>()
  var unvisited = @board.points.difference(@position.stones(owner))
  while unvisited.first() is some(start) {
    (points, walls) = @board.flood(start, unvisited)
    unvisited = unvisited.difference(points)
    served = @groups_touching_all(@could_be_empty(points, owner), walls)
    if not served.is_empty() { enclosures.push(Enclosure { points, walls, served }) }
  }

  enclosures
}

// While the owner passes, the opponent's stones can only leave the board by self-capture.
inline fn Game.could_be_empty<n>(self, points: Points<n>, owner: Color) -> Points<n> {
  match @self_capture {
    :forbidden => points.difference(@position.stones(owner.opponent()))
    :allowed => points
  }
}

// Returns the stones of each group that has a stone in walls and is next to every one of points.
fn Game.groups_touching_all<n>(self, points: Points<n>, walls: Points<n>) -> Points<n> {
  var stones = Points<n>()
  first = points.first() else return stones
  for neighbor in @board.neighbor_list(first) {
    if not walls.has(neighbor) or stones.has(neighbor) { continue }
    group = @group_of(neighbor)
    if @board.all_touch(points, group.stones) { stones = stones.union(group.stones) }
  }

  stones
}
