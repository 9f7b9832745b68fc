// Benson's algorithm, which finds the groups that can't be captured even if their owner always
// passes.
//
// An enclosure is a connected region with none of the owner's stones. It serves a group if every
// point of it that could ever be empty touches that group. The opponent can then only fill it by
// capturing, and one move can't fill two enclosures. So a group that two enclosures serve is safe,
// as long as their walls are.
part of game

// The stones of the safe groups, and the secure enclosures that keep them so.
pub data Safety<n> { stones: Points<n>, enclosures: List<Enclosure<n>> }

// The walls are the owner's stones next to the enclosure, and served has all the stones of the
// groups that it serves.
pub data Enclosure<n> { points: Points<n>, walls: Points<n>, served: Points<n> }

// Finds the owner's groups that no series of the opponent's moves can capture.
pub fn Game.certify<n>(self, owner: Color) -> Safety<n> {
  claim @is_certificate(owner, result)

  var enclosures = @enclosures(owner)
  loop {
    invariant @are_enclosures(owner, enclosures)

    safe = served_twice(enclosures)
    if enclosures.all(enclosure => safe.has_all(enclosure.walls)) {
      return Safety { stones: safe, enclosures }
    }

    enclosures.retain(enclosure => safe.has_all(enclosure.walls))
  }
}

// Counts to two for every group at once.
fn served_twice<n>(enclosures: [Enclosure<n>]) -> Points<n> {
  claim every stone: Point {
    if result.has(stone) { is_served_twice(enclosures, stone) }
  }

  var once = Points<n>(), twice = Points<n>()
  for done, enclosure in enclosures {
    invariant every stone: Point {
      if once.has(stone) {
        any i in 0..done { enclosures[i].served.has(stone) }
      }
    }

    twice = twice.union(once.intersection(enclosure.served))
    once = once.union(enclosure.served)
  }

  twice
}

// Returns the enclosures that serve at least one group.
fn Game.enclosures<n>(self, owner: Color) -> List<Enclosure<n>> {
  claim @are_enclosures(owner, result)

  var enclosures = List<Enclosure<n>>()
  var unvisited = @board.points.difference(@position.stones(owner))
  while unvisited.first() is some(start) {
    invariant are_apart(unvisited, @position.stones(owner))
    invariant every enclosure in enclosures { are_apart(enclosure.points, unvisited) }

    (points, walls) = @board.flood(start, unvisited)
    unvisited = unvisited.difference(points)
    served = @groups_touching_all(@could_be_empty(points, owner), owner)
    if not served.is_empty() { enclosures.push(Enclosure { points, walls, served }) }
  }

  enclosures
}

// While the owner passes, the opponent's stones can only leave the board by self-capture.
inline fn Game.could_be_empty<n>(self, points: Points<n>, owner: Color) -> Points<n> {
  match @self_capture {
    :forbidden => points.difference(@position.stones(owner.opponent()))
    :allowed => points
  }
}

// Returns the stones of each of the owner's groups that's next to every one of points.
fn Game.groups_touching_all<n>(self, points: Points<n>, owner: Color) -> Points<n> {
  claim every stone: Point {
    every point: Point {
      if result.has(stone) and points.has(point) { @touches_group(owner, point, stone) }
    }
  }

  var stones = Points<n>()
  first = points.first() else return stones
  for neighbor in @board.neighbor_list(first) {
    if not @position.stones(owner).has(neighbor) or stones.has(neighbor) { continue }
    group = @table.group_of(owner, neighbor)
    if @board.all_touch(points, group.stones) { stones = stones.union(group.stones) }
  }

  stones
}

// What `certify` is proved to return. proved.stet shows that no attack can break it.
pub spec fn Game.is_certificate<n>(self, owner: Color, safety: Safety<n>) -> Bool {
  @are_enclosures(owner, safety.enclosures)
    and (every enclosure in safety.enclosures { @board.is_walled(enclosure.points, safety.stones) })
    and every stone: Point {
      if safety.stones.has(stone) { is_served_twice(safety.enclosures, stone) }
    }
}

pub spec fn is_served_twice<n>(enclosures: [Enclosure<n>], stone: Point) -> Bool {
  any i in 0..enclosures.size {
    any j in 0..i {
      enclosures[i].served.has(stone) and enclosures[j].served.has(stone)
    }
  }
}

pub spec fn Game.are_enclosures<n>(self, owner: Color, enclosures: [Enclosure<n>]) -> Bool {
  (every enclosure in enclosures { @is_enclosure(owner, enclosure) })
    and every i in 0..enclosures.size {
      every j in 0..i { are_apart(enclosures[j].points, enclosures[i].points) }
    }
}

pub spec fn Game.is_enclosure<n>(self, owner: Color, enclosure: Enclosure<n>) -> Bool {
  (any point: Point { enclosure.points.has(point) })
    and are_apart(enclosure.points, @position.stones(owner))
    and @board.is_walled(enclosure.points, enclosure.walls)
    and every stone: Point {
      every point: Point {
        if enclosure.served.has(stone) and enclosure.points.has(point) {
          @touches_group(owner, point, stone)
            or (@self_capture is :forbidden and @position.stones(owner.opponent()).has(point))
        }
      }
    }
}

// Whether a point is next to the owner's group that has this stone.
pub spec fn Game.touches_group<n>(self, owner: Color, point: Point, stone: Point) -> Bool {
  any member in 0..@board.size() {
    @position.stones(owner).has(member)
      and @table.group_of(owner, member).stones.has(stone)
      and @board.touches(point, @table.group_of(owner, member).stones)
  }
}

pub spec fn are_apart<n>(a: Points<n>, b: Points<n>) -> Bool {
  every point: Point { not (a.has(point) and b.has(point)) }
}
