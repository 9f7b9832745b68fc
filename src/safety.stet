// Benson's algorithm, which finds the groups that can't be captured even if their owner always
// passes.
//
// An enclosure is a connected region with none of the owner's stones. It serves a group if every
// point of it that could ever be empty touches that group. The opponent can then only fill it by
// capturing, and one move can't fill two enclosures. So a group that two enclosures serve is safe,
// as long as their walls are.
part of game

// The stones of the safe groups, and the secure enclosures that keep them so.
pub data Safety<n> { stones: Points<n>, enclosures: List<Enclosure<n>> }

// The walls are the owner's stones next to the enclosure, and served has all the stones of the
// groups that it serves.
pub data Enclosure<n> { points: Points<n>, walls: Points<n>, served: Points<n> }

// Finds the owner's groups that no series of the opponent's moves can capture.
pub simd fn Game.certify<n>(self, owner: Color) -> Safety<n> {
  claim @is_certificate(owner, result)
  claim Mask<n>.of(result.stones) == @certified(owner)

  var enclosures = @enclosures(owner)
  loop {
    // Each enclosure is a real one, and none that a living stone needs has been discarded.
    invariant @are_enclosures(owner, enclosures), @covers_eyes(owner, enclosures, Mask<n>())

    safe = served_twice(enclosures)
    proof @alive_are_served_twice(owner, enclosures, safe)
    spec before = enclosures
    count = enclosures.size
    enclosures.retain(enclosure => safe.has_all(Mask<n>.of(enclosure.walls)))
    proof @round_covers_eyes(owner, before, safe, enclosures)
    proof if enclosures.size == count {
      @certified_are_alive(owner, Safety { stones: safe.points(), enclosures })
      @alive_are_certified(owner, safe.points())
      safe.same_points(@certified(owner))
    }

    if enclosures.size == count { return Safety { stones: safe.points(), enclosures } }
  }
}

// Counts to two for every group at once.
inline fn served_twice<n>(enclosures: [Enclosure<n>]) -> Mask<n> {
  claim every stone: Point { result.holds(stone) == is_served_twice(enclosures, stone) }

  var once = Mask<n>(), twice = Mask<n>()
  for done, enclosure in enclosures {
    invariant every stone: Point {
      once.holds(stone) == any i in 0..done { enclosures[i].served.has(stone) }
    }

    served = Mask<n>.of(enclosure.served)
    twice = twice.union(once.intersection(served))
    once = once.union(served)
  }

  twice
}

// Returns the enclosures that serve at least one group.
inline fn Game.enclosures<n>(self, owner: Color) -> List<Enclosure<n>> {
  claim @are_enclosures(owner, result) and @covers_eyes(owner, result, Mask<n>())

  now = Sides<n>.of(@position, owner)
  outside = @board.all.difference(now.own)

  // While the owner passes, the opponent's stones can only leave the board by self-capture.
  open = outside.difference(now.enemy.only_if(@self_capture is :forbidden))

  // Most of the board is in regions with an open point that touches no stone of the owner's.
  distant = open.difference(@board.touching(open, now.own))
  hopeless = @board.spread(distant, outside)
  proof @no_eye_is_hopeless(owner, open, distant, hopeless)
  var enclosures = List<Enclosure<n>>(), unvisited = outside.difference(hopeless)
  enclosures.reserve_exact(min(unvisited.intersection(open).count(), 1024))
  while unvisited.first() is some(start) {
    invariant outside.has_all(unvisited), @covers_eyes(owner, enclosures, unvisited)
    invariant every enclosure in enclosures { are_apart(enclosure.points, unvisited.points()) }

    (points, border) = @board.flood(start, unvisited)
    served = @groups_touching_all(owner, points.intersection(open))
    proof @visit_covers_eyes(owner, open, enclosures, unvisited, points, border, served)
    unvisited = unvisited.difference(points)
    if served.is_empty() { continue }

    enclosure = Enclosure {
      points: points.points(),
      walls: border.difference(points).points(),
      served: served.points(),
    }

    prove @is_enclosure(owner, enclosure)
    enclosures.push(enclosure)
  }

  proof unvisited.same_points(Mask<n>())
  enclosures
}

// Returns the stones of each of the owner's groups that's next to every one of points.
inline fn Game.groups_touching_all<n>(self, owner: Color, points: Mask<n>) -> Mask<n> {
  claim result.is_in(@sides(owner).own)
  claim every stone: Point {
    every point: Point {
      if result.holds(stone) and points.holds(point) { @touches_group(owner, point, stone) }
    }
  }

  claim every stone: Point {
    if @all_touch_group(owner, points, stone) { result.holds(stone) }
  }

  // Most enclosures have one open point, so the first is kept out of the loop over the others.
  var stones = Mask<n>()
  first = points.first() else return stones
  others = points.difference(Mask<n>.only(first))
  around = @board.mask_around(first)
  var remaining = around.intersection(Mask<n>.of(@position.stones(owner)))
  while remaining.first() is some(member) {
    invariant every stone: Point {
      if remaining.holds(stone) {
        @position.stones(owner).has(stone) and @board.joins(first, stone)
      }
    }

    invariant every stone: Point {
      if @all_touch_group(owner, points, stone) {
        stones.holds(stone) or @board.group(@sides(owner).own, stone).meets(remaining)
      }
    }

    group = @table.stones_with(owner, member)
    proof {
      @table.can_stand(@board, owner)
      @table.chain_is_exact(@board, owner, member)
      @board.groups_are_apart(@sides(owner).own)
    }

    prove every stone: Point {
      if group.holds(stone) { @board.group(@sides(owner).own, stone) == group }
    } by {
      @board.is_the_group(group, @sides(owner).own, stone)
    }

    is_served = around.has_any(group) & @board.all_touch(others, group)

    stones = stones.union(group.only_if(is_served))
    remaining = remaining.difference(group)
  }

  stones
}

// The rest is the rule that the claims compare the code with.

// Every stone that's in a living set. These are proved to be just the ones that `certify` returns.
internal spec fn Game.certified<n>(self, owner: Color) -> Mask<n> {
  opaque
  @board.points_where(stone => {
    any alive: Points<n> { @are_alive(owner, alive) and Mask<n>.of(alive).holds(stone) }
  })
}

// Whether each of these stones is the owner's, and has two eyes that the others keep walled in.
// A certificate shows that, and it stays true through each of the opponent's moves.
pub spec fn Game.are_alive<n>(self, owner: Color, stones: Points<n>) -> Bool {
  opaque
  safe = Mask<n>.of(stones)
  safe.is_in(@sides(owner).own) and every stone: Point {
    if safe.holds(stone) { @has_two_eyes(owner, safe, stone) }
  }
}

spec fn Game.has_two_eyes<n>(self, owner: Color, safe: Mask<n>, stone: Point) -> Bool {
  opaque
  any one: Mask<n> {
    any other: Mask<n> {
      @is_eye(owner, safe, stone, one)
        and @is_eye(owner, safe, stone, other)
        and not one.meets(other)
    }
  }
}

// An eye has only safe stones around it, and any point of it that could be empty is a liberty.
spec fn Game.is_eye<n>(self, owner: Color, safe: Mask<n>, stone: Point, eye: Mask<n>) -> Bool {
  opaque
  now = @sides(owner)
  eye.meets(@board.all) and every point: Point {
    if eye.holds(point) {
      not now.own.holds(point)
        and (@touches_group(owner, point, stone)
          or (@self_capture is :forbidden and now.enemy.holds(point)))
        and every next: Point {
          if @board.joins(point, next) { eye.holds(next) or safe.holds(next) }
        }
    }
  }
}

// What `certify` is proved to return. proofs/survival.stet shows that no attack can break it.
pub spec fn Game.is_certificate<n>(self, owner: Color, safety: Safety<n>) -> Bool {
  @are_enclosures(owner, safety.enclosures)
    and (every enclosure in safety.enclosures { @board.is_walled(enclosure.points, safety.stones) })
    and every stone: Point {
      if safety.stones.has(stone) { is_served_twice(safety.enclosures, stone) }
    }
}

pub spec fn is_served_twice<n>(enclosures: [Enclosure<n>], stone: Point) -> Bool {
  any i in 0..enclosures.size {
    any j in 0..i {
      enclosures[i].served.has(stone) and enclosures[j].served.has(stone)
    }
  }
}

pub spec fn Game.are_enclosures<n>(self, owner: Color, enclosures: [Enclosure<n>]) -> Bool {
  (every enclosure in enclosures { @is_enclosure(owner, enclosure) })
    and every i in 0..enclosures.size {
      every j in 0..i { are_apart(enclosures[j].points, enclosures[i].points) }
    }
}

pub spec fn Game.is_enclosure<n>(self, owner: Color, enclosure: Enclosure<n>) -> Bool {
  (any point: Point { enclosure.points.has(point) })
    and are_apart(enclosure.points, @position.stones(owner))
    and Mask<n>.of(enclosure.points).is_in(@board.all)
    and Mask<n>.of(enclosure.served).is_in(@sides(owner).own)
    and @board.is_walled(enclosure.points, enclosure.walls)
    and every stone: Point {
      every point: Point {
        if enclosure.served.has(stone) and enclosure.points.has(point) {
          @touches_group(owner, point, stone)
            or (@self_capture is :forbidden and @position.stones(owner.opponent()).has(point))
        }
      }
    }
}

// Whether an edge of the board joins a point to the owner's group that has this stone.
pub spec fn Game.touches_group<n>(self, owner: Color, point: Point, stone: Point) -> Bool {
  @board.touches(point, @board.group(@sides(owner).own, stone))
}

// Whether there are some points, and each touches that group.
spec fn Game.all_touch_group<n>(self, owner: Color, points: Mask<n>, stone: Point) -> Bool {
  (any point: Point { points.holds(point) }) and every point: Point {
    if points.holds(point) { @touches_group(owner, point, stone) }
  }
}

pub spec fn are_apart<n>(a: Points<n>, b: Points<n>) -> Bool {
  every point: Point { not (a.has(point) and b.has(point)) }
}
