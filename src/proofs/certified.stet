// Why `certify` misses no stone that has two eyes.
part of game

// Whether one of the enclosures does all that this eye does.
spec fn stands_for<n>(
  enclosures: [Enclosure<n>],
  safe: Mask<n>,
  stone: Point,
  eye: Mask<n>,
) -> Bool {
  opaque
  any enclosure in enclosures {
    Mask<n>.of(enclosure.points).is_in(eye)
      and Mask<n>.of(enclosure.walls).is_in(safe)
      and enclosure.served.has(stone)
  }
}

// Whether each eye of a living set of stones has its enclosure, or else is still to be visited.
spec fn Game.covers_eyes<n>(
  self,
  owner: Color,
  enclosures: [Enclosure<n>],
  unvisited: Mask<n>,
) -> Bool {
  opaque
  every alive: Points<n> {
    every stone: Point {
      every eye: Mask<n> {
        if @are_alive(owner, alive) and @is_eye(owner, Mask<n>.of(alive), stone, eye) {
          stands_for(enclosures, Mask<n>.of(alive), stone, eye) or eye.is_in(unvisited)
        }
      }
    }
  }
}

// Whether these are the points with none of the owner's stones that could ever be empty.
spec fn Game.are_open<n>(self, owner: Color, open: Mask<n>) -> Bool {
  every point: Point {
    open.holds(point)
      == (@board.has(point)
        and not @sides(owner).own.holds(point)
        and not (@self_capture is :forbidden and @sides(owner).enemy.holds(point)))
  }
}

proof fn Game.no_eye_is_hopeless<n>(
  self,
  owner: Color,
  open: Mask<n>,
  seeds: Mask<n>,
  hopeless: Mask<n>,
) {
  spec own = @sides(owner).own
  spec outside = @board.all.difference(own)

  require @are_open(owner, open), seeds.is_in(open), not @board.reaches(own, seeds)
  require @board.all_reached(hopeless, seeds, outside)

  claim @covers_eyes(owner, [], outside.difference(hopeless))

  prove every alive: Points<n> {
    every stone: Point {
      every eye: Mask<n> {
        if @are_alive(owner, alive) and @is_eye(owner, Mask<n>.of(alive), stone, eye) {
          eye.is_in(outside.difference(hopeless))
        }
      }
    }
  } by {
    unfold @are_alive(owner, alive)
    unfold @is_eye(owner, Mask<n>.of(alive), stone, eye)
    @table.can_stand(@board, owner)
    prove seeds.is_in(outside.difference(eye))
    prove @board.is_closed(outside.difference(eye), outside)
    prove hopeless.is_in(outside.difference(eye))
  }
}

// A visit either misses an eye, or finds an enclosure that stands for it.
proof fn Game.visit_covers_eyes<n>(
  self,
  owner: Color,
  open: Mask<n>,
  before: [Enclosure<n>],
  unvisited: Mask<n>,
  points: Mask<n>,
  border: Mask<n>,
  served: Mask<n>,
) {
  spec found = Enclosure {
    points: points.points(),
    walls: border.difference(points).points(),
    served: served.points(),
  }

  spec after = if served.is_empty() { before } else { before + [found] }

  require @are_open(owner, open), @covers_eyes(owner, before, unvisited)
  require @board.is_group(points, unvisited), @board.is_border(border, points)
  require not unvisited.meets(@sides(owner).own)
  require every stone: Point {
    if @all_touch_group(owner, points.intersection(open), stone) { served.holds(stone) }
  }

  claim @covers_eyes(owner, after, unvisited.difference(points))

  prove every alive: Points<n> {
    every stone: Point {
      every eye: Mask<n> {
        if @are_alive(owner, alive) and @is_eye(owner, Mask<n>.of(alive), stone, eye) {
          stands_for(after, Mask<n>.of(alive), stone, eye)
            or eye.is_in(unvisited.difference(points))
        }
      }
    }
  } by {
    safe = Mask<n>.of(alive)
    prove stands_for(before, safe, stone, eye) or eye.is_in(unvisited)

    prove if stands_for(before, safe, stone, eye) { stands_for(after, safe, stone, eye) }

    if eye.is_in(unvisited) and eye.meets(points) {
      @part_of_an_eye(owner, safe, stone, eye, open, unvisited, points)
      prove served.holds(stone)
      prove after[before.size] == found
      prove stands_for(after, safe, stone, eye)
    } else if eye.is_in(unvisited) {
      prove eye.is_in(unvisited.difference(points))
    }
  }
}

proof fn Game.part_of_an_eye<n>(
  self,
  owner: Color,
  safe: Mask<n>,
  stone: Point,
  eye: Mask<n>,
  open: Mask<n>,
  unvisited: Mask<n>,
  points: Mask<n>,
) {
  require @are_open(owner, open), safe.is_in(@sides(owner).own), @is_eye(owner, safe, stone, eye)
  require @board.is_group(points, unvisited), not unvisited.meets(@sides(owner).own)
  require eye.is_in(unvisited), eye.meets(points)
  claim points.is_in(eye) and @all_touch_group(owner, points.intersection(open), stone)
  claim every next: Point {
    if @board.touches(next, points) { points.holds(next) or safe.holds(next) }
  }

  @table.can_stand(@board, owner)
  @board.stays_inside(points, eye, unvisited)
  @eye_is_never_full(owner, safe, stone, points)
}

proof fn Game.alive_are_served_twice<n>(
  self,
  owner: Color,
  enclosures: [Enclosure<n>],
  safe: Mask<n>,
) {
  require @are_enclosures(owner, enclosures), @covers_eyes(owner, enclosures, Mask<n>())
  require every stone: Point { safe.holds(stone) == is_served_twice(enclosures, stone) }
  claim @certified(owner).is_in(safe)

  prove every alive: Points<n> {
    every stone: Point {
      if @are_alive(owner, alive) and Mask<n>.of(alive).holds(stone) { safe.holds(stone) }
    }
  } by {
    prove every eye: Mask<n> {
      if @is_eye(owner, Mask<n>.of(alive), stone, eye) {
        stands_for(enclosures, Mask<n>.of(alive), stone, eye)
      }
    } by {
      unfold @covers_eyes(owner, enclosures, Mask<n>())
      prove eye.meets(@board.all) by { unfold @is_eye(owner, Mask<n>.of(alive), stone, eye) }
    }

    prove @has_two_eyes(owner, Mask<n>.of(alive), stone) by { unfold @are_alive(owner, alive) }
    prove every enclosure in enclosures { Mask<n>.of(enclosure.points).meets(@board.all) }
    unfold @has_two_eyes(owner, Mask<n>.of(alive), stone)
    prove is_served_twice(enclosures, stone)
  }

  unfold @certified(owner)
}

// The walls of a living set's eyes are all served twice, so no round discards their enclosures.
proof fn Game.round_covers_eyes<n>(
  self,
  owner: Color,
  before: [Enclosure<n>],
  safe: Mask<n>,
  after: [Enclosure<n>],
) {
  require @covers_eyes(owner, before, Mask<n>()), @certified(owner).is_in(safe)
  require every enclosure in before {
    if Mask<n>.of(enclosure.walls).is_in(safe) { after.has(enclosure) }
  }

  claim @covers_eyes(owner, after, Mask<n>())

  prove every alive: Points<n> {
    if @are_alive(owner, alive) { Mask<n>.of(alive).is_in(safe) }
  } by {
    @alive_are_certified(owner, alive)
  }

  unfold @covers_eyes(owner, before, Mask<n>())
  unfold @covers_eyes(owner, after, Mask<n>())
}

proof fn Game.alive_are_certified<n>(self, owner: Color, alive: Points<n>) {
  require @are_alive(owner, alive)
  claim Mask<n>.of(alive).is_in(@certified(owner))

  @table.can_stand(@board, owner)
  unfold @are_alive(owner, alive)
}
