// What follows from the definitions of a connected region and a group.
part of board

proof fn Board.stays_connected<n>(self, region: Mask<n>, next: Point, larger: Mask<n>) {
  require @is_connected(region), @touches(next, region)
  require every point: Point {
    larger.holds(point) == (point == next or region.holds(point))
  }

  claim @is_connected(larger)
}

// A connected region can't get out of a closed set.
internal proof fn Board.stays_inside<n>(self, region: Mask<n>, closed: Mask<n>, within: Mask<n>) {
  require @is_connected(region),
    region.is_in(within),
    @is_closed(closed, within),
    closed.meets(region)
  claim region.is_in(closed)
}

internal proof fn Board.is_the_group<n>(self, group: Mask<n>, stones: Mask<n>, stone: Point) {
  require @is_group(group, stones), group.holds(stone), @has(stone)
  claim @group(stones, stone) == group

  @stays_inside(group, @group(stones, stone), stones)
  @stays_inside(@group(stones, stone), group, stones)
  group.same_points(@group(stones, stone))
}

// Each stone of a group leads to that same group.
internal proof fn Board.groups_are_apart<n>(self, stones: Mask<n>) {
  claim every stone: Point {
    every other in 0..@size() {
      if @group(stones, stone).holds(other) { @group(stones, other) == @group(stones, stone) }
    }
  } by {
    @is_the_group(@group(stones, stone), stones, other)
  }
}

// A spread reaches its seeds, and each group that has one or is next to one.
internal proof fn Board.spread_takes_groups<n>(
  self,
  reached: Mask<n>,
  seeds: Mask<n>,
  within: Mask<n>,
) {
  require within.is_in(@all), seeds.is_in(reached), seeds.is_in(@all)
  require @is_closed(reached, within), @all_reached(reached, seeds, within)
  claim every point: Point {
    reached.holds(point) == (seeds.holds(point) or @reaches(@group(within, point), seeds))
  }

  near = @points_where(point => seeds.holds(point) or @reaches(@group(within, point), seeds))
  prove every a: Point {
    every b: Point {
      if near.holds(a) and @joins(a, b) and within.holds(b) { near.holds(b) }
    }
  } by {
    if not seeds.holds(a) { @is_the_group(@group(within, a), within, b) }
  }

  prove every point: Point {
    if @reaches(@group(within, point), seeds) { reached.holds(point) }
  } by {
    @stays_inside(@group(within, point), reached, within)
  }
}
