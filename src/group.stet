// A connected group of stones, and its liberties: the empty points next to it.
import ./points { Point, Points }
import ./position { Color }

// A search reads the two counts far more often than they change, so they're kept beside the masks.
pub type Group<n> {
  pub readonly color: Color,
  pub readonly stones: Points<n>,
  pub readonly liberties: Points<n>,
  pub readonly size: Int,
  pub readonly liberty_count: Int,
}

pub Group is Equal

internal inline fn Group.empty<n>(color: Color) -> Group<n> {
  Group { color, stones: Points<n>(), liberties: Points<n>(), size: 0, liberty_count: 0 }
}

internal inline fn Group.add_stone<n>(edit self, point: Point, liberties: Points<n>) {
  require 0 <= point < n

  @liberties = @liberties.union(liberties)
  @liberties.remove(point)
  @liberty_count = @liberties.count()
  @stones.add(point)
  @size += 1
}

// A group can touch a point from several sides, so this and lose_liberty_if may be repeated.
internal inline fn Group.gain_liberty_if<n>(edit self, condition: Bool, point: Point) {
  require 0 <= point < n

  is_gained = condition & (not @liberties.has(point))
  @liberties.flip_if(is_gained, point)
  @liberty_count += Int(is_gained)
}

internal inline fn Group.lose_liberty_if<n>(edit self, condition: Bool, point: Point) {
  require 0 <= point < n

  is_lost = condition & @liberties.has(point)
  @liberties.flip_if(is_lost, point)
  @liberty_count -= Int(is_lost)
}

internal inline fn Group.absorb<n>(edit self, other: Group<n>) {
  @stones = @stones.union(other.stones)
  @liberties = @liberties.union(other.liberties)
  @size += other.size
  @liberty_count = @liberties.count()
}
