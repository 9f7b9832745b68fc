// A connected group of stones, and its liberties: the empty points next to it.
import ./mask { Mask }
import ./points { Points }
import ./position { Color }

// A search reads the two counts far more often than they change, so they're kept beside the masks.
pub type Group<n> {
  pub readonly color: Color,
  pub readonly stones: Points<n>,
  pub readonly liberties: Points<n>,
  pub readonly size: Int,
  pub readonly liberty_count: Int,
}

pub Group is Equal

internal inline fn Group.new<n>(color: Color, stones: Mask<n>, liberties: Mask<n>) -> Group<n> {
  Group {
    color,
    stones: stones.points(),
    liberties: liberties.points(),
    size: stones.count(),
    liberty_count: liberties.count(),
  }
}

internal inline fn Group.set<n>(edit self, color: Color, stones: Mask<n>, liberties: Mask<n>) {
  @color = color
  stones.store(edit @stones)
  @size = stones.count()
  @set_liberties(liberties, liberties.count())
}

internal inline fn Group.set_liberties<n>(edit self, liberties: Mask<n>, count: Int) {
  liberties.store(edit @liberties)
  @liberty_count = count
}
