// A connected group of stones, and its liberties: the empty points next to it.
import ./chain { Chain }
import ./mask { Mask }
import ./points { Points }
import ./position { Color }

// A search reads the two counts far more often than they change, so they're kept beside the masks.
pub type Group<n> {
  pub readonly color: Color,
  pub readonly stones: Points<n>,
  pub readonly liberties: Points<n>,
  pub readonly size: Int,
  pub readonly liberty_count: Int,
}

pub Group is Equal

internal inline fn Group.empty<n>() -> Group<n> {
  claim result.has_stones(Mask<n>()) and result.has_liberties(Mask<n>())

  proof Mask<n>().size_is_zero()

  Group { color: :black, stones: Points<n>(), liberties: Points<n>(), size: 0, liberty_count: 0 }
}

internal inline fn Group.set<n>(edit self, color: Color, chain: Chain<n>, empty: Mask<n>) {
  claim @color == color and @has_stones(chain.stones)
  claim @has_liberties(chain.border.intersection(empty))

  liberties = chain.border.intersection(empty)
  @color = color
  chain.stones.store(edit @stones)
  @size = chain.stones.count()
  @set_liberties(liberties, liberties.count())
}

internal inline fn Group.set_liberties<n>(edit self, liberties: Mask<n>, count: Int) {
  claim Mask<n>.of(@liberties) == liberties and @liberty_count == count
  claim @color == old @color and @stones == old @stones and @size == old @size

  liberties.store(edit @liberties)
  @liberty_count = count
}

internal spec fn Group.has_stones<n>(self, stones: Mask<n>) -> Bool {
  Mask<n>.of(@stones) == stones and @size == stones.size()
}

internal spec fn Group.has_liberties<n>(self, liberties: Mask<n>) -> Bool {
  Mask<n>.of(@liberties) == liberties and @liberty_count == liberties.size()
}
