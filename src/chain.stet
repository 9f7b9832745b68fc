// A group, or part of one, without the counts that callers see.
import ./mask { Mask }

// Some connected stones of one color. The border is exactly the points that are next to one of
// them. So the liberties are its empty points, and only a stone that joins the chain changes it.
//
// That includes the chain's own stones, where they're next to each other. Undoing a join relies on
// it, to take the stones that leave out of the border of those that stay.
pub data Chain<n> { stones: Mask<n>, border: Mask<n> }

pub inline fn Chain.empty<n>() -> Chain<n> { Chain { stones: Mask<n>(), border: Mask<n>() } }

pub inline fn Chain.union<n>(self, other: Chain<n>) -> Chain<n> {
  Chain { stones: @stones.union(other.stones), border: @border.union(other.border) }
}

pub inline fn Chain.only_if<n>(self, condition: Bool) -> Chain<n> {
  Chain { stones: @stones.only_if(condition), border: @border.only_if(condition) }
}

// Assigning a whole chain would copy it through the stack.
pub inline fn Chain.set<n>(edit self, other: Chain<n>) {
  @stones = other.stones
  @border = other.border
}
