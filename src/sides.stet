// A position in the form that the package computes with.
import ./mask { Mask }
import ./position { Color, Position }

// The stones as one color sees them, so that code for either color needs no branch.
pub data Sides<n> { color: Color, own: Mask<n>, enemy: Mask<n> }

pub inline fn Sides.of<n>(position: Position<n>, color: Color) -> Sides<n> {
  Sides {
    color,
    own: Mask<n>.of(position.stones(color)),
    enemy: Mask<n>.of(position.stones(color.opponent())),
  }
}

pub inline fn Sides.position<n>(self) -> Position<n> {
  if @color is :black {
    Position { black: @own.points(), white: @enemy.points() }
  } else {
    Position { black: @enemy.points(), white: @own.points() }
  }
}

pub inline fn Sides.occupied<n>(self) -> Mask<n> { @own.union(@enemy) }

// Returns the points at which this has a stone, and other has none of that color.
pub inline fn Sides.beyond<n>(self, other: Sides<n>) -> Mask<n> {
  @own.difference(other.own).union(@enemy.difference(other.enemy))
}

// Both have to be seen by the same color.
pub inline fn Sides.is_same_as<n>(self, other: Sides<n>) -> Bool {
  claim result == (@own == other.own and @enemy == other.enemy)

  is_same = @beyond(other).union(other.beyond(self)).is_empty()
  proof if is_same {
    @own.same_points(other.own)
    @enemy.same_points(other.enemy)
  }

  is_same
}

pub inline fn Sides.equals<n>(self, position: Position<n>) -> Bool {
  claim result == (position == @position())

  @is_same_as(Sides<n>.of(position, @color))
}

pub inline fn Sides.store<n>(self, edit position: Position<n>) {
  claim position == @position() and Sides<n>.of(position, @color) == self

  @own.store(edit position.stones(@color))
  @enemy.store(edit position.stones(@color.opponent()))
}
