// Where the stones are.
import ./points { Point, Points }

pub type Color = black | white

pub inline fn Color.opponent(self) -> Color {
  if self is :black { :white } else { :black }
}

pub data Move { color: Color, point: Point }

pub data Position<n> { black: Points<n>, white: Points<n> }

pub inline fn Position.empty<n>() -> Position<n> {
  Position { black: Points<n>(), white: Points<n>() }
}

pub inline fn Position.stones<n>(self, color: Color) -> edit Points<n> {
  if color is :black { @black } else { @white }
}

pub inline fn Position.occupied<n>(self) -> Points<n> { @black.union(@white) }

pub inline fn Position.color_at<n>(self, point: Point) -> Color? {
  if @black.has(point) { :black } else if @white.has(point) { :white } else { none }
}
