// Surround-and-capture games on any small map.
//
// The n in a type such as Points<n> is the most points that a board may have. It sets the width of
// the bitmasks.

pub module

import ./src/board
import ./src/drawing
import ./src/game
import ./src/group
import ./src/points
import ./src/position
import ./src/worths

pub type Point = points.Point
pub type Points<n> = points.Points<n>

pub type Board<n> = board.Board<n>
pub type BoardError = board.BoardError

pub type Color = position.Color
pub type Position<n> = position.Position<n>

pub type Game<n> = game.Game<n>
pub type Group<n> = group.Group<n>
pub type Move = position.Move
pub type SelfCapture = game.SelfCapture
pub type Refusal = game.Refusal
pub type SetupError = game.SetupError

pub type Chase = game.Chase
pub type ChaseError = game.ChaseError

pub type Safety<n> = game.Safety<n>
pub type Enclosure<n> = game.Enclosure<n>

pub type Territory<n> = game.Territory<n>
pub type Count<n> = game.Count<n>
pub type CountError = game.CountError
pub type Scoring = game.Scoring
pub type Bonus = game.Bonus
pub type EarlyResult = game.EarlyResult

pub type Worth = worths.Worth
pub type WorthError = worths.WorthError

pub type Drawing<n> = drawing.Drawing<n>
pub type Tiling = drawing.Tiling
pub type Cell = drawing.Cell
pub type DrawingError = drawing.DrawingError
