// Laws that span several calls. This file is only here for its proofs, and users can't import it.
//
// A proof covers one width of mask at a time, so the laws are stated for a full Go board.
import ./liberties { Color, Game, Point }

// Whatever a move captures, undoing it puts every stone back, and forgets its position.
pub fn play_then_undo(edit game: Game<361>, color: Color, point: Point) {
  proved require game.is_recorded()
  claim game.position == old game.position and game.positions() == (old game).positions()

  game.play(color, point)
  game.undo()
}
