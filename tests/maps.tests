// Small games that several files of tests use.
import liberties { Board, Drawing, Game, SelfCapture }

// Reads a square map whose rows are separated by slashes.
pub fn drawn(rows: Str, self_capture: SelfCapture = :forbidden) -> Game<64> {
  Drawing<64>.parse(rows.replace(" / ", "\n")).game(self_capture)
}

pub const halves = ". X O . / X X O O / . X O . / O X O ."
pub const open_end = ". X . X . . / X X X X . ."
pub const one_eye = ". X . X . O O . / X X X X . O O O"
pub const two_walls = ". . X O . . / O . X O . . / . . X O . ."
pub const cornered = "O . X / X X . / . . ."

pub fn road_and_island() -> Game<64> { Game<64>(Board<64>(4, [(0, 1), (1, 2)])) }
