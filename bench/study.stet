// A designer's self-play study: random games on three maps, with trial moves, chases and
// certification along the way. Each map's digest covers the answers, so two builds can be compared.
import liberties { Board, Color, Drawing, Game }
import random { Rng }

const trials_per_turn = 20
const moves_per_survey = 10

const lakes = """
  . . . . . . . . . . . . . .
   . . . . . . . . . . . . . .
  . . . . . . . . . . . . . .
   . . .     . . . .     . . .
  . . .     . . . .     . . .
   . . . . . . . . . . . . . .
  . . . . . . . . . . . . . .
   . . . . . . . . . . . . . .
  . . . . . . . . . . . . . .
   . . .     . . . .     . . .
  . . .     . . . .     . . .
   . . . . . . . . . . . . . .
  . . . . . . . . . . . . . .
   . . . . . . . . . . . . . .
  """

type Tally { moves: Int = 0, chases: Int = 0, digest: u64 = 0 }

fn Tally.note(edit self, answer: Int) { @digest = @digest *% 1_000_003 +% u64(answer) }

// Certifies both colors, and reads the chase of each group that's short of liberties.
fn survey<n>(edit game: Game<n>, edit tally: Tally) {
  for owner in Color.all {
    tally.note(game.certify(owner).stones.count())
    for group in game.groups(owner) {
      if group.liberty_count > 2 { continue }
      prey = group.stones.first() else panic("a group has a stone")
      first = if group.liberty_count == 1 { owner } else { owner.opponent() }
      match game.read_chase(prey, first) {
        :captured(line) => tally.note(2 * line.size + 1)
        :escaped(line) => tally.note(2 * line.size)
      }

      tally.chases += 1
    }
  }
}

fn play_game<n>(board: Board<n>, edit rng: Rng, edit tally: Tally) {
  var game = Game<n>(board), color = Color.black, passes = 0
  while passes < 2 and game.move_count() < 2 * board.size() {
    own = game.position.stones(color)
    var moves = game.legal_moves(color).list()
    moves.retain(point => not own.has_all(board.neighbors(point)))

    if moves.is_empty() {
      passes += 1
    } else {
      passes = 0
      for _ in 0..trials_per_turn {
        removed = game.play(color, moves[rng.below(moves.size)])
        tally.note(Int(removed.is_empty()))
        game.undo()
      }

      game.play(color, moves[rng.below(moves.size)])
      if game.move_count() % moves_per_survey == 0 { survey(edit game, edit tally) }
    }

    color = color.opponent()
  }

  tally.moves += game.move_count()
  while game.undo() is some(move) { tally.note(move.point) }
}

fn study<n>(name: Str, board: Board<n>, games: Int) {
  start = Clock.monotonic()
  var rng = random.new(1), tally = Tally {}
  for _ in 0..games { play_game(board, edit rng, edit tally) }

  Console.print("{name}: {tally.moves} moves, {tally.chases} chases, digest {tally.digest.hex(16)}")
  Log.line("{name} took {(Clock.monotonic() - start).ms()} ms")
}

fn main() {
  study("9 by 9", Board<81>.grid(9, 9), 5000)
  study("hex with lakes", Drawing<180>.parse(lakes, :hex).board, 2000)
  study("19 by 19", Board<361>.grid(19, 19), 500)
}
