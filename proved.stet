// Laws that span several calls. This file is only here for its proofs, and users can't import it.
//
// A proof covers one width of mask at a time, so the laws are stated for maps of up to 361 points.
import ./liberties { Color, Point }

type Enclosure = liberties.Enclosure<361>
type Game = liberties.Game<361>
type Points = liberties.Points<361>
type Position = liberties.Position<361>
type Safety = liberties.Safety<361>

// Whatever a move captures, undoing it puts every stone back, and forgets its position.
pub fn play_then_undo(edit game: Game, color: Color, point: Point) {
  claim game.position == old game.position and game.positions() == (old game).positions()

  game.play(color, point)
  game.undo()
}

// A certified stone is still there after any number of the opponent's moves. The attack lists the
// position before the first of them, and then the one after each.
pub proof fn certified_stones_survive(game: Game, owner: Color, attack: [Position]) {
  require are_owners(game, owner, game.certify(owner).stones), is_attack(game, owner, attack)
  claim every position in attack { position.stones(owner).has_all(game.certify(owner).stones) }

  safety = game.certify(owner)
  prove every turn in 0..attack.size { stand_in(attack[turn], owner, safety.stones) } by {
    survive_until(game, owner, safety, attack, turn)
  }
}

// That law rests on the rules below. proved.tests checks that real play keeps to them.

// The certified stones come from the game's records of its groups, which are only tested.
spec fn are_owners(game: Game, owner: Color, stones: Points) -> Bool {
  stand_in(game.position, owner, stones) and every stone: Point {
    if stones.has(stone) { game.board.has(stone) }
  }
}

spec fn is_attack(game: Game, owner: Color, attack: [Position]) -> Bool {
  attack.size > 0
    and attack[0] == game.position
    and (every position in attack { opponent_breathes(game, owner, position) })
    and every turn in 1..attack.size {
      any played in 0..game.board.size() {
        is_attacking_move(game, owner, attack[turn - 1], played, attack[turn])
      }
    }
}

// The owner gains no stone, and the opponent loses none unless self-capture is allowed. One of the
// owner's groups stays if it had an empty neighbor besides the point that was played.
spec fn is_attacking_move(
  game: Game,
  owner: Color,
  before: Position,
  played: Point,
  after: Position,
) -> Bool {
  before.stones(owner).has_all(after.stones(owner))
    and (game.self_capture is :allowed
      or after.stones(owner.opponent()).has_all(before.stones(owner.opponent())))
    and every stone in 0..game.board.size() {
      not before.stones(owner).has(stone)
        or after.stones(owner).has(stone)
        or every point in 0..game.board.size() {
          point == played or not is_liberty(game, owner, before, point, stone)
        }
    }
}

spec fn is_liberty(
  game: Game,
  owner: Color,
  position: Position,
  point: Point,
  stone: Point,
) -> Bool {
  position.color_at(point) is none and game.touches_group(owner, point, stone)
}

// None of the opponent's stones are left on the board while the owner's stones wall them in.
spec fn opponent_breathes(game: Game, owner: Color, position: Position) -> Bool {
  every stones: Points { not is_smothered(game, owner, position, stones) }
}

spec fn is_smothered(game: Game, owner: Color, position: Position, stones: Points) -> Bool {
  not stones.is_empty()
    and stand_in(position, owner.opponent(), stones)
    and game.board.is_walled(stones, position.stones(owner))
}

spec fn stand_in(position: Position, color: Color, stones: Points) -> Bool {
  position.stones(color).has_all(stones)
}

// The rest is the proof. This is what stays true throughout an attack.
spec fn holds_out(game: Game, owner: Color, safe: Points, position: Position) -> Bool {
  stand_in(position, owner, safe)
    and stand_in(game.position, owner, position.stones(owner))
    and (game.self_capture is :allowed
      or stand_in(position, owner.opponent(), game.position.stones(owner.opponent())))
}

proof fn survive_until(game: Game, owner: Color, safety: Safety, attack: [Position], turn: Int) {
  require are_owners(game, owner, safety.stones), is_attack(game, owner, attack)
  require game.is_certificate(owner, safety), 0 <= turn < attack.size
  claim holds_out(game, owner, safety.stones, attack[turn])

  if turn == 0 { return }
  survive_until(game, owner, safety, attack, turn - 1)
  prove every played in 0..game.board.size() {
    if is_attacking_move(game, owner, attack[turn - 1], played, attack[turn]) {
      holds_out(game, owner, safety.stones, attack[turn])
    }
  } by {
    survive_move(game, owner, safety, attack[turn - 1], played, attack[turn])
  }
}

// Each of a stone's two enclosures has a liberty, and a move can only be in one of them.
proof fn survive_move(
  game: Game,
  owner: Color,
  safety: Safety,
  before: Position,
  played: Point,
  after: Position,
) {
  require game.is_certificate(owner, safety), holds_out(game, owner, safety.stones, before)
  require opponent_breathes(game, owner, before),
    is_attacking_move(game, owner, before, played, after)
  require are_owners(game, owner, safety.stones)
  claim holds_out(game, owner, safety.stones, after)

  prove every enclosure in safety.enclosures { has_liberty_in(game, owner, before, enclosure) } by {
    enclosure_is_never_full(game, owner, safety.stones, before, enclosure)
  }

  prove every stone: Point {
    if safety.stones.has(stone) {
      any point: Point {
        point != played and is_liberty(game, owner, before, point, stone)
      }
    }
  }
}

spec fn has_liberty_in(game: Game, owner: Color, position: Position, enclosure: Enclosure) -> Bool {
  every stone: Point {
    if enclosure.served.has(stone) {
      any point: Point {
        enclosure.points.has(point) and is_liberty(game, owner, position, point, stone)
      }
    }
  }
}

proof fn enclosure_is_never_full(
  game: Game,
  owner: Color,
  safe: Points,
  position: Position,
  enclosure: Enclosure,
) {
  require game.is_enclosure(owner, enclosure), game.board.is_walled(enclosure.points, safe)
  require holds_out(game, owner, safe, position), opponent_breathes(game, owner, position)
  claim has_liberty_in(game, owner, position, enclosure)

  // If the opponent had filled the enclosure, those stones would have had no liberty.
  prove not is_smothered(game, owner, position, enclosure.points)
}
