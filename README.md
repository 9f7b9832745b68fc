# liberties
This is a Stet package for designers of surround-and-capture games, such as Go, on maps of their own shape. In these games, a *group* is a connected set of one color's stones, and it's captured when it has no *liberty*, or empty neighbor.

The package's main job is to *certify* stones as safe, which means that they can never be captured, even if their owner always passes. It also plays and undoes moves, bans repeated positions, reads forced chases, and says who owns each point and who has won. It's proved that a certified stone is safe, and that moves and counts follow the rules. The verdict of a chase and the reading of a drawn map are only tested. [What's proved](#whats-proved) has the full lists.

## Find the safe stones on a map
Run these commands in this package's folder. They make a program beside it, and add the package to that program.

```sh
package=$PWD
stet new ../bay tool empty
cd ../bay
stet add "$package" games/liberties
```

Put this in the program's src/main.stet.

```stet
import games/liberties { Drawing }

// X is black, O is white, a period is empty, and a gap is off the board.
const bay = """
  . X . X . .
  X X X X O .
      . . X .
  """

fn main() {
  drawing = Drawing<64>.parse(bay)
  safe = drawing.game().certify(:black).stones
  Console.print("{safe}")
  Console.print(drawing.draw_with(point => if safe.has(point) { '#' } else { '.' }))
}
```

Then run it.

```sh
stet run
```

It lists Black's safe stones, and marks them on the map.

```text
[1, 3, 6, 7, 8, 9]
. # . # . .
# # # # . .
    . . . .
```

Points are numbered from 0, in reading order. Black's large group is safe because it has two eyes, at 0 and 2, and White can never fill both. Black's lone stone isn't safe. `certify` finds this by Benson's algorithm.

The `64` is the most points that the board may have, and is called `n` below. Any number from 1 up will do, but a smaller one is faster, because the package's bitmasks grow after 128 and 256 points, and then at each 512.

You can run the examples below in the same way. For a tour that includes a hex map, run `stet run demo/main.stet` in this package's folder.

## Play and undo moves
Any graph is a board. This one is a triangle with a tail.

```stet
import games/liberties { Board, Game }

fn main() {
  var game = Game<64>(Board<64>(4, [(0, 1), (1, 2), (2, 0), (2, 3)]))
  game.play(:white, 3)
  Console.print("Black captures {game.play(:black, 2)}")
  game.undo()
  Console.print("White is back on {game.position.white}")
}
```

```text
Black captures [3]
White is back on [3]
```

Your program keeps the turn order, so a color passes by making no call. A move is refused if it would repeat an earlier position. So is a *self-capture*, a move that leaves its own group with no liberty, unless you start the game with `:allowed`. Then that group is removed.

## Read a chase
In a *chase*, which Go players call a ladder, the attacker tries to capture a group, the *prey*. Each of the attacker's moves fills a liberty of the prey and leaves it at most one, while the defender may play anywhere, or pass. So `:escaped` doesn't mean that a group is safe from a net or a slow attack.

```stet
import games/liberties { Drawing }

const corner = """
  . X O .
  . . X .
  """

fn main() {
  var game = Drawing<64>.parse(corner).game()

  // With no limit, a chase can take minutes. With one, it may fail with :out_of_moves.
  match game.read_chase(2, first: :white, max_moves: 1_000_000) {
    :captured(line) => Console.print("captured after {line.map(move => move.point)}")
    :escaped(_) => Console.print("escaped")
  }
}
```

```text
captured after [3, 7]
```

A chase has no limit by default, and without one it always gives a verdict. But **a chase can take minutes or more on any board, the standard 19 by 19 included.** That happens when a side has several choices at every step, and all of them fail. Typically the prey is a large group with one liberty, and its owner can make many captures around it that the attacker takes straight back. The search tries those in every order, so ten take seconds, and twelve can take over nine minutes. `many_captures` in tests/chase.tests is such a position. On an odd map, a lone stone is enough: one on a two-lane road of 56 points takes over half a minute.

**Any program that can't wait should pass `max_moves`.** A chase that reaches it fails with `:out_of_moves` in place of a guess. 1,000,000 is a good figure: it was enough for each of 4.7 million chases in random 19 by 19 games, and using it all up takes about a tenth of a second there. It takes longer with a larger `n`, about half a second at 4,096, or in a game of thousands of moves.

## Count a game
A color's *territory* is each area around its certified stones that has at most one inner point. An inner point touches none of those stones and, unless self-capture is allowed, holds no opposing stone. Opposing stones in a color's territory are *dead*. The color's *settled* points are its territory and its certified stones, and it keeps them for as long as it passes.

A *count* takes off the dead stones, and any other groups that the players agree are dead. **A doomed group outside territory counts as alive unless you name one of its stones.** Each color then gets its remaining stones, and each stretch of empty points that touches them alone. The other points are neutral.

```stet
import games/liberties { Drawing }

const walls = """
  . . X O . .
  O . X O . .
  . . X O . .
  """

fn main() {
  game = Drawing<64>.parse(walls).game()
  plain = game.count()
  Console.print("{plain.black_total} to {plain.white_total}")

  // The players agree that White's lone stone is dead.
  agreed = game.count(:prisoners, dead: [6])
  Console.print("{agreed.black_total} to {agreed.white_total}")
  if agreed.winner is some(color) { Console.print("{color} wins") }

  // Point 0 is worth 20, and point 5 is worth -3. Every other point is worth 1.
  with_worths = game.count_with([(0, 20), (5, -3)], dead: [6])
  Console.print("{with_worths.black_total} to {with_worths.white_total}")

  // No point is settled, so the game isn't decided yet.
  Console.print("{game.early_result()}")
}
```

```text
3 to 10
7 to 6
black wins
28 to 5
open
```

By `:area`, which is the default, a color's total is the points that it gets. By `:prisoners`, it's those of them that are empty, plus the opposing stones taken off, plus its *prisoners*, the opposing stones that were removed in play. The *bonus*, 0 by default, is added to White's total. A `Bonus` outside -1,000,000 to 1,000,000 doesn't compile, or else panics, so check a number from outside with `Bonus.of`.

You can give a point a *worth*, which it scores in place of 1. A prisoner or a stone taken off still scores 1. A *swamp* is a point worth less than 0. A `Worth` outside -1,000 to 1,000 doesn't compile, or else panics, so check a number from outside with `Worth.of`.

## End a game early
The *early result* says whether the settled points already decide the game. It's the first of these answers that applies. Totals are by area, and include the bonus and the worths. Each promise holds with the same bonus and worths, whichever stones are agreed to be dead.

| Answer | When | What it promises |
|-|-|-|
| `:won(color)` | That color's settled points keep it ahead, even if every other point goes against it. | It can pass to the end and win by area. |
| `:open` | Some point is unsettled. | It promises nothing about who wins. |
| `:draw` | The totals are equal, and the map has no swamp. | Either color can pass to the end and not lose by area. |
| `:finished(ahead)` | None of those applies, which only happens with a swamp. | `ahead` is the color that would win a count by area now, or none if they're level. **It promises nothing to a color that passes while its opponent plays on.** |

A point goes against a color by going to its opponent, or to the color itself if it's a swamp. That includes the opponent's settled swamps, since the opponent might fill its own eyes and hand them over. No search checks whether it really could.

## The calls
| Call | What it does |
|-|-|
| `Board<n>(size, edges)`, `Board<n>.grid(width, height)` | Makes a board. |
| `Drawing<n>.parse(text)`, or with `:hex` | Reads a board and its stones. `draw` writes a position back. |
| `Game<n>(board)`, `Game<n>.from_position(board, position)` | Starts a game. Add `:allowed` to allow self-capture. |
| `play(color, point)` | Returns the stones that it removes, or fails with a `Refusal`. |
| `undo()` | Takes back the latest move. |
| `refusal(color, point)`, `legal_moves(color)` | Says what's legal, without playing. |
| `group_at(point)`, `groups(color)` | Gives a group's stones and liberties. |
| `certify(color)` | Gives the stones that can't be captured even if their owner always passes, and the enclosures, or eyes, that keep them safe. The owner can still lose them by filling their own eyes. |
| `read_chase(prey, first, max_moves)` | Says whether a ladder captures a group, with a line of best play. |
| `territory(color)` | Gives a color's territory as `points`, the `dead` stones in it, and its `settled` points. |
| `prisoners(color)` | Says how many opposing stones have been removed, even by self-capture. |
| `count(scoring, bonus, dead)` | Takes off the dead stones and the groups that you name, and gives each color's points, the neutral ones, the stones taken off, both totals and the `winner`, which is none in a draw. It fails with a `CountError` if you name a certified stone, or a point with no stone. |
| `early_result(bonus)` | Says whether the settled points decide the game by area, with one of the four answers above. |
| `count_with(worths, scoring, bonus, dead)`, `early_result_with(worths, bonus)` | Do the same, with a list of `(point, worth)` in any order. They fail with a `WorthError` if it names a point off the board, or one twice. That comes before any `CountError`. |

## What's proved
These hold on any map, with or without self-capture, when `n` is 64, 128, 180, 256, 361, 512 or 1,100. Proofs are checked for one `n` at a time, so to cover another, such as 81, add a line to proved.stet.

- **A certified stone survives any number of the opponent's moves while its owner passes.** `certify` finds every stone that Benson's rule calls safe.
- **The groups that a game reports are the ones on the board.** `group_at` and `groups` give each connected group once, with exactly its empty neighbors and the right counts. `groups` lists them in the order of their lowest stones.
- **No group ever stands without a liberty.** `from_position` accepts exactly the positions that could stand. If it refuses one, it names a stone that has the fault.
- **`play`, `refusal` and `legal_moves` allow exactly the moves that the rules do.** A refusal gives the right reason and changes nothing, and `play` removes exactly the stones that the rules say.
- **A hash collision never forbids a move.** A move is a repetition exactly when the whole position that it makes has stood before, so no position stands twice.
- **Undoing any number of moves restores every stone, group and liberty,** as well as the legal moves, territory and prisoners.
- **Reading a chase changes no stone, group or legal move,** even if it runs out of moves. It can only run out if you pass `max_moves`.
- **Each move that a chase tries follows the rules** for captures, self-capture and repetition. The chase's verdict and line are only tested.
- **Territory, counts and early results are exactly as described above,** with or without worths.
- **A count is refused exactly when it has a bad list.** A list of dead stones is bad if it names a certified stone, or a point with no stone. A list of worths is bad if it names a point off the board, or one twice. The worths are checked first, and the early result checks them too. A refusal gives the lowest such point and the reason.
- **Worths change only totals and results,** and never who gets a point or which stones are taken off. With an empty list, or with every worth 1, the answers are those of `count` and `early_result`.
- **No point is settled for both colors,** and a settled point stays settled as long as its owner passes.
- **An early winner who passes to the end wins by area,** with the same bonus and worths, whichever stones are agreed to be dead. On the same terms, **a color that passes to the end after an early draw doesn't lose by area.**
- **With every point settled, the early result is never open,** and agrees with the count by area on who's ahead. It's never finished without a swamp.
- **A count gives every point to exactly one of Black, White and neutral,** and each settled point to its owner.
- **A game starts with no prisoners,** and each stone that a move removes becomes a prisoner of the other color.
- **`Board<n>(size, edges)` has just the edges that you give it,** both ways, and accepts exactly the valid lists.

These are only tested:
- That every stone which isn't certified can be captured, and that `certify` lists exactly the right enclosures.
- That certificates, chases, counts and early results are the same after moves are undone.
- `Board.grid` and all of `Drawing`: the edges and stones that it reads, the game that it starts and the text that it draws.
- Small helpers: `neighbor_list`, which `BoardError` is reported, `Points.of`, `list`, `each` and `count`, and one-line readers that the proofs share with the code, such as `Position.color_at`.
- That each call ends without a panic. The proofs are about calls that return. Indexes and sums are checked at run time, so asking a `Board` for the neighbors of a point that it doesn't have panics.

The proofs compare the code with rules that speak of the board's edges and its stones. To trust the promises above, read the claims at the top of each call, and the rules that they name, which are the `spec fn`s in these files.

| The rules for | Are in |
|-|-|
| Neighbors, regions and groups | src/regions.stet, and the end of src/board.stet |
| Liberties, captures and refusals | src/rules.stet |
| Starting a game, undoing a move and prisoners | src/game.stet |
| Certified stones and their eyes | the end of src/safety.stet |
| Each move of a chase | the end of src/scene.stet |
| Territory, dead stones and settled points | the end of src/territory.stet |
| Counts, worths and early results | the ends of src/count.stet, src/worths.stet and src/early_result.stet |

The laws that span several calls are in proved.stet. src/proofs has only the lemmas, and the terms that they use for the code's inner workings. The prover checks those, so you needn't read them.

A first `stet prove` takes fifteen to twenty-five minutes on four cores. It lists some steps as not proved in the demo or a benchmark, which don't build that code, and `stet prove proved.stet` proves those too.

## What's tested
tests/model.tests has the rules in plain lists. The package is compared with it on random maps and grids, with and without self-capture:
- Moves and undos give the same refusals, captures, prisoners, groups and liberties.
- Territory and counts are the same, given the certified stones. With random worths, totals and early results are those of a sum over each point.
- A stone is certified exactly when a search of every attack fails to capture it, on maps of up to 14 points.
- A chase has the verdict of a search that tries every defense, on maps of up to 12 points, both with and without `max_moves`. Its line can be played out.

tests/early_result.tests plays random games until every point is settled, and compares their early results with their counts. It also plays on against a color that passes after a win or a draw.

tests/scattered.tests checks safe stones and verdicts on denser maps too, with their points scattered over boards of 361 and 1,100.

tests/detour.tests sets up positions on grids, a hex map and random maps, plays and undoes random continuations, and plays on. The later groups, liberties, legal moves, certificates, chases, territory, prisoners, counts and early results are those of a game that never played the undone moves.

tests/plain.tests has plain versions of chases and certification. Whole games on grids, a hex map and random maps give the same lines, counts of moves and enclosures as those do.

src/drawing.tests reads random square and hex maps with gaps, and compares their edges with distances on the lattice.

tests/messages.tests checks the exact text of each error.

test/import.sh runs the commands and the examples above as they're shown, compares their output, and checks that the program doesn't have to prove the package again. It also checks that the chases there and in the demo pass a limit.

## Speed
These are rough times on one core of a shared AMD EPYC, from `stet build bench/main.stet -o tmp/bench && tmp/bench`.

| | 9 by 9 | 19 by 19 | 64 by 64 |
|-|-:|-:|-:|
| Try a move and undo it at once, with the repetition check | 20 ns | 27 ns | 180 ns |
| Play a move that others build on, and undo it later | 95 ns | 130 ns | 1.3 µs |
| List the legal moves in mid-game | 12 ns | 20 ns | 270 ns |
| Read a chase in mid-game | 0.3 µs | 0.4 µs | 2 µs |
| Read a ladder across the board | 1.2 µs | 3.2 µs | 75 µs |
| Certify a finished game | 0.2 µs | 0.8 µs | 60 µs |
| Certify as many points in a line, where each round discards one group | 1.3 µs | 55 µs | 0.09 s |
| Play a move and certify both colors, over a whole game | 0.40 µs | 1.3 µs | 66 µs |
| Play a move and ask for the early result, over a whole game | 0.44 µs | 1.4 µs | 72 µs |

A list of a dozen worths adds 30 to 70 ns to the early result on the two smaller boards, and too little to measure on the largest. The early result takes longer on a map whose numbering follows no pattern: about 1.4 times as long as certifying both colors over a whole game, and up to 2.7 times at its end.

bench/study.stet is a self-play study of 7,500 random games on two grids and a hex map, with 25 million trial moves and 1.3 million chases. It takes about 1.6 s and 1.1 MB. Without AVX-512, its 19 by 19 games take about a quarter longer.
