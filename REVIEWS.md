# Reviews

## 2027-01-08, at 26e35fa
**No bug found.** Three gaps that README.md or NOTES.md already name could hurt a user, and are
listed below for the owner.

### What I tried
All of it went through built programs that import the package.
- A separate model of the rules, over 60,000 random games with undos and restarts, under both rules
  for self-capture. The maps were grids, hex maps, rings, trees, hubs and maps in pieces, with `n` =
  1, 7, 64, 81, 129, 256, 257, 361, 448, 513 and 1,024. It agreed on every refusal, group, legal move,
  certificate, enclosure, territory and prisoner count. It also agreed on 3.4 million counts and
  early results, with towns, swamps, bad lists, named dead stones and bonuses that just tip a game.
- A million chases from those games, against a search of every defense, with and without
  `max_moves`. Each verdict agreed, and each line was legal and never gave the win away. The model
  gave up on 13 more.
- 55 million chases for time, on square, hex, honeycomb and wrapped maps of up to 19 by 19, some with
  lakes. The slowest took 7 ms.
- Random attacks on early winners in 6,000 games with towns and swamps. None lost the count.
- Empty boards, the extreme Ints as points, a worth of 1,001, and drawings with CR LF, tabs, blank
  lines, other symbols or shifted rows. A game on 128 by 128, counted with every point worth -1,000
  and then undone, took under a second.

### For the owner to decide
The first two use the ticket's map, `. X O . / X X O O / . X O . / O X O .`, where every point is
settled.

1. **With swamps, a game that's decided can stay open.** With 3 worth -1, Black leads 8 to 6, and the
   early result is open. I tried every series of White's moves, and Black's lead never falls below 2.
   The ticket asks for a winner as soon as the settled points decide the game. This is the cost that
   NOTES.md's open question names, and finished games are often open. I played random 9 by 9 games
   with six towns and six swamps, and took the 1,000 or so in each run that ended with every point
   settled. With worths of 2 and -2, 23% were still open. With 5 and -5 it was 47%, and with 20 and
   -20 it was 70%. I didn't count how many of those the leader could really lose. A study that plays
   until the early result isn't open may never stop.
2. **With swamps, an early draw isn't safe to pass on.** With 0 and 3 each worth -20, it's a draw, -13
   to -13. If White then plays 11 and 15 while Black passes, White wins the count, -26 to 0. That
   meets the ticket's rule for a draw. But a win allows for swamps that are handed over, and a draw
   doesn't.
3. **A chase with no `max_moves` can take minutes on a small map.** On `two_lane_road` in
   tests/chase.tests, chasing the lone stone took 9 s with 52 points, 35 s with 56 and 162 s with 60.
   The owner chose to have no default limit, and I saw nothing like it on a drawn map.

## 2027-01-08, at b6d9810
**No bug found.** This review looked where the one above didn't. Two of that one's gaps are wider
than it knew, and are listed below for the owner.

### What I tried
All of it went through built programs that import the package.
- Every position on every shape of map with up to 7 points, under both rules for self-capture: 2.9
  million in all. A stone was certified exactly when no attack captures it, by the search in
  tests/model.tests. The enclosures were those of a plain Benson's algorithm that I wrote.
- Every chase in those positions, 14 million, and 22 million more in games of up to 567 moves on the
  same maps, where repetition matters. Each verdict was that of tests/model.tests. Each line could be
  played out, and was the same with a large `max_moves`.
- The same 350 games on four grids and a hex map, built with and without AVX-512, with `--dev`, as
  Wasm and as JavaScript. All five gave the same answers. They took 1 s natively, 2 s as Wasm and
  170 s as JavaScript, so a web page should use Wasm.
- `stet prove` and `stet release` of the README's example with `n` = 81, which proved.stet doesn't
  list, and a small game with `n` = 40,000.
- A 9 by 9 game of over 100,000 moves, then undone. Chases slow down as a game grows, but only to
  0.4 ms there. Copies of one game in 500 tasks didn't affect each other, and an edit through
  `position`, `positions()` or `board` doesn't compile.
- Grids with a side of 0 or 2^32, `Points.of`, `list` and `each`, `point_at` out of range, and
  drawings that are unspaced, double-spaced, read with the wrong tiling or start with a byte order
  mark.

### For the owner to decide
1. **With swamps, almost every finished game that stays open is really decided.** The review above
   didn't count these. I took 1,000 random 9 by 9 games for each row, with six towns, six swamps, no
   self-capture and every point settled. Then I tried every series of the loser's moves while the
   leader passed. No early winner could be caught, and of the open games, hardly any leader could:

   | Worths | Open, though one color leads | Of those, the loser can draw or win |
   |-|-:|-:|
   | 2 and -2 | 254 | 0 |
   | 5 and -5 | 421 | 0 |
   | 20 and -20 | 685 | 9 |

   The ticket asks for a winner as soon as the settled points decide the game. I don't call this a
   bug, since README.md gives the rule and NOTES.md has it as its open question. But the rule kept
   1,360 games open to protect 9.
2. **A chase with no `max_moves` can take minutes on a plain 19 by 19 board.** In the position below,
   `read_chase(76, first: :white)` took 413 s to say `:captured`, with a line of one move. White's big
   group has one liberty, and twelve captures that Black takes straight back. With eleven of those it
   took 36 s, and with ten 3 s. A `max_moves` of 1,000,000 stopped it in 0.07 s. I built the position
   by hand, and rule 6 in NOTES.md allows the wait. But README.md only advises a limit for a map of a
   new shape or someone else's positions, and this needs neither.

   ```
   X X X X X X X X X X X X X X X X X X .
   X X X . O X X . O X X . O X X . O X .
   X X O X O X O X O X O X O X O X O X .
   X X O O X X O O X X O O X X O O X X .
   O O O O O O O O O O O O O O O O . X .
   O X O O X X O O X X O O X X O O X X .
   O X O X O X O X O X O X O X O X O X .
   O X X . O X X . O X X . O X X . O X .
   O X X X X X X X X X X X X X X X X X .
   O X X . O X X . O X X . O X X . O X .
   O X O X O X O X O X O X O X O X O X .
   O X O O X X O O X X O O X X O O X X .
   O O O O O O O O O O O O O O O O X X .
   X X X X X X X X X X X X X X X X X X .
   X X X X X X X X X X X X X X X X X X .
   X X X X X X X X X X X X X X X X X X .
   X X X X X X X X X X X X X X X X X X .
   . . . . . . . . . . . . . . . . . . .
   . . . . . . . . . . . . . . . . . . .
   ```
