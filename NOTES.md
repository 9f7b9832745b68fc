# Notes

## Rules that must always hold
1. A group that is certified safe can't be captured on the board as it really stands, even if its
   owner always passes.
2. A move is refused as a repetition exactly when the whole position has stood before in this game.
   A hash collision never forbids a move.
3. Only the moves that stand affect an answer, on any map, from any starting position and under
   either rule for self-capture. An undone move leaves no trace, so undoing a capture restores every
   stone and group. A refused move changes nothing, and nor does reading a chase, or asking for
   territory, prisoners, a count or the early result.
4. The groups that a game reports are the ones on the board, whatever its shape. A group's liberties
   are exactly its empty neighbors there, and it is removed exactly when it has none.
5. A chase that is read as a capture succeeds against every defense, and one that is read as an
   escape fails against the best. It gives a verdict however long that takes, unless the caller sets
   a limit. A search that a limit cuts short says so.
6. No point is settled for both colors. A settled point stays settled however many moves the opponent
   makes while its owner passes.
7. A count gives every point to exactly one of Black, White and neutral, and each settled point to
   its owner.
8. Worths change only totals and results, and never who gets a point, which stones are taken off, or
   anything in the game. With an empty list, or with every worth 1, they change nothing at all.
9. An early winner can pass to the end and win by area. After an early draw, either color can pass to
   the end and not lose by area. Both hold with the same bonus and worths, whichever stones are
   agreed to be dead. So a winner never relies on its opponent keeping a settled swamp (a point worth
   less than 0), and a map with a swamp has no early draw.
10. When every point is settled, the early result is never open, and it agrees with the count by area
    on who's ahead. It's never finished without a swamp.

## Other rules
- Certification follows the game's rule for self-capture, so fewer groups are safe where that's
  allowed.
- Certification doesn't count on the ban on repetition to protect a group. A chase does.
- For repetition, a position is the stones alone, whoever's turn it is. The starting position counts,
  and one that was undone doesn't.
- Captures come first: a move that removes an opposing group isn't a self-capture.
- Where self-capture is allowed, a lone stone still can't remove itself, since that repeats the
  position.
- The stone that makes a self-capture is a prisoner too, along with the rest of its group.
- A game can't start with a group that has no liberty, a stone off the board, or two on one point.
- An edge works both ways and may be repeated. One from a point to itself is refused. A board may be
  empty or in pieces, and a point with no neighbor can never hold a stone.
- A drawing whose points don't line up is refused, and so is any symbol but `X`, `O`, a period or a
  space. Its points are two columns apart.
- A chase's line leaves passes out, and the loser's moves in it needn't be the longest resistance.
- `max_moves` counts every move or pass that the search tries, even an illegal one. But on a turn
  when the defender tries the whole board, an illegal move counts only at a liberty of the prey.
- A count refuses a named point off the board for the same reason as an empty one: it has no stone.
- An uncertified stone in its owner's territory may be named as dead. Its point stays its owner's,
  but by prisoners the stone counts for the opponent.
- A point off the board that a list of worths names twice is refused as off the board.
- A large enough bonus decides the early result before any point is settled. On a board with no
  points, a bonus of 0 makes it a draw.
- An early draw needn't last: a color that plays on can give up its own settled points, and lose.
