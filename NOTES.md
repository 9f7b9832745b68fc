# Notes

## Open questions about the spec
- May a player fill the last liberty of their own group? The spec doesn't say. By default the move
  is refused, and a game can allow it, in which case the group is removed. Fewer groups are safe
  then, and certification follows the game's choice.
- Is whose turn it is part of a "whole position"? We take it that it isn't: a position is the stones
  alone. The package keeps no turn order, so a pass is no call at all.
- What is a "forced chase"? We take it to be a ladder: each of the attacker's moves fills a liberty
  of the prey and leaves it at most one. The defender may answer anywhere, or pass.

## Rules that must always hold
1. A group that is certified safe can't be captured, even if its owner always passes.
2. A move is refused as a repetition exactly when the whole position has stood before in this game.
   A hash collision never forbids a move.
3. Undoing a move, even a capture, restores every stone and group. A refused move changes nothing,
   and nor does reading a chase.
4. A group is removed exactly when it has no empty neighbor, and the groups and liberties that a
   game reports are the ones on the board, whatever its shape.
5. A chase that is read as a capture succeeds against every defense, and one that is read as an
   escape fails against the best. A search that is cut short says so.

## Other rules
