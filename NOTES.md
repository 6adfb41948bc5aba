# Notes

## Open questions about the spec
- Does "holding" look inside inner bags? Here it does, at any depth. So a bag labeled "bags holding
  a key" fits its own label on the turn after it swallows one.
- When does a label contradict itself? Here, when the bag fits its own label but would stop fitting
  it once it had swallowed itself, as an empty bag labeled "empty bags" would.
- Does a bag have to be open to spill or turn inside out? Here it does, so a shut bag can carry a
  contradiction anywhere. The spec could also mean that the label acts as soon as it's on the bag.
- The spec names no goal. Here the vault is a row of rooms, and each has a ticket for property that
  the clerk must carry to the counter.
- Should one key be able to throw work away? Here Q, which is next to W and A, quits at once, and
  no stamp or score is saved. R, which is next to E, restarts the room at once, and U doesn't bring
  it back. The alternatives are to ask first, to save progress, and to let U undo a restart.

## Rules that must always hold
1. No object, bag or label is ever duplicated or lost.
2. A bag swallows just what its label describes, and the game says which label did it.
3. Labels are judged against the contents as they stood at the start of the turn.
4. No bag ever ends up inside itself. One that would swallow itself spills instead, and one whose
   label contradicts itself turns inside out too.
5. An inspector stops me if something forbidden is within the search, and never otherwise.
6. Every room can be finished, and any turn can be taken back.

## Other rules
- Only the bag in hand can be open. It reaches the clerk's own tile and the four beside it, after
  every move, and not just after a step.
- A bag is shut when it's lifted or put down, after it spills, and at a checkpoint or the counter.
- Items block the way. Bags don't, and the clerk stands on one to lift it or swap labels with it.
- A color or a kind on a label describes the thing itself, and not what it holds.
- A label that's swapped onto an open bag applies in that same turn, since no contents have changed.
- A bag that spills swallows nothing in that turn. Its inner bags come out still packed.
- Spilled things land, in the order they went in, on the nearest bare floor: north, east, south and
  then west. They tumble over other things, but not over a wall, a checkpoint or the counter. What
  has no room lands in a heap at the clerk's feet, and the board shows only its first thing.
- A bag that's inside out is gray, and keeps its label. Another contradiction turns it back.
- An inspector searches on every step onto the checkpoint, from either side. The search covers the
  bag in hand and a set number of layers in it, though a label such as "bags holding an axe" is
  judged at any depth. At a checkpoint the clerk can only walk.
- The counter accepts property at any depth, and doesn't mind what else is in the bag.
- A refused move takes no turn.
- A finished room says how to go on, or gives the game's ending, for as long as it stays finished.
- A room keeps its state when the player leaves it. Undo and restart keep its stamp and best score,
  and a restart can't be undone.
