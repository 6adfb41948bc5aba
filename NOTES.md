# Notes

## Open questions about the spec
- Does "holding" look inside inner bags? Here it does, at any depth. So a bag labeled "bags holding
  a key" fits its own label on the turn after it swallows one.
- When does a label contradict itself? Here, when the bag fits its own label but would stop fitting
  it once it had swallowed itself, as an empty bag labeled "empty bags" would.
- The spec names no goal. Here the vault is a row of rooms, and each has a ticket for property that
  the clerk must carry to the counter.

## Rules that must always hold
1. No object, bag or label is ever duplicated or lost.
2. A bag swallows just what its label describes, and the game says which label did it.
3. Labels are judged against the contents as they stood at the start of the turn.
4. No bag ever ends up inside itself. One that would swallow itself spills instead, and one whose
   label contradicts itself turns inside out too.
5. An inspector stops me if something forbidden is within the search, and never otherwise.
6. Every room can be finished, and any turn can be taken back.
