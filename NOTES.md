# Notes

## Rules that must always hold
1. No object, bag or label is ever duplicated or lost.
2. A bag swallows just what its label describes, judged against the contents as they stood at the
   start of the turn, and the game says which label did it.
3. No bag ever ends up inside itself. One that would swallow itself spills instead, and one whose
   label contradicts itself turns inside out too.
4. An inspector stops me if something forbidden is within the search, and never otherwise.
5. Every room can be finished.
6. Whatever I press in a room, turns, restarts or B, enough presses of U take me back through all of
   it in order.
7. B only ever brings back a finish that I really played in this room, whose turn count is the
   room's best score. It changes no stamp, no best score and no other room.
8. No single key but Ctrl-C ends a sitting in which I have something to lose.
9. Stopping and starting again changes nothing. The same play gives the same rooms, stamps and best
   finishes in many sittings as in one, and ending properly never keeps less than a kill would.
10. Whatever a file holds, the game either refuses it, or opens rooms that play could have reached.
    Once a sitting has ended with no failure, its save opens whole or is refused, unless it's been
    emptied.
11. The game never writes over a file that it refused, or over progress that it didn't load or make.
12. No power cut, even after a failed sync, costs me a sitting that ended with no failure, or locks
    me out of it. This has two limits, and in both the game keeps my moves:
    - A save that can't be replaced, as in a read-only folder, is only written again in place after
      a failed sync, and never cut first. A later power cut could still leave it damaged.
    - Play after a gap is saved even if the disk can't sync the cut at that gap. If the power then
      fails again, old bytes could come back, and the save would be refused as damaged.

## Other rules
These are the ones that neither SPEC.md nor README.md gives.

### In a room
- A bag is shut when it's lifted or put down, after it spills, and at a checkpoint or the counter. A
  shut bag can carry a contradiction anywhere.
- A label that's swapped onto an open bag applies in that same turn. A bag that comes to fit its own
  label by swallowing something spills only on the next.
- A bag that spills swallows nothing in that turn, and its inner bags come out still packed. Things
  land, in the order they went in, on the nearest bare floor: north, east, south and then west. They
  tumble over other things, but not over a wall, a checkpoint or the counter. What has no room lands
  in a heap at the clerk's feet, and the board shows only its first thing.
- A bag that's inside out is gray, and keeps its label. Another contradiction turns it back.
- An inspector searches on every step onto the checkpoint, from either side. The search covers the
  bag in hand and a set number of layers in it, though a label such as "bags holding an axe" is
  judged at any depth. At a checkpoint the clerk can only walk.
- The counter accepts property at any depth, and doesn't mind what else is in the bag. A finished
  room says how to go on, or gives the game's ending, for as long as it stays finished.

### Undo, restart and B
- A room keeps its state and its history when the player leaves it. It keeps its stamp, best score
  and best finish through any undo or restart.
- R gives up the attempt at once, and the count, the ledger and a best score go only by the turns
  since. At turn 0 there's no attempt to give up, so R leaves the history as it is.
- B gives up the attempt just as R does, and puts the room's shortest finish in its place, or the
  earlier of two that tie. Play can go on from any of its turns. B does nothing behind a page, with
  no stamp, or at that very finish, and then even leaves the news of a refused move.
- What U or B brings back is exactly as it stood: board, bags, turn count, ledger and news. An
  attempt that was given up in this sitting even has the news of a refused move.

### Keys and pages
- Backspace does whatever U does, even on a terminal that sends it as Ctrl-H.
- Q asks, on every page, when saving is off or failing and any room has a stamp or anything that U
  could take back. The question stands out in place of the line of keys, or of the message in a
  window that's too small. Y, in either case, quits with exit code 0, and Ctrl-C and signals still
  end the game at once. Any other key, even Q or Ctrl-Z, only withdraws it. It stays through a
  resize, a paste, or a key that the terminal library doesn't recognize.
- The register opens from any page, with the current room marked by ">". It has a line for each
  room: number, title, par, the best score if it's stamped, and the turn unless that's 0. Up and
  Down, or W and S, move the choice and stop at the ends.

### Saving
- A change is a turn, an undo, a restart, bringing back the best finish or a move to another room.
  A refused move isn't one, and nor is a page, or a U, R or B that has nothing to do. Each is
  written as it's made, so a kill loses nothing that the screen has shown.
- A sitting opens on the board of the room that was left, and forgets only the news of refused
  moves. A missing or empty file is a new game. With 50,000 turns kept, the game opens within two
  seconds, and keys answer at once.
- A save holds every change, even those that were undone, and opens by playing them again. So saves
  from before there was a B have their best finishes too. One with a move that the rooms refuse is
  damaged, so changing a room or a rule can spoil old saves.
- A file that isn't a regular one is refused too. For any refused file, standard error names it and
  says why, and the exit code is 1. Whenever it says that a file is damaged or isn't a save, even as
  a sitting ends, it adds "To start a new game, move that file away."
- The game makes no folders. It makes a missing file as it starts, so that the file is in use from
  then on. If the file is deleted or emptied during play, the next key writes all of it again, as
  this sitting's. If other progress, or what isn't a save, turns up in its place, saving fails.
- A save that can only be read opens, and saving fails at the first change. With no change, the
  sitting ends quietly and doesn't count as a proper end. Games that can only read a save may share
  it with each other, but not with one that can write it.
- NOT SAVED takes the place of the count of stamps from the first change that isn't saved, and the
  last good save still opens. If the game ends unsaved, or all is written but the ending fails,
  standard error has one line that says which, with the file and the reason. The exit code is the
  usual one.
- The first proper end after a killed sitting replaces the file with a new copy, since a failed sync
  can spoil a file unseen. A symbolic link and the permissions stay, but other hard links keep the
  old file. A file that can't be replaced is written again in place.
