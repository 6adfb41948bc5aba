# Notes

## Rules that must always hold
1. No object, bag or label is ever duplicated or lost.
2. A bag swallows just what its label describes, and the game says which label did it.
3. Labels are judged against the contents as they stood at the start of the turn.
4. No bag ever ends up inside itself. One that would swallow itself spills instead, and one whose
   label contradicts itself turns inside out too.
5. An inspector stops me if something forbidden is within the search, and never otherwise.
6. Every room can be finished, and any turn can be taken back.
7. Whatever I press in a room, turns, restarts or B, enough presses of U take me back through all of
   it in order, and nothing is duplicated or lost on the way.
8. No single key but Ctrl-C ends a sitting in which I have something to lose.
9. Stopping and starting again changes nothing. Any moves, undos, restarts, presses of B and changes
   of room give the same rooms, stamps and best finishes in many sittings as in one.
10. Whatever a file holds, the game either refuses it, or opens rooms that play could have reached,
    with nothing duplicated or lost.
11. The game never writes over a file that it refused, or over progress that it didn't load or make.
12. B only ever brings back a finish that I really played in this room, and its turn count is the
    room's best score.
13. B changes no stamp, no best score and no other room.
14. Ending the game properly never keeps less than killing it would.
15. No power cut, even after a failed sync, costs me a sitting that ended with no failure, or locks
    me out of it. This has two limits, and in both the game keeps my moves:
    - A save that can't be replaced, as in a read-only folder, is only written again in place after
      a failed sync, and never cut first. A later power cut could still leave it damaged.
    - Play after a gap is saved even if the disk can't sync the cut at that gap. If the power then
      fails again, old bytes could come back, and the save would be refused as damaged.
16. Once a sitting has ended with no failure, its save opens whole or is refused and left alone,
    unless it's been emptied.

## Other rules
- The goal in each room is to carry the ticket's property to the counter.
- "Holding" goes to any depth. So a bag labeled "bags holding a key" fits its own label on the turn
  after it swallows one.
- A label contradicts itself when the bag fits it, but wouldn't once it had swallowed itself, as
  with an empty bag labeled "empty bags".
- Only an open bag spills or turns inside out, so a shut one can carry a contradiction anywhere.
- Only the bag in hand can be open. It reaches the clerk's own tile and the four beside it, after
  every move, and not just after a step.
- A bag is shut when it's lifted or put down, after it spills, and at a checkpoint or the counter.
- Items block the way. Bags don't, and the clerk stands on one to lift it or swap labels with it.
- A color or a kind on a label describes the thing itself, and not what it holds.
- A label that's swapped onto an open bag applies in that same turn, since no contents have changed.
- A bag that spills swallows nothing in that turn. Its inner bags come out still packed.
- Spilled things land, in the order they went in, on the nearest bare floor: north, east, south and
  then west. They tumble over other things, but not over a wall, a checkpoint or the counter. What
  has no room lands in a heap at the clerk's feet, and the board shows only its first thing.
- A bag that's inside out is gray, and keeps its label. Another contradiction turns it back.
- An inspector searches on every step onto the checkpoint, from either side. The search covers the
  bag in hand and a set number of layers in it, though a label such as "bags holding an axe" is
  judged at any depth. At a checkpoint the clerk can only walk.
- The counter accepts property at any depth, and doesn't mind what else is in the bag.
- A refused move takes no turn.
- A finished room says how to go on, or gives the game's ending, for as long as it stays finished.
- A room keeps its state, and all that U could take back, when the player leaves it. Undo and
  restart keep its stamp, best score and best finish.
- R puts the room back to its start at once. The count, the ledger and a best score go only by the
  turns since then. At turn 0, R gives up nothing, and leaves nothing more to undo.
- Backspace does whatever U does, even on a terminal that sends it as Ctrl-H.
- At turn 0, U brings back the room's latest attempt that was given up, exactly as it stood: board,
  bags, turn count, ledger and news, even if the news was of a move refused in this sitting.
- A room's best finish is its shortest, and of two with the same score, the earlier. It's kept even
  if its turns are undone, and saves from before there was a B have it too.
- B puts the best finish in place of the attempt, exactly as it stood when it reached the counter:
  board, bags, turn count, ledger and news. U steps back through it, and play can go on from any of
  its turns.
- B gives up the attempt just as R does, by rule 7. So once U has gone back through the finish to
  turn 0, one more U brings back the attempt that B replaced.
- B does nothing, and even leaves the news of a refused move, in a room that has no stamp or stands
  at its best finish. A different finish with the same score isn't the best, so B replaces it. B
  does nothing in the ledger, the handbook or the register.
- There's something to lose when saving is off or is failing, and any room has a stamp, or anything
  that U could take back. Then Q asks first, on every page. Otherwise it quits at once.
- The question takes the place of the line of keys, and stands out from it. In a window that's too
  small, it takes the place of the message.
- Y, in either case, answers the question by quitting with exit code 0. Any other key, even Q or
  Ctrl-Z, only withdraws it. It stays through a resize, a paste, or a key that the terminal library
  doesn't recognize, such as the keypad's 5 without Num Lock.
- Ctrl-C and signals end the game at once, even while the question shows.
- A sitting opens on the board of the room that was left, with every room as it stood, and all that
  U could take back. Only the news of refused moves is forgotten. A missing or empty file is a new
  game.
- A change is a turn, an undo, a restart, bringing back the best finish or a move to another room. A
  refused move isn't one, and nor is a page, or a U, R or B that has nothing to do.
- Each change is written as it's made, so Q, Ctrl-C, SIGTERM, closing the window and a kill lose
  nothing that the screen has shown. A power cut may lose what was done since a sitting last ended
  properly, with no failure.
- If all is written but the ending fails, standard error has one line, with the file, the reason and
  "may not survive a power cut". The exit code is the usual one. That sitting counts as a killed
  one, until a later one ends with no failure.
- A proper end counts even if its sitting changed nothing, so long as the save can be written. One
  that can only be read then ends quietly.
- The first proper end after a killed sitting replaces the file with a new copy, since a failed sync
  can spoil a file unseen. A symbolic link and the permissions stay, but other hard links keep the
  old file. A file that can't be replaced, as in a read-only folder, is written again in place.
- With 50,000 turns kept, the game opens within two seconds, and keys answer at once.
- From the first change that isn't saved, the heading shows NOT SAVED in place of the count of
  stamps. Play goes on, the last good save still opens, and every key tries again, Q included. If
  the game ends unsaved, standard error says why, and the exit code is the usual one.
- The game makes no folders. It makes a missing file as it starts, so that the file is in use from
  then on. A save that can be read but not written opens, and then saving fails. Games that can only
  read it may share it with each other, but not with one that can write it.
- A file is refused if it can't be read, isn't a regular file, isn't a save, is damaged or is in
  use. The game doesn't start, standard error names the file and says why, and the exit code is 1.
- Whenever standard error says that a file is damaged or isn't a save, even as a sitting ends, it
  adds "To start a new game, move that file away."
- A save that's cut short or has a gap of zeros is damaged, unless all that's missing is from
  sittings that were killed or lost power, with no proper end since. Then it opens at the last whole
  change before the gap, even if that's one byte long. What follows a gap isn't progress, and may go
  with no warning.
- The limit is the header, a save's first 38 bytes. A file that has lost any of that, and isn't
  empty, could be any file. So it's refused, even if it's from a first sitting that was killed.
- A save holds every change, even those that were undone, and opens by playing them again. One with
  a move that the rooms refuse is damaged, so changing a room or a rule can spoil old saves.
- If the file is deleted or emptied during play, the next key writes all of it again, and all of it
  then counts as this sitting's. If other progress or anything else turns up in its place, that's
  left alone, and saving fails.
- M opens the register from any page, and closes it. It has a line for each room: number, title,
  par, the best score if it's stamped, and the turn unless that's 0.
- The register opens with the current room chosen, and marked by ">". Up and Down, or W and S, move
  the choice and stop at the ends. Enter goes to the chosen room, and Esc or M goes back.
