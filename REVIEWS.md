# Reviews

## 2027-01-07, of cffb607
One small bug, in how a damaged save is noticed. None in the rules, undo or B.

"The solution" below is room 1's: D D Space S A S S E D D D W W W D D S S D D W S S S.

### Bug: after a sitting that ends properly but makes no change, a damaged save may still open
Input, with an empty home folder:
1. Play the solution, and end the game with `kill -9`.
2. Start again. The heading says "turn 24 · best 24". Press Q, which exits with 0.
3. Cut the save short, with `truncate -s -50 ~/.bag-collector.save`, and start again.

The right answer is to refuse the file as damaged, exit with 1 and leave it alone. NOTES.md lets a
short save open only if what's missing is from killed sittings "with no proper end since", and step
2 is a proper end. The game does refuse it if step 1 ends with Q.

What it did: it opened with no warning at "turn 14 · par 24 · 0/12 stamped", without the stamp or
the best finish.

It needs no kill. End step 1 with Q, and in step 2 delete the file just before pressing Q, which
writes it again. Step 3 then opens at turn 14 too, though every sitting ended properly.

Either way, a gap does the same. With ten zeros at offset 58 in place of the cut, the game opened at
turn 4. The next move then shrank the file from 158 bytes to 63, so the intact records after the gap
were lost as well, which rule 11 forbids.

### For the owner to decide
NOTES.md allows each of these, but a player could lose progress by them.
- A killed sitting's save that has a gap opens at the gap, and the next move erases all that follows
  it. A save that's cut to nothing opens as a new game. Neither gives any warning. Should it?
- One saved move that the rooms refuse makes the whole save "damaged". So a change to one room could
  cost a player the stamps of all twelve. I tried this with a save that walks into a wall.
- If the disk fails as a sitting ends, all of that sitting is dropped, and the exit code is still 0.
  I only read this one's code, since I had no failing disk.

### What I tried
All of it was in the built game, on a terminal.
- About 110,000 random keys in 219 sittings, ended by Q or a kill, with all twelve rooms finished,
  ties for best, U, R and B. The heading, the board, the stars and the names in the Bags panel agreed
  with a model of my own, written from NOTES.md.
- A full search of that model finds no way under par in rooms 1 to 8. Rooms 9 to 12 were too large
  for it.
- Saves that were cut short, zeroed, doubled, someone else's, or held impossible moves. Saves that
  were deleted, emptied, renamed or replaced during play. Two games at once, also through a hard
  link. Symbolic links, pipes, devices, folders, odd names, and no home folder.
- Ctrl-C, Ctrl-Z, signals, a closed window, no terminal, pastes, odd keys, windows from 1 by 1 to 600
  by 200, and scrolling the ledger across undos, restarts and rooms.
- A 50,000-turn finish opens in 0.14 s and 160 MB, and keys answer at once. After 4,000 rounds of R
  and B on such a finish, it takes 1.6 s and 1.7 GB.

I didn't try a real power cut, or a save that its user may not write.
