# Reviews

## 2027-01-07, of cffb607
One small bug, in how a damaged save is noticed. None in the rules, undo or B.

"The solution" below is room 1's: D D Space S A S S E D D D W W W D D S S D D W S S S.

### Bug: after a sitting that ends properly but makes no change, a damaged save may still open
Input, with an empty home folder:
1. Play the solution, and end the game with `kill -9`.
2. Start again. The heading says "turn 24 · best 24". Press Q, which exits with 0.
3. Cut the save short, with `truncate -s -50 ~/.bag-collector.save`, and start again.

The right answer is to refuse the file as damaged, exit with 1 and leave it alone. NOTES.md lets a
short save open only if what's missing is from killed sittings "with no proper end since", and step
2 is a proper end. The game does refuse it if step 1 ends with Q.

What it did: it opened with no warning at "turn 14 · par 24 · 0/12 stamped", without the stamp or
the best finish.

It needs no kill. End step 1 with Q, and in step 2 delete the file just before pressing Q, which
writes it again. Step 3 then opens at turn 14 too, though every sitting ended properly.

Either way, a gap does the same. With ten zeros at offset 58 in place of the cut, the game opened at
turn 4. The next move then shrank the file from 158 bytes to 63, so the intact records after the gap
were lost as well, which rule 11 forbids.

### For the owner to decide
NOTES.md allows each of these, but a player could lose progress by them.
- A killed sitting's save that has a gap opens at the gap, and the next move erases all that follows
  it. A save that's cut to nothing opens as a new game. Neither gives any warning. Should it?
- One saved move that the rooms refuse makes the whole save "damaged". So a change to one room could
  cost a player the stamps of all twelve. I tried this with a save that walks into a wall.
- If the disk fails as a sitting ends, all of that sitting is dropped, and the exit code is still 0.
  I only read this one's code, since I had no failing disk.

### What I tried
All of it was in the built game, on a terminal.
- About 110,000 random keys in 219 sittings, ended by Q or a kill, with all twelve rooms finished,
  ties for best, U, R and B. The heading, the board, the stars and the names in the Bags panel agreed
  with a model of my own, written from NOTES.md.
- A full search of that model finds no way under par in rooms 1 to 8. Rooms 9 to 12 were too large
  for it.
- Saves that were cut short, zeroed, doubled, someone else's, or held impossible moves. Saves that
  were deleted, emptied, renamed or replaced during play. Two games at once, also through a hard
  link. Symbolic links, pipes, devices, folders, odd names, and no home folder.
- Ctrl-C, Ctrl-Z, signals, a closed window, no terminal, pastes, odd keys, windows from 1 by 1 to 600
  by 200, and scrolling the ledger across undos, restarts and rooms.
- A 50,000-turn finish opens in 0.14 s and 160 MB, and keys answer at once. After 4,000 rounds of R
  and B on such a finish, it takes 1.6 s and 1.7 GB.

I didn't try a real power cut, or a save that its user may not write.

## 2027-01-07, of 59fd20f
A second look at the same code, where the review above didn't go. Two small bugs, both in opening a
save after a power cut. None in the rules or the screen. The bug above is still open.

Both bugs break this rule of NOTES.md: a save that's cut short or has a gap of zeros "opens at the
gap", if "all that's missing is from sittings that were killed or lost power". I made the gaps by
hand, and had no real power cut.

### Bug: a gap of one to four zeros in a killed sitting locks the player out of all earlier ones
Input, with an empty home folder:
1. Play the solution, and press Q. The save has 158 bytes.
2. Start again, press N D D, and end the game with `kill -9`.
3. Zero the first three bytes of that sitting, and start again:
   `dd if=/dev/zero of=$HOME/.bag-collector.save bs=1 seek=158 count=3 conv=notrunc`

The right answer is to open room 1 at "turn 24 · best 24", since all of step 1 is intact. The game
does that with `count=5` or `count=6`.

What it did: with a count of 1, 2, 3 or 4, it said "it's damaged" and exited with 1. The stamp is
out of reach unless the player mends the file by hand.

A power cut could leave such a gap, though rarely. A save of 811 changes ends 3 bytes before the end
of a 4,096-byte block. If the next sitting's bytes reach the following block but not that one, the
gap is 3 zeros. That file was refused too.

### Bug: a first sitting that loses the start of its file stops the game from starting
Input, with an empty home folder:
1. Play the solution, and end the game with `kill -9`.
2. Replace all 158 bytes of the save with zeros, as a power cut can when the file's size reaches the
   disk and its bytes don't. Start again.

The right answer is a new game, since all that's missing is from a killed sitting. The game gives
that if the file is cut to 38 bytes.

What it did: it said "it isn't a save of this game" and exited with 1. Cutting the file to 20 bytes
gave the same, and to 30 gave "it's damaged". No more progress is lost, but the game won't start
until the file is deleted. If refusing such a file is meant, then it's NOTES.md that's wrong.

### For the owner to decide
- The review above only read what happens if the disk fails as a sitting ends. I ran it, by making
  the last `fsync` fail with EIO, ENOSPC or EINVAL. The heading showed the new stamp and no warning,
  and Q asked nothing. The game then said "not saved", exited with 0, and had cut the whole sitting
  out of the file. So on a disk that can't sync at all, Q would lose every sitting, where a kill
  would keep it. NOTES.md allows this. Should it?
- Backspace doesn't undo on a terminal that sends it as Ctrl-H, even with `stty erase ^H`. U works.
- Alt and a letter count as two keys, Esc and then the letter. So while Q's question shows, Alt-D
  withdraws it and walks, and Alt-R withdraws it and restarts the room. U takes either back.

### What I tried
- A search of rooms 9 to 12, in a model of my own that lets a bag spill in any order. It finds par,
  and nothing shorter. With the review above, that covers all twelve rooms.

The rest was in the built game, on a terminal.
- Saves and folders that may not be written or read, two games sharing a read-only save, and making
  it writable during play. All went as NOTES.md says.
- Failing locks, and writes that fail once. The first shows NOT SAVED, and the second recovers. If
  only the very last write at Q fails, the game says "not saved", though nothing is lost.
- 36 ledgers of random play, in every room, scrolled line by line in windows 80 to 100 wide. Each
  had the same words as in a window large enough for all of it. A ledger of 200,000 turns opens and
  scrolls at once, though its turn numbers then touch the text.
- Arrow and function keys as xterm, rxvt and the Linux console send them, Esc with a key right
  behind it, odd values of TERM, LANG and HOME, NO_COLOR, and odd command lines. After a paste whose
  end marker never came, no key worked, not even Ctrl-C. That took a faulty terminal of my making.
