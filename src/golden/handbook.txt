╭ The Bag Collector: a clerk's handbook ───────────────────────────────────────╮
│ ←↑↓→ or WASD  Walk. Items block the way, but you can stand on a bag.         │
│ Space         Lift the bag underfoot, put yours down, or exchange the two.   │
│ E             Open or shut the bag in hand.                                  │
│ X             Swap the labels of the bag in hand and the bag underfoot.      │
│ U and R       Undo a turn, or restart the room. U takes back a restart too.  │
│ B             Bring back your best finish. U then steps back through it.     │
│ N and P       Go to the next or the previous room.                           │
│ L             Read the ledger, which explains all that has happened here.    │
│ M             Open the register, to see what's left and choose a room.       │
│                                                                              │
│ 1. Carry everything on the ticket to the CLAIM counter, in one bag.          │
│ 2. After each move, an open bag swallows whatever is under you or on the     │
│    four tiles beside you, if its label describes it. A * marks what it       │
│    describes.                                                                │
│ 3. Labels are judged as things stood at the start of the turn. A bag holds   │
│    whatever its inner bags hold.                                             │
│ 4. An open bag that fits its own label spills, rather than swallow itself.   │
│ 5. If swallowing itself would make the label false, the bag also turns       │
│    inside out, and shows its gray lining.                                    │
│ 6. An inspector stops you for anything forbidden that the search turns up.   │
│ The game saves by itself as you play, unless you start it with --no-save.    │
╰──────────────────────────────────────────────────────────────────────────────╯
↑↓ scroll  Esc back  Q quit
