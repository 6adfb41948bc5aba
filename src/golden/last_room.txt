12. The Bag Collector                            turn 32 · par 42 · 0/12 stamped
The last ticket bears your own name. You seem to have lost three bags and an
owl, though certainly not an axe.
╭─────────────────────────────────────────────╮╭ Bags ─────────────────────────╮
│     ▒▒▒▒▒               ▒▒▒▒▒▒▒▒▒▒▒▒▒▒▒▒▒▒▒▒││A gray bag in hand, OPEN *     │
│  ·  ▒▒▒▒▒  ·    ·    ·  ▒▒▒▒▒▒▒▒▒▒▒▒▒▒▒▒▒▒▒▒││“bags holding an owl”          │
│     ▒▒▒▒▒               ▒▒▒▒▒▒▒▒▒▒          │││ B tan bag                    │
│  ·  ▒▒▒▒▒  ·    ·    ·  ▒▒▒▒▒▒▒▒▒▒  ·    ·  │││ “jade things”                │
│                (")       ▗█▖                │││ │ jade owl                   │
│  ·    ·    ·  \_A_/  ·   Orr   ·    ·    ·  ││C gold bag underfoot           │
│▒▒▒▒▒▒▒▒▒▒          jade ▒▒▒▒▒▒▒▒▒▒      ▗█▖ ││“empty bags”                   │
│▒▒▒▒▒▒▒▒▒▒  ·    ·  axe  ▒▒▒▒▒▒▒▒▒▒  ·   Vane││                               │
│▒▒▒▒▒▒▒▒▒▒     jade      ▒▒▒▒▒▒▒▒▒▒▒▒▒▒▒     ││                               │
│▒▒▒▒▒▒▒▒▒▒  ·  axe    ·  ▒▒▒▒▒▒▒▒▒▒▒▒▒▒▒  ·  ││                               │
│▒▒▒▒▒▒▒▒▒▒▒▒▒▒▒▒▒▒▒▒▒▒▒▒▒CLAIM               ││                               │
│▒▒▒▒▒▒▒▒▒▒▒▒▒▒▒▒▒▒▒▒▒▒▒▒▒▛▀▀▀▜  ·    ·    ·  ││                               │
╰─────────────────────────────────────────────╯╰───────────────────────────────╯
CLAIM [x] the jade owl [x] bag A [x] bag B [ ] bag C
Orr forbids “bags holding an axe”, and never opens a bag.
Vane forbids “jade things”, and opens your bag and the bags directly inside it.
Bag A swallows bag B, because its label says “bags holding an owl”.


←↑↓→ walk  Space lift/drop  E open/shut  X swap  U undo  M rooms  ? help  Q quit
