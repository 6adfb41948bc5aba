// The rooms of the vault, in the order that they teach the game. solutions.tests solves each one.
import ./inspector { Inspector }
import ./layout { bag, item, lay_out, wanted }
import ./vault { Vault }

// `par` is the number of turns in the shortest solution that we know.
pub data Room { title: Text, note: Text, par: Size, start: Vault }

pub const rooms: List<Room> = [
  red_things(),
  second_thoughts(),
  nothing_to_declare(),
  bag_in_a_bag(),
  eating_its_words(),
  a_turns_grace(),
  empty_promises(),
  russells_bag(),
  the_price_of_a_key(),
  three_deep(),
  shades_of_gray(),
  the_bag_collector(),
]

fn red_things() -> Room {
  Room {
    title: "Red Things",
    note: "Clerks may only handle bags. Stand on bag A, lift it with Space and open it with E. "
      + "An open bag swallows whatever it passes that fits its label.",
    par: 24,
    start: lay_out(
      """
        ...######
        @.A#.c.#k
        ...#.#.#.
        #.##.#h..
        #.hh.#.#.
        ######b#>
        """,
      bags: [bag('A', :tan, :colored(:red))],
      items: [
        ('h', item(:red, :hat)),
        ('c', item(:red, :cup)),
        ('k', item(:red, :key)),
        ('b', item(:blue, :key)),
      ],
      ticket: [wanted(:red, :key)],
    ),
  }
}

fn second_thoughts() -> Room {
  Room {
    title: "Second Thoughts",
    note: "Everything on the ticket has to arrive in one bag. Carry one bag, stand on another "
      + "and press X to swap their labels.",
    par: 17,
    start: lay_out(
      """
        @..#...#o
        .A.h.B.#h
        ...#...#.
        #####c##.
        >.g......
        ###k#####
        """,
      bags: [bag('A', :tan, :any_of(:hat)), bag('B', :jade, :colored(:blue))],
      items: [
        ('h', item(:red, :hat)),
        ('c', item(:blue, :cup)),
        ('g', item(:blue, :gem)),
        ('o', item(:blue, :owl)),
        ('k', item(:gold, :key)),
      ],
      ticket: [wanted(:red, :hat), wanted(:blue, :gem)],
    ),
  }
}

fn nothing_to_declare() -> Room {
  Room {
    title: "Nothing to Declare",
    note: "An open bag has no discretion, so shut it when you must. If it swallows something "
      + "that you regret, U takes back the turn.",
    par: 27,
    start: lay_out(
      """
        @A.#c##g#
        ##.h...h.
        ########.
        ###c###c.
        >.1..h...
        #########
        """,
      bags: [bag('A', :tan, :colored(:blue))],
      items: [('h', item(:blue, :hat)), ('c', item(:blue, :cup)), ('g', item(:blue, :gem))],
      inspectors: [Inspector { name: "Pym", forbids: :any_of(:cup), depth: 1 }],
      ticket: [wanted(:blue, :gem)],
    ),
  }
}

fn bag_in_a_bag() -> Room {
  Room {
    title: "A Bag in a Bag",
    note: "Keys may not leave the vault, and yet the ticket asks for one. Happily, Pym is not a "
      + "thorough man, and bags are things too.",
    par: 34,
    start: lay_out(
      """
        k.r.#####
        ###.#....
        .A..#.##.
        @...1.#..
        ..B.#.#.#
        #####h#.>
        """,
      bags: [bag('A', :tan, :any_of(:key)), bag('B', :blue, :colored(:tan))],
      items: [('k', item(:gold, :key)), ('r', item(:red, :key)), ('h', item(:tan, :hat))],
      inspectors: [Inspector { name: "Pym", forbids: :any_of(:key), depth: 1 }],
      ticket: [wanted(:gold, :key)],
    ),
  }
}

fn eating_its_words() -> Room {
  Room {
    title: "Eating Its Words",
    note: "Nothing comes out of a bag by hand. But a bag that fits its own label would have to "
      + "swallow itself, and spills instead.",
    par: 24,
    start: lay_out(
      """
        #...#####
        @.A.#...#
        #...#.#.#
        #.#.1.#.#
        #B..###.>
        #########
        """,
      bags: [
        bag('A', :red, :any_of(:gem), [item(:gold, :axe), item(:jade, :gem)]),
        bag('B', :tan, :colored(:red)),
      ],
      inspectors: [Inspector { name: "Orr", forbids: :bags_holding(:axe), depth: 0 }],
      ticket: [wanted(:jade, :gem)],
    ),
  }
}

fn a_turns_grace() -> Room {
  Room {
    title: "A Turn's Grace",
    note: "Labels are judged as things stood at the start of the turn. A bag that has just come "
      + "to fit its own label gives you one move to shut it.",
    par: 41,
    start: lay_out(
      """
        @.A#k#...
        ...#.#...
        B....1...
        ####.###r
        #######.r
        >.r.....#
        """,
      bags: [bag('A', :tan, :any_of(:key)), bag('B', :blue, :bags_holding(:key))],
      items: [('k', item(:gold, :key)), ('r', item(:red, :key))],
      inspectors: [Inspector { name: "Pym", forbids: :any_of(:key), depth: 1 }],
      ticket: [wanted(:gold, :key)],
    ),
  }
}

fn empty_promises() -> Room {
  Room {
    title: "Empty Promises",
    note: "Someone has come for their luggage. An empty bag that swallowed itself would no "
      + "longer be empty, and that sort of thing turns a bag inside out.",
    par: 28,
    start: lay_out(
      """
        ..A#o#...
        @..#.#.C.
        ..B....#.
        ####h###.
        ##>.h.h..
        #########
        """,
      bags: [
        bag('A', :red, :empty_bags),
        bag('B', :blue, :any_of(:owl)),
        bag('C', :gold, :any_of(:hat)),
      ],
      items: [('o', item(:tan, :owl)), ('h', item(:jade, :hat))],
      ticket: [:bag('A'), :bag('B'), :bag('C')],
    ),
  }
}

fn russells_bag() -> Room {
  Room {
    title: "Russell's Bag",
    note: "Does the bag of all bags not holding themselves hold itself? Ask it. Every bag in "
      + "the vault has a gray lining.",
    par: 23,
    start: lay_out(
      """
        #...###o#
        @.A.##.h.
        #...1..#.
        #.B.####h
        #...#>.h.
        #########
        """,
      bags: [bag('A', :red, :colored(:red)), bag('B', :red, :bags_not_holding_themselves)],
      items: [('o', item(:red, :owl)), ('h', item(:red, :hat))],
      inspectors: [Inspector { name: "Fay", forbids: :colored(:red), depth: 0 }],
      ticket: [wanted(:red, :owl)],
    ),
  }
}

fn the_price_of_a_key() -> Room {
  Room {
    title: "The Price of a Key",
    note: "One of these labels only works on a bag with a key in it. What gets you past the "
      + "first inspector may not please the second.",
    par: 40,
    start: lay_out(
      """
        @.A#k#...
        ...g.1.D.
        B.C###...
        ########2
        #>.r.r...
        #########
        """,
      bags: [
        bag('A', :tan, :any_of(:gem)),
        bag('B', :blue, :bags_holding_no(:key)),
        bag('C', :jade, :any_of(:key)),
        bag('D', :red, :bags),
      ],
      items: [('k', item(:gold, :key)), ('g', item(:blue, :gem)), ('r', item(:red, :gem))],
      inspectors: [
        Inspector { name: "Pym", forbids: :any_of(:gem), depth: 1 },
        Inspector { name: "Orr", forbids: :bags_holding(:key), depth: 0 },
      ],
      ticket: [wanted(:blue, :gem)],
    ),
  }
}

fn three_deep() -> Room {
  Room {
    title: "Three Deep",
    note: "Vane opens the bags inside your bag. A swallowed bag takes its label with it, so "
      + "choose the innermost one with care.",
    par: 32,
    start: lay_out(
      """
        ###g#####
        #A...B###
        @..#..1..
        #..C.###.
        ########.
        ######>..
        """,
      bags: [
        bag('A', :red, :colored(:red)),
        bag('B', :blue, :any_of(:gem)),
        bag('C', :jade, :colored(:blue)),
      ],
      items: [('g', item(:gold, :gem))],
      inspectors: [Inspector { name: "Vane", forbids: :any_of(:gem), depth: 2 }],
      ticket: [wanted(:gold, :gem)],
    ),
  }
}

fn shades_of_gray() -> Room {
  Room {
    title: "Shades of Gray",
    note: "Three red bags, one red gem, and an inspector who has seen it all before.",
    par: 39,
    start: lay_out(
      """
        ####g####
        ###...###
        @..ABC.1.
        ###...##.
        ########.
        ####>....
        """,
      bags: [
        bag('A', :red, :colored(:red)),
        bag('B', :red, :colored(:gray)),
        bag('C', :red, :bags_holding_no_bag),
      ],
      items: [('g', item(:red, :gem))],
      inspectors: [Inspector { name: "Vane", forbids: :any_of(:gem), depth: 2 }],
      ticket: [wanted(:red, :gem)],
    ),
  }
}

fn the_bag_collector() -> Room {
  Room {
    title: "The Bag Collector",
    note: "The last ticket bears your own name. You seem to have lost three bags and an owl, "
      + "though certainly not an axe.",
    par: 42,
    start: lay_out(
      """
        o#...####
        x#.A.##..
        .x.B.1...
        ##.C.##.2
        ##.@.###.
        #####>...
        """,
      bags: [
        bag('A', :jade, :colored(:jade)),
        bag('B', :tan, :bags_holding(:owl)),
        bag('C', :gold, :empty_bags),
      ],
      items: [('o', item(:jade, :owl)), ('x', item(:jade, :axe))],
      inspectors: [
        Inspector { name: "Orr", forbids: :bags_holding(:axe), depth: 0 },
        Inspector { name: "Vane", forbids: :colored(:jade), depth: 2 },
      ],
      ticket: [wanted(:jade, :owl), :bag('A'), :bag('B'), :bag('C')],
    ),
  }
}
