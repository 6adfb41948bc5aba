// The rooms of the vault, in the order that they teach the game.
import ./layout { bag, item, lay_out, wanted }
import ./vault { Vault }

pub data Room { title: Text, note: Text, start: Vault }

pub const rooms: List<Room> = [red_things()]

fn red_things() -> Room {
  Room {
    title: "Red Things",
    note: "Clerks may only handle bags. Stand on bag A, lift it with Space and open it with E. An open bag swallows whatever it passes that fits its label.",
    start: lay_out(
      """
        ...######
        @.A#.c.#k
        ...#.#.#.
        #.##.#h..
        #.hh.#.#.
        ######b#>
        """,
      [bag('A', :tan, :colored(:red))],
      [
        ('h', item(:red, :hat)),
        ('c', item(:red, :cup)),
        ('k', item(:red, :key)),
        ('b', item(:blue, :key)),
      ],
      ticket: [wanted(:red, :key)],
    ),
  }
}
