// The rooms of the vault, in the order that they teach the game.
import ./layout { bag, item, lay_out }
import ./vault { Vault }

pub data Room { title: Text, note: Text, start: Vault }

pub const rooms: List<Room> = [red_things()]

fn red_things() -> Room {
  Room {
    title: "Red Things",
    note: "Welcome to Lost Property.",
    start: lay_out(
      """
        ...######
        @.A#.h.##
        ...#.#.##
        #.##.#...
        #.hh.#...
        ######...
        """,
      [bag('A', :tan, :colored(:red))],
      [('h', item(:red, :hat))],
    ),
  }
}
