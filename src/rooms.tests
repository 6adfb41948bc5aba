import ./model { Model }
import ./moves { action_of, after }
import ./solutions { solutions }
import ./things { Thing }
import ./vault { Action }

fn letters(thing: Thing) -> List<Char> {
  :bag(found) = thing else return []
  [found.letter] + found.contents.flat_map(inner => letters(inner))
}

test "every room can be finished in its par" {
  expect solutions.size == rooms.size
  at = each(0..rooms.size)
  expect after(rooms[at].start, solutions[at]).is_finished()
  expect solutions[at].size == rooms[at].par
}

test "every room fits the board, has a ticket, and gives each bag its own letter" {
  start = rooms[each(0..rooms.size)].start
  expect start.plan.rows.size == 6 and start.plan.rows.all(row => row.size == 9)
  expect not start.plan.ticket.is_empty()
  found = start.floor.flat_map(lying => letters(lying.thing))
  expect Set.of(found).size == found.size
}

// Following the solution for a while first reaches nests that random moves seldom build.
test "every room agrees with the model" (followed: u8, strays: List<Action>) {
  for at, room in rooms {
    opening = solutions[at].char_list().first_items(followed % (room.par + 1)).map(action_of)
    var vault = copy room.start, model = Model.of(room.start)
    for action in opening + strays {
      var is_allowed = true
      _ = vault.play(action) catch _ { is_allowed = false }
      expect model.play(action) == is_allowed and model.agrees_with(vault)
    }
  }
}
