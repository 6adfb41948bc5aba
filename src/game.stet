// A sitting at the game: the room that's being played, and what has happened in it.
import ./rooms { Room, rooms }
import ./vault { Action, Event, Refusal, Vault }

// A turn that has been played.
pub data Turn { events: List<Event> }

pub type Game {
  pub readonly room_index: Size,
  pub readonly vault: Vault,
  pub readonly turns: List<Turn> = [],
  // Why the last action was refused, if it was.
  pub readonly refusal: Refusal? = none,
}

pub fn Game.new(room_index: Size) -> Game { Game { room_index, vault: rooms[room_index].start } }

pub fn Game.room(self) -> read Room { rooms[@room_index] }

pub fn Game.play(edit self, action: Action) {
  events = @vault.play(action) catch refusal {
    @refusal = refusal
    return
  }

  @refusal = none
  @turns.push(Turn { events })
}
