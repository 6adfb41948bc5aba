// Play for tests to draw. Random keys would never finish a room, so this follows its solution too.
import ./rooms { rooms }
import ./solutions { solutions }

// A visit to one room, which follows its solution for a while and then strays.
pub data Detour { room_choice: u8, followed: u8, stray_choices: List<u8> }

pub fn Detour.room(self) -> Size { @room_choice % rooms.size }

// None, some or all of the solution.
pub fn Detour.opening(self) -> Text {
  solutions[@room()].first_bytes(@followed % (rooms[@room()].par + 1))
}

pub fn Detour.strays(self, among: Str) -> Text {
  @stray_choices.first_items(40).map(choice => one_key(among, choice)).join("")
}

// One stretch of a game that goes from room to room.
pub type Step =
  | stray(u8)
  | command(u8)
  | rewind(u8)
  | follow(u8)
  | solve(dawdles: Bool)
  | tie(u8)
  | bring_back

pub fn Step.keys(self, room: Size) -> Text {
  solution = solutions[room]
  match self {
    :stray(choice) => one_key("wasd xe", choice)
    :command(choice) => one_key("unpr", choice)
    :rewind(count) => "u".repeat(count % 50)
    :follow(count) => "r{solution.first_bytes(count % solution.size)}"
    :solve(dawdles) => "r{if dawdles { there_and_back(solution) } else { "" }}{solution}"
    :tie(choice) => "r{["da", "ws", "sw"][choice % 3]}{solution}"
    :bring_back => "b"
  }
}

fn one_key(among: Str, choice: u8) -> Text { "{among.char_list()[choice % among.size]}" }

// Every solution starts by walking north or east.
fn there_and_back(solution: Str) -> Str {
  if solution.starts_with("w") { "ws" } else { "da" }
}
