// Draws a room from above.
import extra/tui { Frame, Style }
import ./plan { Spot }
import ./things { Color, Thing }
import ./vault { Vault }

// A tile is five columns by two rows, which is nearly square and has room for a word.
const tile_width = 5
const tile_height = 2

// Rooms are nine tiles by six, so that the whole game fits in 80 columns by 24 rows.
pub const width = 9 * tile_width
pub const height = 6 * tile_height

const wall_style = Style { color: :numbered(239) }
const floor_style = Style { dim: true }
pub const inspector_style = Style { color: :magenta, bold: true }
pub const counter_style = Style { color: :cyan, bold: true }
const clerk_style = Style { bold: true }

table shade(color: Color) -> u8 {
  :red  => 203
  :blue => 75
  :gold => 220
  :jade => 78
  :tan  => 180
  :gray => 247
}

// Colors are always named in words too, so the game can be played without them.
pub fn ink(color: Color) -> Style { Style { color: :numbered(shade(color)) } }

pub fn draw(edit frame: Frame, vault: Vault) {
  for y, row in vault.plan.rows {
    for x, tile in row {
      spot = Spot { x, y }
      match tile {
        :wall => put_tile(edit frame, spot, "▒▒▒▒▒", "▒▒▒▒▒", wall_style)
        :floor => put_tile(edit frame, spot, "", "  ·", floor_style)
        :counter => put_tile(edit frame, spot, "CLAIM", "▛▀▀▀▜", counter_style)
        :checkpoint(inspector) =>
          put_tile(edit frame, spot, "▗█▖".pad_start(4), " {inspector.name}", inspector_style)
      }
    }
  }

  // A heap shows only what was put there first, which among bags is the one lifted next.
  for at, lying in vault.floor {
    if vault.floor[..at].any(earlier => earlier.spot == lying.spot) { continue }
    draw_thing(edit frame, lying.spot, lying.thing)
    if lying.spot != vault.clerk and is_tempting(vault, lying.thing) {
      frame.put((lying.spot.x + 1) * tile_width - 1, lying.spot.y * tile_height, "*", clerk_style)
    }
  }

  draw_clerk(edit frame, vault)
}

// The screen puts a star on whatever the label in hand describes.
pub fn is_tempting(vault: Vault, thing: Thing) -> Bool {
  vault.hand is some(held) and held.label.describes(thing)
}

fn draw_thing(edit frame: Frame, spot: Spot, thing: Thing) {
  match thing {
    :item(item) => {
      style = Style { ..ink(item.color), reverse: true }
      put_tile(edit frame, spot, item.color.name.pad_end(4), item.kind.name.pad_end(4), style)
    }
    :bag(bag) => {
      bottom = if bag.contents.is_empty() { "╰───╯" } else { "╰▄▄▄╯" }
      put_tile(edit frame, spot, "╭┴{bag.letter}┴╮", bottom, ink(bag.color()))
    }
  }
}

fn draw_clerk(edit frame: Frame, vault: Vault) {
  put_tile(edit frame, vault.clerk, " (\") ", " /█\\ ", clerk_style)
  if vault.hand is some(held) {
    mouth = if vault.is_open { "\\_{held.letter}_/" } else { " ({held.letter}) " }
    put_half(edit frame, vault.clerk, 1, mouth, Style { ..ink(held.color()), bold: true })
  }
}

fn put_tile(edit frame: Frame, spot: Spot, top: Str, bottom: Str, style: Style) {
  put_half(edit frame, spot, 0, top, style)
  put_half(edit frame, spot, 1, bottom, style)
}

fn put_half(edit frame: Frame, spot: Spot, half: Int, text: Str, style: Style) {
  frame.put(spot.x * tile_width, spot.y * tile_height + half, text, style)
}
