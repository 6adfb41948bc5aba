// Reads an 80 by 24 screen as a player would, and says what each part of it ought to show. This
// calls none of the code that draws. It does use the game's wording, which words.tests spells out.
import ./model { Model }
import ./plan { Spot }
import ./things { Bag, Thing }
import ./vault { Vault }
import ./words

// Each tile is its top half and its bottom half, with a slash between them.
pub data Picture { tiles: List<List<Text>>, bags: List<Text> }

pub fn Picture.read(screen: Str) -> Picture {
  lines = screen.lines()[4..16]
  tiles = List.filled_by(6, y => List.filled_by(9, x => {
    "{cells(lines[2 * y], 1 + 5 * x, 5)}/{cells(lines[2 * y + 1], 1 + 5 * x, 5)}"
  }))

  var bags = List<Text>()
  for line in lines {
    text = cells(line, 48, 31)
    if text.is_blank() { continue }
    if text.starts_with(" ") {
      bags[bags.size - 1].add(" {text.trim()}")  // The line before this one has wrapped.
    } else {
      bags.push(text.trim())
    }
  }

  Picture { tiles, bags }
}

fn cells(line: Str, first: Int, count: Int) -> Text {
  line.char_list()[first..first + count].map(cell => "{cell}").join("")
}

// Returns everything between the board and the list of keys, as one line.
pub fn caption(screen: Str) -> Text { unwrapped(screen.lines()[17..23].join(" ")) }

// Returns the text in a page's panel as one line, without the border or the scroll bar.
pub fn page_text(screen: Str) -> Text {
  lines = screen.lines()
  unwrapped(lines[1..lines.size - 2].join(" ").replace("│", "").replace("┃", ""))
}

// Returns the text on one line, with single spaces between its words.
pub fn unwrapped(text: Str) -> Text { text.words().list().join(" ") }

pub fn Picture.of(vault: Vault) -> Picture {
  model = Model.of(vault)
  tiles = List.filled_by(6, y => List.filled_by(9, x => tile(vault, model, Spot { x, y })))

  var bags = List<Text>()
  if vault.hand is some(held) {
    place = if vault.is_open { " in hand, OPEN" } else { " in hand, shut" }
    bags += outline(held, place + if model.is_starred(:bag(held)) { " *" } else { "" })
  }

  for lying in vault.floor {
    :bag(bag) = lying.thing else continue
    place = if lying.spot == vault.clerk { " underfoot" } else { "" }
    bags += outline(bag, place + if model.is_starred(:bag(bag)) { " *" } else { "" })
  }

  Picture { tiles, bags }
}

fn tile(vault: Vault, model: Model, spot: Spot) -> Text {
  if spot == vault.clerk {
    held = vault.hand else return ` (") / /█\ `
    return if vault.is_open { " (\") /\\_{held.letter}_/" } else { " (\") / ({held.letter}) " }
  }

  if vault.floor.first_where(lying => lying.spot == spot) is some(lying) {
    is_starred = model.is_starred(lying.thing)
    return match lying.thing {
      :item(item) => {
        star = if is_starred { "*" } else { " " }
        "{item.color.name.pad_end(4)}{star}/{item.kind.name.pad_end(5)}"
      }
      :bag(bag) => {
        corner = if is_starred { "*" } else { "╮" }
        "╭┴{bag.letter}┴{corner}/" + if bag.contents.is_empty() { "╰───╯" } else { "╰▄▄▄╯" }
      }
    }
  }

  match vault.plan.rows[spot.y][spot.x] {
    :wall => "▒▒▒▒▒/▒▒▒▒▒"
    :floor => "     /  ·  "
    :counter => "CLAIM/▛▀▀▀▜"
    :checkpoint(inspector) => " ▗█▖ / {inspector.name.pad_end(4)}"
  }
}

// A bag and its label, and then behind a bar, its items and the outlines of its bags.
fn outline(bag: Bag, remark: Str) -> List<Text> {
  color = if bag.is_inside_out { "gray" } else { bag.cloth.name }
  var items = List<Text>(), inside = List<Text>()
  for thing in bag.contents {
    match thing {
      :item(item) => items.push("{item.color.name} {item.kind.name}")
      :bag(inner) => inside += outline(inner, "")
    }
  }

  if not items.is_empty() { inside.insert(0, items.join(", ")) }
  ["{bag.letter} {color} bag{remark}", words.quoted(bag.label)] + inside.map(line => "│ {line}")
}

// The ticket, and then each inspector's order.
pub fn orders(vault: Vault) -> Text {
  model = Model.of(vault)
  var text = "CLAIM"
  for sought in vault.plan.ticket {
    text.add(if model.carries(sought) { " [x] " } else { " [ ] " })
    text.add(words.sought_name(sought))
  }

  for row in vault.plan.rows {
    for tile in row {
      if tile is :checkpoint(it) { text.add(" {it.name} {words.standing_order(it)}") }
    }
  }

  text
}
