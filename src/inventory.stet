// Lists every bag in the room, with its label and what it holds.
import extra/term_ui as ui
import extra/tui { Run, Style }
import ./board { ink, is_tempting }
import ./things { Bag }
import ./vault { Vault }
import ./words

pub fn show(vault: Vault) {
  if vault.hand is some(held) {
    show_loose_bag(vault, held, if vault.is_open { " in hand, OPEN" } else { " in hand, shut" })
  }

  for lying in vault.floor {
    if lying.thing is :bag(bag) {
      show_loose_bag(vault, bag, if lying.spot == vault.clerk { " underfoot" } else { "" })
    }
  }
}

fn show_loose_bag(vault: Vault, bag: Bag, place: Str) {
  star = if is_tempting(vault, :bag(bag)) { " *" } else { "" }
  show_bag(bag, place + star, 0)
}

fn show_bag(bag: Bag, remark: Str, depth: Size) {
  margin = "│ ".repeat(depth)
  line(margin, [
    Run {
      text: "{bag.letter} {bag.color().name} bag",
      style: Style { ..ink(bag.color()), bold: true },
    },
    Run { text: remark, style: Style { bold: true } },
  ])
  line(margin, [Run { text: words.quoted(bag.label), style: Style { italic: true } }])

  var items = List<Run>()
  for thing in bag.contents {
    :item(item) = thing else continue
    if not items.is_empty() { items.push(Run { text: ", " }) }
    items.push(Run { text: words.item_name(item), style: ink(item.color) })
  }

  if not items.is_empty() { line("{margin}│ ", items) }
  for thing in bag.contents {
    if thing is :bag(inner) { show_bag(inner, "", depth + 1) }
  }
}

// The runs wrap to the right of the margin.
fn line(margin: Str, take runs: List<Run>) {
  ui.row(() => {
    ui.label(margin, style: Style { dim: true }, width: :fixed(margin.char_count()))
    ui.styled_text(runs, width: :fill)
  })
}
