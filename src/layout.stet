// Turns a drawing of a room into a Vault. Drawings are part of the program, so a mistake in one is
// a panic.
import ./inspector { Inspector }
import ./plan { Plan, Spot, Tile }
import ./things { Bag, Color, Item, Kind, Label, Sought, Thing }
import ./vault { Lying, Vault }

pub fn item(color: Color, kind: Kind) -> Thing { :item(Item { color, kind }) }

pub fn wanted(color: Color, kind: Kind) -> Sought { :item(Item { color, kind }) }

pub fn bag(letter: Char, cloth: Color, label: Label, take contents: List<Thing> = []) -> Thing {
  :bag(Bag { letter, cloth, label, contents })
}

// In a drawing, # is a wall, a dot is bare floor, @ is the clerk and > is the counter. A capital is
// the one of `bags` that has that letter, a small letter is one of `items`, and 1 is the first of
// `inspectors`.
pub fn lay_out(
  drawing: Str,
  bags: [Thing] = [],
  items: [(Char, Thing)] = [],
  inspectors: [Inspector] = [],
  ticket: [Sought] = [],
) -> Vault {
  var rows = List<List<Tile>>(), clerks = List<Spot>(), floor = List<Lying>()
  for y, line in drawing.lines() {
    var row = List<Tile>()
    for x, mark in line.char_list() {
      spot = Spot { x, y }
      var tile = Tile.floor
      match mark {
        '.' => {}
        '#' => tile = :wall
        '>' => tile = :counter
        '@' => clerks.push(spot)
        '1'..='9' => tile = :checkpoint(inspectors[Int(mark) - Int('1')])
        'A'..='Z' => floor.push(Lying { spot, thing: lettered(bags, mark) })
        else => floor.push(Lying { spot, thing: marked(items, mark) })
      }

      row.push(tile)
    }

    rows.push(row)
  }

  [clerk] = clerks else panic("a room has one clerk")
  Vault.new(Plan { rows, ticket }, clerk, floor)
}

fn lettered(bags: [Thing], letter: Char) -> Thing {
  bags.first_where(thing => thing is :bag(it) and it.letter == letter) else panic("no bag {letter}")
}

fn marked(items: [(Char, Thing)], mark: Char) -> Thing {
  (_, thing) = items.first_where(pair => pair.0 == mark) else panic("no item {mark}")
  thing
}
