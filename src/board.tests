import ./layout { bag, item, lay_out }
import ./moves { after }
import ./things { Kind, Label }
import ./vault { Lying }

fn drawn(vault: Vault) -> Frame {
  var frame = Frame.new((width, height))
  draw(edit frame, vault)
  frame
}

fn is_inked(vault: Vault, text: Str, color: Color) -> Bool {
  drawn(vault).runs().any(row => {
    row.any(run => run.text.contains(text) and run.style.color == ink(color).color)
  })
}

test "no two colors have the same ink" {
  (a, b) = (each(Color.all), each(Color.all))
  expect (ink(a) == ink(b)) == (a == b)
}

test "a thing is drawn in its color, and a bag that's inside out in gray" {
  room = lay_out("@A..k", [bag('A', :red, :empty_bags)], [('k', item(:gold, :key))])
  expect is_inked(room, "key", :gold)
  expect is_inked(room, "┴A┴", :red) and is_inked(after(room, "d "), "(A)", :red)
  expect is_inked(after(room, "d e d"), "┴A┴", :gray) and is_inked(after(room, "d e"), "(A)", :gray)
}

test "a heap shows the bag that would be lifted" {
  heap = [bag('B', :tan, :bags), bag('C', :tan, :bags), bag('D', :tan, :bags)]
  vault = after(lay_out("@A", [bag('A', :red, :bags, heap)]), "d ea")
  expect drawn(vault).text().contains("┴C┴") and after(vault, "d ").hand?.letter == 'C'
}

test "a heap has no star when the label doesn't describe the thing that shows" {
  heap = [bag('B', :tan, :bags), item(:blue, :hat), item(:red, :cup)]
  text = drawn(after(lay_out("@A", [bag('A', :red, :colored(:red), heap)]), "d ea")).text()
  expect text.contains("blue") and not text.contains("*")
}

// The clerk holds a bag with this label, and stands beside these things.
fn beside_heap(label: Label, heap: [Thing]) -> Vault {
  room = lay_out("@A.", [bag('A', :tan, label)])
  floor = room.floor + heap.map(thing => Lying { spot: Spot { x: 2, y: 0 }, thing })
  after(Vault.new(room.plan, room.clerk, floor), "d ")
}

// Each thing is an item of its kind, or a bag if it has none.
test "nothing shows through the top of any heap" (label: Label, looks: [(Color, Kind?); 3]) {
  heap = List.filled_by(3, at => match looks[at] {
    (color, some(kind)) => item(color, kind)
    (color, none) => bag(['B', 'C', 'D'][at], color, :bags)
  })

  expect drawn(beside_heap(label, heap)).runs() == drawn(beside_heap(label, heap[..1])).runs()
}
