import ./layout { bag, item, lay_out }
import ./moves { after }

fn drawn(vault: Vault) -> Frame {
  var frame = Frame.new((width, height))
  draw(edit frame, vault)
  frame
}

fn is_inked(vault: Vault, text: Str, color: Color) -> Bool {
  drawn(vault).runs().any(row => {
    row.any(run => run.text.contains(text) and run.style.color == ink(color).color)
  })
}

test "no two colors have the same ink" {
  (a, b) = (each(Color.all), each(Color.all))
  expect (ink(a) == ink(b)) == (a == b)
}

test "a thing is drawn in its color, and a bag that's inside out in gray" {
  room = lay_out("@A..k", [bag('A', :red, :empty_bags)], [('k', item(:gold, :key))])
  expect is_inked(room, "key", :gold)
  expect is_inked(room, "┴A┴", :red) and is_inked(after(room, "d "), "(A)", :red)
  expect is_inked(after(room, "d e d"), "┴A┴", :gray) and is_inked(after(room, "d e"), "(A)", :gray)
}

test "a heap shows the bag that would be lifted" {
  heap = [bag('B', :tan, :bags), bag('C', :tan, :bags), bag('D', :tan, :bags)]
  vault = after(lay_out("@A", [bag('A', :red, :bags, heap)]), "d ea")
  expect drawn(vault).text().contains("┴C┴") and after(vault, "d ").hand?.letter == 'C'
}

test "a heap has no star when the label doesn't describe the thing that shows" {
  heap = [bag('B', :tan, :bags), item(:blue, :hat), item(:red, :cup)]
  text = drawn(after(lay_out("@A", [bag('A', :red, :colored(:red), heap)]), "d ea")).text()
  expect text.contains("blue") and not text.contains("*")
}
