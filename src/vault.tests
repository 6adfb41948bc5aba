import ./layout { bag, item, lay_out }
import ./moves { after }
import ./things { Label }

fn two_bags() -> Vault {
  lay_out("@AB.", [bag('A', :tan, :any_of(:key)), bag('B', :blue, :any_of(:hat))])
}

fn letter_and_label(bag: Bag?) -> (Char, Label)? { bag.map(it => (it.letter, it.label)) }

test "the clerk walks on floor, but not through a wall or off the plan" {
  var vault = after(lay_out("@.#"), "d")
  expect vault.play(:walk(each(:north, :east, :south))) fails :wall
  expect vault.clerk == Spot { x: 1, y: 0 }
}

test "an item blocks the way, and a bag doesn't" {
  var vault = after(lay_out("@Ah", [bag('A', :tan, :bags)], [('h', item(:red, :hat))]), "d")
  expect vault.play(:walk(:east)) fails :blocked(Item { color: :red, kind: :hat })
}

test "the clerk lifts a bag, exchanges it for another and puts that down" {
  expect after(two_bags(), "d ").hand?.letter == 'A'
  exchanged = after(two_bags(), "d d ")
  expect exchanged.hand?.letter == 'B' and exchanged.underfoot()?.1.letter == 'A'
  done = after(exchanged, "d ")
  expect done.hand is none and done.floor.map(lying => lying.spot.x) == [2, 3]
}

test "labels are swapped between the bag in hand and the bag underfoot" {
  vault = after(two_bags(), "d dx")
  expect letter_and_label(vault.hand) == ('A', :any_of(:hat))
  expect letter_and_label(vault.underfoot()?.1) == ('B', :any_of(:key))
}

test "an action needs its bags" {
  var vault = two_bags()
  expect vault.play(each(:exchange, :swap_labels)) fails :empty_handed
  vault = after(vault, "d ")
  expect vault.play(:swap_labels) fails :no_bag_underfoot
}
