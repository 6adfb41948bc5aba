import random
import ./layout { bag, item, lay_out, wanted }
import ./model { Model }
import ./moves { action_of, after }
import ./things { Color }

fn two_bags() -> Vault {
  lay_out("@AB.", [bag('A', :tan, :any_of(:key)), bag('B', :blue, :any_of(:hat))])
}

fn letter_and_label(bag: Bag?) -> (Char, Label)? { bag.map(it => (it.letter, it.label)) }

test "the clerk walks on floor, but not through a wall or off the plan" {
  var vault = after(lay_out("@.#"), "d")
  expect vault.play(:walk(each(:north, :east, :south))) fails :wall
  expect vault.clerk == Spot { x: 1, y: 0 }
}

test "an item blocks the way, and a bag doesn't" {
  var vault = after(lay_out("@Ah", [bag('A', :tan, :bags)], [('h', item(:red, :hat))]), "d")
  expect vault.play(:walk(:east)) fails :blocked(Item { color: :red, kind: :hat })
}

test "the clerk lifts a bag, exchanges it for another and puts that down" {
  expect after(two_bags(), "d ").hand?.letter == 'A'
  exchanged = after(two_bags(), "d d ")
  expect exchanged.hand?.letter == 'B' and exchanged.underfoot()?.1.letter == 'A'
  done = after(exchanged, "d ")
  expect done.hand is none and done.floor.map(lying => lying.spot.x) == [2, 3]
}

test "labels are swapped between the bag in hand and the bag underfoot" {
  vault = after(two_bags(), "d dx")
  expect letter_and_label(vault.hand) == ('A', :any_of(:hat))
  expect letter_and_label(vault.underfoot()?.1) == ('B', :any_of(:key))
}

test "an action needs its bags" {
  var vault = two_bags()
  expect vault.play(each(:exchange, :swap_labels, :open_or_shut)) fails :empty_handed
  vault = after(vault, "d ")
  expect vault.play(:swap_labels) fails :no_bag_underfoot
}

const hats_and_cups = [('h', item(:red, :hat)), ('c', item(:red, :cup)), ('b', item(:blue, :hat))]

fn carried(vault: Vault) -> List<Thing> { vault.hand?.contents else panic("no bag is in hand") }

test "an open bag swallows what fits beside the clerk, but nothing diagonal or farther off" {
  room = lay_out("..hh\n@A.b\n..c.\n..h.", [bag('A', :tan, :colored(:red))], hats_and_cups)
  vault = after(room, "d ed")
  expect carried(vault) == [item(:red, :hat), item(:red, :cup)]
  expect vault.floor.map(lying => (lying.spot.x, lying.spot.y)) == [(3, 0), (3, 1), (2, 3)]
}

test "a shut bag swallows nothing, and nor does one on the floor" {
  room = lay_out("@A.\n..h", [bag('A', :tan, :colored(:red))], hats_and_cups)
  expect carried(after(room, each("d d", "d eed", "d e  d"))) == []
  expect after(room, "d d a").floor.size == 2
}

test "a swallowed bag keeps what it holds, which changes the labels that describe it" {
  bags = [bag('A', :tan, :any_of(:hat)), bag('B', :blue, :bags_holding(:hat))]
  room = lay_out("@ABh", bags, hats_and_cups)
  expect carried(after(room, "dd e")) == []
  expect carried(after(room, "d de e")) == [bag('A', :tan, :any_of(:hat), [item(:red, :hat)])]
}

test "a label that's swapped onto an open bag works at once" {
  room =
    lay_out("@ABh", [bag('A', :tan, :any_of(:cup)), bag('B', :blue, :any_of(:hat))], hats_and_cups)
  expect carried(after(room, "d edx")) == [item(:red, :hat)]
}

const hat = item(:blue, :hat)
const key = item(:gold, :key)

fn lying_at(x: Int, y: Int, take thing: Thing) -> Lying { Lying { spot: Spot { x, y }, thing } }

test "a bag that fits its own label spills and falls shut, and swallows nothing else" {
  inner = bag('B', :tan, :bags, [key])
  room = lay_out("...\n@Ah", [bag('A', :red, :colored(:red), [hat, inner])], hats_and_cups)
  vault = after(room, "d e")
  expect carried(vault) == [] and not vault.is_open
  expect vault.floor
    == [lying_at(2, 1, item(:red, :hat)), lying_at(1, 0, hat), lying_at(0, 1, inner)]
}

test "a spill doesn't pass through walls, and heaps up when the floor is full" {
  vault = after(lay_out("@A#.", [bag('A', :red, :bags, [hat, key, hat])]), "d e")
  expect vault.floor == [lying_at(0, 0, hat), lying_at(1, 0, key), lying_at(1, 0, hat)]
}

test "every bag in a heap can be lifted" {
  heap = [hat, bag('B', :tan, :bags), bag('C', :tan, :bags)]
  vault = after(lay_out("@A", [bag('A', :red, :bags, heap)]), "d e")
  expect [" ", "  ", "   "].map(keys => after(vault, keys).hand?.letter) == ['B', 'C', 'A']
}

test "a bag that comes to fit its own label spills only on the next turn" {
  room = lay_out("@A.B.", [bag('A', :tan, :bags_holding(:key)), bag('B', :blue, :bags, [key])])
  fed = after(room, "d ed")
  expect carried(fed).size == 1 and fed.is_open
  expect carried(after(fed, "d")) == []
  expect carried(after(fed, "edd")).size == 1
}

test "a contradiction turns a bag inside out and spills it, and another turns it back" {
  var vault =
    after(lay_out("@A.", [bag('A', :red, :bags_not_holding_themselves, [hat, key])]), "d ")
  expect vault.play(:open_or_shut) is [:opened(_), :everted(_)]
  expect vault.floor == [lying_at(2, 0, hat), lying_at(0, 0, key)]
  expect vault.hand?.color() == :gray and not vault.is_open
  expect after(vault, "e").hand?.color() == :red
}

test "a bag that's inside out is no longer the color of its cloth" {
  room =
    lay_out("@ABh", [bag('A', :red, :empty_bags), bag('B', :tan, :colored(:red))], hats_and_cups)
  expect carried(after(room, "d dxe")) == []
  expect carried(after(room, "d edxe")) == [item(:red, :hat)]
}

const pym = Inspector { name: "Pym", forbids: :any_of(:key), depth: 1 }

test "an inspector stops a key in the bag, from either side" {
  bags = [bag('A', :tan, :any_of(:key), [key])]
  (drawing, keys, direction) = each(("@A1.", "d ", Direction.east), (".1A@", "a ", Direction.west))
  var vault = after(lay_out(drawing, bags, [], [pym]), keys)
  expect vault.play(:walk(direction)) fails :stopped(by: pym, found: key)
}

test "a key gets past in a bag within a bag" {
  bags = [bag('A', :tan, :colored(:blue)), bag('B', :blue, :bags, [key])]
  expect after(lay_out("@AB1.", bags, [], [pym]), "d eddd").clerk.x == 4
}

test "nothing is swallowed or handled at a checkpoint" {
  room = lay_out("@A1k", [bag('A', :tan, :any_of(:key))], [('k', key)], [pym])
  var vault = after(room, "d ed")
  expect carried(vault) == [] and not vault.is_open
  expect vault.play(each(:open_or_shut, :exchange, :swap_labels)) fails :watched(_)
}

test "a spill doesn't cross a checkpoint" {
  vault = after(lay_out("@A1..", [bag('A', :tan, :bags, [key, key, key])], [], [pym]), "d e")
  expect vault.floor.map(lying => lying.spot.x) == [0, 1, 1]
}

test "a spill doesn't tumble over the counter" {
  (red_hat, blue_cup) = (item(:red, :hat), item(:blue, :cup))
  vault = after(lay_out("@A>.", [bag('A', :red, :colored(:red), [red_hat, blue_cup])]), "d e")
  expect vault.floor == [lying_at(0, 0, red_hat), lying_at(1, 0, blue_cup)]
}

test "the counter turns away a clerk who lacks anything on the ticket" {
  ticket = [wanted(:gold, :key), wanted(:red, :hat), :bag('B')]
  var vault = after(lay_out("@A>", [bag('A', :tan, :bags, [key, hat])], ticket: ticket), "d ")
  expect vault.play(:walk(:east)) fails :missing([
    :item(Item { color: :red, kind: :hat }),
    :bag('B'),
  ])
}

test "property counts at any depth, and so does the bag in hand" {
  bags = [bag('A', :tan, :bags, [bag('B', :tan, :bags, [key])])]
  ticket = [wanted(:gold, :key), :any_of(:key), :bag('A'), :bag('B')]
  var vault = after(lay_out("@A>", bags, ticket: ticket), "d d")
  expect vault.is_finished() and vault.play(each(:walk(:west), :exchange)) fails :finished
}

test "a bag doesn't spill on the step that delivers it" {
  bags = [bag('A', :tan, :bags_holding(:key)), bag('B', :blue, :bags, [key])]
  vault = after(lay_out("@A.>\n..B.", bags, ticket: [:any_of(:key)]), "d edd")
  expect vault.is_finished() and vault.carries(:any_of(:key))
}

// The closet is so small that bags often meet, and spills often heap up.
test "any bags in a closet agree with the model" (
  looks: [(Color, Label); 4],
  forbids: Label,
  depth: u8,
  seed: u64,
) {
  [a, b, c, d] = looks
  bags = [
    bag('A', a.0, a.1),
    bag('B', b.0, b.1, [key, hat]),
    bag('C', c.0, c.1, [
      bag('D', d.0, d.1, [item(:red, :owl), item(:tan, :gem)]),
      item(:jade, :axe),
    ]),
  ]
  inspector = Inspector { name: "Pym", forbids, depth: Size(depth % 4) }
  var vault = lay_out("@A1.\nBC#c", bags, hats_and_cups, [inspector])
  var model = Model.of(vault), rng = random.new(seed)
  for _ in 0..150 {
    action = action_of("wasd xe".char_list()[rng.below(7)])
    var is_allowed = true
    _ = vault.play(action) catch _ { is_allowed = false }
    expect model.play(action) == is_allowed and model.agrees_with(vault)
  }
}
