// The player knows the rules only through these words, so each is written out in full.
import ./layout { bag, item, wanted }
import ./things { Color, Kind }

test wording {
  :colored(:red)               => "red things"
  :colored(:gray)              => "gray things"
  :any_of(:key)                => "keys"
  :bags                        => "bags"
  :empty_bags                  => "empty bags"
  :bags_holding(:key)          => "bags holding a key"
  :bags_holding_no(:key)       => "bags holding no key"
  :bags_holding_no_bag         => "bags holding no bag"
  :bags_not_holding_themselves => "bags not holding themselves"
}

test "a label names its own kind or color" {
  kind = each(Kind.all)
  article = if kind is :axe | :owl { "an" } else { "a" }
  expect wording(:any_of(kind)) == "{kind.name}s"
  expect wording(:bags_holding(kind)) == "bags holding {article} {kind.name}"
  expect wording(:bags_holding_no(kind)) == "bags holding no {kind.name}"
  expect Color.all.all(color => wording(:colored(color)) == "{color.name} things")
}

test sought_name {
  :any_of(:owl)       => "an owl"
  wanted(:jade, :owl) => "the jade owl"
  :bag('C')           => "bag C"
}

const hat = item(:red, :hat)
const key = item(:gold, :key)
const key_bag = bag('B', :blue, :any_of(:key), [key])
const pym = Inspector { name: "Pym", forbids: :any_of(:key), depth: 1 }

fn bag_a(label: Label, take contents: List<Thing> = []) -> Bag {
  Bag { letter: 'A', cloth: :tan, label, contents }
}

test "an inspector's order says what's forbidden, and how deep the search goes" {
  (depth, reach) = each(
    (0, "never opens a bag"),
    (1, "opens your bag, but no bag inside it"),
    (2, "opens your bag and the bags directly inside it"),
    (3, "opens bags 3 deep"),
  )
  expect standing_order(Inspector { ..pym, depth }) == "forbids “keys”, and {reach}."
}

test "a report says what the clerk did, and to which bag" {
  held = bag_a(:empty_bags)
  other = Bag { letter: 'B', cloth: :red, label: :any_of(:cup) }
  expect report(:lifted(held)) == "You lift bag A, labeled “empty bags”."
  expect report(:put_down(other)) == "You put down bag B."
  expect report(:relabeled(held, other)) == "Bag A now says “empty bags”, and bag B says “cups”."
  expect report(:opened(held)) == "You open bag A."
  expect report(:shut(held)) == "You shut bag A."
  expect report(:passed(pym, held))
    == "Inspector Pym finds nothing amiss, and hands bag A back shut."
  expect report(:delivered) == "The ticket is stamped, and the owner goes home happy."
}

test "a swallowing names the whole meal and the label, but nothing that was swallowed before" {
  (meal, names) = each(
    ([hat][..], "the red hat"),
    ([hat, hat][..], "the red hat and the red hat"),
    ([key_bag, hat, key][..], "bag B, the red hat and the gold key"),
    (
      [hat, key, hat, key, key_bag][..],
      "the red hat, the gold key, the red hat, the gold key and bag B",
    ),
  )
  expect report(:swallowed(by: bag_a(:colored(:red), [item(:red, :cup)]), meal: meal))
    == "Bag A swallows {names}, because its label says “red things”."
}

test "a spill names the label, and all that comes out" {
  cause = "Bag A fits its own label, “bags”, and would swallow itself."
  expect report(:spilled(bag_a(:bags))) == "{cause} It spills a little lint instead."
  expect report(:spilled(bag_a(:bags, [hat, key_bag, key])))
    == "{cause} It spills the red hat, bag B and the gold key instead."
}

test "a contradiction says which way out the bag ends up" {
  cause = "Bag A fits its own label, “bags holding no bag”, unless it swallows itself."
  expect report(:everted(bag_a(:bags_holding_no_bag, [hat, key])))
    == "{cause} The contradiction turns it inside out, spilling the red hat and the gold key."
  expect report(:everted(Bag { ..bag_a(:bags_holding_no_bag), is_inside_out: true }))
    == "{cause} The contradiction turns it right side out, spilling a little lint."
}

test "a refusal gives its reason" {
  expect complaint(:wall) == "That's a wall."
  expect complaint(:blocked(Item { color: :red, kind: :hat }))
    == "The red hat is in the way, and clerks may only handle bags."
  expect complaint(:empty_handed) == "You need a bag. Stand on one and press Space."
  expect complaint(:no_bag_underfoot) == "To swap labels, carry one bag and stand on another."
  expect complaint(:stopped(by: pym, found: key))
    == "Inspector Pym points at the gold key and bars the way: no “keys”."
  expect complaint(:watched(by: pym)) == "Not while Inspector Pym is watching. Move along."
  expect complaint(:missing([wanted(:gold, :key), :any_of(:owl), :bag('B')]))
    == "The owner is still waiting for the gold key, an owl and bag B."
  expect complaint(:finished) == "This ticket is already stamped."
}
