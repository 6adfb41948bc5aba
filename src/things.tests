import ./layout { bag, item }

const red_key = item(:red, :key)
const empty = bag('A', :red, :bags)
const key_bag = bag('B', :blue, :bags, [red_key])
const nest = bag('C', :tan, :bags, [item(:blue, :hat), key_bag])

// Says which of the key, the empty bag, the bag with the key and the bag around that are described.
fn described(label: Label) -> Text {
  [red_key, empty, key_bag, nest]
    .map(thing => if label.describes(thing) { "y" } else { "-" })
    .join("")
}

test "a color or a kind describes the thing itself, and not what's in it" {
  expect described(:colored(:red)) == "yy--" and described(:colored(:blue)) == "--y-"
  expect described(:any_of(:key)) == "y---" and described(:any_of(:hat)) == "----"
}

test "a label about bags describes no item" {
  expect described(:bags) == "-yyy" and described(:bags_not_holding_themselves) == "-yyy"
  expect described(:empty_bags) == "-y--" and described(:bags_holding_no_bag) == "-yy-"
}

test "holding goes to any depth" {
  expect described(:bags_holding(:key)) == "--yy" and described(:bags_holding(:hat)) == "---y"
  expect described(:bags_holding_no(:key)) == "-y--" and described(:bags_holding_no(:hat)) == "-yy-"
}

test "a label contradicts itself if swallowing the bag would make it false" {
  (label, contents, contradicts) = each(
    (Label.bags_not_holding_themselves, [nest], true),
    (Label.bags_holding_no_bag, [red_key], true),
    (Label.bags_holding_no_bag, [empty], false),
    (Label.empty_bags, [red_key], false),
    (Label.bags, [red_key], false),
    (Label.colored(:red), [red_key], false),
    (Label.bags_holding(:key), [red_key], false),
    (Label.bags_holding_no(:hat), [red_key], false),
  )
  expect Bag { letter: 'Z', cloth: :red, label, contents }.contradicts_itself() == contradicts
}

expect Bag { letter: 'Z', cloth: :red, label: :empty_bags }.contradicts_itself()
