// The lost property: items, and labeled bags that hold items and other bags.

pub type Color = red | blue | gold | jade | tan

pub table Kind | singular: Str | plural: Str {
  key          | "a key"       | "keys"
  hat          | "a hat"       | "hats"
  cup          | "a cup"       | "cups"
  axe          | "an axe"      | "axes"
  owl          | "an owl"      | "owls"
  gem          | "a gem"       | "gems"
}

pub type Label =
  | colored(Color)
  | any_of(Kind)
  | bags
  | empty_bags
  | bags_holding(Kind)
  | bags_holding_no(Kind)
  | bags_holding_no_bag
  | bags_not_holding_themselves

pub data Item { color: Color, kind: Kind }

// No two bags in a room have the same letter.
pub data Bag { letter: Char, color: Color, label: Label, contents: List<Thing> = [] }

pub type Thing = item(Item) | bag(Bag)
