// The terms in which the claims say that nothing is duplicated or lost.
import ./things { Bag, Item, Label, Thing }

// Something that the vault has to account for. A bag is known by its letter.
pub type Entry = item(Item) | bag(Char) | label(Label)

// Counts an entry in a thing, including the thing itself and all that's inside it.
pub spec fn copies(thing: Thing, entry: Entry) -> Int {
  match thing {
    :item(item) => if entry == :item(item) { 1 } else { 0 }
    :bag(bag) => on_outside(bag, entry) + bag.contents.sum(inner => copies(inner, entry))
  }
}

spec fn on_outside(bag: Bag, entry: Entry) -> Int {
  if entry == :bag(bag.letter) or entry == :label(bag.label) { 1 } else { 0 }
}

// Whether two things are the same, contents and all, apart from the label on the outside.
pub spec fn is_same_load(a: Thing, b: Thing) -> Bool {
  match a {
    :item(_) => a == b
    :bag(bag) => b is :bag(other) and bag == Bag { ..other, label: bag.label }
  }
}
