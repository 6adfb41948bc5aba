// The terms in which the claims say that nothing is duplicated or lost.
import ./meaning { includes, is_inside_itself, unpacked }
import ./things { Bag, Item, Label, Thing }

// Something that the vault has to account for. A bag is known by its letter.
pub type Entry = item(Item) | bag(Char) | label(Label)

// Counts an entry in a thing, including the thing itself and all that's inside it.
pub spec fn copies(thing: Thing, entry: Entry) -> Int {
  claim result >= 0

  match thing {
    :item(item) => if entry == :item(item) { 1 } else { 0 }
    :bag(bag) => on_outside(bag, entry) + bag.contents.sum(inner => copies(inner, entry))
  }
}

spec fn on_outside(bag: Bag, entry: Entry) -> Int {
  if entry == :bag(bag.letter) or entry == :label(bag.label) { 1 } else { 0 }
}

// Whether two things are the same, contents and all, apart from the label on the outside.
pub spec fn is_same_load(a: Thing, b: Thing) -> Bool {
  match a {
    :item(_) => a == b
    :bag(bag) => b is :bag(other) and bag == Bag { ..other, label: bag.label }
  }
}

// Whether neither this thing nor any bag in it is inside itself.
pub spec fn is_untangled(thing: Thing) -> Bool {
  every part in unpacked(thing) { not (part is :bag(bag) and is_inside_itself(bag)) }
}

// A bag that was inside itself would be counted twice.
pub proof fn single_bags_are_untangled(thing: Thing) {
  require every letter: Char { copies(thing, :bag(letter)) <= 1 }

  claim is_untangled(thing)

  if thing is :bag(bag) {
    prove every inner in bag.contents { is_untangled(inner) } by {
      single_bags_are_untangled(inner)
    }

    prove every inner in bag.contents { not includes(unpacked(inner), :bag(bag.letter)) } by {
      uncounted_bag_is_absent(inner, bag.letter)
    }

    prove not is_inside_itself(bag)
  }
}

proof fn uncounted_bag_is_absent(thing: Thing, letter: Char) {
  require copies(thing, :bag(letter)) == 0

  claim not includes(unpacked(thing), :bag(letter))

  if thing is :bag(bag) {
    prove every inner in bag.contents { not includes(unpacked(inner), :bag(letter)) } by {
      uncounted_bag_is_absent(inner, letter)
    }
  }
}
