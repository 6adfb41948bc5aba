// What a label means, for the claims. This calls none of the game's code, so that a slip there
// can't change a claim along with it.
import ./things { Bag, Color, Label, Sought, Thing }

// Lists a thing, and all that's inside it at any depth.
pub spec fn unpacked(thing: Thing) -> [Thing] {
  match thing {
    :item(_) => [thing]
    :bag(bag) => [thing] + bag.contents.flat_map(inner => unpacked(inner))
  }
}

// Lists all that's inside a bag, at any depth.
pub spec fn inside(bag: Bag) -> [Thing] { bag.contents.flat_map(inner => unpacked(inner)) }

// Whether the thing itself is what's sought, whatever it holds.
pub spec fn answers(thing: Thing, sought: Sought) -> Bool {
  match sought {
    :any_of(kind) => thing is :item(item) and item.kind == kind
    :item(wanted) => thing is :item(item) and item == wanted
    :bag(letter) => thing is :bag(bag) and bag.letter == letter
  }
}

pub spec fn includes(things: [Thing], sought: Sought) -> Bool {
  any thing in things { answers(thing, sought) }
}

spec fn color_of(thing: Thing) -> Color {
  match thing {
    :item(item) => item.color
    :bag(bag) => if bag.is_inside_out { :gray } else { bag.cloth }
  }
}

pub spec fn fits(thing: Thing, label: Label) -> Bool {
  opaque

  match label {
    :colored(color) => color_of(thing) == color
    :any_of(kind) => answers(thing, :any_of(kind))
    :bags => thing is :bag(_)
    :empty_bags => thing is :bag(bag) and inside(bag).size == 0
    :bags_holding(kind) => thing is :bag(bag) and includes(inside(bag), :any_of(kind))
    :bags_holding_no(kind) => thing is :bag(bag) and not includes(inside(bag), :any_of(kind))
    :bags_holding_no_bag => thing is :bag(bag) and every held in inside(bag) { held is :item(_) }
    :bags_not_holding_themselves => thing is :bag(bag) and not is_inside_itself(bag)
  }
}

pub spec fn is_inside_itself(bag: Bag) -> Bool { includes(inside(bag), :bag(bag.letter)) }

pub spec fn fits_own_label(bag: Bag) -> Bool { fits(:bag(bag), bag.label) }

// These three labels can't describe a bag that holds itself. Any other label that fits a bag would
// still fit once the bag had swallowed itself.
pub spec fn is_contradiction(bag: Bag) -> Bool {
  fits_own_label(bag)
    and bag.label is :empty_bags | :bags_holding_no_bag | :bags_not_holding_themselves
}
