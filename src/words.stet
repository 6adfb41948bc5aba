// Everything that the game says about things and turns.
import ./inspector { Inspector }
import ./things { Bag, Item, Label, Sought, Thing }
import ./vault { Event, Refusal }

// Returns what's written on a label.
pub fn wording(label: Label) -> Text {
  match label {
    :colored(color) => "{color.name} things"
    :any_of(kind) => kind.plural
    :bags => "bags"
    :empty_bags => "empty bags"
    :bags_holding(kind) => "bags holding {kind.singular}"
    :bags_holding_no(kind) => "bags holding no {kind.name}"
    :bags_holding_no_bag => "bags holding no bag"
    :bags_not_holding_themselves => "bags not holding themselves"
  }
}

pub fn quoted(label: Label) -> Text { "“{wording(label)}”" }

pub fn item_name(item: Item) -> Text { "{item.color.name} {item.kind.name}" }

fn thing_name(thing: Thing) -> Text {
  match thing {
    :item(item) => "the {item_name(item)}"
    :bag(bag) => "bag {bag.letter}"
  }
}

pub fn sought_name(sought: Sought) -> Text {
  match sought {
    :any_of(kind) => kind.singular
    :item(item) => thing_name(:item(item))
    :bag(letter) => "bag {letter}"
  }
}

// Joins names as in "a, b and c".
fn series(names: [Text]) -> Text {
  if names.size < 2 { return names.join("") }
  last = names.size - 1
  "{names[..last].join(", ")} and {names[last]}"
}

pub fn standing_order(inspector: Inspector) -> Text {
  reach = match inspector.depth {
    0 => "never opens a bag"
    1 => "opens your bag, but no bag inside it"
    2 => "opens your bag and the bags directly inside it"
    else => "opens bags {inspector.depth} deep"
  }

  "forbids {quoted(inspector.forbids)}, and {reach}."
}

pub fn report(event: Event) -> Text {
  match event {
    :lifted(bag) => "You lift bag {bag.letter}, labeled {quoted(bag.label)}."
    :put_down(bag) => "You put down bag {bag.letter}."
    :relabeled(held, other) => "Bag {held.letter} now says {quoted(held.label)}, "
      + "and bag {other.letter} says {quoted(other.label)}."
    :opened(bag) => "You open bag {bag.letter}."
    :shut(bag) => "You shut bag {bag.letter}."
    :passed(inspector, bag) =>
      "Inspector {inspector.name} finds nothing amiss, and hands bag {bag.letter} back shut."
    :delivered => "The ticket is stamped, and the owner goes home happy."
    :swallowed(bag, meal) => "Bag {bag.letter} swallows {series(meal.map(thing_name))}, "
      + "because its label says {quoted(bag.label)}."
    :spilled(bag) =>
      "Bag {bag.letter} fits its own label, {quoted(bag.label)}, and would swallow itself. "
        + "It spills {spillage(bag)} instead."
    :everted(bag) => {
      side = if bag.is_inside_out { "right side out" } else { "inside out" }
      "Bag {bag.letter} fits its own label, {quoted(bag.label)}, unless it swallows itself. "
        + "The contradiction turns it {side}, spilling {spillage(bag)}."
    }
  }
}

fn spillage(bag: Bag) -> Text {
  if bag.contents.is_empty() { "a little lint" } else { series(bag.contents.map(thing_name)) }
}

pub fn complaint(refusal: Refusal) -> Text {
  match refusal {
    :wall => "That's a wall."
    :blocked(item) => "The {item_name(item)} is in the way, and clerks may only handle bags."
    :empty_handed => "You need a bag. Stand on one and press Space."
    :no_bag_underfoot => "To swap labels, carry one bag and stand on another."
    :stopped(inspector, found) =>
      "Inspector {inspector.name} points at {thing_name(found)} and bars the way: "
        + "no {quoted(inspector.forbids)}."
    :watched(inspector) => "Not while Inspector {inspector.name} is watching. Move along."
    :missing(sought) => "The owner is still waiting for {series(sought.map(sought_name))}."
    :finished => "This ticket is already stamped."
  }
}
