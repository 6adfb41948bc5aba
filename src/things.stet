// The lost property: items, and labeled bags that hold items and other bags.
import ./census { copies }
import ./meaning { fits, fits_own_label, includes, inside, is_contradiction, unpacked }

pub type Color = red | blue | gold | jade | tan | gray

// Every bag has the same lining.
const lining = Color.gray

pub table Kind | singular: Str | plural: Str {
  key          | "a key"       | "keys"
  hat          | "a hat"       | "hats"
  cup          | "a cup"       | "cups"
  axe          | "an axe"      | "axes"
  owl          | "an owl"      | "owls"
  gem          | "a gem"       | "gems"
}

pub type Label =
  | colored(Color)
  | any_of(Kind)
  | bags
  | empty_bags
  | bags_holding(Kind)
  | bags_holding_no(Kind)
  | bags_holding_no_bag
  | bags_not_holding_themselves

pub data Item { color: Color, kind: Kind }

// No two bags in a room have the same letter.
pub data Bag {
  letter: Char,
  cloth: Color,
  label: Label,
  contents: List<Thing> = [],
  is_inside_out: Bool = false,
}

pub fn Bag.color(self) -> Color {
  if @is_inside_out { lining } else { @cloth }
}

pub type Thing = item(Item) | bag(Bag)

// Lists the letter of every bag among these things, at any depth.
pub fn letters_in(things: [Thing]) -> List<Char> {
  claim every letter: Char {
    result.count_of(letter) == things.sum(thing => copies(thing, :bag(letter)))
  }

  var letters = List<Char>()
  for at, thing in things {
    invariant every letter: Char {
      letters.count_of(letter) == things[..at].sum(done => copies(done, :bag(letter)))
    }

    if thing is :bag(bag) {
      letters.push(bag.letter)
      letters += letters_in(bag.contents)
    }
  }

  letters
}

// Something to look for among a bag's contents.
pub type Sought = any_of(Kind) | item(Item) | bag(Char)

pub fn Thing.is_or_holds(self, sought: Sought) -> Bool {
  claim result == includes(unpacked(self), sought)

  match self {
    :item(item) => sought == :item(item) or sought == :any_of(item.kind)
    :bag(bag) => sought == :bag(bag.letter) or bag.holds(sought)
  }
}

// A bag holds whatever its inner bags hold, at any depth.
fn Bag.holds(self, sought: Sought) -> Bool {
  claim result == includes(inside(self), sought)

  @contents.any(thing => thing.is_or_holds(sought))
}

pub fn Label.describes(self, thing: Thing) -> Bool {
  claim result == fits(thing, self)

  match thing {
    :item(item) => self == :colored(item.color) or self == :any_of(item.kind)
    :bag(bag) => @describes_bag(bag)
  }
}

pub fn Label.describes_bag(self, bag: Bag) -> Bool {
  claim result == fits(:bag(bag), self)

  match self {
    :colored(color) => bag.color() == color
    :any_of(_) => false
    :bags => true
    :empty_bags => bag.contents.is_empty()
    :bags_holding(kind) => bag.holds(:any_of(kind))
    :bags_holding_no(kind) => not bag.holds(:any_of(kind))
    :bags_holding_no_bag => bag.contents.all(thing => thing is :item(_))
    :bags_not_holding_themselves => not bag.holds(:bag(bag.letter))
  }
}

pub fn Bag.would_swallow_itself(self) -> Bool {
  claim result == fits_own_label(self)

  @label.describes_bag(self)
}

// The label calls for the bag to swallow itself, but wouldn't describe it once it had.
pub fn Bag.contradicts_itself(self) -> Bool {
  claim result == is_contradiction(self)

  gorged = Bag { ..self, contents: @contents + [:bag(self)] }
  @would_swallow_itself() and not gorged.would_swallow_itself()
}
