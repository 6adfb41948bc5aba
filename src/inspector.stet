// Inspectors, who search the clerk's bag at a checkpoint.
import ./meaning { fits }
import ./things { Label, Thing }

// An inspector of depth 0 looks only at the outside of the bag in hand. One of depth 1 opens it,
// one of depth 2 opens the bags in that, and so on.
pub data Inspector { name: Text, forbids: Label, depth: Size }

// Lists all that a search of this depth brings to light.
spec fn exposed(thing: Thing, depth: Int) -> [Thing] {
  if depth > 0 and thing is :bag(bag) {
    [thing] + bag.contents.flat_map(inner => exposed(inner, depth - 1))
  } else {
    [thing]
  }
}

pub spec fn Inspector.objects_to(self, thing: Thing) -> Bool {
  any seen in exposed(thing, @depth) { fits(seen, @forbids) }
}

pub spec fn Inspector.may_point_at(self, found: Thing, searched: Thing) -> Bool {
  exposed(searched, @depth).has(found) and fits(found, @forbids)
}

// Returns the first forbidden thing that the search turns up.
pub fn Inspector.search(self, thing: Thing) -> Thing? { find(@forbids, thing, @depth) }

fn find(label: Label, thing: Thing, depth: Size) -> Thing? {
  claim match result {
    some(found) => fits(found, label) and exposed(thing, depth).has(found)
    none => every seen in exposed(thing, depth) { not fits(seen, label) }
  }

  if label.describes(thing) { return thing }
  if depth > 0 and thing is :bag(bag) {
    for inner in bag.contents {
      if find(label, inner, depth - 1) is some(found) { return found }
    }
  }

  none
}
