// Inspectors, who search the clerk's bag at a checkpoint.
import ./things { Label, Thing }

// An inspector of depth 0 looks only at the outside of the bag in hand. One of depth 1 opens it,
// one of depth 2 opens the bags in that, and so on.
pub data Inspector { name: Text, forbids: Label, depth: Size }

// Returns the first forbidden thing that the search turns up.
pub fn Inspector.search(self, thing: Thing) -> Thing? { find(@forbids, thing, @depth) }

fn find(label: Label, thing: Thing, depth: Size) -> Thing? {
  if label.describes(thing) { return thing }
  if depth > 0 and thing is :bag(bag) {
    for inner in bag.contents {
      if find(label, inner, depth - 1) is some(found) { return found }
    }
  }

  none
}
