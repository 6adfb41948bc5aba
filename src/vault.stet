// The rules of a turn. This module knows nothing about the screen.
import ./census { Entry, copies, is_same_load, is_untangled, single_bags_are_untangled }
import ./inspector { Inspector }
import ./meaning { fits, fits_own_label, is_contradiction }
import ./plan { Direction, Plan, Spot }
import ./rulings {
  bag_in_hand, bag_underfoot, is_carried, is_reason, is_true_report, open_bag, self_swallower,
}
import ./things { Bag, Item, Label, Sought, Thing, letters_in }

pub type Action =
  | walk(Direction)
  // Lifts the bag underfoot, puts down the one in hand, or both.
  | exchange
  // Swaps the labels of the bag in hand and the bag underfoot.
  | swap_labels
  | open_or_shut

// Why an action can't be taken. A refused action takes no turn and changes nothing.
pub type Refusal =
  | wall
  | blocked(Item)
  | empty_handed
  | no_bag_underfoot
  | stopped(by: Inspector, found: Thing)
  | watched(by: Inspector)
  | missing(List<Sought>)
  | finished

// Something that happened in a turn.
pub type Event =
  | lifted(Bag)
  | put_down(Bag)
  | relabeled(held: Bag, other: Bag)
  | opened(Bag)
  | shut(Bag)
  | passed(Inspector, Bag)
  | delivered
  // In these three, the bag is as it was when its label was judged.
  | swallowed(by: Bag, meal: List<Thing>)
  | spilled(Bag)
  | everted(Bag)

// A thing on the floor. An item blocks its spot, but the clerk can stand over a bag.
pub data Lying { spot: Spot, thing: Thing }

// One room of the vault, as it stands between two turns.
pub type Vault {
  pub readonly plan: Plan,
  pub readonly clerk: Spot,
  pub readonly floor: List<Lying>,
  pub readonly hand: Bag? = none,
  // Only the bag in hand can be open.
  pub readonly is_open: Bool = false,
}
  // Nobody stands at a checkpoint with an open bag, or with anything that the search would find.
  claim if @plan.tile(@clerk) is :checkpoint(inspector) and @hand is some(held) {
    not @is_open and not inspector.objects_to(:bag(held))
  }

  claim if @is_open { @hand is not none }

  // No bag is in two places.
  claim every letter: Char { @census(:bag(letter)) <= 1 }

// Every bag needs its own letter. The rooms are constants, so the build checks theirs.
pub fn Vault.new(take plan: Plan, clerk: Spot, take floor: List<Lying>) -> Vault {
  letters = letters_in(floor.map(lying => lying.thing))
  if letters.any(letter => letters.count(it => it == letter) > 1) {
    panic("two bags share a letter")
  }

  Vault { plan, clerk, floor }
}

// No bag is inside itself, whether it's in hand, on the floor or in another bag.
pub proof fn no_bag_is_inside_itself(vault: Vault) {
  claim if vault.hand is some(held) { is_untangled(:bag(held)) }
  claim every lying in vault.floor { is_untangled(lying.thing) }

  // The census counts no bag twice, so the bag in hand doesn't have one twice.
  if vault.hand is some(held) { single_bags_are_untangled(:bag(held)) }

  // The same goes for each thing on the floor.
  prove every lying in vault.floor { is_untangled(lying.thing) } by {
    single_bags_are_untangled(lying.thing)
  }
}

// Counts an entry wherever it is: on the floor, in hand, or inside any bag.
pub spec fn Vault.census(self, entry: Entry) -> Int {
  in_hand = if @hand is some(held) { copies(:bag(held), entry) } else { 0 }
  in_hand + @floor.sum(lying => copies(lying.thing, entry))
}

// Counts the things like this one that aren't inside any bag.
spec fn Vault.loose(self, thing: Thing) -> Int {
  in_hand = if @hand is some(held) and is_same_load(:bag(held), thing) { 1 } else { 0 }
  in_hand + @floor.count(lying => is_same_load(lying.thing, thing))
}

spec fn is_within_reach(clerk: Spot, spot: Spot) -> Bool {
  (spot.x == clerk.x and -1 <= spot.y - clerk.y <= 1)
    or (spot.y == clerk.y and -1 <= spot.x - clerk.x <= 1)
}

spec fn Vault.is_watched(self) -> Bool { @plan.tile(@clerk) is :checkpoint(_) }

// Whether a bag took part in the turn by itself, and so may have changed what it holds.
spec fn is_bags_doing(event: Event) -> Bool {
  event is :swallowed(_, _) | :spilled(_) | :everted(_)
}

// Whether a floor starts with all that lay on an earlier one, in the same spots and packed the
// same.
spec fn is_undisturbed(earlier: [Lying], floor: [Lying]) -> Bool {
  earlier.size <= floor.size and every at, lying in earlier {
    floor[at].spot == lying.spot and is_same_load(lying.thing, floor[at].thing)
  }
}

// Whether all that's on a floor lay in the same spot on an earlier one, packed the same.
spec fn was_all_loose(floor: [Lying], earlier: [Lying]) -> Bool {
  every lying in floor {
    any was in earlier {
      was.spot == lying.spot and is_same_load(was.thing, lying.thing)
    }
  }
}

// Whether this is the bag that the clerk lifts or relabels.
spec fn is_handled(lying: Lying, vault: Vault, action: Action) -> Bool {
  action is :exchange | :swap_labels
    and bag_underfoot(vault) is some(under)
    and lying == Lying { spot: vault.clerk, thing: :bag(under) }
}

// Whether a move may take this thing from the floor, or change its label.
spec fn is_taken_up(lying: Lying, vault: Vault, action: Action) -> Bool {
  clerk = if action is :walk(direction) { vault.clerk.toward(direction) } else { vault.clerk }
  is_meal = open_bag(vault, action) is some(bag)
    and is_within_reach(clerk, lying.spot)
    and fits(lying.thing, bag.label)
  is_handled(lying, vault, action) or is_meal
}

// Plays one turn, or fails with a Refusal. The clerk acts, and then the open bag does. No action
// changes what any bag holds, so labels are judged against the contents at the start of the turn.
//
// The claims come in six groups: refusals, keeping, swallowing, spilling, the floor and reports.
pub fn Vault.play(edit self, action: Action) -> List<Event> {
  // Refusals. A move is refused just when there's a reason, and the reason that's given is true,
  // so an inspector stops nobody without cause. A refused move changes nothing.
  claim if fails Refusal(refusal) { is_reason(refusal, old self, action) }
  claim if succeeds {
    every refusal: Refusal { not is_reason(refusal, old self, action) }
  }

  claim if fails { identical(self, old self) }

  // In any other move, the clerk goes where the player said.
  claim if succeeds {
    @clerk == if action is :walk(direction) { (old @clerk).toward(direction) } else { old @clerk }
  }

  // Keeping. No item, bag or label is duplicated or lost, and the walls and inspectors stay put.
  claim every entry: Entry { @census(entry) == (old self).census(entry) }
  claim @plan == old @plan

  // Swallowing. The bag in a report is the one in hand, and gains just its meal. All else on the
  // floor was already out of the bags.
  claim if succeeds and result.last() is some(:swallowed(bag, meal)) {
    @hand == Bag { ..bag, contents: bag.contents + meal } and was_all_loose(@floor, old @floor)
  }

  // The meal was within reach, and the label describes all of it. The bag and its meal were judged
  // with the contents that they had at the start of the turn.
  claim if succeeds and result.last() is some(:swallowed(bag, meal)) {
    old @hand is some(held)
      and is_same_load(:bag(held), :bag(bag))
      and not fits_own_label(bag)
      and every thing in meal {
        fits(thing, bag.label) and any lying in old @floor {
          is_within_reach(@clerk, lying.spot) and is_same_load(lying.thing, thing)
        }
      }
  }

  // An open bag leaves nothing within reach that its label describes.
  claim if succeeds and @is_open and @hand is some(held) {
    every lying in @floor {
      not (is_within_reach(@clerk, lying.spot) and fits(lying.thing, held.label))
    }
  }

  // Spilling. An open bag that fits its own label swallows nothing, spills all that it holds, and
  // falls shut. It turns inside out, or back, just when the label contradicts itself.
  claim if succeeds and self_swallower(old self, action) is some(bag) {
    @hand == Bag { ..bag, contents: [], is_inside_out: bag.is_inside_out != is_contradiction(bag) }
      and not @is_open
      and is_undisturbed(old @floor, @floor)
      and @floor.map(lying => lying.thing)[(old @floor).size..] == bag.contents
      and result.last() is some(:spilled(_) | :everted(_))
  }

  // A path of floor leads from the clerk to each thing that a turn spills.
  claim if succeeds and self_swallower(old self, action) is not none {
    every lying in @floor[(old @floor).size..] { @plan.floor_around(@clerk).has(lying.spot) }
  }

  // No other bag spills. Unless it has swallowed, the bag in hand is just as the clerk left it.
  claim if succeeds and self_swallower(old self, action) is none {
    @is_open == (open_bag(old self, action) is not none)
      and if result.last() is not some(:swallowed(_, _)) {
        @hand == bag_in_hand(old self, action)
          and every event in result { not is_bags_doing(event) }
      }
  }

  // The floor. What isn't handled or swallowed stays where it is and as it is, even if it's just
  // like something that was swallowed.
  claim if succeeds {
    every lying: Lying {
      is_taken_up(lying, old self, action) or @floor.count_of(lying) >= (old @floor).count_of(lying)
    }
  }

  // Nothing is lost in a wall, or thrown onto a checkpoint or the counter. What a move puts on the
  // floor lands at the clerk's feet, or else was spilled onto a tile of floor.
  claim if succeeds {
    every lying in @floor {
      (old @floor).has(lying)
        or lying.spot == @clerk
        or (self_swallower(old self, action) is not none and @plan.tile(lying.spot) is :floor)
    }
  }

  // Reports. Every one is true, and only the last can be of a swallowing or a spill.
  claim if succeeds {
    every at, event in result {
      is_true_report(event, old self, action)
        and (at + 1 == result.size or not is_bags_doing(event))
    }
  }

  // Nothing that the clerk does, and no search that the clerk passes, goes unreported.
  claim if succeeds {
    every event: Event {
      if not is_bags_doing(event) and is_true_report(event, old self, action) { result.has(event) }
    }
  }

  // Nor does anything that goes into or out of a bag.
  claim if succeeds and not result.any(event => is_bags_doing(event)) {
    every thing: Thing { @loose(thing) == (old self).loose(thing) }
  }

  var events = @act(action)

  // What an open bag finds on the floor was there, packed the same, at the start of the turn.
  prove if @is_open { was_all_loose(@floor, old @floor) }

  if @feed() is some(event) { events.push(event) }
  events
}

pub fn Vault.is_finished(self) -> Bool { @plan.tile(@clerk) is :counter }

pub fn Vault.carries(self, sought: Sought) -> Bool {
  claim result == is_carried(self, sought)

  @hand is some(held) and Thing.bag(held).is_or_holds(sought)
}

// Returns the bag that the clerk is standing over, and its position in `floor`.
pub fn Vault.underfoot(self) -> (Size, Bag)? {
  claim match result {
    some((at, bag)) => bag_underfoot(self) == bag
      and @floor.get(at) == Lying { spot: @clerk, thing: :bag(bag) }
    none => bag_underfoot(self) is none
  }

  for at, lying in @floor {
    if lying.spot == @clerk and lying.thing is :bag(bag) { return (at, bag) }
  }

  none
}

fn Vault.act(edit self, action: Action) -> List<Event> {
  // The clerk never changes what a bag holds.
  claim every thing: Thing { @loose(thing) == (old self).loose(thing) }
  claim if succeeds {
    every event in result {
      not is_bags_doing(event) and is_true_report(event, old self, action)
    }
  }

  claim if succeeds { @hand == bag_in_hand(old self, action) }
  claim if succeeds {
    open_bag(old self, action) == if @is_open { @hand } else { none }
  }

  claim if succeeds and @is_open {
    @floor.size == (old @floor).size and is_undisturbed(old @floor, @floor)
  }

  // The clerk touches nothing on the floor but the bag underfoot.
  claim if succeeds {
    every lying: Lying {
      is_handled(lying, old self, action) or @floor.count_of(lying) >= (old @floor).count_of(lying)
    }
  }

  if @is_finished() { fail Refusal.finished }

  // Otherwise the clerk could fetch something past the inspector once the search was over.
  if action is not :walk(_) and @plan.tile(@clerk) is :checkpoint(inspector) {
    fail Refusal.watched(by: inspector)
  }

  match action {
    :walk(direction) => @walk(direction)
    :exchange => @exchange()
    :swap_labels => [@swap_labels()]
    :open_or_shut => [@open_or_shut()]
  }
}

fn Vault.walk(edit self, direction: Direction) -> List<Event> {
  target = @clerk.toward(direction)
  for lying in @floor {
    if lying.spot == target and lying.thing is :item(item) { fail Refusal.blocked(item) }
  }

  var events = List<Event>()
  match @plan.tile(target) {
    :wall => fail Refusal.wall
    :floor => {}
    :checkpoint(inspector) => if @hand is some(held) {
      if inspector.search(:bag(held)) is some(found) {
        fail Refusal.stopped(by: inspector, found: found)
      }

      @is_open = false
      events.push(:passed(inspector, held))
    }
    :counter => {
      missing = @plan.ticket.filter(sought => not @carries(sought))
      if not missing.is_empty() { fail Refusal.missing(missing) }
      @is_open = false
      events.push(:delivered)
    }
  }

  @clerk = target
  events
}

fn Vault.exchange(edit self) -> List<Event> {
  proved require not @is_watched()
  claim every entry: Entry { @census(entry) == (old self).census(entry) }
  claim if fails { identical(self, old self) }

  found = @underfoot()
  if found is none and @hand is none { fail Refusal.empty_handed }

  @is_open = false
  var events = List<Event>()
  if @hand.take() is some(held) {
    events.push(:put_down(held))
    @floor.push(Lying { spot: @clerk, thing: :bag(held) })
  }

  if found is some((at, bag)) {
    events.push(:lifted(bag))
    _ = @floor.remove(at)
    @hand = bag
  }

  events
}

fn Vault.swap_labels(edit self) -> Event {
  proved require not @is_watched()
  claim every entry: Entry { @census(entry) == (old self).census(entry) }
  claim if fails { identical(self, old self) }

  var held = @hand else fail Refusal.empty_handed
  var (at, other) = @underfoot() else fail Refusal.no_bag_underfoot
  swap(edit held.label, edit other.label)
  @hand = held
  @floor[at].thing = :bag(other)
  :relabeled(held, other)
}

fn Vault.open_or_shut(edit self) -> Event {
  proved require not @is_watched()

  held = @hand else fail Refusal.empty_handed
  @is_open = not @is_open
  if @is_open { :opened(held) } else { :shut(held) }
}

// Gives the open bag its part of the turn.
fn Vault.feed(edit self) -> Event? {
  // This repeats what `play` claims of spilling, whose proof needs it.
  claim if old @is_open and old @hand is some(held) and fits_own_label(held) {
    @hand is some(limp)
      and limp.contents.is_empty()
      and (limp.is_inside_out != held.is_inside_out) == is_contradiction(held)
      and @floor.map(lying => lying.thing) == (old @floor).map(lying => lying.thing) + held.contents
  }

  // The proof of `play` needs none of the rest. They say more than its claims do, since those have
  // to allow for what the clerk has just done. First, with no report nothing changes at all.
  claim if not old @is_open { result is none and identical(self, old self) }
  claim if result is some(event) { is_bags_doing(event) } else { identical(self, old self) }

  // A meal is exactly what lay within reach, down to the labels on its bags.
  claim if result is some(:swallowed(bag, meal)) {
    every thing in meal {
      fits(thing, bag.label)
        and any lying in old @floor { is_within_reach(@clerk, lying.spot) and lying.thing == thing }
    }
  }

  // Nothing else leaves the floor, not even a bag that has just been relabeled.
  claim every lying: Lying {
    (old @is_open
        and old @hand is some(held)
        and is_within_reach(@clerk, lying.spot)
        and fits(lying.thing, held.label))
      or @floor.count_of(lying) >= (old @floor).count_of(lying)
  }

  if not @is_open { return none }
  held = try @hand
  if held.would_swallow_itself() { @spill(held) } else { @swallow(held) }
}

// Everything is judged before anything moves.
fn Vault.swallow(edit self, held: Bag) -> Event? {
  proved require @is_open and @hand == held
  claim every entry: Entry { @census(entry) == (old self).census(entry) }

  meal = @floor.filter(lying => is_prey(lying, @clerk, held.label)).map(lying => lying.thing)
  if meal.is_empty() { return none }

  @floor = @floor.filter(lying => not is_prey(lying, @clerk, held.label))
  @hand = Bag { ..held, contents: held.contents + meal }
  :swallowed(by: held, meal: meal)
}

fn is_prey(lying: Lying, clerk: Spot, label: Label) -> Bool {
  clerk.reaches(lying.spot) and label.describes(lying.thing)
}

// The bag falls shut, or it would spill again on every turn.
fn Vault.spill(edit self, held: Bag) -> Event {
  proved require @is_open and @hand == held
  claim every entry: Entry { @census(entry) == (old self).census(entry) }

  // Nothing tumbles over a wall, a checkpoint or the counter.
  claim every lying in @floor[(old @floor).size..] { @plan.floor_around(@clerk).has(lying.spot) }

  free = @free_spots()
  for at, thing in held.contents {
    // What's left when the floor is full lands in a heap at the clerk's feet.
    @floor.push(Lying { spot: free.get(at) else @clerk, thing })
  }

  everts = held.contradicts_itself()
  @hand = Bag { ..held, contents: [], is_inside_out: held.is_inside_out != everts }
  @is_open = false
  if everts { :everted(held) } else { :spilled(held) }
}

// Returns the bare floor around the clerk, nearest first.
fn Vault.free_spots(self) -> List<Spot> {
  @plan.floor_around(@clerk)
    .filter(spot => spot != @clerk and @floor.all(lying => lying.spot != spot))
}
