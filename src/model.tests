// A second, plainer statement of the rules, which calls none of the game's code. Where the game
// nests bags in bags, this keeps one flat register that says where each thing is.
import ./plan { Spot, Tile }
import ./things { Color, Item, Label, Sought, Thing }
import ./vault { Action, Lying, Vault }

type Place = on_floor(Spot) | in_hand | in_bag(Char)

// The thing is recorded without its contents.
data Record { thing: Thing, place: Place }

// The register is in the order in which things last moved.
pub data Model {
  rows: List<List<Tile>>,
  ticket: List<Sought>,
  clerk: Spot,
  register: List<Record> = [],
  is_open: Bool = false,
}

pub fn Model.of(vault: Vault) -> Model {
  var model = Model { rows: vault.plan.rows, ticket: vault.plan.ticket, clerk: vault.clerk }
  for lying in vault.floor { model.enter(lying.thing, :on_floor(lying.spot)) }
  if vault.hand is some(held) { model.enter(:bag(held), :in_hand) }
  model.is_open = vault.is_open
  model
}

fn Model.enter(edit self, take thing: Thing, place: Place) {
  if edit thing is :bag(bag) {
    for inner in replace(edit bag.contents, []) { @enter(inner, :in_bag(bag.letter)) }
  }

  @register.push(Record { thing, place })
}

pub fn Model.agrees_with(self, vault: Vault) -> Bool {
  floor = @register.filter_map(record => {
    :on_floor(spot) = record.place else return none
    Lying { spot, thing: @packed(record.thing) }
  })

  (floor, @clerk, @is_open) == (vault.floor, vault.clerk, vault.is_open)
    and @at(:in_hand).first().map(held => @packed(held)) == vault.hand.map(held => Thing.bag(held))
}

fn Model.packed(self, take thing: Thing) -> Thing {
  if edit thing is :bag(bag) {
    bag.contents = @at(:in_bag(bag.letter)).map(it => @packed(it))
  }

  thing
}

fn Model.at(self, place: Place) -> List<Thing> {
  @register.filter(record => record.place == place).map(record => record.thing)
}

// Lists what's in a thing, down to this many layers.
fn Model.within(self, thing: Thing, layers: Int = 99) -> List<Thing> {
  :bag(bag) = thing else return []
  if layers == 0 { return [] }
  @at(:in_bag(bag.letter)).flat_map(inner => [inner] + @within(inner, layers - 1))
}

fn Model.fits(self, label: Label, thing: Thing) -> Bool {
  inside = @within(thing)
  is_bag = thing is :bag(_)
  match label {
    :colored(color) => color_of(thing) == color
    :any_of(kind) => answers(thing, :any_of(kind))
    :bags | :bags_not_holding_themselves => is_bag
    :empty_bags => is_bag and inside.is_empty()
    :bags_holding(kind) => inside.any(it => answers(it, :any_of(kind)))
    :bags_holding_no(kind) => is_bag and not inside.any(it => answers(it, :any_of(kind)))
    :bags_holding_no_bag => is_bag and not inside.any(it => it is :bag(_))
  }
}

pub fn Model.is_starred(self, thing: Thing) -> Bool {
  @at(:in_hand).first() is some(:bag(held)) and @fits(held.label, thing)
}

pub fn Model.carries(self, sought: Sought) -> Bool {
  @at(:in_hand).flat_map(bag => [bag] + @within(bag)).any(thing => answers(thing, sought))
}

fn color_of(thing: Thing) -> Color {
  match thing {
    :item(item) => item.color
    :bag(bag) => if bag.is_inside_out { :gray } else { bag.cloth }
  }
}

fn answers(thing: Thing, sought: Sought) -> Bool {
  match sought {
    :any_of(kind) => thing is :item(item) and item.kind == kind
    :item(item) => thing == :item(item)
    :bag(letter) => thing is :bag(bag) and bag.letter == letter
  }
}

fn Model.tile(self, spot: Spot) -> Tile {
  if 0 <= spot.y < @rows.size and 0 <= spot.x < @rows[0].size {
    @rows[spot.y][spot.x]
  } else {
    :wall
  }
}

fn beside(spot: Spot) -> List<Spot> {
  [(0, -1), (1, 0), (0, 1), (-1, 0)].map(((dx, dy)) => Spot { x: spot.x + dx, y: spot.y + dy })
}

fn Model.move(edit self, record: Record, place: Place) {
  _ = @register.remove(@register.find(record) else panic("it isn't registered"))
  @register.push(Record { ..record, place })
}

fn Model.bag_at(self, place: Place) -> Size? {
  @register.find_where(record => record.place == place and record.thing is :bag(_))
}

pub fn Model.is_finished(self) -> Bool { @tile(@clerk) is :counter }

// Returns false if the action is refused.
pub fn Model.play(edit self, action: Action) -> Bool {
  if @is_finished() { return false }
  is_allowed = match action {
    :walk(direction) => @walk(beside(@clerk)[Int(direction)])
    else => @tile(@clerk) is :floor and @handle(action)
  }

  if is_allowed and @is_open { @feed() }
  is_allowed
}

fn Model.walk(edit self, target: Spot) -> Bool {
  held = @at(:in_hand)
  is_allowed = match @tile(target) {
    :wall => false
    :floor => @at(:on_floor(target)).all(thing => thing is :bag(_))
    :checkpoint(inspector) => {
      seen = held + held.flat_map(bag => @within(bag, inspector.depth))
      not seen.any(thing => @fits(inspector.forbids, thing))
    }
    :counter => @ticket.all(sought => @carries(sought))
  }

  if not is_allowed { return false }
  @clerk = target
  if @tile(target) is not :floor { @is_open = false }
  true
}

fn Model.handle(edit self, action: Action) -> Bool {
  (held, under) = (@bag_at(:in_hand), @bag_at(:on_floor(@clerk)))
  if action is :open_or_shut and held is not none {
    @is_open = not @is_open
  } else if action is :swap_labels and held is some(a) and under is some(b) {
    @register.edit_two(a, b, (first, second) => {
      if edit first.thing is :bag(x) and edit second.thing is :bag(y) {
        swap(edit x.label, edit y.label)
      }
    })
  } else if action is :exchange and (held, under) != (none, none) {
    before = copy @register
    if held is some(a) { @move(before[a], :on_floor(@clerk)) }
    if under is some(b) { @move(before[b], :in_hand) }
    @is_open = false
  } else {
    return false
  }

  true
}

// Every label is judged against a snapshot.
fn Model.feed(edit self) {
  before = copy self
  [:bag(bag)] = before.at(:in_hand) else panic("no bag is open")
  if before.fits(bag.label, :bag(bag)) {
    @is_open = false
    for record in before.register {
      if record.place == :in_bag(bag.letter) { @move(record, :on_floor(@landing())) }
    }

    if bag.label is :empty_bags | :bags_holding_no_bag | :bags_not_holding_themselves {
      at = @bag_at(:in_hand) else panic("the bag has gone")
      if edit @register[at].thing is :bag(held) { held.is_inside_out = not held.is_inside_out }
    }

    return
  }

  reach = [@clerk] + beside(@clerk)
  for record in before.register {
    if record.place is :on_floor(spot)
        and reach.has(spot)
        and before.fits(bag.label, record.thing) {
      @move(record, :in_bag(bag.letter))
    }
  }
}

// Returns the nearest bare floor, looking in ever wider rings.
fn Model.landing(self) -> Spot {
  var ring: List<Spot> = [@clerk], seen = Set.of([@clerk])
  while not ring.is_empty() {
    ring = ring.flat_map(beside).filter(spot => @tile(spot) is :floor and not seen.has(spot))
    for spot in ring {
      if @at(:on_floor(spot)).is_empty() { return spot }
      seen.add(spot)
    }
  }

  @clerk
}
