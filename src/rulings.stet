// What a move should come to, for the claims. Each function takes the room as it stands before the
// move, and none calls the code that plays it.
import ./meaning { fits_own_label, includes, is_contradiction, unpacked }
import ./things { Bag, Sought }
import ./vault { Action, Event, Refusal, Vault }

// In a heap, this is the bag that was put there first.
pub spec fn bag_underfoot(vault: Vault) -> Bag? {
  lying = try vault.floor.first_where(it => it.spot == vault.clerk and it.thing is :bag(_))
  if lying.thing is :bag(bag) { bag } else { none }
}

pub spec fn is_carried(vault: Vault, sought: Sought) -> Bool {
  vault.hand is some(held) and includes(unpacked(:bag(held)), sought)
}

// Whether a refusal is true of this move.
pub spec fn is_reason(refusal: Refusal, vault: Vault, action: Action) -> Bool {
  target = if action is :walk(direction) { vault.clerk.toward(direction) } else { vault.clerk }
  is_walk = action is :walk(_)
  match refusal {
    :wall => is_walk and vault.plan.tile(target) is :wall
    :blocked(item) => is_walk
      and any lying in vault.floor { lying.spot == target and lying.thing == :item(item) }
    :empty_handed => not is_walk
      and vault.hand is none
      and (action is not :exchange or bag_underfoot(vault) is none)
    :no_bag_underfoot => action is :swap_labels and bag_underfoot(vault) is none

    // The clerk walked up to this inspector, whose search reaches the thing and forbids it.
    :stopped(inspector, found) => is_walk
      and vault.plan.tile(target) == :checkpoint(inspector)
      and vault.hand is some(held)
      and inspector.may_point_at(found, :bag(held))
    :watched(inspector) => not is_walk and vault.plan.tile(vault.clerk) == :checkpoint(inspector)
    :missing(missing) => is_walk
      and vault.plan.tile(target) is :counter
      and missing.size > 0
      and missing == vault.plan.ticket.filter(sought => not is_carried(vault, sought))
    :finished => vault.plan.tile(vault.clerk) is :counter
  }
}

// The bag in hand once the clerk has acted. It holds what it held at the start of the turn.
pub spec fn bag_in_hand(vault: Vault, action: Action) -> Bag? {
  match action {
    :walk(_) | :open_or_shut => vault.hand
    :exchange => bag_underfoot(vault)
    :swap_labels => Bag { ..try vault.hand, label: (try bag_underfoot(vault)).label }
  }
}

// That same bag, if the clerk has left it open. No other bag has a part in the turn.
pub spec fn open_bag(vault: Vault, action: Action) -> Bag? {
  is_open = match action {
    :walk(direction) => vault.is_open and vault.plan.tile(vault.clerk.toward(direction)) is :floor
    :exchange => false
    :swap_labels => vault.is_open
    :open_or_shut => not vault.is_open
  }

  if is_open { bag_in_hand(vault, action) } else { none }
}

// That same bag again, if it would swallow itself.
pub spec fn self_swallower(vault: Vault, action: Action) -> Bag? {
  bag = try open_bag(vault, action)
  if fits_own_label(bag) { bag } else { none }
}

// Whether a report is true of this move. What a meal consists of is left to the claims on `play`.
pub spec fn is_true_report(event: Event, vault: Vault, action: Action) -> Bool {
  match event {
    :lifted(bag) => action is :exchange and bag_underfoot(vault) == bag
    :put_down(bag) => action is :exchange and vault.hand == bag
    :relabeled(held, other) => action is :swap_labels
      and bag_in_hand(vault, action) == held
      and bag_underfoot(vault) == Bag { ..other, label: held.label }
      and vault.hand == Bag { ..held, label: other.label }
    :opened(bag) => action is :open_or_shut and not vault.is_open and vault.hand == bag
    :shut(bag) => action is :open_or_shut and vault.is_open and vault.hand == bag
    :passed(inspector, bag) => action is :walk(direction)
      and vault.plan.tile(vault.clerk.toward(direction)) == :checkpoint(inspector)
      and vault.hand == bag
    :delivered =>
      action is :walk(direction) and vault.plan.tile(vault.clerk.toward(direction)) is :counter
    :swallowed(bag, meal) =>
      open_bag(vault, action) == bag and not fits_own_label(bag) and meal.size > 0
    :spilled(bag) => self_swallower(vault, action) == bag and not is_contradiction(bag)
    :everted(bag) => self_swallower(vault, action) == bag and is_contradiction(bag)
  }
}
