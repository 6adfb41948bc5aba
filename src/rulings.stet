// What a move should come to, for the claims. Each function takes the room as it stands before the
// move, and none calls the code that plays it.
import ./meaning { includes, unpacked }
import ./things { Bag, Sought }
import ./vault { Action, Refusal, Vault }

// In a heap, this is the bag that was put there first.
pub spec fn bag_underfoot(vault: Vault) -> Bag? {
  lying = try vault.floor.first_where(it => it.spot == vault.clerk and it.thing is :bag(_))
  if lying.thing is :bag(bag) { bag } else { none }
}

pub spec fn is_carried(vault: Vault, sought: Sought) -> Bool {
  vault.hand is some(held) and includes(unpacked(:bag(held)), sought)
}

// Whether a refusal is true of this move.
pub spec fn is_reason(refusal: Refusal, vault: Vault, action: Action) -> Bool {
  target = if action is :walk(direction) { vault.clerk.toward(direction) } else { vault.clerk }
  is_walk = action is :walk(_)
  match refusal {
    :wall => is_walk and vault.plan.tile(target) is :wall
    :blocked(item) => is_walk
      and any lying in vault.floor { lying.spot == target and lying.thing == :item(item) }
    :empty_handed => not is_walk
      and vault.hand is none
      and (action is not :exchange or bag_underfoot(vault) is none)
    :no_bag_underfoot => action is :swap_labels and bag_underfoot(vault) is none

    // The clerk walked up to this inspector, whose search reaches the thing and forbids it.
    :stopped(inspector, found) => is_walk
      and vault.plan.tile(target) == :checkpoint(inspector)
      and vault.hand is some(held)
      and inspector.may_point_at(found, :bag(held))
    :watched(inspector) => not is_walk and vault.plan.tile(vault.clerk) == :checkpoint(inspector)
    :missing(missing) => is_walk
      and vault.plan.tile(target) is :counter
      and missing.size > 0
      and missing == vault.plan.ticket.filter(sought => not is_carried(vault, sought))
    :finished => vault.plan.tile(vault.clerk) is :counter
  }
}
