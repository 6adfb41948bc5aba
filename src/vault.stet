// The rules of a turn. This module knows nothing about the screen.
import ./plan { Direction, Plan, Spot }

pub type Action = walk(Direction)

// Why an action can't be taken. A refused action takes no turn and changes nothing.
pub type Refusal = wall

// One room of the vault, as it stands between two turns.
pub type Vault { pub readonly plan: Plan, pub readonly clerk: Spot }

pub fn Vault.new(take plan: Plan, clerk: Spot) -> Vault { Vault { plan, clerk } }

// Plays one turn, or fails with a Refusal.
pub fn Vault.play(edit self, action: Action) {
  match action {
    :walk(direction) => @walk(direction)
  }
}

fn Vault.walk(edit self, direction: Direction) {
  target = @clerk.toward(direction)
  match @plan.tile(target) {
    :wall => fail Refusal.wall
    :floor => {}
  }

  @clerk = target
}
