// A year's loss, and the flag that stays with it when losses are added up.

part of traploss

// What's lost in a year. The energy is the heat in the lost steam, and the cost is that of the fuel
// to replace it.
pub data Loss { live_kg: F64, flash_kg: F64, energy_gj: F64, cost: F64 }

// The operators are private, because a sum of bare losses would drop their flags. Other modules add
// by `Estimate.plus`.
Loss is vector

const no_loss = Loss { live_kg: 0.0, flash_kg: 0.0, energy_gj: 0.0, cost: 0.0 }

// The loss of one trap or of several, and whether any of it rests on an assumed orifice.
pub type Estimate { pub readonly loss: Loss, pub readonly is_assumed: Bool }
  // No part is ever negative or not a number.
  claim is_at_most(no_loss, @loss)

// The total of no traps.
pub fn Estimate.zero() -> Estimate {
  claim is_nothing(result.loss) and not result.is_assumed

  Estimate { loss: no_loss, is_assumed: false }
}

pub fn Estimate.plus(self, other: Estimate) -> Estimate {
  claim result.is_assumed == (@is_assumed or other.is_assumed)
  claim identical(result.loss.live_kg, @loss.live_kg + other.loss.live_kg)
  claim identical(result.loss.flash_kg, @loss.flash_kg + other.loss.flash_kg)
  claim identical(result.loss.energy_gj, @loss.energy_gj + other.loss.energy_gj)
  claim identical(result.loss.cost, @loss.cost + other.loss.cost)

  Estimate { loss: @loss + other.loss, is_assumed: @is_assumed or other.is_assumed }
}
