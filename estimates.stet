// Works out what one trap loses in a year. flow.stet has the flows that this starts from.

part of traploss

// Returns what one trap loses in a year.
pub fn estimate(trap: Trap, plant: Plant) -> Estimate fails Refusal {
  spec is_open = trap.state is not :plugged
  spec difference = trap.inlet.pascals - trap.return_line.pascals
  spec is_passing_steam = is_open and difference > 0 and trap.hours_per_year >= 1.0

  claim fails
    == (trap.orifice is none or has_stale_guess(trap) or is_too_wide(trap) or is_reversed(trap))
  claim if fails Refusal(refusal) { is_refusal_of(refusal, trap) }
  claim if succeeds {
    trap.orifice is some(orifice) and result.is_assumed == orifice.is_assumed
  }

  claim if succeeds and trap.state is :plugged { is_nothing(result.loss) }
  claim if succeeds and trap.hours_per_year == 0.0 { is_nothing(result.loss) }
  claim if succeeds { is_within_trap_limits(result.loss) }

  // Nothing is ever lost through an orifice that couldn't be inside its pipe.
  claim if succeeds and trap.orifice is some(orifice) and trap.connection is some(connection) {
    orifice.diameter < width(connection) or is_nothing(result.loss)
  }

  // A real loss is never hidden.
  claim if succeeds and is_passing_steam {
    result.loss.live_kg > 0.0 and result.loss.flash_kg > 0.0 and result.loss.energy_gj > 0.0
  }

  claim if succeeds { is_priced_for(result.loss, plant) }

  // Fuel that has a price is never lost for free.
  claim if succeeds and is_passing_steam and plant.fuel_price_per_gj >= 1e-9 {
    result.loss.cost > 0.0
  }

  if trap.refusal() is some(reason) { fail Refusal { tag: trap.tag, reason } }
  orifice = trap.orifice else never
  live = flow.live_steam(trap.duty, orifice.diameter, trap.inlet.pascals, trap.return_line.pascals)
  flash =
    flow.flash_steam(trap.duty, orifice.diameter, trap.inlet.pascals, trap.return_line.pascals)
  Estimate {
    loss: yearly_loss(live, flash, trap.open_hours(), plant),
    is_assumed: orifice.is_assumed,
  }
}

// These are only for the proofs. The least is an hour of leaking, which counts as a quarter of an
// hour wide open, rounded down. The most is a leap year of blowing through.
const least_open_hours = 0.2
const most_open_hours = 8784.0

// Returns how long a wide-open orifice would take to lose what this trap does in a year.
fn Trap.open_hours(self) -> F64 {
  claim 0.0 <= result <= most_open_hours
  claim if @state is :plugged {
    result == 0.0
  } else if @hours_per_year >= 1.0 {
    result >= least_open_hours
  }

  @state.open_share * @hours_per_year
}

// The two flows are in kg/h.
fn yearly_loss(live: F64, flash: F64, hours: F64, plant: Plant) -> Loss {
  spec loses_live = live >= flow.least_live_steam and hours >= least_open_hours
  spec loses_flash = flash >= flow.least_flash_steam and hours >= least_open_hours

  proved require 0.0 <= live <= flow.most_flow, 0.0 <= flash <= flow.most_flow
  proved require 0.0 <= hours <= most_open_hours
  claim is_within_trap_limits(result)
  claim if hours == 0.0 { is_nothing(result) }
  claim if loses_live { result.live_kg > 0.0 and result.energy_gj > 0.0 }
  claim if loses_flash { result.flash_kg > 0.0 }
  claim if loses_live and plant.fuel_price_per_gj >= 1e-9 { result.cost > 0.0 }
  claim is_priced_for(result, plant)

  priced(live * hours, flash * hours, plant)
}

fn priced(live_kg: F64, flash_kg: F64, plant: Plant) -> Loss {
  energy_gj = (live_kg + flash_kg) * plant.steam_kj_per_kg / 1e6
  cost = energy_gj / plant.boiler_efficiency * plant.fuel_price_per_gj
  Loss { live_kg, flash_kg, energy_gj, cost }
}
