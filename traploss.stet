// Estimates the steam, energy and money that failed steam traps waste, and plans their repairs.

pub module

must not panic

part records, repairs, shares
part terms, guarantees, lemmas/losses, lemmas/repairs

import unicode
import ./flow
import ./lemmas/floats
import ./measures { millimeters_per_inch }

pub type Pressure = measures.Pressure
pub type BadReading = measures.BadReading
pub type PressureUnit = measures.PressureUnit
pub type LengthUnit = measures.LengthUnit
pub type Pascals = measures.Pascals
pub type Millimeters = measures.Millimeters
pub type Duty = flow.Duty

// Hours under pressure in a year, which may be a leap year.
pub type Hours = F64 where 0.0 <= it <= 8784.0

// A repair cost or a budget, in the fuel's currency.
pub type Money = Int where 0 <= it <= 1_000_000_000_000

// The shares are the failure factors of UNFCCC methodology AM0017.
pub table State   | open_share: F64 {
  blowing_through | 1.0
  leaking         | 0.25
  plugged         | 0.0
}

// The size of a trap's pipe connection. In inches, these are ½, ¾, 1, 1¼, 1½ and 2.
pub type Connection = dn15 | dn20 | dn25 | dn32 | dn40 | dn50

table width(connection: Connection) -> Millimeters {
  :dn15 => 15.0
  :dn20 => 20.0
  :dn25 => 25.0
  :dn32 => 32.0
  :dn40 => 40.0
  :dn50 => 50.0
}

// A typical orifice for each. This is private, so that a program can't get a nominal size without
// the marked function.
table nominal_diameter(connection: Connection) -> Millimeters {
  :dn15 => 3.0
  :dn20 => 5.0
  :dn25 => 7.5
  :dn32 => 9.0
  :dn40 => 10.0
  :dn50 => 12.5
}

// Nor can any other function here hand one out.
claim never uses nominal_diameter except [assume_nominal_orifice]

// Other modules can't write these fields, so the flag, and the connection that a guess was made
// for, stay with the orifice wherever that's copied.
pub type Orifice {
  pub readonly diameter: Millimeters,
  pub readonly is_assumed: Bool,
  pub readonly assumed_for: Connection?,
}
  claim @is_assumed == (@assumed_for is not none)
  claim if @assumed_for is some(connection) { @diameter == nominal_diameter(connection) }

// These fail instead of returning none, which would pass for an orifice whose size is unknown.
pub fn Orifice.millimeters(diameter: F64) -> Orifice fails BadReading {
  claim succeeds == (0.1 <= diameter <= 1000.0)
  claim if succeeds { result.diameter == diameter and not result.is_assumed }

  measured(diameter) else fail :diameter(diameter, :millimeters)
}

pub fn Orifice.inches(diameter: F64) -> Orifice fails BadReading {
  claim succeeds == (0.1 <= diameter * 25.4 <= 1000.0)
  claim if succeeds { result.diameter == diameter * 25.4 and not result.is_assumed }

  measured(diameter * millimeters_per_inch) else fail :diameter(diameter, :inches)
}

fn measured(millimeters: F64) -> Orifice? {
  Orifice { diameter: try Millimeters.of(millimeters), is_assumed: false, assumed_for: none }
}

// What a surveyor records of one failed trap.
pub data Trap {
  tag: Text,
  area: Text,
  state: State,
  inlet: Pressure,
  return_line: Pressure,
  hours_per_year: Hours,
  orifice: Orifice?,  // This is none if its size is unknown.
  connection: Connection? = none,
  duty: Duty = :drip,
  repair_cost: Money? = none,  // Only a plan needs this.
}

// Gives a trap whose orifice wasn't measured the nominal size for its connection, in place of any
// earlier guess. With no connection recorded, its orifice is left unknown, so it's refused.
pub restricted fn assume_nominal_orifice(trap: Trap) -> Trap {
  weakens "An unknown orifice is guessed from the connection size, so its loss may be several times off."

  claim identical(result, Trap { ..trap, orifice: result.orifice })
  claim if trap.orifice is some(orifice) and not orifice.is_assumed {
    identical(result, trap)
  } else if trap.connection is none {
    result.orifice is none
  } else {
    has_assumed_orifice(result)
  }

  // No trap comes back with a guess that was made for some other connection.
  claim if result.orifice is some(orifice) and orifice.is_assumed {
    result.connection is some(connection) and orifice.diameter == nominal_diameter(connection)
  }

  // A fresh guess is never refused for its size.
  claim if has_assumed_orifice(result) { result.refusal() is (none | some(:return_above_inlet)) }

  if trap.orifice is some(orifice) and not orifice.is_assumed { return trap }
  connection = trap.connection else return Trap { ..trap, orifice: none }
  diameter = nominal_diameter(connection)
  Trap { ..trap, orifice: Orifice { diameter, is_assumed: true, assumed_for: connection } }
}

// This is narrow so that a heat in another unit, such as MJ/kg or Btu/lb, falls outside it.
pub type KjPerKg = F64 where 1500.0 <= it <= 4000.0

// These ranges are far wider than any plant needs. They keep every loss finite.
pub type Efficiency = F64 where 0.01 <= it <= 1.2  // It can pass 1 on a fuel's net heating value.
pub type Price = F64 where 0.0 <= it <= 1e15

// What it takes to replace lost steam.
pub data Plant {
  steam_kj_per_kg: KjPerKg,  // The heat that turns make-up water into the boiler's steam.
  boiler_efficiency: Efficiency,
  fuel_price_per_gj: Price,  // In any currency.
}

// What's lost in a year. The energy is the heat in the lost steam, and the cost is that of the fuel
// to replace it.
pub data Loss { live_kg: F64, flash_kg: F64, energy_gj: F64, cost: F64 }

// The operators are private, because a sum of bare losses would drop their flags. Other modules add
// by `Estimate.plus`.
Loss is vector

const no_loss = Loss { live_kg: 0.0, flash_kg: 0.0, energy_gj: 0.0, cost: 0.0 }

// The loss of one trap or of several, and whether any of it rests on an assumed orifice.
pub type Estimate { pub readonly loss: Loss, pub readonly is_assumed: Bool }
  // No part is ever negative or not a number.
  claim is_at_most(no_loss, @loss)

// The total of no traps.
pub fn Estimate.zero() -> Estimate {
  claim is_nothing(result.loss) and not result.is_assumed

  Estimate { loss: no_loss, is_assumed: false }
}

pub fn Estimate.plus(self, other: Estimate) -> Estimate {
  claim result.is_assumed == (@is_assumed or other.is_assumed)
  claim identical(result.loss.live_kg, @loss.live_kg + other.loss.live_kg)
  claim identical(result.loss.flash_kg, @loss.flash_kg + other.loss.flash_kg)
  claim identical(result.loss.energy_gj, @loss.energy_gj + other.loss.energy_gj)
  claim identical(result.loss.cost, @loss.cost + other.loss.cost)

  Estimate { loss: @loss + other.loss, is_assumed: @is_assumed or other.is_assumed }
}

pub Estimate is Shown {
  fn text(self) -> Text {
    claim if @is_assumed { result.ends_with(" (orifice assumed)") }

    flag = if @is_assumed { " (orifice assumed)" } else { "" }
    steam = "{figure(@loss.live_kg, 0)} kg live, {figure(@loss.flash_kg, 0)} kg flash"
    "{steam}, {figure(@loss.energy_gj, 1)} GJ, cost {figure(@loss.cost, 2)}{flag}"
  }
}

type Places = Int where 0 <= it <= 2

// A loss that would round to zero says so, or it would pass for a plugged trap's.
fn figure(value: F64, places: Places) -> Text {
  rounded = value.to_fixed(places)
  if value > 0.0 and rounded == 0.0.to_fixed(places) { return ["<1", "<0.1", "<0.01"][places] }
  rounded
}

pub type Reason =
  | unknown_orifice
  | return_above_inlet
  | orifice_too_wide
  | stale_guess
  // Only a plan is refused for these.
  | no_repair_cost
  | two_repair_costs
  // A survey or a plan is refused for these, but not a single trap.
  | no_tag
  | spelled_two_ways
  | over_a_year

pub data Refusal { tag: Text, reason: Reason }

pub Refusal is Shown {
  fn text(self) -> Text {
    match @reason {
      :unknown_orifice => "trap {@tag} has an orifice of unknown size"
      :return_above_inlet => "trap {@tag} passes steam, but its return pressure is above its inlet"
      :orifice_too_wide => "trap {@tag} has an orifice at least as wide as its connection"
      :stale_guess => "trap {@tag} has an orifice that was assumed for another connection"
      :no_repair_cost => "trap {@tag} has no repair cost"
      :two_repair_costs => "trap {@tag} has two different repair costs"
      :no_tag => "a trap has no tag"
      :spelled_two_ways => "trap {@tag} has a tag or area that's spelled two ways"
      :over_a_year => "trap {@tag} has more hours than a year"
    }
  }
}

// Says why the trap can't be estimated, or returns none if it can. If several things are wrong, it
// gives the first that's checked here.
pub fn Trap.refusal(self) -> Reason? {
  claim result
    == if @orifice is none {
      some(Reason.unknown_orifice)
    } else if has_stale_guess(self) {
      some(Reason.stale_guess)
    } else if is_too_wide(self) {
      some(Reason.orifice_too_wide)
    } else if is_reversed(self) {
      some(Reason.return_above_inlet)
    } else {
      none
    }

  orifice = @orifice else return :unknown_orifice
  if orifice.is_assumed and orifice.assumed_for != @connection { return :stale_guess }
  if @state is :plugged { return none }

  // This is probably in the wrong unit, or the pipe's own size, and would overstate the loss.
  if @connection is some(connection) and orifice.diameter >= width(connection) {
    return :orifice_too_wide
  }

  // These were probably written the wrong way round, and an answer of zero would hide a real loss.
  if @return_line.pascals > @inlet.pascals { return :return_above_inlet }
  none
}

// Returns what one trap loses in a year.
pub fn estimate(trap: Trap, plant: Plant) -> Estimate fails Refusal {
  spec is_open = trap.state is not :plugged
  spec difference = trap.inlet.pascals - trap.return_line.pascals
  spec is_passing_steam = is_open and difference > 0 and trap.hours_per_year >= 1.0

  claim fails
    == (trap.orifice is none or has_stale_guess(trap) or is_too_wide(trap) or is_reversed(trap))
  claim if fails Refusal(refusal) { is_refusal_of(refusal, trap) }
  claim if succeeds {
    trap.orifice is some(orifice) and result.is_assumed == orifice.is_assumed
  }

  claim if succeeds and trap.state is :plugged { is_nothing(result.loss) }
  claim if succeeds and trap.hours_per_year == 0.0 { is_nothing(result.loss) }
  claim if succeeds { is_sane(result.loss) }

  // Nothing is ever lost through an orifice that couldn't be inside its pipe.
  claim if succeeds and trap.orifice is some(orifice) and trap.connection is some(connection) {
    orifice.diameter < width(connection) or is_nothing(result.loss)
  }

  // A real loss is never hidden.
  claim if succeeds and is_passing_steam {
    result.loss.live_kg > 0.0 and result.loss.flash_kg > 0.0 and result.loss.energy_gj > 0.0
  }

  claim if succeeds { is_priced_for(result.loss, plant) }

  // Fuel that has a price is never lost for free.
  claim if succeeds and is_passing_steam and plant.fuel_price_per_gj >= 1e-9 {
    result.loss.cost > 0.0
  }

  if trap.refusal() is some(reason) { fail Refusal { tag: trap.tag, reason } }
  orifice = trap.orifice else never
  live = flow.live_steam(trap.duty, orifice.diameter, trap.inlet.pascals, trap.return_line.pascals)
  flash =
    flow.flash_steam(trap.duty, orifice.diameter, trap.inlet.pascals, trap.return_line.pascals)
  Estimate {
    loss: yearly_loss(live, flash, trap.open_hours(), plant),
    is_assumed: orifice.is_assumed,
  }
}

// Returns how long a wide-open orifice would take to lose what this trap does in a year.
fn Trap.open_hours(self) -> F64 {
  claim 0.0 <= result <= 8785.0
  claim if @state is :plugged { result == 0.0 } else if @hours_per_year >= 1.0 { result >= 0.2 }

  @state.open_share * @hours_per_year
}

// The two flows are in kg/h.
fn yearly_loss(live: F64, flash: F64, hours: F64, plant: Plant) -> Loss {
  proved require 0.0 <= live <= 1e9, 0.0 <= flash <= 1e9, 0.0 <= hours <= 8785.0
  claim is_sane(result)
  claim if hours == 0.0 { is_nothing(result) }
  claim if live >= 6e-7 and hours >= 0.2 { result.live_kg > 0.0 and result.energy_gj > 0.0 }
  claim if flash >= 1e-30 and hours >= 0.2 { result.flash_kg > 0.0 }
  claim if live >= 6e-7 and hours >= 0.2 and plant.fuel_price_per_gj >= 1e-9 { result.cost > 0.0 }
  claim is_priced_for(result, plant)

  priced(live * hours, flash * hours, plant)
}

fn priced(live_kg: F64, flash_kg: F64, plant: Plant) -> Loss {
  energy_gj = (live_kg + flash_kg) * plant.steam_kj_per_kg / 1e6
  cost = energy_gj / plant.boiler_efficiency * plant.fuel_price_per_gj
  Loss { live_kg, flash_kg, energy_gj, cost }
}

pub type Survey {
  pub readonly traps: List<Estimate>,       // One for each trap, in the order given.
  pub readonly areas: Map<Text, Estimate>,  // In the order that they first appear.
  pub readonly total: Estimate,
}
  // So an area's share of the total is always a number from 0 to 100.
  claim is_finite_total(@total.loss)
  claim every _, area in @areas { is_at_most(area.loss, @total.loss) }

// Estimates every trap, and totals them. It fails at the first trap that's refused, since totals
// that left one out would understate the loss. If none is, it fails at the first record that would
// get a trap or an area miscounted.
pub fn survey(traps: [Trap], plant: Plant) -> Survey fails Refusal {
  claim fails
    == (traps.any(trap => trap.refusal() is not none) or not is_sound_before(traps.size, traps))
  claim if fails Refusal(refusal) {
    if traps.first_where(trap => trap.refusal() is not none) is some(first) {
      is_refusal_of(refusal, first)
    } else {
      is_first_record_refusal(refusal, traps)
    }
  }

  // No trap is counted for more than a year, and every trap has a tag to tell it from the others.
  claim if succeeds {
    every trap in traps { hours_for(trap.tag, trap.area, traps) < 8785.0 }
  }

  claim if succeeds { not traps.any(has_no_tag) }

  // No area, and no trap in an area, is split between two spellings.
  claim if succeeds {
    every a in traps {
      every b in traps { not records_clash(a, b) }
    }
  }

  claim if succeeds {
    result.traps.size == traps.size
      and every i, trap in traps { identical(result.traps[i], estimate(trap, plant)) }
  }

  claim if succeeds { result.total.is_assumed == traps.any(has_assumed_orifice) }
  claim if succeeds {
    every name, area in result.areas {
      area.is_assumed == traps.any(trap => trap.area == name and has_assumed_orifice(trap))
    }
  }

  claim if succeeds {
    every name: Text {
      result.areas.has(name) == traps.any(trap => trap.area == name)
    }
  }

  claim if succeeds { identical(result.total, sum_of(result.traps)) }
  claim if succeeds {
    every name, area in result.areas { identical(area, sum_in(name, traps, result.traps)) }
  }

  var estimates = List<Estimate>(), areas = Map<Text, Estimate>(), total = Estimate.zero()
  for at, trap in traps {
    invariant estimates.size == at and every i in 0..at {
      traps[i].refusal() is none and identical(estimates[i], estimate(traps[i], plant))
    }

    invariant total.is_assumed == traps[..at].any(has_assumed_orifice)
    invariant every name: Text {
      areas.has(name) == traps[..at].any(each => each.area == name)
    }

    invariant every name: Text {
      (areas.get(name) else Estimate.zero()).is_assumed
        == traps[..at].any(each => each.area == name and has_assumed_orifice(each))
    }

    invariant identical(total, sum_of(estimates))
    invariant every name: Text {
      identical(areas.get(name) else Estimate.zero(), sum_in(name, traps, estimates))
    }

    invariant is_finite_total(total.loss)
    invariant every _, area in areas { is_at_most(area.loss, total.loss) }

    found = estimate(trap, plant)
    estimates.push(found)
    edit area = areas.get_or_insert(trap.area, Estimate.zero())
    proof plus_covers(total, found)
    proof plus_never_rises(total, found, area, found)
    area = area.plus(found)
    total = total.plus(found)
  }

  check_records(traps)
  Survey { traps: estimates, areas, total }
}

// The claims above are written in these terms.

// This goes by the size, and not by `assumed_for` as the code does. They agree because no two
// connections have the same nominal size.
spec fn has_stale_guess(trap: Trap) -> Bool {
  trap.orifice is some(orifice)
    and orifice.is_assumed
    and not (trap.connection is some(connection)
      and orifice.diameter == nominal_diameter(connection))
}

spec fn is_too_wide(trap: Trap) -> Bool {
  trap.state is (:blowing_through | :leaking)
    and trap.orifice is some(orifice)
    and trap.connection is some(connection)
    and width(connection) <= orifice.diameter
}

spec fn is_reversed(trap: Trap) -> Bool {
  trap.state is (:blowing_through | :leaking) and trap.inlet.pascals < trap.return_line.pascals
}

spec fn is_refusal_of(refusal: Refusal, trap: Trap) -> Bool {
  refusal.tag == trap.tag and trap.refusal() == refusal.reason
}
