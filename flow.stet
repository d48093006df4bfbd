// What passes through a trap's orifice when it's wide open.
//
// The square roots are of whole numbers, so that no rounding can make a flow rise when the pressure
// difference falls.

import ./lemmas/floats
import ./measures { Millimeters, Pascals, millimeters_per_inch, pascals_per_bar, pascals_per_psi }
import ./steam

const kg_per_pound = 0.453_592_37
const root_of_bar = pascals_per_bar.sqrt()

// Condensate takes up this share of the orifice, and live steam the rest. A drip trap is taken to
// be sized at three times its load, and a process trap at 1.75 times.
pub table Duty | condensate_share: F64 {
  drip         | 1.0 / 3.0
  process      | 4.0 / 7.0
}

// In kg/m³, for boiling water at 7 bar gauge. The flow goes by its square root, which is within 10%
// of the true one from a vacuum up to 60 bar.
const condensate_density = 900

// The square root of water's critical pressure in pascals.
const critical_root = 4697

// These bound the flows, in kg/h. They're only for the proofs, which need to know that no loss
// overflows or vanishes in rounding, so each has room to spare.

// The widest orifice at the highest pressure passes about a tenth of this.
pub const most_flow = 1e9

// A process trap's factor × the narrowest orifice's Cv × the drive of one pascal at the lowest
// pressure. By their claims below, that's 5.9e-5 × 3.4e-4 × 34.
pub const least_live_steam = 6e-7

// By their claims, the least condensate × the least flash fraction is 1e-6 × 1e-20.
pub const least_flash_steam = 1e-30

// Returns the live steam in kg/h, by the Masoneilan formula as UNFCCC methodology AM0017 applies it
// to traps. Its constant is for pounds an hour and psi.
pub fn live_steam(duty: Duty, diameter: Millimeters, inlet: Pascals, return_line: Pascals) -> F64 {
  claim 0.0 <= result <= most_flow
  claim if return_line < inlet { result >= least_live_steam } else { result == 0.0 }

  live_factor(duty) * flow_coefficient(diameter) * F64(steam_drive(inlet, return_line))
}

fn live_factor(duty: Duty) -> F64 {
  claim 5.9e-5 <= result <= 1e-4

  2.1 * (1.0 - duty.condensate_share) * kg_per_pound / pascals_per_psi
}

// Returns the steam in kg/h that flashes from the condensate. The condensate's flow is by the
// liquid formula of IEC 60534-2-1, whose constant is for kg/h and bar.
pub fn flash_steam(duty: Duty, diameter: Millimeters, inlet: Pascals, return_line: Pascals) -> F64 {
  claim 0.0 <= result <= most_flow
  claim if return_line < inlet { result >= least_flash_steam } else { result == 0.0 }

  condensate(duty, diameter, inlet, return_line) * steam.flash_fraction(inlet, return_line)
}

fn condensate(duty: Duty, diameter: Millimeters, inlet: Pascals, return_line: Pascals) -> F64 {
  claim 0.0 <= result <= most_flow
  claim if return_line < inlet { result >= 1e-6 } else { result == 0.0 }

  condensate_factor(duty) * flow_coefficient(diameter) * F64(water_drive(inlet, return_line))
}

fn condensate_factor(duty: Duty) -> F64 {
  claim 0.02 <= result <= 0.05

  27.3 * duty.condensate_share / root_of_bar
}

// Returns the orifice's Cv, as AM0017 gives it.
fn flow_coefficient(diameter: Millimeters) -> F64 {
  claim 3.4e-4 <= result <= 35_000.0

  inches = diameter / millimeters_per_inch
  22.1 * inches * inches
}

// Returns √(inlet² − return²). Steam chokes once the return is below half the inlet pressure, and a
// lower one then draws no more.
fn steam_drive(inlet: Pascals, return_line: Pascals) -> Int {
  claim 0 <= result <= inlet
  claim (result > 0) == (return_line < inlet)
  claim result == 0 or result >= 34

  if return_line >= inlet { return 0 }
  min(inlet * inlet - return_line * return_line, 3 * inlet * inlet / 4).isqrt()
}

// Returns √(density × pressure drop).
fn water_drive(inlet: Pascals, return_line: Pascals) -> Int {
  claim 0 <= result <= 150_000
  claim (result > 0) == (return_line < inlet)

  if return_line >= inlet { return 0 }
  (condensate_density * min(inlet - return_line, choking_drop(inlet))).isqrt()
}

// Returns the drop at which boiling water chokes on its own flash steam. That's FL² × (1 − FF) of
// the inlet pressure, with FL = 0.9 and FF = 0.96 − 0.28 × √(inlet ÷ critical pressure).
fn choking_drop(inlet: Pascals) -> Int {
  claim result > 0

  81 * inlet * (4 * critical_root + 28 * inlet.isqrt()) / (100 * 100 * critical_root)
}

pub proof fn never_rises(
  duty: Duty,
  diameter: Millimeters,
  inlet: Pascals,
  return_line: Pascals,
  lower_inlet: Pascals,
  higher_return: Pascals,
) {
  require lower_inlet <= inlet, return_line <= higher_return
  claim live_steam(duty, diameter, lower_inlet, higher_return)
    <= live_steam(duty, diameter, inlet, return_line)
  claim flash_steam(duty, diameter, lower_inlet, higher_return)
    <= flash_steam(duty, diameter, inlet, return_line)

  drives_never_rise(inlet, return_line, lower_inlet, higher_return)
  flow_never_rises(
    live_factor(duty) * flow_coefficient(diameter),
    steam_drive(inlet, return_line),
    steam_drive(lower_inlet, higher_return),
  )
  flow_never_rises(
    condensate_factor(duty) * flow_coefficient(diameter),
    water_drive(inlet, return_line),
    water_drive(lower_inlet, higher_return),
  )
  steam.flash_never_rises(inlet, return_line, lower_inlet, higher_return)
  floats.portion_never_rises(
    condensate(duty, diameter, inlet, return_line),
    steam.flash_fraction(inlet, return_line),
    condensate(duty, diameter, lower_inlet, higher_return),
    steam.flash_fraction(lower_inlet, higher_return),
  )
}

proof fn flow_never_rises(per_drive: F64, drive: Int, less_drive: Int) {
  require 0.0 <= per_drive <= 1e4, 0 <= less_drive <= drive <= 21_800_000
  claim per_drive * F64(less_drive) <= per_drive * F64(drive)
}

proof fn drives_never_rise(
  inlet: Pascals,
  return_line: Pascals,
  lower_inlet: Pascals,
  higher_return: Pascals,
) {
  require lower_inlet <= inlet, return_line <= higher_return
  claim steam_drive(lower_inlet, higher_return) <= steam_drive(inlet, return_line)
  claim water_drive(lower_inlet, higher_return) <= water_drive(inlet, return_line)

  prove choking_drop(lower_inlet) <= choking_drop(inlet)
}
