// What passes through a trap's orifice when it's wide open.
//
// The square roots are of whole numbers, so that no rounding can make a flow rise when the pressure
// difference falls.

import ./measures { Millimeters, Pascals, millimeters_per_inch, pascals_per_bar, pascals_per_psi }
import ./steam

const kg_per_pound = 0.453_592_37
const root_of_bar = pascals_per_bar.sqrt()

// A trap is taken to be sized at three times its load, so condensate takes up a third of the
// orifice and live steam the rest.
const condensate_share = 1.0 / 3.0

// In kg/m³, for boiling water at 7 bar gauge. The flow goes by its square root, which is within 10%
// of the true one from a vacuum up to 60 bar.
const condensate_density = 900

// The square root of water's critical pressure in pascals.
const critical_root = 4697

// Returns the live steam in kg/h, by the Masoneilan formula as UNFCCC methodology AM0017 applies it
// to traps. Its constant is for pounds an hour and psi.
pub fn live_steam(diameter: Millimeters, inlet: Pascals, return_line: Pascals) -> F64 {
  claim 0.0 <= result <= 1e9
  claim if return_line < inlet { result >= 1e-6 } else { result == 0.0 }

  factor = 2.1 * (1.0 - condensate_share) * kg_per_pound / pascals_per_psi
  factor * flow_coefficient(diameter) * F64(steam_drive(inlet, return_line))
}

// Returns the steam in kg/h that flashes from the condensate. The condensate's flow is by the
// liquid formula of IEC 60534-2-1, whose constant is for kg/h and bar.
pub fn flash_steam(diameter: Millimeters, inlet: Pascals, return_line: Pascals) -> F64 {
  claim 0.0 <= result <= 1e9
  claim if return_line < inlet { result >= 1e-30 } else { result == 0.0 }

  condensate(diameter, inlet, return_line) * steam.flash_fraction(inlet, return_line)
}

fn condensate(diameter: Millimeters, inlet: Pascals, return_line: Pascals) -> F64 {
  claim 0.0 <= result <= 1e9
  claim if return_line < inlet { result >= 1e-6 } else { result == 0.0 }

  factor = 27.3 * condensate_share / root_of_bar
  factor * flow_coefficient(diameter) * F64(water_drive(inlet, return_line))
}

// Returns the orifice's Cv, as AM0017 gives it.
fn flow_coefficient(diameter: Millimeters) -> F64 {
  claim 1e-4 <= result <= 35_000.0

  inches = diameter / millimeters_per_inch
  22.1 * inches * inches
}

// Returns √(inlet² − return²). Steam chokes once the return is below half the inlet pressure, and a
// lower one then draws no more.
fn steam_drive(inlet: Pascals, return_line: Pascals) -> Int {
  claim 0 <= result <= inlet
  claim (result > 0) == (return_line < inlet)

  if return_line >= inlet { return 0 }
  min(inlet * inlet - return_line * return_line, 3 * inlet * inlet / 4).isqrt()
}

// Returns √(density × pressure drop).
fn water_drive(inlet: Pascals, return_line: Pascals) -> Int {
  claim 0 <= result <= 150_000
  claim (result > 0) == (return_line < inlet)

  if return_line >= inlet { return 0 }
  (condensate_density * min(inlet - return_line, choking_drop(inlet))).isqrt()
}

// Returns the drop at which boiling water chokes on its own flash steam. That's FL² × (1 − FF) of
// the inlet pressure, with FL = 0.9 and FF = 0.96 − 0.28 × √(inlet ÷ critical pressure).
fn choking_drop(inlet: Pascals) -> Int {
  claim result > 0

  81 * inlet * (4 * critical_root + 28 * inlet.isqrt()) / (100 * 100 * critical_root)
}

pub proof fn never_rises(
  diameter: Millimeters,
  inlet: Pascals,
  return_line: Pascals,
  lower_inlet: Pascals,
  higher_return: Pascals,
) {
  require lower_inlet <= inlet, return_line <= higher_return
  claim live_steam(diameter, lower_inlet, higher_return) <= live_steam(diameter, inlet, return_line)
  claim flash_steam(diameter, lower_inlet, higher_return)
    <= flash_steam(diameter, inlet, return_line)

  drives_never_rise(inlet, return_line, lower_inlet, higher_return)
  prove condensate(diameter, lower_inlet, higher_return) <= condensate(diameter, inlet, return_line)
  steam.flash_never_rises(inlet, return_line, lower_inlet, higher_return)
}

proof fn drives_never_rise(
  inlet: Pascals,
  return_line: Pascals,
  lower_inlet: Pascals,
  higher_return: Pascals,
) {
  require lower_inlet <= inlet, return_line <= higher_return
  claim steam_drive(lower_inlet, higher_return) <= steam_drive(inlet, return_line)
  claim water_drive(lower_inlet, higher_return) <= water_drive(inlet, return_line)

  prove choking_drop(lower_inlet) <= choking_drop(inlet)
}
