// Estimates the steam, energy and money that failed steam traps waste, and plans their repairs.

pub module

must not panic

// This file has what an auditor records. These parts estimate one trap,
part orifices, refusals, estimates, losses

// these report on many,
part records, surveys, shares, repairs, plans, printing

// and these are only for proofs.
part terms, guarantees, lemmas/losses, lemmas/repairs

import unicode
import ./flow
import ./lemmas/floats
import ./measures { millimeters_per_inch }

pub type Pressure = measures.Pressure
pub type BadReading = measures.BadReading
pub type PressureUnit = measures.PressureUnit
pub type LengthUnit = measures.LengthUnit
pub type Pascals = measures.Pascals
pub type Millimeters = measures.Millimeters
pub type Duty = flow.Duty

// Hours under pressure in a year, which may be a leap year.
pub type Hours = F64 where 0.0 <= it <= 8784.0

// A repair cost or a budget, in the fuel's currency.
pub type Money = Int where 0 <= it <= 1_000_000_000_000

// The shares are the failure factors of UNFCCC methodology AM0017.
pub table State   | open_share: F64 {
  blowing_through | 1.0
  leaking         | 0.25
  plugged         | 0.0
}

// What a surveyor records of one failed trap.
pub data Trap {
  tag: Text,
  area: Text,
  state: State,
  inlet: Pressure,
  return_line: Pressure,
  hours_per_year: Hours,
  orifice: Orifice?,  // This is none if its size is unknown.
  connection: Connection? = none,
  duty: Duty = :drip,
  repair_cost: Money? = none,  // Only a plan needs this.
}

// This is narrow so that a heat in another unit, such as MJ/kg or Btu/lb, falls outside it.
pub type KjPerKg = F64 where 1500.0 <= it <= 4000.0

// These ranges are far wider than any plant needs. They keep every loss finite.
pub type Efficiency = F64 where 0.01 <= it <= 1.2  // It can pass 1 on a fuel's net heating value.
pub type Price = F64 where 0.0 <= it <= 1e15

// What it takes to replace lost steam.
pub data Plant {
  steam_kj_per_kg: KjPerKg,  // The heat that turns make-up water into the boiler's steam.
  boiler_efficiency: Efficiency,
  fuel_price_per_gj: Price,  // In any currency.
}
