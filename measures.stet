// The pressures and sizes that a surveyor reads. Each is made by a call that names its unit, so
// that bar can't be taken for psi, or gauge for absolute.

pub const pascals_per_bar = 100_000.0
pub const pascals_per_psi = 6_894.757_293_168
pub const millimeters_per_inch = 25.4
const atmosphere_pascals = 101_325.0

// Steam and water exist together only between the triple point and the critical point. The top of
// this range is 1 °C short of the latter.
pub type Pascals = Int where 612 <= it <= 21_800_000

// An orifice's diameter. No trap comes near either end, and within them no loss can overflow, or
// vanish in rounding.
pub type Millimeters = F64 where 0.1 <= it <= 1000.0

// An absolute pressure.
pub type Pressure { pub readonly pascals: Pascals }

pub table PressureUnit | words: Str {
  bar_gauge            | "bar gauge"
  bar_absolute         | "bar absolute"
  psi_gauge            | "psi gauge"
  psi_absolute         | "psi absolute"
}

pub table LengthUnit | words: Str {
  millimeters        | "mm"
  inches             | "inches"
}

// A reading that no steam trap could have. It holds the number and its unit as they were given.
pub type BadReading = pressure(F64, PressureUnit) | diameter(F64, LengthUnit)

pub BadReading is Shown {
  fn text(self) -> Text {
    match self {
      :pressure(reading, unit) => {
        "a pressure of {reading} {unit.words} is outside 0.00612 to 218 bar absolute"
      }
      :diameter(reading, unit) => "an orifice of {reading} {unit.words} is outside 0.1 to 1000 mm"
    }
  }
}

// These claims write out their own numbers, so that a slip in a constant above can't change them.
pub fn Pressure.bar_gauge(bar: F64) -> Pressure fails BadReading {
  claim if -1.007 <= bar <= 216.98 { succeeds }
  claim if is_in_steam_table(bar * 100_000.0 + 101_325.0) { succeeds }
  claim if succeeds { is_nearest(result, bar * 100_000.0 + 101_325.0) }

  nearest_pressure(bar * pascals_per_bar + atmosphere_pascals) else fail :pressure(bar, :bar_gauge)
}

pub fn Pressure.bar_absolute(bar: F64) -> Pressure fails BadReading {
  claim if 0.00612 <= bar <= 218.0 { succeeds }
  claim if succeeds { is_nearest(result, bar * 100_000.0) }

  nearest_pressure(bar * pascals_per_bar) else fail :pressure(bar, :bar_absolute)
}

pub fn Pressure.psi_gauge(psi: F64) -> Pressure fails BadReading {
  claim if -14.6 <= psi <= 3147.0 { succeeds }
  claim if is_in_steam_table(psi * 6_894.757_293_168 + 101_325.0) { succeeds }
  claim if succeeds { is_nearest(result, psi * 6_894.757_293_168 + 101_325.0) }

  nearest_pressure(psi * pascals_per_psi + atmosphere_pascals) else fail :pressure(psi, :psi_gauge)
}

pub fn Pressure.psi_absolute(psi: F64) -> Pressure fails BadReading {
  claim if 0.089 <= psi <= 3161.8 { succeeds }
  claim if is_in_steam_table(psi * 6_894.757_293_168) { succeeds }
  claim if succeeds { is_nearest(result, psi * 6_894.757_293_168) }

  nearest_pressure(psi * pascals_per_psi) else fail :pressure(psi, :psi_absolute)
}

fn nearest_pressure(pascals: F64) -> Pressure? {
  claim if result is some(pressure) {
    611.0 <= pascals <= 21_800_001.0 and F64(pressure.pascals) == pascals.round()
  }

  Pressure { pascals: try Pascals.of(try pascals.round().to_int()) }
}

// A lower reading in the same unit never gives a higher pressure. So what's proved of a fall in
// pascals holds for a fall in what the surveyor wrote down.
pub proof fn readings_keep_their_order(low: F64, high: F64) {
  require low <= high
  claim if Pressure.bar_gauge(low) returns a and Pressure.bar_gauge(high) returns b {
    a.pascals <= b.pascals
  }

  claim if Pressure.bar_absolute(low) returns a and Pressure.bar_absolute(high) returns b {
    a.pascals <= b.pascals
  }

  claim if Pressure.psi_gauge(low) returns a and Pressure.psi_gauge(high) returns b {
    a.pascals <= b.pascals
  }

  claim if Pressure.psi_absolute(low) returns a and Pressure.psi_absolute(high) returns b {
    a.pascals <= b.pascals
  }

  rounding_keeps_order(
    low * pascals_per_bar + atmosphere_pascals,
    high * pascals_per_bar + atmosphere_pascals,
  )
  rounding_keeps_order(low * pascals_per_bar, high * pascals_per_bar)
  rounding_keeps_order(
    low * pascals_per_psi + atmosphere_pascals,
    high * pascals_per_psi + atmosphere_pascals,
  )
  rounding_keeps_order(low * pascals_per_psi, high * pascals_per_psi)
}

proof fn rounding_keeps_order(low: F64, high: F64) {
  require low <= high
  claim if nearest_pressure(low) is some(a) and nearest_pressure(high) is some(b) {
    a.pascals <= b.pascals
  }

  if 611.0 <= low and high <= 21_800_001.0 { prove low.round() <= high.round() }
}

spec fn is_in_steam_table(pascals: F64) -> Bool { 612.0 <= pascals <= 21_800_000.0 }

// The prover needs a little over half a pascal, since this subtraction may round too.
spec fn is_nearest(pressure: Pressure, pascals: F64) -> Bool {
  (F64(pressure.pascals) - pascals).abs() <= 0.500_001
}
