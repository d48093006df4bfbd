// The pressures and sizes that a surveyor reads. Each is made by a call that names its unit, so
// that bar can't be taken for psi, or gauge for absolute.

pub const pascals_per_bar = 100_000.0
pub const pascals_per_psi = 6_894.757_293_168
pub const millimeters_per_inch = 25.4
const atmosphere_pascals = 101_325.0

// Steam and water exist together only between the triple point and the critical point. The top of
// this range is 1 °C short of the latter.
pub type Pascals = Int where 612 <= it <= 21_800_000

// An orifice's diameter. No trap comes near either end, and within them no loss can overflow, or
// vanish in rounding.
pub type Millimeters = F64 where 0.1 <= it <= 1000.0

// An absolute pressure.
pub type Pressure { pub readonly pascals: Pascals }

// A reading that no steam trap could have. It holds the number as it was given.
pub type BadReading = pressure(F64) | diameter(F64)

pub BadReading is Shown {
  fn text(self) -> Text {
    match self {
      :pressure(reading) => "a pressure of {reading} is outside 0.00612 to 218 bar absolute"
      :diameter(reading) => "an orifice of {reading} is outside 0.1 to 1000 mm"
    }
  }
}

pub fn Pressure.bar_gauge(bar: F64) -> Pressure fails BadReading {
  nearest_pressure(bar * pascals_per_bar + atmosphere_pascals) else fail :pressure(bar)
}

pub fn Pressure.bar_absolute(bar: F64) -> Pressure fails BadReading {
  nearest_pressure(bar * pascals_per_bar) else fail :pressure(bar)
}

pub fn Pressure.psi_gauge(psi: F64) -> Pressure fails BadReading {
  nearest_pressure(psi * pascals_per_psi + atmosphere_pascals) else fail :pressure(psi)
}

pub fn Pressure.psi_absolute(psi: F64) -> Pressure fails BadReading {
  nearest_pressure(psi * pascals_per_psi) else fail :pressure(psi)
}

fn nearest_pressure(pascals: F64) -> Pressure? {
  Pressure { pascals: try Pascals.of(try pascals.round().to_int()) }
}
