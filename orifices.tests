// Measured orifices, and readings that are refused.

test "an orifice is read in millimeters or inches, and an impossible one is refused" {
  expect Orifice.inches(0.125).diameter == 3.175
  expect Orifice.millimeters(each(0.0, -3.0, 0.003, 1001.0, 0.0 / 0.0)) fails :diameter(
    _, :millimeters,
  )
  expect Orifice.inches(40.0) fails :diameter(reading, :inches) and reading == 40.0
}

test "a refused reading is printed with the unit that it was given in" {
  expect Orifice.inches(40.0) fails bad
    and "{bad}" == "an orifice of 40 inches is outside 0.1 to 1000 mm"
  expect Pressure.bar_gauge(217.5) fails bad
    and "{bad}" == "a pressure of 217.5 bar gauge is outside 0.00612 to 218 bar absolute"
}

// Each unit as a person would write it, and how they'd convert it to bar absolute or to mm.
table Written  | words: Str     | scale: F64          | offset: F64 {
  bar_gauge    | "bar gauge"    | 1.0                 | 1.013_25
  bar_absolute | "bar absolute" | 1.0                 | 0.0
  psi_gauge    | "psi gauge"    | 0.068_947_572_931_7 | 1.013_25
  psi_absolute | "psi absolute" | 0.068_947_572_931_7 | 0.0
  millimeters  | "mm"           | 1.0                 | 0.0
  inches       | "inches"       | 25.4                | 0.0
}

fn Written.read(self, reading: F64) {
  match self {
    :bar_gauge => _ = Pressure.bar_gauge(reading)
    :bar_absolute => _ = Pressure.bar_absolute(reading)
    :psi_gauge => _ = Pressure.psi_gauge(reading)
    :psi_absolute => _ = Pressure.psi_absolute(reading)
    :millimeters => _ = Orifice.millimeters(reading)
    :inches => _ = Orifice.inches(reading)
  }
}

test "any refusal of a reading repeats it with its unit, and is true as it's worded" (
  reading: F64,
) {
  unit = each(Written.all)
  unit.read(reading) catch bad {
    (what, low, high, base) = if unit is (:millimeters | :inches) {
      ("an orifice", 0.1, 1000.0, "mm")
    } else {
      ("a pressure", 0.00612, 218.0, "bar absolute")
    }

    expect "{bad}" == "{what} of {reading} {unit.words} is outside {low} to {high} {base}"
    expect not (low <= reading * unit.scale + unit.offset <= high)
  }
}

// Connections, and the orifices that are assumed from them.

test "a connection's width is its DN number in millimeters" {
  connection = each(Connection.all)
  expect connection.name == "dn{width(connection)}"
}

test "each connection has its nominal orifice" {
  traps = Connection.all.map(connection => with_guess(sample(), connection))
  expect traps.filter_map(trap => trap.orifice?.diameter) == [3.0, 5.0, 7.5, 9.0, 10.0, 12.5]
}

test "a connection size alone doesn't get a trap estimated" {
  trap = Trap { ..sample(), orifice: none, connection: :dn15 }
  expect estimate(trap, gas_fired) fails Refusal { reason: :unknown_orifice, .. }
}

test "an assumed orifice gives the same loss as a measured one of its size, but flagged" {
  assumed = estimate(with_guess(sample()), gas_fired)
  known = estimate(sample(), gas_fired)
  expect assumed.loss == known.loss
  expect assumed.is_assumed and not known.is_assumed
}

test "a measured orifice is never replaced" {
  trap = Trap { ..sample(), connection: :dn50 }
  expect assume_nominal_orifice(trap) == trap
}

test "nothing is assumed without a connection size" {
  trap = with_guess(sample(), connection: none)
  expect estimate(trap, gas_fired) fails Refusal { reason: :unknown_orifice, .. }
}

test "assuming again after a connection is corrected gives the new connection's size" {
  corrected = Trap { ..with_guess(sample()), connection: :dn50 }
  expect assume_nominal_orifice(corrected).orifice
    == Orifice { diameter: 12.5, is_assumed: true, assumed_for: :dn50 }
}

test "a trap with a corrected connection is estimated once it's assumed again" {
  expect printed(assume_nominal_orifice(Trap { ..with_guess(sample()), connection: :dn50 }))
    == "2736834 kg live, 1033814 kg flash, 10180.8 GJ, cost 127259.38 (orifice assumed)"
}

test "assuming again after a connection is struck out gets the trap refused" {
  struck_out = Trap { ..with_guess(sample()), connection: none }
  expect assume_nominal_orifice(struck_out).refusal() == Reason.unknown_orifice
}
