test "a pressure is kept as whole pascals, absolute" {
  expect Pressure.bar_gauge(0.0).pascals == 101_325
  expect Pressure.bar_gauge(7.0).pascals == 801_325
  expect Pressure.bar_absolute(7.0).pascals == 700_000
  expect Pressure.psi_gauge(100.0).pascals == 790_801
  expect Pressure.psi_absolute(100.0).pascals == 689_476
}

test "a return line may be under vacuum" { expect Pressure.bar_gauge(-0.5).pascals == 51_325 }

test "a pressure is accepted only where saturated steam exists" {
  expect Pressure.bar_absolute(0.00612).pascals == 612
  expect Pressure.bar_absolute(218.0).pascals == 21_800_000
  expect Pressure.bar_absolute(0.00611) fails :pressure(_, :bar_absolute)
  expect Pressure.bar_absolute(218.00001) fails :pressure(_, :bar_absolute)
  expect Pressure.psi_gauge(-15.0) fails :pressure(_, :psi_gauge)
}

test "a reading between two pascals goes to the nearer" {
  expect Pressure.bar_absolute(1.000_004).pascals == 100_000
  expect Pressure.bar_absolute(1.000_006).pascals == 100_001
}

test "a pressure that isn't a finite number is refused" {
  reading = each(0.0 / 0.0, F64.infinity(), -F64.infinity(), F64.max_value())
  expect Pressure.bar_gauge(reading) fails :pressure(_, :bar_gauge)
  expect Pressure.psi_absolute(reading) fails :pressure(_, :psi_absolute)
}

test "a refusal repeats the reading" {
  expect Pressure.bar_gauge(300.0) fails :pressure(reading, :bar_gauge) and reading == 300.0
  expect Pressure.bar_absolute(300.0) fails :pressure(reading, :bar_absolute) and reading == 300.0
  expect Pressure.psi_gauge(4000.0) fails :pressure(reading, :psi_gauge) and reading == 4000.0
  expect Pressure.psi_absolute(4000.0) fails :pressure(reading, :psi_absolute) and reading == 4000.0
  expect "{BadReading.diameter(0.05, :millimeters)}"
    == "an orifice of 0.05 mm is outside 0.1 to 1000 mm"
  expect "{BadReading.pressure(-2.5, :bar_gauge)}"
    == "a pressure of -2.5 bar gauge is outside 0.00612 to 218 bar absolute"
}
