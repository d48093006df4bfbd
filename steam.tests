// Rows of a printed steam table: kPa absolute, and then the heat in water and in steam, in kJ/kg.
const printed: List<(Int, F64, F64)> = [
  (1, 29.303, 2513.7),
  (10, 191.81, 2583.9),
  (50, 340.54, 2645.2),
  (100, 417.51, 2675.0),
  (200, 504.71, 2706.3),
  (500, 640.09, 2748.1),
  (1000, 762.51, 2777.1),
  (2000, 908.47, 2798.3),
  (5000, 1154.5, 2794.2),
  (10_000, 1407.8, 2725.5),
  (15_000, 1610.3, 2610.8),
  (20_000, 1826.6, 2412.1),
]

test "the heat in water is within 0.1% of a printed steam table" {
  (kpa, water, _) = each(printed)
  expect (F64(water_heat.at(kpa * 1000)) / 100_000.0 / water - 1.0).abs() < 0.001
}

test "the flash fraction is within 0.2% of what a printed steam table gives" {
  (inlet_kpa, inlet_water, _) = each(printed)
  (return_kpa, return_water, return_steam) = each(printed)
  expected = max(0.0, (inlet_water - return_water) / (return_steam - return_water))
  expect (flash_fraction(inlet_kpa * 1000, return_kpa * 1000) - expected).abs() <= 0.002 * expected
}

test "condensate at 7 bar gauge flashes 13.4% at atmospheric pressure" {
  expect flash_fraction(801_325, 101_325).to_fixed(3) == "0.134"
}

test "the table covers every pressure that can be read" {
  expect Pascals.of(water_heat.points[0].x) is none
  expect Pascals.of(water_heat.points[top_celsius].x) is none
}

test "some condensate always stays liquid" (inlet: Pascals, return_line: Pascals) {
  expect 0.0 <= flash_fraction(inlet, return_line) < 0.8
}
