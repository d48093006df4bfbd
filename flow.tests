import ./measures { Pressure }

const atmosphere = 101_325
const psi_gauge_100 = 790_801

fn is_near(value: F64, expected: F64, share: F64) -> Bool {
  (value - expected).abs() <= share * expected
}

test "an eighth of an inch at 100 psi gauge loses 48.0 lb/h, as worked by hand from AM0017" {
  // 1.4 × 22.1 × 0.125² × √(114.7² − 57.35²)
  expect is_near(live_steam(:drip, 3.175, psi_gauge_100, atmosphere) / kg_per_pound, 48.02, 0.001)
}

test "choked live steam is two thirds of what Napier's formula gives for a whole orifice" {
  psi = each(30.0, 165.0, 615.0)
  inches = each(0.0625, 0.5)
  pounds_per_hour = 3600.0 * psi * (0.785_398 * inches * inches) / 70.0
  live = live_steam(:drip, inches * 25.4, Pressure.psi_absolute(psi).pascals, atmosphere)
  expect is_near(live / kg_per_pound, pounds_per_hour * 2.0 / 3.0, 0.01)
}

test "back pressure slows live steam only once it's over half the inlet pressure" {
  choked = live_steam(:drip, 5.0, 1_000_000, atmosphere)
  expect live_steam(:drip, 5.0, 1_000_000, 500_000) == choked
  expect live_steam(:drip, 5.0, 1_000_000, 500_010) < choked
  expect is_near(live_steam(:drip, 5.0, 1_000_000, 800_000), choked * 0.6 / 0.75.sqrt(), 1e-5)
}

test "flash steam from 3 mm at 7 bar gauge is as worked by hand" {
  // The Cv is 0.3083, and the water chokes at a drop of 0.606 bar. So the condensate is
  // 27.3 × 0.3083 × √(900 × 0.606) ÷ 3 = 65.5 kg/h, of which 13.4% flashes.
  expect is_near(flash_steam(:drip, 3.0, 801_325, atmosphere), 8.77, 0.002)
}

test "condensate that isn't choked flows by the root of the pressure difference" {
  // 27.3 × 0.3083 × √(900 × 0.25) ÷ 3
  expect is_near(condensate(:drip, 3.0, 800_000, 775_000), 42.08, 0.001)
}

// The two formulas as their sources print them, in floats and in their own units.
test "the whole-number roots match the plain formulas" (inlet: Pascals, return_line: Pascals) {
  if return_line >= inlet { return }

  cv = 22.1 * 0.25 * 0.25
  inlet_psi = F64(inlet) / 6894.757
  return_psi = max(F64(return_line) / 6894.757, inlet_psi / 2.0)
  pounds = 1.4 * cv * ((inlet_psi - return_psi) * (inlet_psi + return_psi)).sqrt()
  expect (live_steam(:drip, 6.35, inlet, return_line) - pounds / 2.204_623).abs()
    <= 1e-6 * pounds + 2e-4

  inlet_bar = F64(inlet) / 1e5
  ff = 0.96 - 0.28 * (inlet_bar / 220.64).sqrt()
  drop = min(inlet_bar - F64(return_line) / 1e5, 0.9 * 0.9 * (inlet_bar - ff * inlet_bar))
  kg = 27.3 * cv * (drop * 900.0).sqrt() / 3.0
  expect (condensate(:drip, 6.35, inlet, return_line) - kg).abs() <= 1e-3 * kg + 0.2
}
