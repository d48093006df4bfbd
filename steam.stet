// How much of the condensate flashes to steam when its pressure drops.
//
// The build works out a steam table, with a row for each degree, from the IAPWS "Revised
// Supplementary Release on Saturation Properties of Ordinary Water Substance" (1992). The symbols
// and coefficients below are that release's.

import ./curve { Coordinate, Curve, Point }
import ./lemmas/floats
import ./measures { Pascals }

const critical_kelvin = 647.096
const critical_pascals = 22_064_000.0
const critical_density = 322.0
const top_celsius = 373
const billion = 1_000_000_000.0

// Heats are in hundredths of a J/kg, since one pascal can add as little as 0.04 J/kg to the water.
const heat_per_joule = 100.0

// Water and steam at their boiling point. The heats are enthalpies.
data Saturation { pascals: F64, water_heat: F64, steam_heat: F64 }

// The hottest water of the table, and the heat in it.
const top_row = saturation(top_celsius)
const top_heat: Coordinate = nearest(top_row.water_heat) else panic("it's in range")

const water_heat: Curve = tabulate(row => row.water_heat) else panic("it rises with pressure")

// How much of the hottest water stays liquid when it's let down to each pressure, in billionths.
const top_stays_liquid: Curve = tabulate(row => {
  billion * (row.steam_heat - top_row.water_heat) / (row.steam_heat - row.water_heat)
}) else panic("it rises with pressure")

// Returns the share, by mass, of boiling condensate that flashes on its way to the return line.
//
// That's the heat it has to spare, divided by the latent heat in the return line. Both of those
// fall as the return pressure rises, so rounding could make their quotient rise. It's therefore
// worked out as what the hottest water would flash, times this water's spare heat as a share of
// that water's. Each of those can only fall.
pub fn flash_fraction(inlet: Pascals, return_line: Pascals) -> F64 {
  claim 0.0 <= result <= 1.0
  claim if return_line < inlet { result >= 1e-20 } by {
    curve.rises_between_its_ends(water_heat, return_line, inlet)
    curve.rises_between_its_ends(top_stays_liquid, return_line, inlet)

    // Both curves are lower at the return line than at the inlet, so neither factor is zero.
    prove top_flash(return_line) >= 5e-10
    prove spare_heat_share(water_heat.at(inlet), water_heat.at(return_line)) >= 1e-10
  }

  top_flash(return_line) * spare_heat_share(water_heat.at(inlet), water_heat.at(return_line))
}

fn top_flash(return_line: Pascals) -> F64 {
  claim 0.0 <= result <= 1.0

  1.0 - F64(top_stays_liquid.at(return_line)) / billion
}

fn spare_heat_share(inlet_heat: Coordinate, return_heat: Coordinate) -> F64 {
  claim 0.0 <= result <= 1.0
  claim if return_heat < inlet_heat { result >= 1e-10 }

  if inlet_heat <= return_heat { return 0.0 }
  if inlet_heat >= top_heat { return 1.0 }
  1.0 - F64(top_heat - inlet_heat) / F64(top_heat - return_heat)
}

fn tabulate(column: fn(Saturation) -> F64) -> Curve? {
  var points = List<Point>()
  for celsius in 0..=top_celsius {
    row = saturation(celsius)
    points.push(Point { x: try nearest(row.pascals), y: try nearest(column(row)) })
  }

  Curve.through(points)
}

fn nearest(number: F64) -> Coordinate? { Coordinate.of(try number.round().to_int()) }

// Each term is a coefficient and a power.
const pressure_terms: List<(F64, F64)> = [
  (-7.85951783, 1.0),
  (1.84408259, 1.5),
  (-11.7866497, 3.0),
  (22.6807411, 3.5),
  (-15.9618719, 4.0),
  (1.80122502, 7.5),
]

const water_density_terms: List<(F64, F64)> = [
  (1.0, 0.0),
  (1.99274064, 1.0 / 3.0),
  (1.09965342, 2.0 / 3.0),
  (-0.510839303, 5.0 / 3.0),
  (-1.75493479, 16.0 / 3.0),
  (-45.5170352, 43.0 / 3.0),
  (-6.7469445e5, 110.0 / 3.0),
]

const steam_density_terms: List<(F64, F64)> = [
  (-2.0315024, 2.0 / 6.0),
  (-2.6830294, 4.0 / 6.0),
  (-5.38626492, 8.0 / 6.0),
  (-17.2991605, 18.0 / 6.0),
  (-44.7586581, 37.0 / 6.0),
  (-63.9201063, 71.0 / 6.0),
]

const alpha_terms: List<(F64, F64)> = [
  (-1135.905627715, 0.0),
  (-5.65134998e-8, -19.0),
  (2690.66631, 1.0),
  (127.287297, 4.5),
  (-135.003439, 5.0),
  (0.981825814, 54.5),
]

fn saturation(celsius: Int) -> Saturation {
  kelvin = F64(celsius) + 273.15
  theta = kelvin / critical_kelvin
  tau = 1.0 - theta
  log_pressure = series(pressure_terms, tau) / theta
  pascals = critical_pascals * log_pressure.exp()
  pascals_per_kelvin = -pascals / kelvin * (log_pressure + series_slope(pressure_terms, tau))
  water_density = critical_density * series(water_density_terms, tau)
  steam_density = critical_density * series(steam_density_terms, tau).exp()
  alpha = 1000.0 * series(alpha_terms, theta)

  Saturation {
    pascals,
    water_heat: heat_per_joule * (alpha + kelvin / water_density * pascals_per_kelvin),
    steam_heat: heat_per_joule * (alpha + kelvin / steam_density * pascals_per_kelvin),
  }
}

fn series(terms: [(F64, F64)], x: F64) -> F64 {
  terms.sum(((coefficient, power)) => coefficient * x.pow(power))
}

fn series_slope(terms: [(F64, F64)], x: F64) -> F64 {
  terms.sum(((coefficient, power)) => coefficient * power * x.pow(power - 1.0))
}

pub proof fn flash_never_rises(
  inlet: Pascals,
  return_line: Pascals,
  lower_inlet: Pascals,
  higher_return: Pascals,
) {
  require lower_inlet <= inlet, return_line <= higher_return
  claim flash_fraction(lower_inlet, higher_return) <= flash_fraction(inlet, return_line)

  // Neither factor rises, and so nor does their product.
  curve.never_falls(water_heat, lower_inlet, inlet)
  curve.never_falls(water_heat, return_line, higher_return)
  top_flash_never_rises(return_line, higher_return)
  spare_heat_share_never_rises(
    water_heat.at(inlet),
    water_heat.at(return_line),
    water_heat.at(lower_inlet),
    water_heat.at(higher_return),
  )
  floats.portion_never_rises(
    top_flash(return_line),
    spare_heat_share(water_heat.at(inlet), water_heat.at(return_line)),
    top_flash(higher_return),
    spare_heat_share(water_heat.at(lower_inlet), water_heat.at(higher_return)),
  )
}

proof fn top_flash_never_rises(return_line: Pascals, higher_return: Pascals) {
  require return_line <= higher_return
  claim top_flash(higher_return) <= top_flash(return_line)

  // One step for each rounding keeps the search short.
  curve.never_falls(top_stays_liquid, return_line, higher_return)
  (less, more) = (F64(top_stays_liquid.at(return_line)), F64(top_stays_liquid.at(higher_return)))
  floats.quotient_never_rises(more, less, billion)
}

proof fn spare_heat_share_never_rises(
  inlet: Coordinate,
  return_line: Coordinate,
  cooler_inlet: Coordinate,
  hotter_return: Coordinate,
) {
  require cooler_inlet <= inlet, return_line <= hotter_return
  claim spare_heat_share(cooler_inlet, hotter_return) <= spare_heat_share(inlet, return_line)

  prove spare_heat_share(cooler_inlet, hotter_return) <= spare_heat_share(inlet, hotter_return)

  if hotter_return < inlet < top_heat {
    floats.quotient_falls(
      F64(top_heat - inlet),
      F64(top_heat - hotter_return),
      F64(top_heat - return_line),
    )
  }
}
