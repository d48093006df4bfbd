# traploss
A Stet package for steam trap audits. For each failed trap it estimates a year's live steam, flash steam, energy and cost, and it totals them by area. It refuses a trap whose orifice is unknown, unless your program asks it to assume one.

Add it to your project with `stet add PATH/TO/THIS/FOLDER audit/traploss`.

```stet
import audit/traploss { Orifice, Plant, Pressure, Trap }

fn main() {
  plant = Plant { steam_kj_per_kg: 2700.0, boiler_efficiency: 0.8, fuel_price_per_gj: 10.0 }
  trap = Trap {
    tag: "D-1",
    area: "Dryers",
    state: :blowing_through,  // or :leaking, or :plugged
    inlet: Pressure.bar_gauge(7.0),
    return_line: Pressure.bar_gauge(0.5),
    hours_per_year: 8000.0,
    orifice: Orifice.millimeters(3.0),  // or none, if it's unknown
    duty: :drip,  // which is the default, or :process
  }

  survey = traploss.survey([trap], plant)
  for area, total in survey.areas { Console.print("{area}: {total}") }
}
```

That prints `Dryers: 157642 kg live, 59548 kg flash, 586.4 GJ, cost 7330.14`. demo/main.stet is a longer audit, which `stet build demo/main.stet -o tmp/demo` builds.

| Call | What it does |
|-|-|
| `Pressure.bar_gauge`, `bar_absolute`, `psi_gauge`, `psi_absolute` | Make a pressure, or fail outside 0.00612 to 218 bar absolute, the range of the steam table. |
| `Orifice.millimeters`, `inches` | Make a measured orifice, or fail outside 0.1 to 1000 mm. |
| `estimate(trap, plant)` | Returns an `Estimate`, or fails with a `Refusal` that names the trap. |
| `survey(traps, plant)` | Returns an `Estimate` for each of `traps` and `areas`, and their `total`. It fails at the first trap that's refused. |
| `trap.refusal()` | Says why a trap would be refused, so that you can list them all. |
| `a.plus(b)`, `Estimate.zero()` | Make totals of your own that keep the flag. |
| `assume_nominal_orifice(trap)` | See below. |

A reading that's out of range fails with a `BadReading`, which holds the number and its unit.

An `Estimate` has the flag `is_assumed`, and a `loss` with `live_kg`, `flash_kg`, `energy_gj` and `cost`.

A `Plant`'s `steam_kj_per_kg` is the heat that turns make-up water into the boiler's steam, from 1500 to 4000 with both included. Hours and a plant's numbers have ranged types, and a value outside the range panics. So check numbers from a file with `Hours.of`, `KjPerKg.of`, `Efficiency.of` and `Price.of`, which return none instead.

## Refusals
A trap with several things wrong gets the first of these reasons.

| Reason | When |
|-|-|
| `:unknown_orifice` | Its orifice is none, even if it's plugged. |
| `:stale_guess` | Its orifice was assumed for another connection than the one that it now records, or it now records none, even if it's plugged. |
| `:orifice_too_wide` | It's blowing or leaking, and its measured orifice is as wide as its `connection`, or wider. A connection's width is its DN number in millimeters. |
| `:return_above_inlet` | It's blowing or leaking, and its return pressure is above its inlet pressure. |

**With no connection recorded, an orifice's width isn't checked,** so record one even if you measured the orifice. A slip that still fits the pipe passes too, such as ½ inch (12.7 mm) on DN15.

## Unknown orifices
Record the trap with `orifice: none` and its pipe size, such as `connection: :dn20`, and pass it through `assume_nominal_orifice`. Its estimate is then flagged, and so is every total that includes it. A measured orifice is never replaced, and a trap with no connection size is still refused. A guess is good only for the connection that it was made for, which the orifice holds as `assumed_for`. So if you correct a trap's connection later, or copy its orifice to a trap with another, that trap is refused until you pass it through again.

| Connection | DN15 (½") | DN20 (¾") | DN25 (1") | DN32 (1¼") | DN40 (1½") | DN50 (2") |
|-|-|-|-|-|-|-|
| Assumed orifice, mm | 3 | 5 | 7.5 | 9 | 10 | 12.5 |

These are typical sizes and not a standard. Loss goes by the square of the diameter, so a guess can be several times off. To ban the assumption, put this in your package.stet, and a program that calls it won't build:

```
limits src/main.stet
  nobody may use audit/traploss.assume_nominal_orifice
```

## Where the flag stops
The flag is on an `Orifice` and an `Estimate`, and your program can't clear it. It isn't on the numbers inside them.
- **An estimate's `loss` has no flag.** `"{found}"` prints "(orifice assumed)", but `"{found.loss}"` and `"{found.loss.cost}"` don't, and nor does a sum that you make of such numbers. Add with `plus`, and if you lay out your own report, put `is_assumed` in it.
- **An assumed diameter can be entered again as a measured one.** `Orifice.millimeters(orifice.diameter)` has no flag, since the package can't tell where a number came from. So if you save a survey, save an assumed orifice as unknown, or it will come back as measured.
- **The ban only stops calls of `assume_nominal_orifice`,** in the program that its `limits` line names. It doesn't stop anyone from typing in a guess, even one from the table above.

## The method
P₁ and P₂ are the absolute inlet and return pressures. The steam is taken to be saturated, and Cv = 22.1 × (diameter in inches)². The flows are given for a drip trap.

- **Live steam** is 1.4 × Cv × √(P₁² − P₂²) lb/h, in psi, with P₂ no lower than P₁ ÷ 2, where the flow chokes. That's the Masoneilan formula with the factor that UNFCCC methodology AM0017 gives drip and tracer traps, whose condensate takes up a third of the orifice.
- **Condensate** is a third of 27.3 × Cv × √(900 × drop) kg/h, in bar, by IEC 60534-2-1. The drop is P₁ − P₂, or the drop at which boiling water chokes if that's less. The density is fixed at 900 kg/m³, which overstates the flow by 9% at 60 bar, and by about 35% at 200 bar.
- **Flash steam** is the condensate × (its heat at P₁ − its heat at P₂) ÷ the latent heat at P₂, from the IAPWS saturation equations. All of it counts as lost and is priced, though a healthy trap makes flash steam too, so it's reported apart from live steam.
- **A process trap's** condensate takes up four sevenths of the orifice. So its factor is 0.9, and it loses 9/14 of a drip trap's live steam, and 12/7 of its flash steam.
- **A year's loss** is those rates × the hours × 1 for a trap that's blowing through, 0.25 for a leaking one and 0 for a plugged one.
- **Energy** is the live and flash steam × `steam_kj_per_kg`. **Cost** is the energy ÷ the boiler's efficiency × the fuel's price, and leaves out water and its treatment.

**The constants haven't been checked against their sources.** Those of AM0017, IEC 60534 and IAPWS, and the steam table values in the tests, were written without the documents at hand. Check them before an audit cites them.

## What's proved
These hold for every input, rounding included.

**Losses**
- A plugged trap's steam, energy and cost are all zero.
- No loss above zero comes from an orifice that's as wide as its trap's recorded connection, or wider.
- No part of a trap's loss rises when its inlet pressure falls, its return pressure rises, or both. Nor does any part of an area's total or the survey's, when that happens at any number of its traps. This compares the same traps in the same order, with none refused before or after.
- At any plant, a trap's energy and cost follow from its steam as the method says.
- An accepted trap that isn't plugged, and has an hour or more in service and a pressure difference of a pascal or more, loses some live steam, flash steam and energy. It has a cost too, if fuel costs at least a billionth per GJ.
- No estimate is ever negative or not a number, and those of a trap, an area and a survey are finite. A total that you make with `plus` isn't proved finite.
- Each area's total is the sum of just its own traps, and the survey's total is the sum of them all. Neither is less than any trap in it. The sums are rounded in the traps' order, so the areas may add up to the survey's total only to the last few digits.

**Flags and refusals**
- An assumed orifice is marked and a measured one isn't. An estimate is flagged exactly when its orifice is marked, and a total exactly when one of its traps is flagged. A flagged estimate prints with "(orifice assumed)". These stop [where the flag does](#where-the-flag-stops).
- Only `assume_nominal_orifice` reads the table of nominal sizes, and it changes nothing but an orifice that wasn't measured. That gets the size for the trap's present connection, or is left unknown if it has none.
- An accepted trap with an assumed orifice loses just what it would with a measured orifice of the nominal size for the connection that it records. A trap that's just been given a guess is refused for nothing but its pressures.
- A trap is refused exactly when one of [the four reasons](#refusals) holds. A survey is refused exactly when one of its traps is. The refusal names the first such trap, and its first reason.

**Readings**
- A pressure is converted to the nearest pascal, and a lower reading in the same unit never gives a higher pressure. A reading in range is accepted.
- An orifice is accepted exactly when it's from 0.1 to 1000 mm, and keeps the size that was read.

**Panics**
- No call into the package panics.

## What's checked at run time
Hours and a plant's numbers are checked against their ranges where your program builds a `Trap` or a `Plant`, and one outside its range panics there.

## What's only tested
- The size of the steam flows. Flash fractions are compared with steam table values, and the flows with worked examples and plain versions of the formulas. Nothing has been compared with measurements of real traps.
- That a year's steam is those flows × the hours × the state's share, and the nominal sizes themselves.
- That a connection's width is its DN number.
- The rest of printing: the figures, that a small loss isn't shown as zero, that an unflagged estimate shows no flag, and the wording of refusals.
- The ends of the range of steam heats, and that a heat of up to 3450 kJ/kg falls outside it if it's given in MJ/kg, Btu/lb or another usual unit. From 3489 kJ/kg up, a heat given in Btu/lb is in range, and passes.
- That areas come in the order that they first appear.
- That the ban stops a build, and that another program can't clear a flag, change what a guess was made for, change a survey, add two `Loss` values with `+`, or reach the nominal table or the flows. The compiler enforces these, and test/ban.sh tries each.
