# traploss
This is a Stet package for steam trap audits. For each failed trap it estimates a year's live steam, flash steam, energy and cost. It totals them by area, lists the areas that lose the most, and plans which traps to repair. It refuses a trap whose orifice is unknown, unless your program asks it to assume one.

## A first audit
In your project, run `stet add PATH/TO/THIS/FOLDER audit/traploss`, and save this as src/main.stet:

```stet
import audit/traploss { Orifice, Plant, Pressure, Trap }

fn main() {
  plant = Plant { steam_kj_per_kg: 2700.0, boiler_efficiency: 0.8, fuel_price_per_gj: 10.0 }
  dryer = Trap {
    tag: "D-1",
    area: "Dryers",
    state: :blowing_through,  // or :leaking, or :plugged
    inlet: Pressure.bar_gauge(7.0),
    return_line: Pressure.bar_gauge(0.5),
    hours_per_year: 8000.0,
    orifice: Orifice.millimeters(3.0),  // or none, if it's unknown
    connection: :dn15,
    duty: :drip,       // which is the default, or :process
    repair_cost: 400,  // Only a plan needs this.
  }

  orifice = Orifice.millimeters(3.5)
  traps = [dryer, Trap { ..dryer, tag: "P-1", area: "Presses", duty: :process, orifice }]

  survey = traploss.survey(traps, plant)
  for area, total in survey.areas { Console.print("{area}: {total}") }
  for area in survey.worst_first() { Console.print("{area}") }

  plan = traploss.plan(traps, plant, budget: 400)
  if plan.is_assumed { Console.print("This plan rests on an assumed orifice.") }
  for repair in plan.repairs {
    Console.print("{if repair.is_chosen { "Chosen" } else { "Deferred" }} {repair}")
  }
}
```

Then `stet run src/main.stet` prints:

```text
Dryers: 157642 kg live, 59548 kg flash, 586.4 GJ, cost 7330.14
Presses: 137936 kg live, 138945 kg flash, 747.6 GJ, cost 9344.74
Presses: 747.6 GJ, cost 9344.74, 56.0% of the loss
Dryers: 586.4 GJ, cost 7330.14, 44.0% of the loss
Chosen D-1: repair 400, saves 5320.41 a year, pays back in 0.9 months
Deferred P-1: repair 400, saves 4655.35 a year, pays back in 1.0 months
```

For a single trap, call `estimate(trap, plant)`. demo/main.stet is a longer audit, and `stet doc traploss.stet` in this folder lists every call and field. NOTES.md has the finer rules.

## Ranges
A pressure is read in bar or psi, gauge or absolute, and has to be from 0.00612 to 218 bar absolute. An orifice is read in millimeters or inches, and has to be from 0.1 to 1000 mm. Any other reading fails with a `BadReading`.

**A number outside these ranges panics,** where your program builds a `Trap` or a `Plant` or calls `plan`. So check one from a file first, by the call in the last column, which returns none instead.

| Number | Range, with both ends | Check |
|-|-|-|
| `hours_per_year` | 0 to 8784 | `Hours.of` |
| `steam_kj_per_kg`, the heat that turns make-up water into steam | 1500 to 4000 | `KjPerKg.of` |
| `boiler_efficiency`, as a fraction | 0.01 to 1.2 | `Efficiency.of` |
| `fuel_price_per_gj` | 0 to 1e15 | `Price.of` |
| `repair_cost` or a budget, a whole number in the fuel's currency | 0 to 1,000,000,000,000 | `Money.of` |

**A budget of none means no limit,** so write `budget = Money.of(number) else fail …`, and don't pass it on unchecked.

## Refusals
Records with the same tag and area are one trap, recorded for several seasons. A call that can't trust a record fails with a `Refusal`, which has its tag and a reason. The checks are made in three rounds. Each round stops at the first record that's at fault, and gives its first reason.

| Round | Reason | When |
|-|-|-|
| 1. Every call | `:unknown_orifice` | Its orifice is none, even if it's plugged. |
| | `:stale_guess` | Its orifice was assumed for a connection that it doesn't now record, even if it's plugged. |
| | `:orifice_too_wide` | It's blowing or leaking, and its orifice is at least as wide as its connection's DN number in mm. |
| | `:return_above_inlet` | It's blowing or leaking, and its return pressure is above its inlet's. |
| 2. A survey or a plan | `:no_tag` | Its tag is empty, or only white space. |
| | `:spelled_two_ways` | Its area clashes with an earlier one, or its tag with an earlier one in its area. Names clash if they differ only in the case of A to Z, or in white space at either end. |
| | `:over_a_year` | It takes its trap's hours, in any state, to 8785 or more. |
| 3. A plan | `:no_repair_cost` | Its repair cost is none. |
| | `:two_repair_costs` | An earlier record of its trap has another repair cost. |

`trap.refusal()` makes the first round's checks, so that you can list every such trap. **Some slips still pass:**
- With no connection recorded, an orifice's width isn't checked, so always record one. A slip that fits the pipe passes too, such as ½ inch (12.7 mm) on DN15.
- A repeated record that fits in a year counts twice, since it looks like another season.
- Other misspellings aren't caught, so "Dryer" and "Dryers" are two areas, and "D1" and "D-1" are two traps.

## Unknown orifices
Record the trap with `orifice: none` and its `connection`, and pass it through `assume_nominal_orifice`. That never replaces a measured orifice, and leaves one unknown if there's no connection. If you later correct the connection, pass the trap through again.

| Connection | DN15 (½") | DN20 (¾") | DN25 (1") | DN32 (1¼") | DN40 (1½") | DN50 (2") |
|-|-|-|-|-|-|-|
| Assumed orifice, mm | 3 | 5 | 7.5 | 9 | 10 | 12.5 |

These are typical sizes and not a standard. Loss goes by the square of the diameter, so **a guess can be several times off.**

### The flag
A result that rests on a guess has `is_assumed` set, and your program can't clear it. A flagged estimate, share or repair prints with "(orifice assumed)".
- An estimate or a saving is flagged if it includes a guess. A repair's flag is its saving's.
- One guess flags every share, and the plan, even if that trap is deferred.
- A plan's `Totals` are flagged if one of their records has a guess. With a budget, one guess flags them all, since it can take another area's money.

**The numbers inside have no flag.** `"{found.loss.cost}"` doesn't show one, and nor does your own sum of such numbers, so add estimates with `Estimate.zero()` and `plus`. In your own report, show a share with its entry's flag, a payback with its repair's, what was chosen with the plan's, and any figure of a `Totals` with their own. The flags of the estimates inside those miss a guess that was made elsewhere.

**A guess can come back as a measurement.** `Orifice.millimeters(orifice.diameter)` has no flag, so if you save a survey, save an assumed orifice as unknown.

### Banning the assumption
With this in your package.stet, no program under src builds if it assumes an orifice, even through a second copy of the package:

```
limits src
  nobody may use other opt-outs
```

To cover programs outside src too, write `limits` with no path. A program can have only one `limits` block, so if yours already have their own, add the second line to each.

**This also bans other opt-outs,** which are the calls that turn off a safe default in Stet's library or another package, such as `system.any_path` and `net.any_host`. Allow one that you need with a line such as `only src/main may use system.any_path`. Or ban just this copy's call, with `nobody may use audit/traploss.assume_nominal_orifice`. No ban stops someone from typing in a guess.

## Where the loss is
`survey.worst_first()` lists every area with its total and its share, which is its percentage of the survey's energy. The area with the most energy comes first, and equal areas stay in the order that they first appear. An area that loses nothing has a share of 0.

**Shares count flash steam, so the worst area needn't have the most to save.** In the example, Presses loses more than Dryers, but its repair saves less.

## Planning repairs
Each trap gets one repair, which is paid for once. Its **saving** is its records' live steam, with that steam's energy and cost, since a repaired trap still makes flash steam. Its **payback** in months is 12 × the repair cost ÷ the saving's cost. It never pays back if it saves no money, or would take over 1200 months.

A plan lists the repairs in three groups, where survey order goes by each trap's first record:
1. Traps with a plugged record of more than zero hours come first, in survey order, since they flood equipment whatever they save. Only these have `is_plugged` set.
2. Those that pay back come next, by the shortest payback, rounded to a millionth of a month. Ties go to the larger saving, and then to survey order.
3. The rest come last, in survey order, and are always deferred.

Going down the first two groups, it chooses each repair that fits what's left of the budget, and defers the others. It then gives `Totals` for each area and overall, with the spend, the saving, the joint payback and the deferred saving.

**Another set of repairs may save more, and a larger budget can save less.** With D-1 and a plugged trap whose repair costs 450, a budget of 449 repairs D-1, and one of 450 saves nothing.

**Rounding can settle an order.** Two savings, or two areas' energies, that are equal on paper can differ in their last digit. Two paybacks on either side of a rounding step don't tie, however close they are.

## The method
P₁ and P₂ are the absolute inlet and return pressures. The steam is taken to be saturated, and Cv = 22.1 × (diameter in inches)². The flows are given for a drip trap.

- **Live steam** is 1.4 × Cv × √(P₁² − P₂²) lb/h, in psi, with P₂ no lower than P₁ ÷ 2, where the flow chokes. That's the Masoneilan formula with the factor that UNFCCC methodology AM0017 gives drip and tracer traps, whose condensate takes up a third of the orifice.
- **Condensate** is a third of 27.3 × Cv × √(900 × drop) kg/h, in bar, by IEC 60534-2-1. The drop is P₁ − P₂, or the drop at which boiling water chokes if that's less. The density is fixed at 900 kg/m³, which overstates the flow by 9% at 60 bar, and by about 35% at 200 bar.
- **Flash steam** is the condensate × (its heat at P₁ − its heat at P₂) ÷ the latent heat at P₂, from the IAPWS saturation equations. All of it counts as lost and is priced, though a healthy trap makes flash steam too, so it's reported apart from live steam.
- **A process trap's** condensate takes up four sevenths of the orifice. So its factor is 0.9, and it loses 9/14 of a drip trap's live steam, and 12/7 of its flash steam.
- **A year's loss** is those rates × the hours × 1 for a trap that's blowing through, 0.25 for a leaking one and 0 for a plugged one.
- **Energy** is the live and flash steam × `steam_kj_per_kg`. **Cost** is the energy ÷ the boiler's efficiency × the fuel's price, and leaves out water and its treatment.

**The constants haven't been checked against their sources.** Those of AM0017, IEC 60534 and IAPWS, and the steam table values in the tests, were written without the documents at hand. Check them before an audit cites them.

## What's proved
These hold for every input and both duties, rounding included. No call panics once its numbers have passed [the range checks](#ranges), which are made at run time.

- **Readings.** A pressure in range is accepted, and rounded to the nearest pascal, and a lower reading in the same unit never gives a higher one. An orifice is accepted exactly when it's in range, and keeps its size.
- **Losses.** A plugged trap loses nothing. An accepted trap that passes steam for an hour, across a pascal or more, loses some live steam, flash steam and energy, and has a cost if fuel costs at least a billionth per GJ. Energy and cost follow from the steam as the method says. No loss is negative or not a number, and a trap's, an area's and a survey's are finite. A plan's savings and your own totals aren't proved finite.
- **Pressures.** No part of a trap's loss rises when its inlet pressure falls, its return pressure rises, or both. Nor does an area's or a survey's, if the traps keep their order and none is refused. A smaller difference at a higher inlet pressure can still lose more, since that steam is denser.
- **Totals.** Each total in a survey or a plan is the sum of just its own traps or repairs, and none in a survey is less than a trap in it. Sums are rounded in order, so the areas may add up to the whole only to the last few digits.
- **Refusals.** A call is refused exactly as [the table](#refusals) says. No loss comes from an orifice that's as wide as its recorded connection, and no accepted survey or plan has a blank tag, names that clash or a trap with 8785 hours or more.
- **Guesses.** Only `assume_nominal_orifice` reads the nominal sizes. It changes nothing but an unmeasured orifice, and its guess is never refused for its size. An accepted guess loses just what a measured orifice of its connection's nominal size would. Results are flagged exactly as [the list](#the-flag) says, and a flagged estimate, share or repair prints its flag.
- **Shares.** Every area is listed once, with its survey's total for it, and in order of energy. Equal areas keep the order of the survey's own totals. Every share is that percentage, from 0 to 100, and none is larger than one before it.
- **Plans.** A plan never spends more than its budget, or chooses a trap with no hours. It has just its survey's areas, and every record counts in exactly one repair. Savings are as described, and never more than their records lose. The payback formula is right, and going by it, so are the order and the choices.

## What's only tested
- The flows are compared with worked examples, plain formulas and steam table values, but **not with measurements of real traps.** Tests also cover the hours, each state's and duty's share, the nominal sizes and the connections' widths.
- Tests check that a repair's or a total's payback uses the right spend and saving, and that paybacks which are equal on paper tie, away from a rounding step.
- They check that areas come in the order that they first appear, that unrounded shares add up to 100, and that unflagged totals stay the same whatever size the guesses turn out to be.
- They check which characters count as white space or differ only in case, since the proofs use the same library calls as the code.
- They check the rest of printing, the ends of the ranges, and that a steam heat in another usual unit is out of range. **From 3489 kJ/kg up, a heat that's given in Btu/lb passes.**
- The scripts in test/ run the example above, plan 100,000 traps, which takes about a tenth of a second, and list 100,000 areas. They also try to get round the ban, clear a flag and change a result, which the compiler refuses. slow/second_copy.sh tries the ban on two copies of the package.
