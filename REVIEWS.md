# Reviews

## 2027-01-07, of commit fd5c14f
**No bug was found.** Six gaps could hurt a user, and are listed below for the owner to decide.

### What was tried
All of it went through a separate program that added the package with `stet add`.
- **Flows:** a few thousand drawn traps, from a vacuum to 217 bar, against README.md's formulas written again in Python. Live steam agreed within 0.1%. Flash steam agreed within 2.4% up to 200 bar, and was up to 26% off above that, for a drop of 0.17 bar at 216.7. The constants were copied from the package, so they're still unchecked against their sources.
- **Plans and shares:** 5,000 drawn surveys with many ties, repeated tags, guesses, free repairs and free fuel, against a model written from the tickets. Every order, choice, share, overall total and flag agreed.
- **Edges:** hours and a fuel price of −0, readings that aren't finite, equal pressures, a budget of 0, blank tags, and the costliest trap that the ranges allow.
- **The ban and the flags:** assuming from a constant, a default, a stored function and another module, and with a misspelled `limits` path. Clearing a flag by `..`, `replace`, JSON and `sum`. None of them builds.
- **Size:** 200,000 records that all tie, that are all one trap, and that have long names. None took over 10 s, with reading and printing.
- README.md's three examples print what it says, and an importer's `stet prove deps` passes.

### For the owner to decide
README.md or NOTES.md allows each of these. Unless it says otherwise, each trap is README.md's D-1 at its plant, with a repair cost of 400.

1. **Rounding can settle a tie, and so change which trap is repaired.** Plan L (8000 hours, repair cost 400) and S (1500 hours, repair cost 75) with a budget of 400. Their paybacks are exactly equal on paper, so the larger saving should win, and L would save 5320.41. The plan chooses S and defers L, in either survey order, and saves 997.58. The paybacks come out as 0.9021868879192805 and 0.9021868879192806. Of 105 such pairs, from 1000 to 8000 hours in steps of 500, 26 put the smaller saving first. Areas do it too: X with traps of 1000, 2000 and 6000 hours is listed after a later Y with the same three in reverse. Should figures that are equal on paper tie?
2. **A record that's entered twice doubles its trap's saving, with no warning.** D-1 twice is one repair that "saves 10640.81 a year, pays back in 0.5 months", from 16,000 hours in one year. Two different traps with blank tags in one area merge in the same way, and only one repair is paid for. Should a trap's records be refused if they add up to over 8784 hours, and should a plan refuse a blank tag?
3. **An area that's spelled two ways is split, which can change the worst area.** With D-1 in "Dryers", another in "dryers" and a 3.5 mm trap in "Presses", Presses leads with 40.5%, though the dryers lose 59.5%. A trailing space splits an area too, and the two look the same in print. If it falls between one trap's two records, the plan pays for that trap twice, and spends 800. Only NOTES.md says that names are matched exactly. Should names that differ just in case or spaces be refused?
4. **A mistyped budget can become no limit.** `plan(traps, plant, Money.of(number))` builds, and with a number of −5 it plans as if there were no budget. README.md warns of this. Should a plan with no limit have to be asked for by name?
5. **A guess can lose its flag.** `Orifice.millimeters(orifice.diameter)` of an assumed orifice gives the same loss with no flag, as would happen to a survey that's saved by its diameters and loaded again. README.md warns of this, and the owner knows of it. Is the warning enough?
6. **A slip in a reading can still get a confident figure.** With no connection recorded, 3 inches in place of 3 mm costs 4729113.19 and not 7330.14, and the pipe's own ½ inch on DN15 costs 131364.26. The owner accepted both. But a blowing trap whose inlet pressure was copied into its return pressure is accepted too, and prints just as a plugged one does. Its repair "never pays back", so it's deferred. Should an open trap with equal pressures be refused, as one with swapped pressures is?

## 2027-01-07, a second review, of commit f16cb74
**No bug was found.** This review looked where the one above didn't. Its six gaps still stand, and seven more are listed below.

### What was tried
All of it went through separate projects that added the package with `stet add`.
- **Other targets:** 2,000 drawn surveys, with their shares and plans, printed the same bytes from a native build, JavaScript and WebAssembly. They used the ends of the ranges, and names that aren't ASCII. Their 24,301 printed estimates matched Python's rounding of the raw figures, except that an exact half rounds up.
- **Changing one thing:** in 5,000 drawn surveys, no plan's choices changed when each record was split into two seasons, when all prices and the budget were doubled, or when the budget was cut to the spend. Reversing the survey kept the areas' costs. Doubling every orifice kept the shares, and cost four times as much.
- **The ban:** it stops a call from another package, whether that's granted the call or trusted, and under `stet run` and `stet check` too. README.md's lines give an error, and aren't ignored, in a library or beside a starter's own `limits` block. A contract can't make the call at all.
- **The flags and ranges:** a trap or an estimate can't be saved as bytes, or handed to JavaScript to be changed. A plant that's read from JSON is refused if it's out of range. Hours that are edited out of range, or aren't a number, panic as README.md says.
- **Ways to run it:** 100,000 traps took under a second in a development build and under `stet run`, and 20,000 did in an importer's test. Eight tasks that planned one survey at once got one answer. `stet release` passes for the package, and for an importer that says `must terminate`.
- **Size:** a million traps, each in its own area, with losses that rise, fall, rise and then fall, or repeat. A plan and a list of shares took about 3 s together.

The constants are still unchecked against their sources, which weren't at hand.

### For the owner to decide
README.md, NOTES.md or a ticket allows each of these, and they're numbered on from the list above. Unless it says otherwise, each trap is README.md's D-1 at its plant, with a repair cost of 400.

7. **A plugged trap that's out of service still goes first, so a larger budget can save nothing.** Plan D-1 and P (plugged, 0 hours, repair cost 450). A budget of 449 repairs D-1, and saves 5320.41. A budget of 450 repairs P, and saves 0.00, though a trap with no hours floods nothing. It happens with traps in service too: 100 more in the budget lowered the saving in 276 of the 5,000 drawn surveys. README.md only says that another set may save more for the *same* budget. Should a plugged record need some hours to go first, and should README.md warn that more money can save less?
8. **A guess can change another area's plan, and nothing in that area is flagged.** Plan D-1 and G (in Tank farm, assumed on DN20) with a budget of 400. G is chosen, so Dryers spends 0 and defers 5320.41, with no flag on its totals or its repair. If G is measured at 2 mm, Dryers spends 400 and saves 5320.41. The plan's own flag is set, but someone who's sent just the Dryers lines can't tell. Should an area's `Totals` carry the plan's flag, as an `AreaShare` carries the survey's?
9. **The worst area needn't be the one with the most to save.** With D-1 in Dryers and a 3.5 mm process trap in Presses, Presses leads with 56.0% of the loss. But its repair saves 4655.35, and D-1's saves 5320.41, since shares count the flash steam that a repaired trap still makes. An entry prints no split between live and flash steam. Should README.md's section on shares say so?
10. **A refusal doesn't say which record it means.** With a D-1 in Dryers, and two in Presses whose repair costs are 400 and 450, the plan fails with "trap D-1 has two different repair costs". A `Refusal` has no area or position, so the auditor may check the wrong trap, and `trap.refusal()` is none for all three. Should it hold the record's area and position?
11. **README.md's ban misses a second program, and a second copy of the package.** With its lines in place, src/report/main.stet still assumes an orifice, as README.md warns. So does src/main.stet itself, if it imports the package under a second name such as other/traploss. Both results are flagged. `limits src` stops the first, and `nobody may use other opt-outs` stops the second. Should README.md show those?
12. **Three ranges that panic aren't given in README.md or NOTES.md.** They're hours (0 to 8784), efficiency (0.01 to 1.2) and the fuel's price (0 to 1e15). An efficiency of 80 that's read at run time, and meant as a percentage, stops the program with "The value doesn't meet its type's `where` clause". Should README.md list them?
13. **A high-pressure trap's cost is overstated, with no flag.** A process trap from 200 to 0 bar gauge costs 258320.39. Without the 35% that README.md says the fixed density adds to its flash steam, that's about 213600. The owner accepted that density before there were process traps, whose loss here is two thirds flash steam. Savings and paybacks aren't affected. Does it still stand?
