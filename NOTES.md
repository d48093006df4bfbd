# Notes

## Open questions about the spec
None.

## Rules that must always hold
1. A plugged trap shows no loss.
2. No loss rises when the inlet pressure falls, the return pressure rises, or both, and all else stays the same, whether it's a trap's or a total. A share or a plan's saving isn't a loss, and can rise.
3. A trap whose orifice is unknown is refused, unless my program asked for the nominal size. No program gets a nominal size without that call, and I can ban it. An accepted guess is always the nominal size for the connection that its trap records.
4. An estimate, a saving, a repair, a share or a plan is flagged exactly when it rests on an assumed orifice, and so is a total of them. A share rests on every trap in its survey, and a plan's totals on every trap that could have changed them. The numbers inside stay bare.
5. Every record counts once in its own area, once in the survey's total, and in exactly one repair, chosen or deferred.
6. No loss or payback is negative, infinite or not a number, and a trap that passes steam for an hour never shows zero.
7. No loss above zero is ever worked out from an orifice that's as wide as its trap's recorded connection.
8. No accepted survey or plan counts a trap for 8785 hours or more, or holds names that clash.
9. A plan never spends more than its budget, and no part of a repair's saving is more than its records lose.
10. A survey's list of shares has every area exactly once, with the total that the survey gives it. Every share is a number from 0 to 100, and none is larger than the one before it.

## Other rules
- A trap whose inlet and return pressures are equal is accepted, and loses nothing.
- Gauge pressures are above a standard atmosphere. A `BadReading` holds the number and its unit as they were given.
- A tag or an area is kept and printed just as it's written, with any white space at its ends. An area's name may be empty.
- White space is whatever Unicode counts as such, so it includes tabs and no-break spaces, but not zero-width ones.
- A trap's hours are added as floats, in survey order. So fractions that come to exactly 8785 on paper can fall short in the last digit, and pass.
- A printed figure that's above zero, but would round to zero, is shown as "<1", "<0.1" or "<0.01", to as many places as it would have had.
- Each share is printed to one decimal by itself, so the printed shares needn't add up to 100. Shares go by unrounded energy, so they still work when fuel is free.
- A share that's too small for a float, below about 1e-321%, is 0 and prints as "0.0%".
- The "larger saving" that breaks a tie is the one with the larger cost, and not the one with more steam.
- Paybacks are rounded only to order them, with a half going up. `payback_months()` is unrounded, and so is the payback that's compared with 1200 months.
- A free repair that saves anything pays back in 0.0 months. One that saves nothing never pays back, so it's deferred unless it counts as plugged.
- A joint payback is 12 × the spend ÷ the chosen saving's cost, and never pays back by the same rule as a repair's.
