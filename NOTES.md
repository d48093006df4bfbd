# Notes

## Open questions about the spec
None.

## Rules that must always hold
1. A plugged trap shows no loss.
2. No loss rises when the inlet pressure falls, the return pressure rises, or both, and all else stays the same, whether it's a trap's or a total.
3. A trap whose orifice is unknown is refused, unless my program asked for the nominal size. No program gets a nominal size without that call, and I can ban it.
4. An estimate is flagged exactly when it rests on an assumed orifice, whether it's a trap's or a total. The numbers inside it stay bare.
5. Every trap counts once, in its own area and in the survey's total.
6. No loss is negative, infinite or not a number, and a trap that passes steam for an hour never shows zero.
7. No loss above zero is ever worked out from an orifice that's as wide as its trap's recorded connection.
8. Every accepted trap with an assumed orifice is estimated at the nominal size for the connection that it records.
9. A plan never spends more than its budget, and every record counts in exactly one repair, chosen or deferred.
10. No part of a repair's saving is more than its records lose, and no payback is negative, infinite or not a number.
11. Every saving, repair and plan that rests on an assumed orifice is flagged.
12. A survey's list of shares has every area exactly once, with the total that the survey gives it.
13. Every share is a number from 0 to 100, and none is larger than the one before it.
14. A share rests on every trap in its survey, so it's flagged exactly when any of them has an assumed orifice, even one in another area.
15. No accepted survey or plan counts a trap for 8785 hours or more, or holds names that clash.
16. A plan's totals are flagged whenever an assumed orifice could have changed them.

Each of these holds for drip and process traps alike.

## Other rules
- A smaller pressure difference at a higher inlet pressure can lose more, since that steam is denser.
- A trap whose inlet and return pressures are equal is accepted, and loses nothing.
- Pressures are rounded to the nearest pascal. Gauge pressures are above a standard atmosphere.
- A printed loss that's above zero, but would round to zero, is shown as "<1 kg", "<0.1 GJ" or "cost <0.01".
- A tag or an area is kept and printed just as it's written, with any white space at its ends. An area's name may be empty.
- White space is whatever Unicode counts as such, so it includes tabs and no-break spaces, but not zero-width ones.
- A trap's hours are added as floats, in survey order. So fractions that come to exactly 8785 on paper can fall short in the last digit, and pass.
- A repair's saving that's above zero, but would round to zero, is shown as "<0.01", and such a payback as "<0.1".
- The "larger saving" that breaks a tie is the one with the larger cost, and not the one with more steam.
- Paybacks are rounded only to order them, with a half going up. Whether a repair pays back within 1200 months goes by its unrounded payback.
- A free repair that saves anything pays back in 0.0 months. One that saves nothing never pays back, so it's deferred unless it counts as plugged.
- A joint payback is 12 × the spend ÷ the chosen saving's cost, and never pays back by the same rule as a repair's.
- Rule 2 is about losses. A plan's chosen or deferred saving can rise when a pressure difference falls, since that can change what's chosen.
- Nor is rule 2 about shares. An area's share can rise when another area loses less.
- Areas are equal only if their energies are equal as computed. Two that are equal on paper can differ in their last digit, and then the larger goes first.
- A share that's too small for a float, below about 1e-321%, is 0 and prints as "0.0%".
