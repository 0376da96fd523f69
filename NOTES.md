# Notes

## Open questions about the spec
- How close is "close to the best profit"? Taken as within 1 unit of money per unit of area ($1/ac),
  as university nitrogen guides do. `--within` changes it.
- When do shapes "fit about equally well"? Taken as Mallows' Cp within 4 of the closest fit's: a
  shape's squared error is above the least by no more than four times the variance of one strip.
  The textbook cutoff of 2 hid the true shape's answer in about one simulated trial in nine.
- What is "profit"? Taken as the grain's value less the fertilizer's cost. Other costs don't depend
  on the rate, so they would move the curve but not the choice.

## Rules that must always hold
1. I'm never advised to use a rate outside those that I tested.
2. A best rate that is the lowest or highest that I tested is labeled as being at the edge.
3. No rate on a shape's curve earns more than its best rate, and every rate that's shaded for it
   comes within my margin of that profit.
4. Dearer fertilizer never raises a shape's best rate.
5. When shapes fit about equally well, I see all their answers.
6. Each of my strips is plotted once.
7. Good or poor ground in one block is never mistaken for the fertilizer's effect.
