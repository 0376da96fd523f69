# Notes

## Rules that must always hold
1. I'm never advised to use a rate outside those that I tested. A shape's best rate lies within its
   own trial's rates, and the rate to apply and any setting lie within every trial's.
2. A best rate that is the lowest or highest that I tested is labeled as being at the edge.
3. Among the round rates and the two edges, none beats a shape's best rate by more than the
   allowance in README.md, and none beats the average profit of the rate to apply by more than that.
   Of those that earn the same, I'm advised the lowest. The nearly best ones come within my margin,
   and the allowance, of the highest profit among them.
4. Dearer fertilizer never raises a shape's best rate or the rate to apply.
5. When shapes fit about equally well, I see all their answers. A shape is called clearly worse only
   if no allowed curve of its kind fits about equally well.
6. Each of my strips is plotted once.
7. Good or poor ground in one block is never mistaken for the fertilizer's effect.
8. Changing the case of letters A to Z in a block's name never changes a rate that I'm advised.
9. One trial's strips never change another trial's own answers.
10. Neither my usual rate nor my step changes the rate to apply, its band or any trial's own
    answers.
11. My usual rate is never judged outside the shared range.
12. Any setting that I'm given is a whole multiple of my step. If no multiple lies in the shared
    range, I'm told so and the run succeeds.
13. Money given up is never below zero.
14. `--out` never destroys a file that isn't an SVG, nor one that it can't read.
15. Ditto marks never lose a strip silently, so long as their rows have all their commas.

## Other rules
### The file and the options
- Column names may be in any case and order, but block, rate and yield may each come only once.
  Rows with nothing in them are ignored. Any other bad row, such as one with no yield, or with more
  or fewer cells than the header, stops the run with its line number.
- Spaces around the name of a block or a trial are ignored. With `--by`, a block is shown as first
  spelled in its own trial.
- With `--by`, a bad row is refused with its trial's name and its line in the whole file. A row with
  too many or too few cells, or that may have swallowed another, gets only the line, since its name
  may be in the wrong cell.
- A file that isn't UTF-8, or has a stray quote as in `2" rain`, is refused with the reason, even if
  the fault is in a column that's ignored.
- Rates and yields run from 0 to 1,000,000, and prices from 0 to 1,000,000,000. Rates are rounded to
  four decimal places, and a price may have no more than four. A step is read as a rate is, and
  mustn't round to 0.
- `--out` looks at the file before the trial is read, as well as just before it saves. A link is
  judged by the file that it leads to, and so is /dev/stdout if it's redirected to a file.

### The fits
- No shape bends upward, and a plateau is never reached from above. So a shape may come out as a
  straight or flat line. A curve may level off beyond the highest rate.
- Curves are fitted and compared, with each other and with no response at all, by the error within
  blocks: only differences between strips of one block count. Each shape's curve is the closest of
  its kind, and of two plateaus that are just as close, the one that starts earlier.
- A curve's average over the strips is the field's average yield. A card's typical miss is the root
  of its error per strip. If blocks have different rates, that isn't quite the distance to the dots.
- Shapes fit about equally well when Mallows' Cp is within 4 of the closest fit's: a shape's squared
  error is above the least by no more than four times the variance of one strip. One block of three
  strips rules out no shape.
- A trial is refused if a shape that would answer predicts a yield of more than about nine billion.

### Rates and money
- Round rates are a tenth apart if the range's ends are more than 5 and at most 50 apart, ten apart
  if they're more than 5,000 and at most 50,000 apart, and so on each way.
- A trial's money given up is by its own average profit, even if the rate that it alone would have
  me apply is outside the shared range.
- Money given up is rounded to the nearest cent, and half a cent goes up. A rate between two round
  ones, such as a setting, may earn a little more than the rate to apply, and then gives up $0.00.
- A setting isn't a best rate, so it has no edge label.

### Cautions
- A caution appears when the response could be chance (an F test at 5%), when no rate is repeated,
  and when there are only three rates.
- The next appears when a shape that answers is level by the second rate, or within a thousandth of
  that rate's distance from the lowest. It isn't given for a shape whose best rate is the lowest.
- The next names the first block in the file whose strips all have one rate, and counts any others.
- The caution about a yield under half of another comes last. It goes by measured yields, and gives
  only the lowest such rate, with its lowest and highest strips, and the earlier line where strips
  tie. Lines are counted in the whole file.

### The chart
- Strips are plotted at their adjusted yields, which keep the field's average.
- Dots at one rate are spread up to 16 pixels each way, so those of very close rates may mix. Each
  dot's tooltip has its true rate.
- A shape that fits clearly worse is drawn faintly.
- The chart cuts the name of a trial, or of a block in a caution, to 32 letters, or 16 of double
  width, and the summary has it whole. A control character in it, such as a line break, is shown as
  U+FFFD. A trial's name that was cut gets the trial's place in the file before it, as in "#3", so
  that names that start alike can be told apart.
- With `--by`, all panels share one axis, from the lowest rate of any trial to the highest. No curve
  is drawn beyond the rates that it was fitted to. Each trial's curve in the profit panel has a dot
  at the rate that it alone would have me apply.
- A close-up under the profit panel shows the first $20/ac that's given up, or one and a half times
  my margin if that's more.
- The price panel runs from free fertilizer to twice its price. If it's free already, the panel runs
  to a fifth of the grain's price.
