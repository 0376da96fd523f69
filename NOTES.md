# Notes

## Open questions about the spec
- Only the second rate allows for rates that were measured at the applicator. Elsewhere 160 and 160.4
  are two rates: they count twice toward the three that a trial needs and in the cautions, and a 0 at
  one isn't compared with the strip at the other. Should rates that close be taken as one there too?

## Rules that must always hold
1. I'm never advised to use a rate outside those that I tested.
2. A best rate that is the lowest or highest that I tested is labeled as being at the edge.
3. Under each shape, of rates that earn the same I'm advised the lowest, and no rate that I could be
   advised beats it by more than the allowance in README.md. Its nearly best rates come within my
   margin, and that allowance, of the highest profit.
4. Dearer fertilizer never raises a shape's best rate.
5. When shapes fit about equally well, I see all their answers. A shape is called clearly worse only
   if no allowed curve of its kind fits about equally well.
6. Each of my strips is plotted once.
7. Good or poor ground in one block is never mistaken for the fertilizer's effect.
8. Changing the case of letters A to Z in a block's name never changes a rate that I'm advised.
9. The rate to apply lies within every trial's tested rates, and no rate that I could be advised
   beats its average profit by more than the allowance.
10. Dearer fertilizer never raises the rate to apply.
11. One trial's strips never change another trial's own answers.
12. My usual rate never changes the advice, and is never judged outside the shared range.
13. Money given up is never below zero.
14. Any setting that I'm given is a whole multiple of my step, and lies within every trial's tested
    rates. A multiple outside the shared range is passed over. If none is left, the line says so and
    the run succeeds.
15. The step never changes the rate to apply, its band or any trial's own answers.
16. `--out` never destroys a file that isn't an SVG, nor one that it can't read.
17. Ditto marks never lose a strip silently.

## Other rules
- Column names may be in any case and order, but block, rate and yield may each come only once.
  Rows with nothing in them are ignored. Any other bad row, such as one with no yield, or with more
  or fewer cells than the header, stops the run with its line number.
- Names of blocks and trials are compared exactly, apart from spaces around them and the case of A
  to Z. So "Été" and "été" are two blocks. A block is shown as first spelled in its own trial.
- With `--by`, a bad row is refused with its trial's name and its line in the whole file. A row with
  too many or too few cells, or that may have swallowed another, gets only the line, since its name
  may be in the wrong cell.
- A file that isn't UTF-8, or has a stray quote as in `2" rain`, is refused with the reason, even if
  the fault is in a column that's ignored.
- Rates and yields run from 0 to 1,000,000, and prices from 0 to 1,000,000,000. Rates are rounded to
  four decimal places, and a price may have no more than four.
- Blocks must be linked by shared rates, directly or through other blocks, or the trial is refused.
- Strips are plotted at their adjusted yields, which keep the field's average.
- Dots at one rate are spread up to 16 pixels each way, so those of very close rates may mix. Each
  dot's tooltip has its true rate.
- No shape bends upward, and a plateau is never reached from above. So a shape may come out as a
  straight or flat line. A curve may level off beyond the highest rate.
- Rates are chosen in whole units if the trial's ends are more than 50 and at most 5,000 apart. The
  step is a tenth down to 5 apart, ten up to 50,000 apart, and so on.
- The best profit is that of the best round rate, so a sharp corner between two of them is missed.
  That can cost more than the margin if a unit is dear, as a gallon is.
- Profit is the grain's value less the fertilizer's cost. The margin is $1/ac by default.
- Fitted yields are rounded to nine decimal places. So is each trial's average of them, and then the
  average of the trials.
- The rate to apply is the one with the highest average profit, in the range that all trials share.
  Each trial counts equally, and within it each shape that answers. Round rates, ties, edges and the
  nearly best band work as for a shape.
- A trial's money given up is by its own average profit, against the rate that it alone would have
  me apply, even if that's outside the shared range.
- Money given up is rounded to the nearest cent, and half a cent goes up. A rate between two round
  ones may earn a little more than the rate to apply, and then gives up $0.00.
- Rules 3 and 9 compare the round rates and the two edges. A setting may fall between those, and so
  earn a little more than the rate to apply. Its money is shown as for my usual rate, so that's $0.00.
- A setting isn't a best rate, so it has no edge label.
- A step is rounded to four decimal places, and must then be from 0.0001 to 1,000,000.
- Shapes fit about equally well when Mallows' Cp is within 4 of the closest fit's: a shape's squared
  error is above the least by no more than four times the variance of one strip.
- Curves are fitted and compared, with each other and with no response at all, by the error within
  blocks: only differences between strips of one block count. Each shape's curve is the closest of
  its kind, and of two plateaus that are just as close, the one that starts earlier.
- A curve's average over the strips is the field's average yield. A card's typical miss is the root
  of its error per strip. If blocks have different rates, that isn't quite the distance to the dots.
- A shape that fits clearly worse is drawn faintly, and gives no rate. One block of three strips
  rules out no shape.
- A caution appears when the response could be chance (an F test at 5%), when no rate is repeated,
  when there are only three rates, and when an answer rests on a plateau at the second rate.
- A caution after those names the first block in the file whose strips all have one rate, and counts
  any others. The chart cuts a name to 32 letters, or 16 of double width, and the summary has it
  whole. A control character in it, such as a line break, is shown as U+FFFD.
- The chart cuts a trial's name in the same way, and then puts the trial's place in the file before
  it, as in "#3", so that names that start alike can be told apart.
- The caution about a yield under half of another comes last. It goes by measured yields, and gives
  only the lowest such rate, with its lowest and highest strips, and the earlier line where strips
  tie. Lines are counted in the whole file.
- With `--by`, all panels share one axis, from the lowest rate of any trial to the highest. No curve
  is drawn beyond the rates that it was fitted to.
- With `--by`, each trial's curve in the profit panel has a dot at the rate that it alone would have
  me apply.
- A close-up under the profit panel shows the first $20/ac that's given up, or one and a half times
  my margin if that's more.
- The price panel runs from free fertilizer to twice its price. If it's free already, the panel runs
  to a fifth of the grain's price.
- A trial is refused if a shape that would answer predicts a yield of more than about nine billion.
- `--out` looks at the file before the trial is read, and again just before it saves. A link is
  judged by the file that it leads to, and so is /dev/stdout if it's redirected to a file.
