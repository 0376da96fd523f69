# Fertilizer payoff curves

This command tells a grower where more fertilizer stops paying. You give it the yields from a strip
trial and your prices, and it gives you a rate to apply and a chart that shows why.

It removes the differences between blocks of the field, and fits three shapes: a smooth hump, a line
that levels off and a curve that levels off. Every shape that fits about as well as the closest
gives its own answer, and their average gives the rate to apply. The chart is an SVG with yield
above profit. It shades the nearly best rates, and shows how the best rate moves with prices.

## A first run
Run these two commands in the project's folder.

    stet build
    tmp/main examples/corn.csv --grain 4.50 --fertilizer 0.55 -o payoff.svg

That saves the chart of a made-up trial, and prints a summary on standard error:

    Apply 155 lb/ac, nearly best 144 to 167 lb/ac
    Best rate: 126 to 179 lb/ac, depending on the shape
    All three shapes fit about equally well. No rate is nearly best under all of them.
      Smooth hump: best 179 lb/ac, nearly best 169 to 189 lb/ac
      Line that levels off: best 126 lb/ac, nearly best 125 to 127 lb/ac
      Curve that levels off: best 162 lb/ac, nearly best 153 to 171 lb/ac
    Grain at $4.50/bu, fertilizer at $0.55/lb. Nearly best means within $1.00/ac of the best profit.

Open payoff.svg in a browser, and rest the pointer on a strip's dot to see its block and its
measured yield.

## Your own trial
Give a CSV file, or `-` for standard input, with a row for each strip and at least three different
rates. The first line names the columns block, rate and yield, and other columns are ignored.

    block,rate,yield
    North,0,131.2
    North,80,190.4
    North,160,214.0

If you lost a strip, leave its row out. A block may lack some rates, but shared rates must link it
to the other blocks, directly or through one another, or the trial is refused. If your file was
typed by hand or has measured rates, see [Limits on odd input](#limits-on-odd-input).

## Options
You must give both prices, and the other options are up to you. Profit is the grain's value less the
fertilizer's cost.

| Option | Meaning |
|-|-|
| `--grain PRICE` | Gives the price of one unit of grain. |
| `--fertilizer PRICE` | Gives the price of one unit of the rate: a pound of nitrogen, and not a ton of product. |
| `--within MONEY` | Sets your margin, which is the profit per acre that a nearly best rate may give up. It's 1 by default. |
| `--by COLUMN` | Splits the rows into trials by that column. Without it, the file is one trial. |
| `--usual RATE` | Says how much average profit that rate gives up. It never changes the advice. |
| `--step RATE` | Gives a setting that is a multiple of that rate, such as 10 or 7.5. It must be more than 0. |
| `-o FILE` | Saves the SVG, in place of printing it. An existing file is replaced only if it's empty or begins with `<svg`. |
| `--title TEXT` | Names the trial on the chart. |
| `--grain-unit`, `--fertilizer-unit`, `--area-unit`, `--currency` | Change the labels bu, lb, ac and $. Nothing is converted. |

The command exits with 1 for a trial that it can't use, or for trials that share no range of rates.
It exits with 2 for a wrong option, an unreadable file or one that `--out` won't replace, and with 3
if the chart couldn't be written.

## Several years
Put all your trials in one file, with a column such as year or field that tells them apart. `--by`
names that column, and `--usual` asks what your usual rate costs you.

    tmp/main examples/years.csv --by year --usual 200 --grain 4.50 --fertilizer 0.55 -o payoff.svg

Those three made-up years give this summary:

    Apply 162 lb/ac, nearly best 151 to 174 lb/ac
    Your usual 200 lb/ac gives up $9.82/ac.
    Trial 2024: the rate to apply gives up $15.24/ac.
      Best rate: 207 lb/ac
      Two shapes fit about equally well. Nearly best under both: 196 to 219 lb/ac.
        Smooth hump: best 207 lb/ac, nearly best 196 to 219 lb/ac
        Line that levels off: fits clearly worse
        Curve that levels off: best 207 lb/ac, nearly best 196 to 219 lb/ac
    Trial 2025: the rate to apply gives up $16.74/ac.
      Best rate: 111 to 124 lb/ac, depending on the shape
      Two shapes fit about equally well. Nearly best under both: 114 to 120 lb/ac.
        Smooth hump: best 124 lb/ac, nearly best 114 to 134 lb/ac
        Line that levels off: fits clearly worse
        Curve that levels off: best 111 lb/ac, nearly best 102 to 120 lb/ac
    Trial 2026: the rate to apply gives up $0.04/ac.
      Best rate: 160 lb/ac
      One shape fits clearly better than the others.
        Smooth hump: fits clearly worse
        Line that levels off: fits clearly worse
        Curve that levels off: best 160 lb/ac, nearly best 150 to 170 lb/ac
    Grain at $4.50/bu, fertilizer at $0.55/lb. Nearly best means within $1.00/ac of the best profit.

The rate to apply has the highest average profit. Each trial counts equally, whatever its size or
cautions, and within a trial so does each shape that answers. It's chosen from the **shared range**,
which every trial covers: here that's 40 to 200 lb/ac. Either end of that is an edge, and a usual
rate outside it isn't judged. Each trial's line says what the rate to apply gives up in that trial,
against the rate that it alone would have you apply.

There may be up to 20 trials, with their rows in any order. Each is fitted as if it were alone in a
file, and their names are compared as blocks' are. The chart gives each a small yield panel. Below
those are each trial's average profit and the overall one, a close-up of the peak, and the rate to
apply at other prices.

## A setting for your applicator
If your applicator only goes in steps, `--step` gives you one of its settings, from one trial or
from several.

    tmp/main examples/corn.csv --step 25 --grain 4.50 --fertilizer 0.55 -o payoff.svg

That adds a second line to the summary and the chart, and a black ring to the profit panel:

    Apply 155 lb/ac, nearly best 144 to 167 lb/ac
    Set the applicator to 150 lb/ac, which gives up $0.20/ac.

The settings are the whole multiples of the step, counted from 0. If the rate to apply isn't one,
you get the one just below or just above it, whichever has the higher average profit, or the lower
if they tie. That isn't always the nearer. Your usual rate and each trial are still judged against
the rate to apply.

A multiple outside the rates that you tested, or with `--by` the shared range, is passed over. If
that leaves none, the line says so, as in "No setting in steps of 200 lb/ac lies within 80 to 160
lb/ac."

## Limits on odd input
### Slips in a name
Names that differ only in capital and small letters (A to Z) are one block, shown as first spelled.
Any other slip, such as "Nroth", makes a new block. If all of a block's strips have one rate, a
caution asks you to check its name. A slip that's repeated at two rates goes unnoticed.

### Slips in a yield
When a strip yields less than half of another at the same rate in the same trial, as a lost strip
that's entered as 0 does, a caution gives both their lines. The strip still counts, and no answer
changes. Smaller slips go unnoticed, and so does one at a rate that no other strip has.

### Ditto marks
Don't use ditto marks: to CSV, two lone quotes enclose one cell, and the strip between them would be
lost. So a cell in any column is refused if it has a line break and at least as many commas as
separate the header's columns, even if it's a real note. Marks in several columns can split a strip
among cells that each start with a comma or a line break, so those of one row are counted together.
Other notes of several lines are read, so marks in rows that also lack some of their commas could
still go unnoticed.

### Measured rates
Rates that were measured at the applicator may differ a little, as 0 and 0.4 do, and a trial can't
tell where yield levels off from strips that close. So no plateau starts before the **second rate**,
which is the lowest tested rate that's more than a twentieth of the trial's range above its lowest.
If yield is level by then, a caution says that a lower rate might do. In a trial from 0 to 240, that
passes over the rates up to 12, even if you planned them, and takes 13 for a rate of its own.

Everywhere else, close rates stay different rates. So 160 and 160.4 count as two of the three rates
that a trial needs, and aren't a repeat of one rate. They don't link two blocks, and a yield of 0 at
one isn't compared with the strip at the other.

## Ties
Arithmetic leaves each profit very slightly off, so profits within a tiny **allowance** count as the
same. It's one fifty-millionth of the value of the highest yield on a shape's curve, where a yield
under 1 counts as 1. With 200 bu/ac at $5, that's $0.00002/ac. It's under a hundredth of a cent for
any crop that's worth less than $5,000/ac.

The best rate is the lowest whose profit is within the allowance of the highest, in the price panel
and its table too. The allowance is also added to the margin, so `--within 0` shades all the rates
that tie. The rate to apply follows the same rules, with the average yield as its curve.

## What's proved and what's tested
### Proved
The proofs are about how rates are chosen from the fitted curves, for your prices, margin and step.
Reading the file and the options, fitting the curves and showing the answers are only tested.

Best rates and bands are chosen among **candidates**: both ends of the range, and every round rate
between them. That's every whole pound, if the ends are more than 50 and at most 5,000 apart. A rate
between two candidates, such as a setting or your usual rate, may earn more than the one that's
called best. If a unit is dear, as a gallon is, it can do so by more than your margin.

These are proved of each shape's answer:
- At least one shape answers. A shape is left out only if one that answers fits better, and the
  prices never change which shapes answer.
- Each shape's answer is worked out on its own curve, with yields rounded to nine decimal places.
- It's chosen from all the candidates in the trial's range.
- No best or nearly best rate lies outside those tested.
- A best rate is marked as an edge just when it's the lowest or highest tested.
- The best rate is the lowest candidate that comes within the allowance of the highest profit.
- Every candidate in the nearly best band comes within the margin plus the allowance of the highest
  profit, and the next on either side does not.
- The rates called nearly best under all the answers are just those that lie in each of their bands.
- At the same price of grain, dearer fertilizer never raises a shape's best rate.
- A trial with three or more rates is fitted, whatever the prices, unless its blocks can't be
  compared or a fitted yield is too large to hold. Which blocks can be compared is only tested.

These are proved of the rate to apply:
- It and its band lie within every trial's tested rates. It's marked as an edge just when it's the
  lowest or highest rate of some trial.
- It's chosen from all the candidates in the shared range, on the average yield. That counts each
  trial equally, and within it each shape that answers. Both averages are rounded to nine decimal
  places.
- It's the lowest candidate that comes within the allowance of the highest average profit. Its band
  follows the same rule as a shape's.
- At the same price of grain, dearer fertilizer never raises it.
- Each trial's shapes, answers and cautions are just those that its strips would get alone. Sorting
  the rows into trials is only tested.
- Your usual rate never changes the rate to apply or its band, and is judged just when it's within
  every trial's rates.

These are proved of the setting:
- It's a whole multiple of your step, once the step is rounded to four decimal places.
- It lies within every trial's tested rates. You're told that there's no setting only if no multiple
  does.
- It's less than a step from the rate to apply. If that rate is a multiple, it's the setting.
- If the multiples on both sides are in range, you get the lower, unless the higher beats its
  average profit by more than the allowance.
- The step changes nothing else: not the rate to apply, its band, any trial's own answers, or what
  a trial or your usual rate gives up.

What a trial, your usual rate or the setting gives up is never below zero. The amounts are only
tested, and so is the rate that each of several trials would have you apply alone.

Of the drawing, it's only proved that as many dots are made as there are strips.

No file is changed but by saving the chart, and only after that file has passed the check on `--out`.
What the check lets through is only tested, and so is that it's made again just before the save.
Another program could still write the file between the two.

The proofs don't promise that you get an answer. They don't rule out a crash, an endless loop, or a
wrong refusal while the rate to apply and the setting are worked out.

### Only tested
These are tested on examples, and most of them on generated trials too.
- **Reading the file and the options.** Each row becomes one strip, and the case of A to Z in a
  block's name changes no answer. With `--by`, each trial is read as if the other trials' rows were
  blank. Wherever ditto marks are put in rows that have all their commas, every strip is read or the
  file is refused.
- **The check on `--out`.** A file of any bytes is replaced just when it's empty or begins with
  `<svg`, and never if it can't be read.
- **Removing block differences.** Better ground in any block, or reversing the rows, leaves the
  shape of each curve as it was. Blocks that share no rate are refused.
- **Fitting.** Each curve is of its own kind, and no curve in a plain sweep has less error within
  blocks, however those are laid out. No curve in the sweep would have let a shape answer that's
  called clearly worse. Measured rates don't put a plateau before the second rate. The proofs take a
  curve's yields and its error as they're computed.
- **The cutoff for fitting about equally well,** and the cautions. Yields that are only noise seldom
  escape a caution, however the blocks are laid out.
- **Profit in money.** The proofs count it in exact units, and a test works it out again in dollars.
  That test also finds no rate within the margin beyond the band. The average profit, and what a
  trial, your usual rate or the setting gives up, are worked out again in the same way.
- **Refusing several trials.** Each reason gives its message, and no chart is written.
- **That the allowance covers the arithmetic.** Trials that are built to tie, with yields and prices
  of many sizes, get the lowest of the tied rates.
- **The picture.** The tests read the SVG back by the labels on its axes, to a twentieth of a pixel.
  They check where each strip, curve, peak, ring, shade, bar and price line is, and that each row of
  the price table is what a new run at that price would say. They don't render it, so apart from the
  rates on the axis, they can't see a long label that runs into another.
- **The words.** The cards, the trials' panels and the summary give every answer, with its edge label.

### Checked at run time
Indexes, overflow, and the ranges of rates, yields and prices are checked as the program runs.
