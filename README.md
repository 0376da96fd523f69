# Fertilizer payoff curves

Reads a strip trial, removes the differences between blocks, and fits a smooth hump, a line that
levels off and a curve that levels off. It draws an SVG with yield above profit, shades the nearly
best rates, and shows how the best rate moves with prices. Every shape that fits about as well as
the closest gives its own answer.

    stet build
    tmp/main examples/corn.csv --grain 4.50 --fertilizer 0.55 -o payoff.svg

That saves the chart of a made-up trial, and prints a summary on standard error:

    Best rate: 126 to 179 lb/ac, depending on the shape
    All three shapes fit about equally well. No rate is nearly best under all of them.
      Smooth hump: best 179 lb/ac, nearly best 169 to 189 lb/ac
      Line that levels off: best 126 lb/ac, nearly best 125 to 127 lb/ac
      Curve that levels off: best 162 lb/ac, nearly best 153 to 171 lb/ac
    Grain at $4.50/bu, fertilizer at $0.55/lb. Nearly best means within $1.00/ac of the best profit.

In a browser, rest the pointer on a strip's dot to see its block and its measured yield.

## Your own trial
Give a CSV file, or `-` for standard input, with a row for each strip and at least three different
rates. Other columns are ignored, and a block may lack some rates.

    block,rate,yield
    North,0,131.2
    North,80,190.4
    North,160,214.0

| Option | Meaning |
|-|-|
| `--grain PRICE` | The price of one unit of grain. |
| `--fertilizer PRICE` | The price of one unit of the rate: a pound of nitrogen, and not a ton of product. |
| `--within MONEY` | The profit per acre that a nearly best rate may give up. It's 1 by default. |
| `-o FILE` | Saves the SVG, in place of printing it. |
| `--title TEXT` | Names the trial on the chart. |
| `--grain-unit`, `--fertilizer-unit`, `--area-unit`, `--currency` | Labels only, in place of bu, lb, ac and $. |

It exits with 1 for a trial that it can't use, 2 for a wrong option or an unreadable file, and 3 if
the chart couldn't be written.

## What's proved and what's tested
Rates are chosen from both ends of the trial and the round rates between them, which is every whole
pound in a usual trial. Whatever yields a fitted shape gives at those rates, it's proved that:
- No best or nearly best rate lies outside those tested.
- A best rate is marked as an edge just when it's the lowest or highest tested.
- None of those rates earns more than the best one.
- Those in the nearly best band are all within the margin, and the next on either side is not.
- Dearer fertilizer never raises the best rate.

It's also proved that as many dots are made as there are strips.

The rest is only tested, on examples and generated trials: reading the file, removing block
differences, fitting the shapes (against a plain sweep), deciding which shapes fit about equally
well, and that the chart and the summary show those answers, their edge labels and each strip once.
Bounds and overflow are checked at run time.
