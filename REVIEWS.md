# Reviews

## 2027-01-09, of c42bc1b
**No bug was found.** Some gaps could hurt a user, and are listed below for the owner to decide.

### What was tried
- 2,500 random files of one to four trials, with lost strips, `--step` and `--usual`, against a
  separate model of the blocks, the fits and the money. Every rate, band, edge label, setting and
  refusal agreed. Nine amounts were a cent apart, each at a half cent, where the last digits decide.
  Every chart was well-formed XML with a dot for each strip.
- Odd steps, the lowest and highest prices, rates 0.0001 apart, `--by` on the wrong column, 20 and 21
  trials, a byte-order mark, CR and CR LF, and markup and control characters in labels.
- A file joined to itself or cut short, the chart piped back in, and `--out` aimed at the trial
  through a link, a hard link and a pipe.
- A chain of 20,000 blocks, and 500,000 rows. Three charts were looked at in a browser, one with 20
  long names and prices in the millions.

### For the owner to decide
The worst come first. Prices are `--grain 4.50 --fertilizer 0.55` unless others are given. With
those, examples/corn.csv has 27 strips and says "Apply 156 lb/ac". Every run below exits with 0.

1. **Ditto marks lose strips without a word.** Add a notes column to corn.csv by hand, with a lone
   `"` as the note on lines 13 to 16. The chart has 25 dots and says "Apply 133". That's valid CSV,
   in which each pair of marks encloses a note of two lines, and the second strip is inside it. But
   rule 6 says that each strip is plotted, and other stray quotes are refused. Should a cell that
   holds a whole row be refused, or get a caution?
2. **`--out` can destroy a trial that has other separators or headings,** as NOTES.md allows. If
   t.csv has semicolons, `tr ';' , < t.csv | tmp/main - … -o t.csv` replaces it with the chart. A
   trial whose header says rep for block is replaced too. Should only an SVG be replaced?
3. **A slip in the file or the command moves the advice, with no caution.**
   - corn.csv without its last four bytes ends in a yield of 19, for 198.2, and says "Apply 123".
   - corn.csv with its rows pasted in twice says "Apply 137", since the copies count as new strips
     and rule out the hump.
   - examples/years.csv without `--by year` says "Apply 195", where with it the answer is 162.
4. **A rate between two round ones can beat the advice by more than the margin.** NOTES.md names
   this for gallons. Take one block with rates 0, 15, 30, 45, 60 and yields 100, 130, 160, 185, 185,
   and `--grain 5 --fertilizer 5 --step 2.5`. It says "Apply 42" and "Set the applicator to 42.5
   lb/ac, which gives up $0.00/ac". The tooltips show $710.00 and $712.50, so the rate that's called
   best is $2.50 short, with a margin of $1. Rules 3 and 9 hold only because NOTES.md leaves settings
   out of them.
5. **A block with only one rate still pulls the curves,** though it says nothing about the
   fertilizer. Add `Rest,80,190` to corn.csv four times, and the line's best rate goes from 126 to
   115. The caution only asks for the name to be checked, so a grower whose name is right, as for
   the rest of the field, learns nothing from it.
6. **A coarse step can say to apply nothing.** corn.csv with `--step 250` says "Set the applicator to
   0 lb/ac, which gives up $282.79/ac". It doesn't say that 250 was passed over for being just
   beyond the 240 that was tested. This belongs with the open question in NOTES.md.
7. **"Apply 0" has no caution when yield is level by the second rate.** Take rates 0, 80, 160, 240,
   with yields 180, 184, 184, 184 in one block and 10 less in another. If those 4 bu came by 20 lb,
   which the trial can't tell, 20 lb would earn $7/ac more. A test asks for this silence, but
   NOTES.md promises a caution "when an answer rests on a plateau at the second rate".
8. **Many different rates are slow.** 20 trials of 25,000 rows, with rates to four places as a yield
   monitor might give them, take 91 s. Rounded to whole pounds, they take 1 s and give the same rate
   to apply.

## 2027-01-09, second review, of f6e347b
**Two bugs were found,** in trials whose blocks don't all have the same rates. Prices are
`--grain 4.50 --fertilizer 0.55`. Each input has the header `block,rate,yield`, a space below
separates its rows, and each run exits with 0. "Error" is the squared error within blocks, by which
NOTES.md compares shapes.

### Bugs
1. **Two nearly equal lowest rates can give a far too low rate to apply, with no caution.**

       A,0,120 A,80,203 A,160,197 A,240,202 B,0.4,124 B,80,197 B,160,203 B,240,198

   - **It says** "Apply 12 lb/ac, nearly best 11 to 13 lb/ac", with best rates of 7 and 12 and no
     caution. With 0 in place of 0.4 it says "Apply 80", and cautions that a lower rate might do.
   - **It should** say about 80 again, or at the least caution that the trial can't tell where yield
     levels off. No strip lies between 0.4 and 80, so all 78 bu are credited to the first 12 lb on
     a difference of 4 bu between two strips, where others at one rate differ by 6. A line that's
     level from 80 has an error of 50.6 against 41.3, well inside the cutoff of 82.6. On that line,
     12 lb gives up $261/ac. NOTES.md has no rule for this very case, but it means to keep a plateau
     from starting where "a trial can't tell earlier starts apart".
   - **Rates measured at the applicator do this often,** and are accepted if the blocks share a rate.
     I made 500 trials of four blocks at 60, 120, 180 and 240, with the first three rates off by up
     to 2 lb, yield rising 0.7 bu/lb until 115, and noise of 5 bu. Listed by planned rates, none was
     told less than 120. Listed by measured rates, 101 were told 64 to 89, which gives up more than
     $65/ac, and none of those had a caution.
2. **With incomplete blocks, a shape that fits about equally well is called clearly worse,** and its
   answer is hidden. SPEC.md and rule 5 say that it must appear. Here each block has a check strip
   and two other rates:

       A,0,114 A,40,151 A,80,181 B,0,110 B,120,198 B,160,199 C,0,124 C,200,187 C,240,187
       D,0,129 D,40,169 D,80,187 E,0,102 E,120,183 E,160,186 F,0,126 F,200,182 F,240,193

   - **It says** "Smooth hump: fits clearly worse", "Best rate: 91 to 113" and "Apply 99". Yet the
     hump's card has the smallest typical miss: 6.74, against 8.42 and 8.20.
   - **It should** give the hump's answer too, which is about 144. The hump is closest to the dots,
     and it passes within blocks as well: 0.98 × rate − 0.003 × rate² has an error of 636, and the
     cutoff is 674 (482 × 1.4, with ten strips to spare). The hump that's drawn has 711. With the
     closest curve of each shape, all three answer and the rate to apply is 117.
   - **A hidden shape can even beat the one that answers.** This input says "One shape fits clearly
     better than the others" and "Apply 114":

         A,0,120 A,40,158 A,80,175 A,120,181 B,120,195 B,160,201 B,200,201 B,240,202

     That curve's error is 54. A line that rises 0.95 bu/lb until 61 has 49, and is "clearly worse".
     With the closest curve of each shape, the line answers 61 and the rate to apply is 84.
   - A shape was lost like this in 5% to 7% of simulated trials whose blocks shared just one rate, in
     8 of 3,000 with a few lost strips, and in none with complete blocks.

### For the owner to decide
1. **A lost strip that's entered as a yield of 0 is believed.** In corn.csv, 0 for 219.2 says "Apply
   201", and 0 for 221.2 says "Apply 114", where the answer was 156. Neither has a caution. Should a
   strip that's far from all the others get one?
2. **A very small trial rules out shapes on almost nothing.** `A,140,190 A,180,200 A,220,205
   A,260,204` calls two shapes clearly worse for typical misses of 0.35 and 0.41 bu. In one block of
   four rates, the true shape was ruled out in 72 of 500 trials, against 8 with four blocks of five.
   That's the cutoff in NOTES.md, and the only caution is that no rate was repeated.
3. **The margin of 1 and the close-up of 20 don't suit every currency.** With grain at Rp 5,500/kg,
   each band is one rate and the close-up is a vertical line, unless `--within` is given.

### What else was tried
- 3,600 simulated trials in eight layouts, and 18,000 in six, against a model that fits the blocks
  and each curve together. Complete blocks, balanced incomplete ones and one block with over 100 rates
  agreed to 1 lb in the first set.
- 12,000 files of extreme rates, yields and prices. None crashed, hung, lost a dot or put one off
  the chart.
- Prices and rates spelled in odd ways, repeated options, line numbers after blank rows and cells of
  two lines, and characters that XML forbids.
- Closed and full output streams, a write that fails partway (the old chart survives), and eight
  runs saving one chart at once.
- Three charts in a browser: rupiah and kilograms, a shared range of 20 lb with all three marks at
  its edge, and free fertilizer with no margin.
