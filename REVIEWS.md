# Reviews

## 2027-01-09, of c42bc1b
**No bug was found.** Some gaps could hurt a user, and are listed below for the owner to decide.

### What was tried
- 2,500 random files of one to four trials, with lost strips, `--step` and `--usual`, against a
  separate model of the blocks, the fits and the money. Every rate, band, edge label, setting and
  refusal agreed. Nine amounts were a cent apart, each at a half cent, where the last digits decide.
  Every chart was well-formed XML with a dot for each strip.
- Odd steps, the lowest and highest prices, rates 0.0001 apart, `--by` on the wrong column, 20 and 21
  trials, a byte-order mark, CR and CR LF, and markup and control characters in labels.
- A file joined to itself or cut short, the chart piped back in, and `--out` aimed at the trial
  through a link, a hard link and a pipe.
- A chain of 20,000 blocks, and 500,000 rows. Three charts were looked at in a browser, one with 20
  long names and prices in the millions.

### For the owner to decide
The worst come first. Prices are `--grain 4.50 --fertilizer 0.55` unless others are given. With
those, examples/corn.csv has 27 strips and says "Apply 156 lb/ac". Every run below exits with 0.

1. **Ditto marks lose strips without a word.** Add a notes column to corn.csv by hand, with a lone
   `"` as the note on lines 13 to 16. The chart has 25 dots and says "Apply 133". That's valid CSV,
   in which each pair of marks encloses a note of two lines, and the second strip is inside it. But
   rule 6 says that each strip is plotted, and other stray quotes are refused. Should a cell that
   holds a whole row be refused, or get a caution?
2. **`--out` can destroy a trial that has other separators or headings,** as NOTES.md allows. If
   t.csv has semicolons, `tr ';' , < t.csv | tmp/main - … -o t.csv` replaces it with the chart. A
   trial whose header says rep for block is replaced too. Should only an SVG be replaced?
3. **A slip in the file or the command moves the advice, with no caution.**
   - corn.csv without its last four bytes ends in a yield of 19, for 198.2, and says "Apply 123".
   - corn.csv with its rows pasted in twice says "Apply 137", since the copies count as new strips
     and rule out the hump.
   - examples/years.csv without `--by year` says "Apply 195", where with it the answer is 162.
4. **A rate between two round ones can beat the advice by more than the margin.** NOTES.md names
   this for gallons. Take one block with rates 0, 15, 30, 45, 60 and yields 100, 130, 160, 185, 185,
   and `--grain 5 --fertilizer 5 --step 2.5`. It says "Apply 42" and "Set the applicator to 42.5
   lb/ac, which gives up $0.00/ac". The tooltips show $710.00 and $712.50, so the rate that's called
   best is $2.50 short, with a margin of $1. Rules 3 and 9 hold only because NOTES.md leaves settings
   out of them.
5. **A block with only one rate still pulls the curves,** though it says nothing about the
   fertilizer. Add `Rest,80,190` to corn.csv four times, and the line's best rate goes from 126 to
   115. The caution only asks for the name to be checked, so a grower whose name is right, as for
   the rest of the field, learns nothing from it.
6. **A coarse step can say to apply nothing.** corn.csv with `--step 250` says "Set the applicator to
   0 lb/ac, which gives up $282.79/ac". It doesn't say that 250 was passed over for being just
   beyond the 240 that was tested. This belongs with the open question in NOTES.md.
7. **"Apply 0" has no caution when yield is level by the second rate.** Take rates 0, 80, 160, 240,
   with yields 180, 184, 184, 184 in one block and 10 less in another. If those 4 bu came by 20 lb,
   which the trial can't tell, 20 lb would earn $7/ac more. A test asks for this silence, but
   NOTES.md promises a caution "when an answer rests on a plateau at the second rate".
8. **Many different rates are slow.** 20 trials of 25,000 rows, with rates to four places as a yield
   monitor might give them, take 91 s. Rounded to whole pounds, they take 1 s and give the same rate
   to apply.
