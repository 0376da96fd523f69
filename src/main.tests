// These tests run the real main on a simulated machine.
import file_details
import server/scenarios { CommandResult, read_file, read_file_bytes, run_command, write_file }
import ./picture
import ./samples { AnyTrial, csv_of_rows }

const small_trial = "block,rate,yield\nA,0,100\nA,100,175\nA,200,200\n"
const example: Str = embed "../examples/corn.csv"
const example_years: Str = embed "../examples/years.csv"
const priced = "--grain 5 --fertilizer 0.5"

fn with_tool(scene: fn()) {
  scenarios.run(main, autostart: false, files: [("in.csv", small_trial)], scene)
}

fn refusal(exit_code: u8, message: Str) -> CommandResult {
  CommandResult { exit_code, stderr: "payoff: {message}\n" }
}

test "a trial is read from a file or from standard input" with scenarios {
  with_tool(() => {
    from_file = run_command("in.csv {priced}")
    expect from_file.exit_code == 0
    expect from_file.stderr.contains("Smooth hump: best 180 lb/ac, nearly best 172 to 188 lb/ac")
    expect run_command("- {priced}", input: small_trial) == from_file
  })
}

test "the margin and the units can be chosen" with scenarios {
  with_tool(() => {
    units = "--grain-unit t --fertilizer-unit kg --area-unit ha --currency R"
    summary = run_command("in.csv {priced} --within 5 {units}").stderr
    expect summary.contains("best 180 kg/ha, nearly best 160 to 200 kg/ha")
    expect summary.contains("Grain at R5.00/t, fertilizer at R0.50/kg")
  })
}

test "README's example" with scenarios {
  with_tool(() => {
    expect run_command("- --grain 4.50 --fertilizer 0.55", input: example).stderr == """
      Apply 155 lb/ac, nearly best 144 to 167 lb/ac
      Best rate: 126 to 179 lb/ac, depending on the shape
      All three shapes fit about equally well. No rate is nearly best under all of them.
        Smooth hump: best 179 lb/ac, nearly best 169 to 189 lb/ac
        Line that levels off: best 126 lb/ac, nearly best 125 to 127 lb/ac
        Curve that levels off: best 162 lb/ac, nearly best 153 to 171 lb/ac
      Grain at $4.50/bu, fertilizer at $0.55/lb. Nearly best means within $1.00/ac of the best profit.

      """
  })
}

test "README's example of a step" with scenarios {
  with_tool(() => {
    expect run_command("- --step 25 --grain 4.50 --fertilizer 0.55", input: example).stderr
        .lines()[..2]
      == [
        "Apply 155 lb/ac, nearly best 144 to 167 lb/ac",
        "Set the applicator to 150 lb/ac, which gives up $0.20/ac.",
      ]
  })
}

test "README's example of several years" with scenarios {
  with_tool(() => {
    options = "--by year --usual 200 --grain 4.50 --fertilizer 0.55"
    expect run_command("- {options}", input: example_years).stderr == """
      Apply 162 lb/ac, nearly best 151 to 174 lb/ac
      Your usual 200 lb/ac gives up $9.82/ac.
      Trial 2024: the rate to apply gives up $15.24/ac.
        Best rate: 207 lb/ac
        Two shapes fit about equally well. Nearly best under both: 196 to 219 lb/ac.
          Smooth hump: best 207 lb/ac, nearly best 196 to 219 lb/ac
          Line that levels off: fits clearly worse
          Curve that levels off: best 207 lb/ac, nearly best 196 to 219 lb/ac
      Trial 2025: the rate to apply gives up $16.74/ac.
        Best rate: 111 to 124 lb/ac, depending on the shape
        Two shapes fit about equally well. Nearly best under both: 114 to 120 lb/ac.
          Smooth hump: best 124 lb/ac, nearly best 114 to 134 lb/ac
          Line that levels off: fits clearly worse
          Curve that levels off: best 111 lb/ac, nearly best 102 to 120 lb/ac
      Trial 2026: the rate to apply gives up $0.04/ac.
        Best rate: 160 lb/ac
        One shape fits clearly better than the others.
          Smooth hump: fits clearly worse
          Line that levels off: fits clearly worse
          Curve that levels off: best 160 lb/ac, nearly best 150 to 170 lb/ac
      Grain at $4.50/bu, fertilizer at $0.55/lb. Nearly best means within $1.00/ac of the best profit.

      """
  })
}

test "the chart has the title and the units that were chosen" with scenarios {
  with_tool(() => {
    units = "--grain-unit t --fertilizer-unit kg --area-unit ha --currency R"
    source = run_command("in.csv {priced} --title Creek {units}").stdout
    for label in ["Creek", "Yield, t/ha", "Profit, R/ha", "Fertilizer rate, kg/ha"] {
      expect source.contains(">{label}</text>")
    }

    expect not ["bu/", "/bu", "lb", "/ac", "$"].any(unit => source.contains(unit))
  })
}

test "a trial that can't be used is explained" with scenarios {
  with_tool(() => {
    expect run_command("x {priced}") == refusal(2, "\"x\": no such file or folder")
    expect run_command("- {priced}", input: small_trial + "A,50,\n")
      == refusal(1, "line 5: the yield must be a number from 0 to 1,000,000")
    expect run_command("- {priced}", input: "block,rate,yield\nA,0,1\nA,5,2\n")
      == refusal(1, "a curve needs at least 3 different rates, and this trial has 2")
    unlinked = run_command("- {priced}", input: small_trial + "B,50,140\n")
    expect unlinked.exit_code == 1 and unlinked.stderr.contains("links block A to block B")
  })
}

test "both prices are needed, and neither can be negative" with scenarios {
  with_tool(() => {
    expect run_command("in.csv --grain 5").exit_code == 2
    expect run_command("in.csv --grain 5 --fertilizer=-1").exit_code == 2
  })
}

test "the chart is printed, or saved with --out" with scenarios {
  with_tool(() => {
    printed = run_command("in.csv {priced}")
    expect printed.stdout.starts_with("<svg ") and printed.stdout.ends_with("</svg>\n")
    expect run_command("in.csv {priced} -o chart.svg") == CommandResult { stderr: printed.stderr }
    expect read_file("chart.svg") == printed.stdout
    expect run_command("in.csv {priced} -o missing/chart.svg").exit_code == 3
  })
}

test "the chart never replaces the trial" with scenarios {
  with_tool(() => {
    expect run_command("in.csv {priced} -o ./in.csv").exit_code == 2
    expect read_file("in.csv") == small_trial
  })
}

test "the chart doesn't replace a trial that came through a pipe" with scenarios {
  with_tool(() => {
    expect run_command("- {priced} -o in.csv", input: small_trial).exit_code == 2
    expect read_file("in.csv") == small_trial
  })
}

test "no trial is lost to a chart, whatever is being read" (sample: AnyTrial) with scenarios {
  // All but the first can't be charted as they are, but a grower may mend them on the way in.
  kept = each(
    sample.csv(),
    ",\nYield,Rate,Block\n" + "?,0,A\n",
    sample.csv() + "A,\"",
    "block,rate,yield,yield\n",
  )
  source = each("-", "in.csv", "kept.csv")
  with_tool(() => {
    write_file("kept.csv", kept)
    expect run_command("{source} {priced} -o kept.csv", input: small_trial).exit_code == 2
    expect read_file("kept.csv") == kept
  })
}

test "a trial that isn't UTF-8 is never replaced either" with scenarios {
  // B0 is a spreadsheet's degree sign. It's in a note, and then in the header.
  (before, after) = each(
    ("block,rate,yield,note\nA,0,100,30", "\nA,100,175,\nA,200,200,\n"),
    ("block,rate,yield,", "F\nA,0,100,30\nA,100,175,30\nA,200,200,30\n"),
  )
  kept = concat([before, [0xB0], after])
  with_tool(() => {
    write_file("kept.csv", kept)
    expect run_command("in.csv {priced} -o kept.csv").exit_code == 2
    expect read_file_bytes("kept.csv") == kept
  })
}

test "a trial with a stray quote in its header isn't replaced" with scenarios {
  kept = "block,rate,yield,2\" rain\nA,0,100,no\nA,100,175,no\nA,200,200,yes\n"
  with_tool(() => {
    write_file("kept.csv", kept)
    expect run_command("in.csv {priced} -o kept.csv").exit_code == 2
    expect read_file("kept.csv") == kept
  })
}

test "an older chart is replaced" with scenarios {
  with_tool(() => {
    expect run_command("in.csv {priced} --title block,rate,yield -o chart.svg").exit_code == 0
    expect run_command("in.csv {priced} -o chart.svg").exit_code == 0
    expect read_file("chart.svg") == run_command("in.csv {priced}").stdout
  })
}

const ordinary_trial = csv_of_rows(
  "North,0,120 North,80,180 North,160,205 North,240,200 "
    + "South,0,110 South,80,168 South,160,196 South,240,206"
)

// The ordinary trial, with North's name spelled as given on its last row.
fn trial_with_slip(spelling: Str) -> Text { ordinary_trial.replace("North,240", "{spelling},240") }

const corn_prices = "--grain 4.5 --fertilizer 0.55"

test "the rate to apply comes first, in the summary and on the chart" with scenarios {
  with_tool(() => {
    run = run_command("- {corn_prices}", input: ordinary_trial)
    apply = "Apply 156 lb/ac, nearly best 144 to 167 lb/ac"
    expect run.stderr.starts_with("{apply}\nBest rate: 118 to 175 lb/ac, depending on the shape\n")
    expect picture.texts(run.stdout, "headline") == [apply]
  })
}

test "north and North are one block, shown as first spelled" with scenarios {
  with_tool(() => {
    slipped = run_command("- {corn_prices}", input: trial_with_slip("north"))
    expect slipped.stderr.lines()[1].starts_with("Best rate: 118 to 175 lb/ac")
    expect slipped.stdout.contains("Line 5: block North, 240 lb/ac")
    expect slipped == run_command("- {corn_prices}", input: ordinary_trial)
  })
}

test "a slip that can't be guessed is answered as it's written, with a caution" with scenarios {
  with_tool(() => {
    slipped = run_command("- {corn_prices}", input: trial_with_slip("Nroth"))
    caution = "Caution: Block Nroth has only one rate. Check its name."
    expect slipped.exit_code == 0
      and slipped.stderr.lines()[1].starts_with("Best rate: 184 to 189 lb/ac")
    expect slipped.stderr.ends_with("\n{caution}\n")
    expect slipped.stdout.contains(">{caution}</text>")
  })
}

// With grain at $3 and fertilizer at $1, every rate earns $300.
const break_even = "block,rate,yield\nA,0,100\nA,90,130\nA,180,160\nA,270,190\n"

test "if every rate earns the same, the lowest is best and all are shaded" with scenarios {
  with_tool(() => {
    summary = run_command("- --grain 3 --fertilizer 1 --within 0", input: break_even).stderr
    expect summary.lines()[0] == "Apply 0 lb/ac (edge), nearly best 0 to 270 lb/ac"
    expect summary.lines()[1] == "Best rate: 0 lb/ac (edge)"
    expect summary.count("best 0 lb/ac (edge), nearly best 0 to 270 lb/ac") == 3
  })
}

test "a hundredth of a cent for each pound isn't a tie" with scenarios {
  with_tool(() => {
    summary = run_command("- --grain 3 --fertilizer 0.9999", input: break_even).stderr
    expect summary.starts_with("Apply 270 lb/ac (edge), ")
    expect summary.lines()[1] == "Best rate: 270 lb/ac (edge)"
  })
}

test "free fertilizer is best where yield levels off, in any units" with scenarios {
  bushels = "A,0,100\nA,50,125\nA,100,150\nA,150,165\nA,200,165\nA,250,165\n"
  kilograms = "A,0,6000\nA,50,7500\nA,100,9000\nA,150,9900\nA,200,9900\nA,250,9900\n"
  metric = "--grain 0.2 --grain-unit kg --fertilizer-unit kg --area-unit ha"
  with_tool(() => {
    expect run_command("- --fertilizer 0 --grain 5", input: "block,rate,yield\n" + bushels).stderr
      .contains("best 130 lb/ac, nearly best 130 to 250 lb/ac")
    expect run_command("- --fertilizer 0 {metric}", input: "block,rate,yield\n" + kilograms).stderr
      .contains("best 130 kg/ha, nearly best 130 to 250 kg/ha")
  })
}

test "the usual rate gets the second line, in the summary and on the chart" with scenarios {
  // The blocks lie on a hump that's best at 112.5, and a rate that's d from there gives up d^2
  // / 50.
  (usual, line) = each(
    ("150", "Your usual 150 lb/ac gives up $28.12/ac."),
    ("1.5e2", "Your usual 150 lb/ac gives up $28.12/ac."),
    ("12.345678", "Your usual 12.3457 lb/ac gives up $200.61/ac."),
    ("250.5", "Your usual 250.5 lb/ac can't be judged outside 0 to 250 lb/ac."),
  )
  hump = samples.two_blocks(samples.hump, 1.0)
  with_tool(() => {
    run = run_command("- {priced} --usual {usual}", input: hump)
    (first, some(rest)) =
      run_command("- {priced}", input: hump).stderr.cut('\n') else panic("it has several lines")
    expect run.stderr == "{first}\n{line}\n{rest}"
    expect picture.texts(run.stdout, "subhead usual") == [line.replace("'", "&#39;")]
  })
}

test "a bad usual rate is a wrong option" with scenarios {
  bad = each("", "n/a", "-1", "NaN", "inf", "1000001", "1,5")
  with_tool(() => {
    run = run_command("in.csv {priced} --usual={bad}")
    expect run.exit_code == 2 and run.stdout == ""
    expect run.stderr.contains("--usual") and run.stderr.contains("from 0 to 1,000,000")
  })
}

test "money given up is shown in full at the highest price" with scenarios {
  steep = "block,rate,yield\nA,0,0\nA,1,500000\nA,2,1000000\n"
  with_tool(() => {
    expect run_command("- --grain 1000000000 --fertilizer 0 --usual 0", input: steep).stderr
      .contains("gives up $1,000,000,000,000,000.00/ac.")
  })
}

// 2025 is best at 180 and 2026 at 100. A rate that's d from either gives up d^2 / 80 in that year.
const two_years = """
  Year,block,rate,yield
  2025,A,0,100
  2025,A,120,184
  2025,A,240,196
  2025,B,60,161
  2025,B,180,209
  2025,C,0,95
  2025,C,120,179
  2025,C,240,191
  2026,A,60,167
  2026,A,180,167
  2026,A,240,140
  2026,A,120,176
  2026,A,0,140
  2025,C,180,194
  2025,C,60,146
  2025,B,240,206
  2025,B,120,194
  2025,B,0,110
  2025,A,180,199
  2025,A,60,151

  """

// These share the rates from 80 to 160.
const shifted_years = """
  year,block,rate,yield
  2025,A,0,100
  2025,A,40,136
  2025,A,80,164
  2025,A,120,184
  2025,A,160,196
  2026,A,80,174
  2026,A,120,194
  2026,A,160,206
  2026,A,200,210
  2026,A,240,206

  """

test "two years give one rate, and then each year's own answers" with scenarios {
  with_tool(() => {
    expect run_command("- --by year --usual 187.5 {priced}", input: two_years).stderr == """
      Apply 140 lb/ac, nearly best 132 to 148 lb/ac
      Your usual 187.5 lb/ac gives up $28.20/ac.
      Trial 2025: the rate to apply gives up $20.00/ac.
        Best rate: 180 lb/ac
        One shape fits clearly better than the others.
          Smooth hump: best 180 lb/ac, nearly best 172 to 188 lb/ac
          Line that levels off: fits clearly worse
          Curve that levels off: fits clearly worse
      Trial 2026: the rate to apply gives up $20.00/ac.
        Best rate: 100 lb/ac
        One shape fits clearly better than the others.
          Smooth hump: best 100 lb/ac, nearly best 92 to 108 lb/ac
          Line that levels off: fits clearly worse
          Curve that levels off: fits clearly worse
        Caution: No rate was repeated, so the curves may be following the ground.
      Grain at $5.00/bu, fertilizer at $0.50/lb. Nearly best means within $1.00/ac of the best profit.

      """
    expect run_command("- --by year {priced}", input: two_years).stderr
      .starts_with("Apply 140 lb/ac, nearly best 132 to 148 lb/ac\nTrial 2025: ")
    expect not run_command("- {priced}", input: two_years).stderr.contains("Trial")
  })
}

test "North in two fields is two blocks, and creek is Creek" with scenarios {
  home = ordinary_trial.lines()[1..].map(row => "Home,{row}\n").join("")
  creek = "Creek,North,0,140\nCreek,North,60,167\ncreek,North,120,176\n"
    + "Creek,North,180,167\nCreek,North,240,140\n"
  with_tool(() => {
    run = run_command(
      "- --by field {corn_prices}",
      input: "field,block,rate,yield\n" + home + creek,
    )
    expect run.stderr.contains("\nTrial Creek: the rate to apply gives up $6.18/ac.\n")
    expect run.stderr.contains("/ac.\n  Best rate: 118 to 175 lb/ac, depending on the shape\n")
    expect picture.elements(run.stdout, "strip").size == 13
  })
}

test "the shared range bounds the rate to apply, and the judging of the usual one" with scenarios {
  with_tool(() => {
    expect run_command("- --by year --usual 200 {priced}", input: shifted_years).stderr.lines()[..2]
      == [
        "Apply 160 lb/ac (edge), nearly best 159 to 160 lb/ac",
        "Your usual 200 lb/ac can't be judged outside 80 to 160 lb/ac.",
      ]
  })
}

test "trials that can't be used are explained, and no chart is written" with scenarios {
  (text, message): (Text, Text) = each(
    (
      shifted_years.replace("2025,A,160,196\n", "").replace("2026,A,80,174\n", ""),
      "the trials share no range of rates",
    ),
    (
      two_years.replace("2026,A,120", "2062,A,120"),
      "trial 2062: a curve needs at least 3 different rates, and this trial has 1",
    ),
    (two_years + "2026,B,50,150\n", "trial 2026: no shared rate links block A to block B"),
    (two_years + ",A,0,100\n", "line 22: the year is blank"),
    (small_trial, "no year column: --by must name a column of the first line"),
    ("year,block,rate,yield,YEAR\n", "two columns have the same name, on line 1"),
    (
      two_years + List.filled_by(19, i => "{i},A,0,100\n").join(""),
      "line 40: this year makes more than 20 trials",
    ),
  )
  with_tool(() => {
    run = run_command("- --by Year {priced} -o chart.svg", input: text)
    expect run.exit_code == 1 and run.stderr.starts_with("payoff: {message}")
    expect read_file("chart.svg") is none
  })
}

test "the setting gets the second line, and the rest of the summary stays" with scenarios {
  ramp = "block,rate,yield\nA,0,100\nA,50,140\nA,100,180\nA,150,204\nA,200,204\n"
    + "B,0,110\nB,50,150\nB,100,190\nB,150,214\nB,200,214\n"
  (by_year, metric) = ("--by year {priced}", "--fertilizer-unit kg --area-unit ha --currency £")
  (text, options, step, setting): (Text, Text, Text, Text) = each(
    (ordinary_trial, corn_prices, "10", "160 lb/ac, which gives up $0.13/ac"),
    (ramp, priced, "25", "150 lb/ac, which gives up $10.00/ac"),
    (two_years, by_year, "20", "140 lb/ac, which gives up $0.00/ac"),
    (two_years, by_year, "40", "120 lb/ac, which gives up $5.00/ac"),
    (two_years, "{by_year} --usual 187.5", "7.5", "142.5 lb/ac, which gives up $0.08/ac"),
    (two_years, "{by_year} {metric}", "25", "150 kg/ha, which gives up £1.25/ha"),
    (two_years, by_year, "2.500004e1", "150 lb/ac, which gives up $1.25/ac"),
    (two_years, by_year, "0.00006", "140 lb/ac, which gives up $0.00/ac"),
    (shifted_years, by_year, "25", "150 lb/ac, which gives up $6.25/ac"),
  )
  with_tool(() => {
    run = run_command("- {options} --step {step} -o chart.svg", input: text)
    (first, some(rest)) =
      run_command("- {options}", input: text).stderr.cut('\n') else panic("it has several lines")
    expect run == CommandResult { stderr: "{first}\nSet the applicator to {setting}.\n{rest}" }
  })
}

test "if no setting lies in the shared range, the second line says so" with scenarios {
  with_tool(() => {
    run = run_command("- --by year --step 200 {priced}", input: shifted_years)
    expect run.exit_code == 0
      and run.stderr.lines()[..2] == [
        "Apply 160 lb/ac (edge), nearly best 159 to 160 lb/ac",
        "No setting in steps of 200 lb/ac lies within 80 to 160 lb/ac.",
      ]
  })
}

test "a bad step is a wrong option" with scenarios {
  bad = each("0", "0.00004", "-0", "", "n/a", "-10", "NaN", "inf", "1000001", "7,5")
  with_tool(() => {
    run = run_command("in.csv {priced} --step={bad} -o chart.svg")
    expect run.exit_code == 2 and run.stdout == "" and read_file("chart.svg") is none
    expect run.stderr.contains("--step") and run.stderr.contains("from 0.0001 to 1,000,000")
  })
}

test "a check strip that was measured at 0.4 doesn't make a plateau start near 0" with scenarios {
  text = csv_of_rows("A,0,120 A,80,203 A,160,197 A,240,202 B,0.4,124 B,80,197 B,160,203 B,240,198")
  with_tool(() => {
    expect run_command("- {corn_prices} -o chart.svg", input: text) == CommandResult {
      stderr: """
        Apply 80 lb/ac, nearly best 80 to 81 lb/ac
        Best rate: 75 to 80 lb/ac, depending on the shape
        Two shapes fit about equally well. No rate is nearly best under both.
          Smooth hump: fits clearly worse
          Line that levels off: best 80 lb/ac, nearly best 80 to 81 lb/ac
          Curve that levels off: best 75 lb/ac, nearly best 71 to 79 lb/ac
        Grain at $4.50/bu, fertilizer at $0.55/lb. Nearly best means within $1.00/ac of the best profit.
        Caution: A shape is already level at the second rate, so a lower one might do as well.

        """,
    }
  })
}

const corn_with_rest = example + "Rest,80,190\n".repeat(4)

test "when blocks have different rates, each shape gets its closest curve" with scenarios {
  (text, lines): (Text, Text) = each(
    (
      csv_of_rows(
        "A,0,114 A,40,151 A,80,181 B,0,110 B,120,198 B,160,199 C,0,124 C,200,187 C,240,187 "
          + "D,0,129 D,40,169 D,80,187 E,0,102 E,120,183 E,160,186 F,0,126 F,200,182 F,240,193"
      ),
      "Apply 117 lb/ac, nearly best 108 to 126 lb/ac\n"
        + "Best rate: 95 to 144 lb/ac, depending on the shape\n"
        + "All three shapes fit about equally well.",
    ),
    (
      csv_of_rows("A,0,120 A,40,158 A,80,175 A,120,181 B,120,195 B,160,201 B,200,201 B,240,202"),
      "Apply 84 lb/ac, nearly best 75 to 92 lb/ac\n"
        + "Best rate: 61 to 95 lb/ac, depending on the shape\n"
        + "Two shapes fit about equally well.",
    ),
    (corn_with_rest, "Line that levels off: best 126 lb/ac, nearly best 125 to 127 lb/ac"),
  )
  with_tool(() => {
    run = run_command("- {corn_prices} -o chart.svg", input: text)
    expect run.exit_code == 0 and run.stdout == ""
    expect run.stderr.contains(lines)
  })
}

test "the chart doesn't replace harvest records that have semicolons" with scenarios {
  harvest = ordinary_trial.replace(",", ";")
  with_tool(() => {
    write_file("trial.csv", ordinary_trial)
    write_file("harvest.csv", harvest)
    run = run_command("trial.csv {corn_prices} -o harvest.csv")
    expect run.exit_code == 2 and run.stdout == "" and run.stderr.contains("--out")
    expect read_file("harvest.csv") == harvest
  })
}

test "nor a trial that's headed rep, or is in UTF-16" with scenarios {
  kept = each(
    concat([small_trial.replace("block", "rep")]),
    concat([[0xFF, 0xFE], small_trial.bytes.flat_map(byte => concat([[byte, 0]]))]),
  )
  with_tool(() => {
    write_file("kept.csv", kept)
    expect run_command("in.csv {priced} -o kept.csv").exit_code == 2
    expect read_file_bytes("kept.csv") == kept
  })
}

test "--out replaces a file just when it's empty or begins as a chart does" (rest: List<u8>)
    with scenarios {
  before = concat([each("", "<svg", "<sv", " <svg", "<?xml?><svg"), rest])
  with_tool(() => {
    write_file("out.svg", before)
    run = run_command("in.csv {priced} -o out.svg")
    if before.is_empty() or before.starts_with("<svg") {
      expect run.exit_code == 0
      expect read_file("out.svg") == run_command("in.csv {priced}").stdout
    } else {
      expect run.exit_code == 2 and run.stdout == "" and run.stderr.contains("--out")
      expect read_file_bytes("out.svg") == before
    }
  })
}

// This is what `tee kept.csv | payoff - -o kept.csv` does.
test "a file that's filled while the trial is being read isn't replaced" with scenarios {
  with_tool(() => {
    if each(false, true) { write_file("kept.csv", "") }
    tool = scenarios.start_command("- {priced} -o kept.csv")
    tool.type_text(small_trial)
    scenarios.wait(1s)
    write_file("kept.csv", small_trial)
    tool.close_input()
    expect tool.wait_for_exit(1s) == 2
    expect read_file("kept.csv") == small_trial
  })
}

test "a file that can't be read isn't replaced, whatever is in it" with scenarios {
  kept: Text = each("", "<svg/>", small_trial)
  with_tool(() => {
    write_file("kept.svg", kept)
    file_details.chmod("kept.svg", 0o200)
    run = run_command("in.csv {priced} -o kept.svg")
    expect run.exit_code == 2 and run.stderr.contains("--out")
    file_details.chmod("kept.svg", 0o600)
    expect read_file("kept.svg") == kept
  })
}

test "a file that can't be looked at isn't taken to be missing"
    with Fs, Disk, FileInfo, FileControl = system.FakeDisk.new() {
  Fs.denied = ["kept.csv"]
  kept: Path = "kept.csv"
  expect check_replaceable(kept) fails Failure.write_failed(_)
}

// The ordinary trial, with a note for each of North's four strips.
fn trial_with_notes(notes: [Text]) -> Text {
  cells = ["notes"] + notes + ["", "", "", ""]
  lines = ordinary_trial.lines()
  List.filled_by(lines.size, i => "{lines[i]},{cells[i]}\n").join("")
}

test "ditto marks that would swallow a strip are refused, with their line" with scenarios {
  with_tool(() => {
    text = trial_with_notes(["", "wet", "\"", "\""])
    expect run_command("- {corn_prices} -o chart.svg", input: text)
      == refusal(1, "line 4: a lone quote, such as a ditto mark, may have swallowed a row")
    expect read_file("chart.svg") is none
  })
}

test "other notes of several lines are read, and the old chart is replaced" with scenarios {
  text = trial_with_notes(["\"wet, cold\nlate, thin\"", "\"hail, wind, deer, geese\"", "", ""])
  with_tool(() => {
    write_file("chart.svg", "<svg xmlns=\"http://www.w3.org/2000/svg\"></svg>\n")
    run = run_command("- {corn_prices} -o chart.svg", input: text)
    expect run.exit_code == 0 and run.stdout == ""
    expect run.stderr.starts_with("Apply 156 lb/ac, nearly best 144 to 167 lb/ac\n")
    expect picture.elements(read_file("chart.svg") else "", "strip").size == 8
  })
}

test "a lost strip that's entered as 0 gets a caution, and still counts" with scenarios {
  caution = "Caution: At 160 kg/ha, line 7 yields less than half of line 10. Check both."
  with_tool(() => {
    run = run_command(
      "- {corn_prices} --fertilizer-unit kg --area-unit ha",
      input: example.replace("219.2", "0"),
    )
    expect run.exit_code == 0 and run.stderr.ends_with("\n{caution}\n")
    expect picture.texts(run.stdout, "caution bold").last() == caution
    expect picture.elements(run.stdout, "strip").size == 27
  })
}

test "with several trials, that caution comes last under its own, by the file's lines"
    with scenarios {
  first = ordinary_trial.lines()[1..].map(row => "2025,{row}\n").join("")
  second = "A,0,120 A,80,180 A,160,205 A,240,200 B,0,60 B,80,168 B,160,0 B,240,19 "
    + "C,0,115 C,80,175 C,160,205 C,240,203"
  text = "year,block,rate,yield\n" + first + second.words().map(row => "2026,{row}\n").join("")
  caution = "Caution: At 160 lb/ac, line 16 yields less than half of line 12. Check both."
  with_tool(() => {
    run = run_command("- --by year {corn_prices}", input: text)
    expect run.exit_code == 0 and run.stderr.contains("\n  {caution}\nGrain at ")
    expect run.stderr.count("less than half") == 1
    expect picture.texts(run.stdout, "caution small bold").last() == caution
  })
}
