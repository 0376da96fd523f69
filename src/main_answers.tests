// The answers that the command gives: the rate to apply, the usual rate's cost and the setting.
import server/scenarios { CommandResult, run_command }
import ./main { corn_prices, priced, with_tool }
import ./picture
import ./samples { corn_example, csv_of_rows, ordinary_trial, shifted_years, two_years }

test "the rate to apply comes first, in the summary and on the chart" with scenarios {
  with_tool(() => {
    run = run_command("- {corn_prices}", input: ordinary_trial)
    apply = "Apply 156 lb/ac, nearly best 144 to 167 lb/ac"
    expect run.stderr.starts_with("{apply}\nBest rate: 118 to 175 lb/ac, depending on the shape\n")
    expect picture.texts(run.stdout, "headline") == [apply]
  })
}

test "a check strip that was measured at 0.4 doesn't make a plateau start near 0" with scenarios {
  text = csv_of_rows("A,0,120 A,80,203 A,160,197 A,240,202 B,0.4,124 B,80,197 B,160,203 B,240,198")
  with_tool(() => {
    expect run_command("- {corn_prices} -o chart.svg", input: text) == CommandResult {
      stderr: """
        Apply 80 lb/ac, nearly best 80 to 81 lb/ac
        Best rate: 75 to 80 lb/ac, depending on the shape
        Two shapes fit about equally well. No rate is nearly best under both.
          Smooth hump: fits clearly worse
          Line that levels off: best 80 lb/ac, nearly best 80 to 81 lb/ac
          Curve that levels off: best 75 lb/ac, nearly best 71 to 79 lb/ac
        Grain at $4.50/bu, fertilizer at $0.55/lb. Nearly best means within $1.00/ac of the best profit.
        Caution: A shape is already level at the second rate, so a lower one might do as well.

        """,
    }
  })
}

const corn_with_rest = corn_example + "Rest,80,190\n".repeat(4)

test "when blocks have different rates, each shape gets its closest curve" with scenarios {
  (text, lines): (Text, Text) = each(
    (
      csv_of_rows(
        "A,0,114 A,40,151 A,80,181 B,0,110 B,120,198 B,160,199 C,0,124 C,200,187 C,240,187 "
          + "D,0,129 D,40,169 D,80,187 E,0,102 E,120,183 E,160,186 F,0,126 F,200,182 F,240,193"
      ),
      "Apply 117 lb/ac, nearly best 108 to 126 lb/ac\n"
        + "Best rate: 95 to 144 lb/ac, depending on the shape\n"
        + "All three shapes fit about equally well.",
    ),
    (
      csv_of_rows("A,0,120 A,40,158 A,80,175 A,120,181 B,120,195 B,160,201 B,200,201 B,240,202"),
      "Apply 84 lb/ac, nearly best 75 to 92 lb/ac\n"
        + "Best rate: 61 to 95 lb/ac, depending on the shape\n"
        + "Two shapes fit about equally well.",
    ),
    (corn_with_rest, "Line that levels off: best 126 lb/ac, nearly best 125 to 127 lb/ac"),
  )
  with_tool(() => {
    run = run_command("- {corn_prices} -o chart.svg", input: text)
    expect run.exit_code == 0 and run.stdout == ""
    expect run.stderr.contains(lines)
  })
}

// With grain at $3 and fertilizer at $1, every rate earns $300.
const break_even = "block,rate,yield\nA,0,100\nA,90,130\nA,180,160\nA,270,190\n"

test "if every rate earns the same, the lowest is best and all are shaded" with scenarios {
  with_tool(() => {
    summary = run_command("- --grain 3 --fertilizer 1 --within 0", input: break_even).stderr
    expect summary.lines()[0] == "Apply 0 lb/ac (edge), nearly best 0 to 270 lb/ac"
    expect summary.lines()[1] == "Best rate: 0 lb/ac (edge)"
    expect summary.count("best 0 lb/ac (edge), nearly best 0 to 270 lb/ac") == 3
  })
}

test "a hundredth of a cent for each pound isn't a tie" with scenarios {
  with_tool(() => {
    summary = run_command("- --grain 3 --fertilizer 0.9999", input: break_even).stderr
    expect summary.starts_with("Apply 270 lb/ac (edge), ")
    expect summary.lines()[1] == "Best rate: 270 lb/ac (edge)"
  })
}

test "free fertilizer is best where yield levels off, in any units" with scenarios {
  bushels = "A,0,100\nA,50,125\nA,100,150\nA,150,165\nA,200,165\nA,250,165\n"
  kilograms = "A,0,6000\nA,50,7500\nA,100,9000\nA,150,9900\nA,200,9900\nA,250,9900\n"
  metric = "--grain 0.2 --grain-unit kg --fertilizer-unit kg --area-unit ha"
  with_tool(() => {
    expect run_command("- --fertilizer 0 --grain 5", input: "block,rate,yield\n" + bushels).stderr
      .contains("best 130 lb/ac, nearly best 130 to 250 lb/ac")
    expect run_command("- --fertilizer 0 {metric}", input: "block,rate,yield\n" + kilograms).stderr
      .contains("best 130 kg/ha, nearly best 130 to 250 kg/ha")
  })
}

test "the usual rate gets the second line, in the summary and on the chart" with scenarios {
  // The blocks lie on a hump that's best at 112.5, and a rate that's d from there gives up d^2
  // / 50.
  (usual, line) = each(
    ("150", "Your usual 150 lb/ac gives up $28.12/ac."),
    ("1.5e2", "Your usual 150 lb/ac gives up $28.12/ac."),
    ("12.345678", "Your usual 12.3457 lb/ac gives up $200.61/ac."),
    ("250.5", "Your usual 250.5 lb/ac can't be judged outside 0 to 250 lb/ac."),
  )
  hump = samples.two_blocks(samples.hump, 1.0)
  with_tool(() => {
    run = run_command("- {priced} --usual {usual}", input: hump)
    (first, some(rest)) =
      run_command("- {priced}", input: hump).stderr.cut('\n') else panic("it has several lines")
    expect run.stderr == "{first}\n{line}\n{rest}"
    expect picture.texts(run.stdout, "subhead usual") == [line.replace("'", "&#39;")]
  })
}

test "money given up is shown in full at the highest price" with scenarios {
  steep = "block,rate,yield\nA,0,0\nA,1,500000\nA,2,1000000\n"
  with_tool(() => {
    expect run_command("- --grain 1000000000 --fertilizer 0 --usual 0", input: steep).stderr
      .contains("gives up $1,000,000,000,000,000.00/ac.")
  })
}

test "the setting gets the second line, and the rest of the summary stays" with scenarios {
  ramp = "block,rate,yield\nA,0,100\nA,50,140\nA,100,180\nA,150,204\nA,200,204\n"
    + "B,0,110\nB,50,150\nB,100,190\nB,150,214\nB,200,214\n"
  (by_year, metric) = ("--by year {priced}", "--fertilizer-unit kg --area-unit ha --currency £")
  (text, options, step, setting): (Text, Text, Text, Text) = each(
    (ordinary_trial, corn_prices, "10", "160 lb/ac, which gives up $0.13/ac"),
    (ramp, priced, "25", "150 lb/ac, which gives up $10.00/ac"),
    (two_years, by_year, "20", "140 lb/ac, which gives up $0.00/ac"),
    (two_years, by_year, "40", "120 lb/ac, which gives up $5.00/ac"),
    (two_years, "{by_year} --usual 187.5", "7.5", "142.5 lb/ac, which gives up $0.08/ac"),
    (two_years, "{by_year} {metric}", "25", "150 kg/ha, which gives up £1.25/ha"),
    (two_years, by_year, "2.500004e1", "150 lb/ac, which gives up $1.25/ac"),
    (two_years, by_year, "0.00006", "140 lb/ac, which gives up $0.00/ac"),
    (shifted_years, by_year, "25", "150 lb/ac, which gives up $6.25/ac"),
  )
  with_tool(() => {
    run = run_command("- {options} --step {step} -o chart.svg", input: text)
    (first, some(rest)) =
      run_command("- {options}", input: text).stderr.cut('\n') else panic("it has several lines")
    expect run == CommandResult { stderr: "{first}\nSet the applicator to {setting}.\n{rest}" }
  })
}

test "a setting lies in the shared range, and if none does, the second line says so"
    with scenarios {
  (step, line) = each(
    (25, "Set the applicator to 150 lb/ac, which gives up $6.25/ac."),
    (200, "No setting in steps of 200 lb/ac lies within 80 to 160 lb/ac."),
  )
  with_tool(() => {
    run = run_command("- --by year --step {step} {priced}", input: shifted_years)
    expect run.exit_code == 0
    expect run.stderr.lines()[..2] == ["Apply 160 lb/ac (edge), nearly best 159 to 160 lb/ac", line]
  })
}
