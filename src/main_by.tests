// The command on a file that --by splits into trials.
import server/scenarios { read_file, run_command }
import ./main { corn_prices, priced, with_tool }
import ./picture
import ./samples { ordinary_trial, shifted_years, small_trial, two_years }

test "two years give one rate, and then each year's own answers" with scenarios {
  with_tool(() => {
    expect run_command("- --by year --usual 187.5 {priced}", input: two_years).stderr == """
      Apply 140 lb/ac, nearly best 132 to 148 lb/ac
      Your usual 187.5 lb/ac gives up $28.20/ac.
      Trial 2025: the rate to apply gives up $20.00/ac.
        Best rate: 180 lb/ac
        One shape fits clearly better than the others.
          Smooth hump: best 180 lb/ac, nearly best 172 to 188 lb/ac
          Line that levels off: fits clearly worse
          Curve that levels off: fits clearly worse
      Trial 2026: the rate to apply gives up $20.00/ac.
        Best rate: 100 lb/ac
        One shape fits clearly better than the others.
          Smooth hump: best 100 lb/ac, nearly best 92 to 108 lb/ac
          Line that levels off: fits clearly worse
          Curve that levels off: fits clearly worse
        Caution: No rate was repeated, so the curves may be following the ground.
      Grain at $5.00/bu, fertilizer at $0.50/lb. Nearly best means within $1.00/ac of the best profit.

      """
    expect run_command("- --by year {priced}", input: two_years).stderr
      .starts_with("Apply 140 lb/ac, nearly best 132 to 148 lb/ac\nTrial 2025: ")
    expect not run_command("- {priced}", input: two_years).stderr.contains("Trial")
  })
}

test "North in two fields is two blocks, and creek is Creek" with scenarios {
  home = ordinary_trial.lines()[1..].map(row => "Home,{row}\n").join("")
  creek = "Creek,North,0,140\nCreek,North,60,167\ncreek,North,120,176\n"
    + "Creek,North,180,167\nCreek,North,240,140\n"
  with_tool(() => {
    run = run_command(
      "- --by field {corn_prices}",
      input: "field,block,rate,yield\n" + home + creek,
    )
    expect run.stderr.contains("\nTrial Creek: the rate to apply gives up $6.18/ac.\n")
    expect run.stderr.contains("/ac.\n  Best rate: 118 to 175 lb/ac, depending on the shape\n")
    expect picture.elements(run.stdout, "strip").size == 13
  })
}

test "the shared range bounds the rate to apply, and the judging of the usual one" with scenarios {
  with_tool(() => {
    expect run_command("- --by year --usual 200 {priced}", input: shifted_years).stderr.lines()[..2]
      == [
        "Apply 160 lb/ac (edge), nearly best 159 to 160 lb/ac",
        "Your usual 200 lb/ac can't be judged outside 80 to 160 lb/ac.",
      ]
  })
}

test "the caution about half a yield comes last under its own trial, by the file's lines"
    with scenarios {
  first = ordinary_trial.lines()[1..].map(row => "2025,{row}\n").join("")
  second = "A,0,120 A,80,180 A,160,205 A,240,200 B,0,60 B,80,168 B,160,0 B,240,19 "
    + "C,0,115 C,80,175 C,160,205 C,240,203"
  text = "year,block,rate,yield\n" + first + second.words().map(row => "2026,{row}\n").join("")
  caution = "Caution: At 160 lb/ac, line 16 yields less than half of line 12. Check both."
  with_tool(() => {
    run = run_command("- --by year {corn_prices}", input: text)
    expect run.exit_code == 0 and run.stderr.contains("\n  {caution}\nGrain at ")
    expect run.stderr.count("less than half") == 1
    expect picture.texts(run.stdout, "caution small bold").last() == caution
  })
}

test "trials that can't be used are explained, and no chart is written" with scenarios {
  (text, message): (Text, Text) = each(
    (
      shifted_years.replace("2025,A,160,196\n", "").replace("2026,A,80,174\n", ""),
      "the trials share no range of rates",
    ),
    (
      two_years.replace("2026,A,120", "2062,A,120"),
      "trial 2062: a curve needs at least 3 different rates, and this trial has 1",
    ),
    (two_years + "2026,B,50,150\n", "trial 2026: no shared rate links block A to block B"),
    (
      shifted_years.replace("2026,A,160,206", "2026,A,160,n/a"),
      "trial 2026: line 9: the yield must be a number from 0 to 1,000,000",
    ),
    (two_years + ",A,0,100\n", "line 22: the year is blank"),
    (small_trial, "no year column: --by must name a column of the first line"),
    ("year,block,rate,yield,YEAR\n", "two columns have the same name, on line 1"),
    (
      two_years + List.filled_by(19, i => "{i},A,0,100\n").join(""),
      "line 40: this year makes more than 20 trials",
    ),
  )
  with_tool(() => {
    run = run_command("- --by Year {priced} -o chart.svg", input: text)
    expect run.exit_code == 1 and run.stderr.starts_with("payoff: {message}")
    expect read_file("chart.svg") is none
  })
}
