// What the command makes of its file, and of the slips in one.
import server/scenarios { read_file, run_command, write_file }
import ./main { corn_prices, priced, refusal, with_tool }
import ./picture
import ./samples { corn_example, csv_of_rows, ordinary_trial, small_trial }

test "a trial is read from a file or from standard input" with scenarios {
  with_tool(() => {
    from_file = run_command("in.csv {priced}")
    expect from_file.exit_code == 0
    expect from_file.stderr.contains("Smooth hump: best 180 lb/ac, nearly best 172 to 188 lb/ac")
    expect run_command("- {priced}", input: small_trial) == from_file
  })
}

test "a spreadsheet's export is read, with its columns in any order" with scenarios {
  text = "\u{FEFF}Yield,Note,RATE,Block\r\n100,wet,0,A\r\n175,,100,A\r\n,,,\r\n"
    + "200,\"thin, pale\",200,A\r\n"
  with_tool(() => {
    run = run_command("- --within 5 {priced} -o chart.svg", input: text)
    expect run.exit_code == 0 and run.stdout == ""
    expect run.stderr.contains("Smooth hump: best 180 lb/ac, nearly best 160 to 200 lb/ac")
  })
}

test "a trial that can't be used is explained" with scenarios {
  with_tool(() => {
    expect run_command("x {priced}") == refusal(2, "\"x\": no such file or folder")
    expect run_command("- {priced}", input: small_trial + "A,50,\n")
      == refusal(1, "line 5: the yield must be a number from 0 to 1,000,000")
    expect run_command("- {priced}", input: "block,rate,yield\nA,0,1\nA,5,2\n")
      == refusal(1, "a curve needs at least 3 different rates, and this trial has 2")
    unlinked = run_command("- {priced}", input: small_trial + "B,50,140\n")
    expect unlinked.exit_code == 1 and unlinked.stderr.contains("links block A to block B")
  })
}

test "a trial needs three rates, and blocks that share one" with scenarios {
  (rows, message) = each(
    ("A,0,100 A,80,160 B,160,190 B,240,195", "no shared rate links block A to block B"),
    (
      "A,0,100 A,160,190 B,0,105 B,160.0,195",
      "a curve needs at least 3 different rates, and this trial has 2",
    ),
  )
  with_tool(() => {
    run = run_command("- {priced} -o chart.svg", input: csv_of_rows(rows))
    expect run.exit_code == 1 and run.stdout == "" and run.stderr.starts_with("payoff: {message}")
  })
}

test "160 and 160.4 are two rates, and not a repeat of one" with scenarios {
  with_tool(() => {
    text = csv_of_rows("A,0,120 A,160,200 A,160.4,200")
    run = run_command("- {priced} -o chart.svg", input: text)
    expect run.exit_code == 0 and run.stdout == ""
    expect run.stderr.contains(
      "Caution: No rate was repeated, so the curves may be following the ground.\n"
        + "Caution: Three rates say little about the shape. Five or more would say more.\n"
    )
  })
}

// The ordinary trial, with North's name spelled as given on its last row.
fn trial_with_slip(spelling: Str) -> Text { ordinary_trial.replace("North,240", "{spelling},240") }

test "north and North are one block, shown as first spelled" with scenarios {
  with_tool(() => {
    slipped = run_command("- {corn_prices}", input: trial_with_slip("north"))
    expect slipped.stderr.lines()[1].starts_with("Best rate: 118 to 175 lb/ac")
    expect slipped.stdout.contains("Line 5: block North, 240 lb/ac")
    expect slipped == run_command("- {corn_prices}", input: ordinary_trial)
  })
}

test "a slip that can't be guessed is answered as it's written, with a caution" with scenarios {
  with_tool(() => {
    slipped = run_command("- {corn_prices}", input: trial_with_slip("Nroth"))
    caution = "Caution: Block Nroth has only one rate. Check its name."
    expect slipped.exit_code == 0
      and slipped.stderr.lines()[1].starts_with("Best rate: 184 to 189 lb/ac")
    expect slipped.stderr.ends_with("\n{caution}\n")
    expect slipped.stdout.contains(">{caution}</text>")
  })
}

// The ordinary trial, with a note for each of North's four strips.
fn trial_with_notes(notes: [Text]) -> Text {
  cells = ["notes"] + notes + ["", "", "", ""]
  lines = ordinary_trial.lines()
  List.filled_by(lines.size, i => "{lines[i]},{cells[i]}\n").join("")
}

test "ditto marks that would swallow a strip are refused, with their line" with scenarios {
  with_tool(() => {
    text = trial_with_notes(["", "wet", "\"", "\""])
    expect run_command("- {corn_prices} -o chart.svg", input: text)
      == refusal(1, "line 4: a lone quote, such as a ditto mark, may have swallowed a row")
    expect read_file("chart.svg") is none
  })
}

test "ditto marks in three columns are refused too" with scenarios {
  text = """
    block,rate,yield,soil,sown,stand
    A,0,120,wet,late,thin
    A,80,180,",","
    A,160,205,",","
    A,240,200,,,

    """
  with_tool(() => {
    expect run_command("- {priced} -o chart.svg", input: text)
      == refusal(1, "line 3: a lone quote, such as a ditto mark, may have swallowed a row")
  })
}

test "other notes of several lines are read, and the old chart is replaced" with scenarios {
  text = trial_with_notes(["\"wet, cold\nlate, thin\"", "\"hail, wind, deer, geese\"", "", ""])
  with_tool(() => {
    write_file("chart.svg", "<svg xmlns=\"http://www.w3.org/2000/svg\"></svg>\n")
    run = run_command("- {corn_prices} -o chart.svg", input: text)
    expect run.exit_code == 0 and run.stdout == ""
    expect run.stderr.starts_with("Apply 156 lb/ac, nearly best 144 to 167 lb/ac\n")
    expect picture.elements(read_file("chart.svg") else "", "strip").size == 8
  })
}

test "a lost strip that's entered as 0 gets a caution, and still counts" with scenarios {
  caution = "Caution: At 160 kg/ha, line 7 yields less than half of line 10. Check both."
  with_tool(() => {
    run = run_command(
      "- {corn_prices} --fertilizer-unit kg --area-unit ha",
      input: corn_example.replace("219.2", "0"),
    )
    expect run.exit_code == 0 and run.stderr.ends_with("\n{caution}\n")
    expect picture.texts(run.stdout, "caution bold").last() == caution
    expect picture.elements(run.stdout, "strip").size == 27
  })
}
