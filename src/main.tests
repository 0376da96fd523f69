// These tests run the real main on a simulated machine.
import server/scenarios { CommandResult, read_file, run_command }

const small_trial = "block,rate,yield\nA,0,100\nA,100,175\nA,200,200\n"
const priced = "--grain 5 --fertilizer 0.5"

fn with_tool(scene: fn()) {
  scenarios.run(main, autostart: false, files: [("in.csv", small_trial)], scene)
}

fn refusal(exit_code: u8, message: Str) -> CommandResult {
  CommandResult { exit_code, stderr: "payoff: {message}\n" }
}

test "a trial is read from a file or from standard input" with scenarios {
  with_tool(() => {
    from_file = run_command("in.csv {priced}")
    expect from_file.exit_code == 0
    expect from_file.stderr.contains("Smooth hump: best 180 lb/ac, nearly best 172 to 188 lb/ac")
    expect run_command("- {priced}", input: small_trial) == from_file
  })
}

test "the margin and the units can be chosen" with scenarios {
  with_tool(() => {
    units = "--grain-unit t --fertilizer-unit kg --area-unit ha --currency R"
    summary = run_command("in.csv {priced} --within 5 {units}").stderr
    expect summary.contains("best 180 kg/ha, nearly best 160 to 200 kg/ha")
    expect summary.contains("Grain at R5.00/t, fertilizer at R0.50/kg")
  })
}

test "a trial that can't be used is explained" with scenarios {
  with_tool(() => {
    expect run_command("x {priced}") == refusal(2, "\"x\": no such file or folder")
    expect run_command("- {priced}", input: small_trial + "A,50,\n")
      == refusal(1, "line 5: the yield must be a number from 0 to 1,000,000")
    unlinked = run_command("- {priced}", input: small_trial + "B,50,140\n")
    expect unlinked.exit_code == 1 and unlinked.stderr.contains("links block A to block B")
  })
}

test "both prices are needed, and neither can be negative" with scenarios {
  with_tool(() => {
    expect run_command("in.csv --grain 5").exit_code == 2
    expect run_command("in.csv --grain 5 --fertilizer=-1").exit_code == 2
  })
}

test "the chart is printed, or saved with --out" with scenarios {
  with_tool(() => {
    printed = run_command("in.csv {priced}")
    expect printed.stdout.starts_with("<svg ") and printed.stdout.ends_with("</svg>\n")
    expect run_command("in.csv {priced} -o chart.svg") == CommandResult { stderr: printed.stderr }
    expect read_file("chart.svg") == printed.stdout
    expect run_command("in.csv {priced} -o missing/chart.svg").exit_code == 3
  })
}

test "the chart never replaces the trial" with scenarios {
  with_tool(() => {
    expect run_command("in.csv {priced} -o ./in.csv").exit_code == 2
    expect read_file("in.csv") == small_trial
  })
}
