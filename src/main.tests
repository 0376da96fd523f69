// These tests run the real main on a simulated machine. This file has those of the options, ending
// with --out, and the helpers for the others in main_*.tests.
import file_details
import server/scenarios { CommandResult, read_file, read_file_bytes, run_command, write_file }
import ./samples { AnyTrial, ordinary_trial, small_trial }

pub const priced = "--grain 5 --fertilizer 0.5"
pub const corn_prices = "--grain 4.5 --fertilizer 0.55"

pub fn with_tool(scene: fn()) {
  scenarios.run(main, autostart: false, files: [("in.csv", small_trial)], scene)
}

pub fn refusal(exit_code: u8, message: Str) -> CommandResult {
  CommandResult { exit_code, stderr: "payoff: {message}\n" }
}

test "both prices are needed, and neither can be negative" with scenarios {
  with_tool(() => {
    expect run_command("in.csv --grain 5").exit_code == 2
    expect run_command("in.csv --grain 5 --fertilizer=-1").exit_code == 2
  })
}

test "the margin and the units can be chosen" with scenarios {
  with_tool(() => {
    units = "--grain-unit t --fertilizer-unit kg --area-unit ha --currency R"
    summary = run_command("in.csv {priced} --within 5 {units}").stderr
    expect summary.contains("best 180 kg/ha, nearly best 160 to 200 kg/ha")
    expect summary.contains("Grain at R5.00/t, fertilizer at R0.50/kg")
  })
}

test "the chart has the title and the units that were chosen" with scenarios {
  with_tool(() => {
    units = "--grain-unit t --fertilizer-unit kg --area-unit ha --currency R"
    source = run_command("in.csv {priced} --title Creek {units}").stdout
    for label in ["Creek", "Yield, t/ha", "Profit, R/ha", "Fertilizer rate, kg/ha"] {
      expect source.contains(">{label}</text>")
    }

    expect not ["bu/", "/bu", "lb", "/ac", "$"].any(unit => source.contains(unit))
  })
}

test "a bad usual rate is a wrong option" with scenarios {
  bad = each("", "n/a", "-1", "NaN", "inf", "1000001", "1,5")
  with_tool(() => {
    run = run_command("in.csv {priced} --usual={bad}")
    expect run.exit_code == 2 and run.stdout == ""
    expect run.stderr.contains("--usual") and run.stderr.contains("from 0 to 1,000,000")
  })
}

test "a bad step is a wrong option" with scenarios {
  bad = each("0", "0.00004", "-0", "", "n/a", "-10", "NaN", "inf", "1000001", "7,5")
  with_tool(() => {
    run = run_command("in.csv {priced} --step={bad} -o chart.svg")
    expect run.exit_code == 2 and run.stdout == "" and read_file("chart.svg") is none
    expect run.stderr.contains("--step") and run.stderr.contains("from 0.0001 to 1,000,000")
  })
}

test "the chart is printed, or saved with --out" with scenarios {
  with_tool(() => {
    printed = run_command("in.csv {priced}")
    expect printed.stdout.starts_with("<svg ") and printed.stdout.ends_with("</svg>\n")
    expect run_command("in.csv {priced} -o chart.svg") == CommandResult { stderr: printed.stderr }
    expect read_file("chart.svg") == printed.stdout
    expect run_command("in.csv {priced} -o missing/chart.svg").exit_code == 3
  })
}

test "--out replaces an older chart" with scenarios {
  with_tool(() => {
    expect run_command("in.csv {priced} --title block,rate,yield -o chart.svg").exit_code == 0
    expect run_command("in.csv {priced} -o chart.svg").exit_code == 0
    expect read_file("chart.svg") == run_command("in.csv {priced}").stdout
  })
}

test "--out replaces a file just when it's empty or begins as a chart does" (rest: List<u8>)
    with scenarios {
  before = concat([each("", "<svg", "<sv", " <svg", "<?xml?><svg"), rest])
  with_tool(() => {
    write_file("out.svg", before)
    run = run_command("in.csv {priced} -o out.svg")
    if before.is_empty() or before.starts_with("<svg") {
      expect run.exit_code == 0
      expect read_file("out.svg") == run_command("in.csv {priced}").stdout
    } else {
      expect run.exit_code == 2 and run.stdout == "" and run.stderr.contains("--out")
      expect read_file_bytes("out.svg") == before
    }
  })
}

test "--out keeps the file that's being read" with scenarios {
  with_tool(() => {
    expect run_command("in.csv {priced} -o ./in.csv").exit_code == 2
    expect read_file("in.csv") == small_trial
  })
}

test "--out keeps a file that was piped in" with scenarios {
  with_tool(() => {
    expect run_command("- {priced} -o in.csv", input: small_trial).exit_code == 2
    expect read_file("in.csv") == small_trial
  })
}

test "--out keeps a CSV file, whatever is being read" (sample: AnyTrial) with scenarios {
  // Only the first could be read as a trial, and that makes no difference.
  kept = each(
    sample.csv(),
    ",\nYield,Rate,Block\n" + "?,0,A\n",
    sample.csv() + "A,\"",
    "block,rate,yield,yield\n",
  )
  source = each("-", "in.csv", "kept.csv")
  with_tool(() => {
    write_file("kept.csv", kept)
    expect run_command("{source} {priced} -o kept.csv", input: small_trial).exit_code == 2
    expect read_file("kept.csv") == kept
  })
}

test "--out keeps a file that isn't UTF-8" with scenarios {
  // B0 is a spreadsheet's degree sign. It's in a note, and then in the header.
  (before, after) = each(
    ("block,rate,yield,note\nA,0,100,30", "\nA,100,175,\nA,200,200,\n"),
    ("block,rate,yield,", "F\nA,0,100,30\nA,100,175,30\nA,200,200,30\n"),
  )
  kept = concat([before, [0xB0], after])
  with_tool(() => {
    write_file("kept.csv", kept)
    expect run_command("in.csv {priced} -o kept.csv").exit_code == 2
    expect read_file_bytes("kept.csv") == kept
  })
}

test "--out keeps a file with a stray quote in its header" with scenarios {
  kept = "block,rate,yield,2\" rain\nA,0,100,no\nA,100,175,no\nA,200,200,yes\n"
  with_tool(() => {
    write_file("kept.csv", kept)
    expect run_command("in.csv {priced} -o kept.csv").exit_code == 2
    expect read_file("kept.csv") == kept
  })
}

test "--out keeps harvest records that have semicolons" with scenarios {
  harvest = ordinary_trial.replace(",", ";")
  with_tool(() => {
    write_file("trial.csv", ordinary_trial)
    write_file("harvest.csv", harvest)
    run = run_command("trial.csv {corn_prices} -o harvest.csv")
    expect run.exit_code == 2 and run.stdout == "" and run.stderr.contains("--out")
    expect read_file("harvest.csv") == harvest
  })
}

test "--out keeps a file that has other headings, or is in UTF-16" with scenarios {
  kept = each(
    concat([small_trial.replace("block", "rep")]),
    concat([[0xFF, 0xFE], small_trial.bytes.flat_map(byte => concat([[byte, 0]]))]),
  )
  with_tool(() => {
    write_file("kept.csv", kept)
    expect run_command("in.csv {priced} -o kept.csv").exit_code == 2
    expect read_file_bytes("kept.csv") == kept
  })
}

// This is what `tee kept.csv | payoff - -o kept.csv` does.
test "--out keeps a file that's filled while the trial is being read" with scenarios {
  with_tool(() => {
    if each(false, true) { write_file("kept.csv", "") }
    tool = scenarios.start_command("- {priced} -o kept.csv")
    tool.type_text(small_trial)
    scenarios.wait(1s)
    write_file("kept.csv", small_trial)
    tool.close_input()
    expect tool.wait_for_exit(1s) == 2
    expect read_file("kept.csv") == small_trial
  })
}

test "--out keeps a file that can't be read, whatever is in it" with scenarios {
  kept: Text = each("", "<svg/>", small_trial)
  with_tool(() => {
    write_file("kept.svg", kept)
    file_details.chmod("kept.svg", 0o200)
    run = run_command("in.csv {priced} -o kept.svg")
    expect run.exit_code == 2 and run.stderr.contains("--out")
    file_details.chmod("kept.svg", 0o600)
    expect read_file("kept.svg") == kept
  })
}

test "--out doesn't take a file that can't be looked at to be missing"
    with Fs, Disk, FileInfo, FileControl = system.FakeDisk.new() {
  Fs.denied = ["kept.csv"]
  kept: Path = "kept.csv"
  expect check_replaceable(kept) fails Failure.write_failed(_)
}
