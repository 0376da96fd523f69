// These tests run the real main on a simulated machine.
import server/scenarios { CommandResult, run_command }

const small_trial = "block,rate,yield\nA,0,100\nA,100,175\nA,200,200\n"

fn with_tool(scene: fn()) {
  scenarios.run(main, autostart: false, files: [("in.csv", small_trial)], scene)
}

test "a trial is read from a file or from standard input" with scenarios {
  with_tool(() => {
    expect run_command("in.csv") == CommandResult { stderr: "3 strips at 3 rates\n" }
    expect run_command("-", input: small_trial) == run_command("in.csv")
  })
}

test "a trial that can't be used is explained" with scenarios {
  with_tool(() => {
    expect run_command("x")
      == CommandResult { exit_code: 2, stderr: "payoff: \"x\": no such file or folder\n" }
    expect run_command("-", input: small_trial + "A,50,\n") == CommandResult {
      exit_code: 1,
      stderr: "payoff: line 5: the yield must be a number from 0 to 1,000,000\n",
    }
  })
}
