// These tests run the real main on a simulated machine.
import server/scenarios { CommandResult, run_command }

const header =
  "group,visits_before,purchases_before,spend_cents_before,visits,purchases,spend_cents\n"

const three_users =
  "{header}control,1,0,0,2,1,500\r\n\ntreatment,3,1,250,1,0,0\ncontrol,0,0,0,4,2,199"

fn with_tool(scene: fn()) {
  scenarios.run(main, autostart: false, files: [("three.csv", three_users)], scene)
}

fn refusal(exit_code: u8, message: Str) -> CommandResult {
  CommandResult { exit_code, stderr: "readout: {message}\n" }
}

test "it reads a file or standard input" with scenarios {
  with_tool(() => {
    readout = """
      Totals              control  treatment
      users                     2          1
      visits_before             1          3
      purchases_before          0          1
      spend_cents_before        0        250
      visits                    6          1
      purchases                 3          0
      spend_cents             699          0

      Assignment check: passed (planned split 50:50, p = 0.5637)

      """
    expect run_command("three.csv") == CommandResult { stdout: readout }
    expect run_command("", input: three_users) == run_command("three.csv")
    expect run_command("-", input: three_users) == run_command("three.csv")
  })
}

test "input that can't be read gives no readout" with scenarios {
  with_tool(() => {
    expect run_command("x") == refusal(2, `"x": no such file or folder`)
    expect run_command("") == refusal(1, "line 1: the input is empty, with no header")
    expect run_command("", input: "a,b\n")
      == refusal(1, "line 1: the header has no column named group")
    expect run_command("", input: "{three_users}\ncontrol,1,0,0,2,1,5.00\n")
      == refusal(1, "line 6: spend_cents has to be a whole number, which fits in 64 bits")
    expect run_command("three.csv --treatment new")
      == refusal(1, "line 4: the group has to be control or new")
  })
}

test "wrong options are refused" with scenarios {
  with_tool(() => {
    expect run_command("three.csv --treatment control").exit_code == 2
    expect run_command("three.csv --split 50").exit_code == 2
  })
}
