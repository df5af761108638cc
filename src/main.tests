// Runs the real main on a simulated machine. The tests that do so are in command/, by subject.
import server/scenarios { CommandResult, run_command, write_file }

pub const header =
  "group,visits_before,purchases_before,spend_cents_before,visits,purchases,spend_cents\n"

pub const three_users =
  "{header}control,1,0,0,2,1,500\r\n\ntreatment,3,1,250,1,0,0\ncontrol,0,0,0,4,2,199"

pub fn with_tool(scene: fn()) {
  scenarios.run(main, autostart: false, files: [("three.csv", three_users)], scene)
}

pub fn refusal(exit_code: u8, message: Str) -> CommandResult {
  CommandResult { exit_code, stderr: "readout: {message}\n" }
}

pub fn expect_readout(rows: Str, options: Str, readout: Str) {
  with_tool(() => {
    write_file("users.csv", rows)
    expect run_command("users.csv {options}") == CommandResult { stdout: readout }
  })
}
