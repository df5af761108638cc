// These tests run the real main on a simulated machine.
import sim
import server/scenarios { CommandResult, run_command, write_file }

const header =
  "group,visits_before,purchases_before,spend_cents_before,visits,purchases,spend_cents\n"

const three_users =
  "{header}control,1,0,0,2,1,500\r\n\ntreatment,3,1,250,1,0,0\ncontrol,0,0,0,4,2,199"

fn with_tool(scene: fn()) {
  scenarios.run(main, autostart: false, files: [("three.csv", three_users)], scene)
}

fn refusal(exit_code: u8, message: Str) -> CommandResult {
  CommandResult { exit_code, stderr: "readout: {message}\n" }
}

test "it reads a file or standard input" with scenarios {
  with_tool(() => {
    readout = """
      Totals              control  treatment
      users                     2          1
      visits_before             1          3
      purchases_before          0          1
      spend_cents_before        0        250
      visits                    6          1
      purchases                 3          0
      spend_cents             699          0

      Assignment check: passed (planned split 50:50, p = 0.5637)

      Adjusted for earlier behavior, with 95% intervals. Spending is in cents.
      Measure              control  treatment           change  lift  variance cut
      spend-per-user             -          -  too little data
      purchases-per-user         -          -  too little data
      visits-per-user            -          -  too little data
      spend-per-visit            -          -  too little data
      purchases-per-visit        -          -  too little data
      spend-per-purchase         -          -  too little data

      Goal  spend-per-user lift is above 0%  unclear

      Recommendation: wait
      The goal is judged once each group has 1,000 users (--min-users).

      """
    expect run_command("three.csv") == CommandResult { stdout: readout }
    expect run_command("", input: three_users) == run_command("three.csv")
    expect run_command("-", input: three_users) == run_command("three.csv")
  })
}

test "input that can't be read gives no readout" with scenarios {
  with_tool(() => {
    expect run_command("x") == refusal(2, `"x": no such file or folder`)
    expect run_command("") == refusal(1, "line 1: the input is empty, with no header")
    expect run_command("", input: "a,b\n")
      == refusal(1, "line 1: the header has no column named group")
    expect run_command("", input: "{three_users}\ncontrol,1,0,0,2,1,5.00\n")
      == refusal(1, "line 6: spend_cents has to be a whole number, which fits in 64 bits")
    expect run_command("three.csv --treatment new")
      == refusal(1, "line 4: the group has to be control or new")
  })
}

test "wrong options are refused" with scenarios {
  options = each(
    "--treatment control",
    "--split 50",
    "--goal profit",
    "--goal visits-per-user --goal spend-per-user",
    "--protect visits-per-user",
    "--protect visits-per-user=-1",
    "--confidence 100",
    "--min-lift 0.001",
  )
  with_tool(() => {
    result = run_command("three.csv {options}")
    expect result.exit_code == 2 and result.stdout == ""
  })
}

// Two groups of 120 with the same past. The treatment group spends about 10% more, and visits about
// 18% less.
fn trade_off() -> Text {
  var text = Text(header)
  for i in 0..120 {
    (visits, cents) = (4 + i % 3, 800 + 100 * (i % 5))
    text.add("control,{visits},1,{cents},{visits + i % 2},1,{cents + 10 * (i % 7)}\n")
    text.add("treatment,{visits},1,{cents},{visits - i % 2},1,{cents + 100 + 10 * (i % 7)}\n")
  }

  text
}

fn judged(options: Str) -> Text {
  result = run_command(options, input: trade_off())
  expect result.exit_code == 0 and result.stderr == ""
  result.stdout
}

test "the team's criteria decide the recommendation" with scenarios {
  (options, recommendation, reason) = each(
    ("", "launch", "Every criterion is met."),
    ("--protect visits-per-user=25", "launch", "Every criterion is met."),
    ("--protect visits-per-user=18", "wait", "The goal is met, but a protected measure may"),
    ("--protect spend-per-visit=0 --protect visits-per-user=5", "stop", "A protected measure is"),
    ("--min-lift 9", "launch", "Every criterion is met."),
    ("--min-lift 9 --confidence 99.99", "wait", "It isn't yet clear"),
    ("--min-lift 12.5", "stop", "The goal's lift is shown to be no more than 12.5%."),
    ("--goal visits-per-user", "stop", "The goal's lift is shown to be no more than 0%."),
    ("--control treatment --treatment control", "stop", "The goal's lift is shown"),
  )
  with_tool(() => {
    expect judged("--min-users 120 {options}")
      .contains("Recommendation: {recommendation}\n{reason}")
  })
}

test "a failed assignment check names no winner" with scenarios {
  with_tool(() => {
    readout = judged("--min-users 120 --split 70:30")
    expect readout.contains("Assignment check: FAILED (planned split 70:30, p < 0.0001)")
    expect readout.contains("Recommendation: wait\nThere's no winner.")
    expect not readout.contains("Goal")
  })
}

test "a small group that has no buyer yet isn't shown to be worse" with scenarios {
  // If 1 user in 50 buys, 100 users have no buyer 13% of the time.
  rows = "control,0,0,0,3,1,2500\n".repeat(38)
    + "control,0,0,0,3,0,0\n".repeat(1862)
    + "treatment,0,0,0,3,0,0\n".repeat(100)
  with_tool(() => {
    readout = run_command("--split 95:5 --protect purchases-per-user=5", input: header + rows)
    expect readout.stdout.contains("Recommendation: wait\n")
  })
}

test "a large group that has no buyer is" with scenarios {
  rows = "control,0,0,0,3,1,2500\n".repeat(20)
    + "control,0,0,0,3,0,0\n".repeat(980)
    + "treatment,0,0,0,3,0,0\n".repeat(1000)
  with_tool(() => {
    readout = run_command("--protect purchases-per-user=5", input: header + rows)
    expect readout.stdout.contains("Recommendation: stop\nA protected measure")
  })
}

// These take more than one read.
fn export(cents: Int, pairs: Size = 4000) -> Text {
  header + "control,1,1,1,1,1,{cents}\ntreatment,1,1,1,1,1,{cents}\n".repeat(pairs)
}

test "an export that's written again while it's read isn't mixed with the new one" with scenarios {
  with_tool(() => {
    write_file("users.csv", export(100))
    (result, _) = sim.pause_at_file_operation(
      each(1..=12),
      1m,
      () => run_command("users.csv"),
      _ => write_file("users.csv", export(200)),
    )

    spending = result.stdout.lines().first_where(line => line.starts_with("spend_cents "))
    expect result.exit_code == 2
      or spending?.words().list() is some([_, "400,000", "400,000"] | [_, "800,000", "800,000"])
  })
}

test "however and whenever a file changes, the run reads one version or gives up" with scenarios {
  set_time_limit(120s)
  earlier = export(100)
  later = each(
    export(200),
    export(2000),
    export(20, 5000),
    export(200, 10),
    earlier + "control,1,1,1,1,1,1\n",
    earlier.replace("purchases,spend_cents\n", "spend_cents,purchases\n").replace("1,100", "100,1"),
    "",
  )
  operation = each(1..=16)
  with_tool(() => {
    write_file("users.csv", earlier)
    (result, change) = sim.pause_at_file_operation(
      operation,
      1m,
      () => run_command("users.csv"),
      _ => write_file("users.csv", later),
    )

    if operation == 16 { expect change is none }  // So no operation was left out.

    expect (change is not none and result.exit_code == 2 and result.stdout == "")
      or result == run_command("", input: earlier)
      or result == run_command("", input: later)
  })
}
