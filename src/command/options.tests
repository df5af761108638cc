// The options that are refused.
import server/scenarios { run_command, write_file }
import ../main { header, refusal, three_users, with_tool }

test "wrong options are refused" with scenarios {
  options = each(
    "--treatment control",
    "--split 50",
    "--goal profit",
    "--goal visits-per-user --goal spend-per-user",
    "--protect visits-per-user",
    "--protect visits-per-user=-1",
    "--confidence 100",
    "--min-lift 0.001",
  )
  with_tool(() => {
    result = run_command("three.csv {options}")
    expect result.exit_code == 2 and result.stdout == ""
  })
}

test "a wrong plan is refused, and the option is named" with scenarios {
  (options, name) = each(
    ("--day 15/14", "--day"),
    ("--day 0/14", "--day"),
    ("--day 1/1", "--day"),
    ("--day 1/366", "--day"),
    ("--day -1/14", "--day"),
    ("--day 3", "--day"),
    ("--day", "--day"),
    ("--day 3/14 --day 3/14", "--day"),
    ("--min-days 3", "--min-days"),
    ("--day 3/14 --min-days 0", "--min-days"),
    ("--day 3/14 --min-days -1", "--min-days"),
    ("--day 3/14 --min-days 15", "--min-days"),
    ("--day 3/365 --min-days 366", "--min-days"),
    ("--day 3/14 --min-days 2.5", "--min-days"),
    ("--day 3/14 --min-days 3 --min-days 3", "--min-days"),
  )
  with_tool(() => {
    result = run_command("three.csv {options}")
    expect result.exit_code == 2 and result.stdout == ""
    expect result.stderr.starts_with("readout: {name}")
  })
}

test "--brief can't be given twice, and takes no value" with scenarios {
  (options, message) = each(
    ("--brief --brief", "--brief was given twice"),
    ("--brief --min-users 1 --brief --", "--brief was given twice"),
    ("--brief=false", "--brief doesn't take a value"),
  )
  with_tool(() => {
    expect run_command("three.csv {options}") == refusal(2, "{message} (see --help)")
  })
}

test "a repeated --brief is refused before the input is read" with scenarios {
  with_tool(() => {
    expect run_command("--brief --min-users 1 --brief", input: header)
      == refusal(2, "--brief was given twice (see --help)")
  })
}

test "a file or a group that's named --brief isn't a repeat" with scenarios {
  with_tool(() => {
    write_file("--brief", three_users.replace("control", "--brief"))
    result = run_command("--brief --control=--brief -- --brief")
    expect result.exit_code == 0 and result == run_command("three.csv --brief")
  })
}
