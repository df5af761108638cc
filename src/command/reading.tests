// Where the rows come from, and the input that's refused.
import sim
import server/scenarios { CommandResult, run_command, write_file }
import ../main { expect_readout, header, refusal, three_users, with_tool }
import ../samples

test "the rows come from a file or from standard input" with scenarios {
  with_tool(() => {
    readout = """
      Totals              control  treatment
      users                     2          1
      visits_before             1          3
      purchases_before          0          1
      spend_cents_before        0        250
      visits                    6          1
      purchases                 3          0
      spend_cents             699          0

      Assignment check: passed (planned split 50:50, p = 0.5637)

      Adjusted for earlier behavior, with 95% intervals. Spending is in cents.
      Measure              control  treatment           change  lift  variance cut
      spend-per-user             -          -  too little data
      purchases-per-user         -          -  too little data
      visits-per-user            -          -  too little data
      spend-per-visit            -          -  too little data
      purchases-per-visit        -          -  too little data
      spend-per-purchase         -          -  too little data

      Goal  spend-per-user lift is above 0%  unclear

      Recommendation: wait
      The goal is judged once each group has 1,000 users (--min-users).

      """
    expect run_command("three.csv") == CommandResult { stdout: readout }
    expect run_command("", input: three_users) == run_command("three.csv")
    expect run_command("-", input: three_users) == run_command("three.csv")
  })
}

test "a spreadsheet's export is read, with its quotes, CR LF and own order of columns"
    with scenarios {
  options = "- --goal purchases-per-user --min-lift -2.5 --min-users 40 --confidence 97.5"
  readout = """
    Totals              control  treatment
    users                    45         42
    visits_before           124        148
    purchases_before         42         69
    spend_cents_before  164,598    208,653
    visits                  228        220
    purchases                96         44
    spend_cents         347,991    153,650

    Assignment check: passed (planned split 50:50, p = 0.7477)

    Adjusted for earlier behavior, with 97.5% intervals. Spending is in cents.
    Measure              control  treatment              change                lift  variance cut
    spend-per-user       7790.99    3596.35  -4194.64 ± 3756.99   -78.78% to -7.44%            2%
    purchases-per-user    2.1683     1.0102    -1.1581 ± 0.8333  -76.40% to -18.77%           -2%
    visits-per-user       5.2880     5.0010    -0.2870 ± 1.9657  -38.06% to +37.97%            9%
    spend-per-visit      1473.33     719.13    -754.20 ± 683.62   -74.70% to -6.26%           -3%
    purchases-per-visit  0.41003    0.20200  -0.20803 ± 0.10963  -68.46% to -28.05%          -20%
    spend-per-purchase   3593.20    3560.05    -33.15 ± 1677.77  -40.76% to +59.51%          -18%

    Goal  purchases-per-user lift is above -2.5%  failed

    Recommendation: stop
    The goal's lift is shown to be no more than -2.5%.

    """
  with_tool(() => {
    expect run_command(options, input: "\u{feff}{samples.spreadsheet}")
      == CommandResult { stdout: readout }
  })
}

test "totals beyond 64 bits are printed exactly" with scenarios {
  rows = header
    + "control,1,1,-9223372036854775808,2,1,9223372036854775807\n"
    + "treatment,3,0,0,100000000,0,-250\n"
    + "control,0,0,-9223372036854775808,1,2,9223372036854775807\n"
  readout = """
    Totals                                  control    treatment
    users                                         2            1
    visits_before                                 1            3
    purchases_before                              1            0
    spend_cents_before  -18,446,744,073,709,551,616            0
    visits                                        3  100,000,000
    purchases                                     3            0
    spend_cents          18,446,744,073,709,551,614         -250

    Assignment check: passed (planned split 50:50, p = 0.5637)

    Adjusted for earlier behavior, with 95% intervals. Spending is in cents.
    Measure              control  treatment           change  lift  variance cut
    spend-per-user             -          -  too little data
    purchases-per-user         -          -  too little data
    visits-per-user            -          -  too little data
    spend-per-visit            -          -  too little data
    purchases-per-visit        -          -  too little data
    spend-per-purchase         -          -  too little data

    Goal  spend-per-user lift is above 0%  unclear

    Recommendation: wait
    The goal is judged once each group has 1,000 users (--min-users).

    """
  expect_readout(rows, "", readout)
}

test "input that can't be read gives no readout" with scenarios {
  with_tool(() => {
    expect run_command("x") == refusal(2, `"x": no such file or folder`)
    expect run_command("") == refusal(1, "line 1: the input is empty, with no header and no rows")
    expect run_command("", input: "a,b\n")
      == refusal(1, "line 1: the header has no column named group")
    expect run_command("", input: "{three_users}\ncontrol,1,0,0,2,1,5.00\n")
      == refusal(1, "line 6: spend_cents has to be a whole number, which fits in 64 bits")
    expect run_command("three.csv --treatment new")
      == refusal(1, "line 4: the group has to be control or new")
  })
}

test "the first bad line is named, and empty lines count toward its number" with scenarios {
  rows = "\n{header}control,1,0,0,2,1,500\n\r\ntreatment,3,1,250,1,0,0\n"
    + "Control,2,0,0,1,0,0\ntreatment,1,0,0,-1,0,0\n"
  with_tool(() => {
    write_file("users.csv", rows)
    expect run_command("users.csv")
      == refusal(1, "line 6: the group has to be control or treatment")
  })
}

test "input that can't be read gets the same errors with --brief" with scenarios {
  rows = header
    + "control,14,4,8886,14,4,9626\ncontrol,9,3,7529,6,3,8573\n"
    + "treatment,16,4,11441,16,8,12.50\ntreatment,9,6,23148,9,3,12157\n"
  with_tool(() => {
    write_file("users.csv", rows)
    expect run_command("users.csv --brief")
      == refusal(1, "line 4: spend_cents has to be a whole number, which fits in 64 bits")
    expect run_command("x --brief") == refusal(2, `"x": no such file or folder`)
  })
}

test "a header with no rows doesn't end the experiment" with scenarios {
  with_tool(() => {
    expect run_command("--day 14/14 --brief", input: "{header}\n")
      == refusal(1, "the input has a header, but no rows")
  })
}

test "any export with no users is refused, whatever the options, but one user is enough"
    with scenarios {
  titles = header.trim_end()
  empty =
    each(Text(titles), Text(header), "\u{feff}{titles}\r\n\r\n", "\n{header}\n\n", "", "\r\n\n")
  options = each("", "--brief", "--day 1/14", "--day 14/14 --min-users 0", "--split 9:1")
  with_tool(() => {
    write_file("users.csv", empty)
    for result in [run_command("users.csv {options}"), run_command(options, input: empty)] {
      expect result.exit_code == 1 and result.stdout == "" and result.stderr.contains("no rows")
    }

    for group in ["control", "treatment"] {
      expect run_command(options, input: "{header}{group},0,0,0,0,0,0").exit_code == 0
    }
  })
}

// These take more than one read.
fn export(cents: Int, pairs: Size = 4000) -> Text {
  header + "control,1,1,1,1,1,{cents}\ntreatment,1,1,1,1,1,{cents}\n".repeat(pairs)
}

test "an export that's written again while it's read isn't mixed with the new one" with scenarios {
  with_tool(() => {
    write_file("users.csv", export(100))
    (result, _) = sim.pause_at_file_operation(
      each(1..=12),
      1m,
      () => run_command("users.csv"),
      _ => write_file("users.csv", export(200)),
    )

    spending = result.stdout.lines().first_where(line => line.starts_with("spend_cents "))
    expect result.exit_code == 2
      or spending?.words().list() is some([_, "400,000", "400,000"] | [_, "800,000", "800,000"])
  })
}

test "however and whenever a file changes, the run reads one version or gives up" with scenarios {
  set_time_limit(120s)
  earlier = export(100)
  later = each(
    export(200),
    export(2000),
    export(20, 5000),
    export(200, 10),
    earlier + "control,1,1,1,1,1,1\n",
    earlier.replace("purchases,spend_cents\n", "spend_cents,purchases\n").replace("1,100", "100,1"),
    "",
  )
  operation = each(1..=16)
  with_tool(() => {
    write_file("users.csv", earlier)
    (result, change) = sim.pause_at_file_operation(
      operation,
      1m,
      () => run_command("users.csv"),
      _ => write_file("users.csv", later),
    )

    if operation == 16 { expect change is none }  // So no operation was left out.

    expect (change is not none and result.exit_code == 2 and result.stdout == "")
      or result == run_command("", input: earlier)
      or result == run_command("", input: later)
  })
}
