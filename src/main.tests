// These tests run the real main on a simulated machine.
import sim
import server/scenarios { CommandResult, run_command, write_file }

const header =
  "group,visits_before,purchases_before,spend_cents_before,visits,purchases,spend_cents\n"

const three_users =
  "{header}control,1,0,0,2,1,500\r\n\ntreatment,3,1,250,1,0,0\ncontrol,0,0,0,4,2,199"

fn with_tool(scene: fn()) {
  scenarios.run(main, autostart: false, files: [("three.csv", three_users)], scene)
}

fn refusal(exit_code: u8, message: Str) -> CommandResult {
  CommandResult { exit_code, stderr: "readout: {message}\n" }
}

test "it reads a file or standard input" with scenarios {
  with_tool(() => {
    readout = """
      Totals              control  treatment
      users                     2          1
      visits_before             1          3
      purchases_before          0          1
      spend_cents_before        0        250
      visits                    6          1
      purchases                 3          0
      spend_cents             699          0

      Assignment check: passed (planned split 50:50, p = 0.5637)

      Adjusted for earlier behavior, with 95% intervals. Spending is in cents.
      Measure              control  treatment           change  lift  variance cut
      spend-per-user             -          -  too little data
      purchases-per-user         -          -  too little data
      visits-per-user            -          -  too little data
      spend-per-visit            -          -  too little data
      purchases-per-visit        -          -  too little data
      spend-per-purchase         -          -  too little data

      Goal  spend-per-user lift is above 0%  unclear

      Recommendation: wait
      The goal is judged once each group has 1,000 users (--min-users).

      """
    expect run_command("three.csv") == CommandResult { stdout: readout }
    expect run_command("", input: three_users) == run_command("three.csv")
    expect run_command("-", input: three_users) == run_command("three.csv")
  })
}

test "input that can't be read gives no readout" with scenarios {
  with_tool(() => {
    expect run_command("x") == refusal(2, `"x": no such file or folder`)
    expect run_command("") == refusal(1, "line 1: the input is empty, with no header and no rows")
    expect run_command("", input: "a,b\n")
      == refusal(1, "line 1: the header has no column named group")
    expect run_command("", input: "{three_users}\ncontrol,1,0,0,2,1,5.00\n")
      == refusal(1, "line 6: spend_cents has to be a whole number, which fits in 64 bits")
    expect run_command("three.csv --treatment new")
      == refusal(1, "line 4: the group has to be control or new")
  })
}

test "wrong options are refused" with scenarios {
  options = each(
    "--treatment control",
    "--split 50",
    "--goal profit",
    "--goal visits-per-user --goal spend-per-user",
    "--protect visits-per-user",
    "--protect visits-per-user=-1",
    "--confidence 100",
    "--min-lift 0.001",
  )
  with_tool(() => {
    result = run_command("three.csv {options}")
    expect result.exit_code == 2 and result.stdout == ""
  })
}

// Two groups of 120 with the same past. The treatment group spends about 10% more, and visits about
// 18% less.
fn trade_off() -> Text {
  var text = Text(header)
  for i in 0..120 {
    (visits, cents) = (4 + i % 3, 800 + 100 * (i % 5))
    text.add("control,{visits},1,{cents},{visits + i % 2},1,{cents + 10 * (i % 7)}\n")
    text.add("treatment,{visits},1,{cents},{visits - i % 2},1,{cents + 100 + 10 * (i % 7)}\n")
  }

  text
}

fn judged(options: Str) -> Text {
  result = run_command(options, input: trade_off())
  expect result.exit_code == 0 and result.stderr == ""
  result.stdout
}

test "the team's criteria decide the recommendation" with scenarios {
  (options, recommendation, reason) = each(
    ("", "launch", "Every criterion is met."),
    ("--protect visits-per-user=25", "launch", "Every criterion is met."),
    ("--protect visits-per-user=18", "wait", "The goal is met, but a protected measure may"),
    ("--protect spend-per-visit=0 --protect visits-per-user=5", "stop", "A protected measure is"),
    ("--min-lift 9", "launch", "Every criterion is met."),
    ("--min-lift 9 --confidence 99.99", "wait", "It isn't yet clear"),
    ("--min-lift 12.5", "stop", "The goal's lift is shown to be no more than 12.5%."),
    ("--goal visits-per-user", "stop", "The goal's lift is shown to be no more than 0%."),
    ("--control treatment --treatment control", "stop", "The goal's lift is shown"),
  )
  with_tool(() => {
    expect judged("--min-users 120 {options}")
      .contains("Recommendation: {recommendation}\n{reason}")
  })
}

test "on the last day each wait becomes a stop, and only then does it say so" with scenarios {
  ended = "stop\nThe plan has ended without a clear answer."
  (options, recommendation, reason) = each(
    ("--min-users 121", ended, "The goal is judged once each group has 121"),
    ("--min-users 120 --min-lift 9.7", ended, "It isn't yet clear"),
    ("--min-users 120 --protect visits-per-user=18", ended, "The goal is met, but"),
    ("--min-users 120 --min-lift 12.5", "stop", "The goal's lift is shown"),
    ("--min-users 121 --protect visits-per-user=5", "stop", "A protected measure is"),
    ("--min-users 120 --min-days 3", "launch", "Every criterion is met."),
  )
  with_tool(() => {
    expect judged("--day 3/3 {options}").contains("Recommendation: {recommendation}\n{reason}")
  })
}

test "a failed assignment check names no winner" with scenarios {
  with_tool(() => {
    readout = judged("--min-users 120 --split 70:30")
    expect readout.contains("Assignment check: FAILED (planned split 70:30, p < 0.0001)")
    expect readout.contains("Recommendation: wait\nThere's no winner.")
    expect not readout.contains("Goal")
  })
}

test "a small group that has no buyer yet isn't shown to be worse" with scenarios {
  // If 1 user in 50 buys, 100 users have no buyer 13% of the time.
  rows = "control,0,0,0,3,1,2500\n".repeat(38)
    + "control,0,0,0,3,0,0\n".repeat(1862)
    + "treatment,0,0,0,3,0,0\n".repeat(100)
  with_tool(() => {
    readout = run_command("--split 95:5 --protect purchases-per-user=5", input: header + rows)
    expect readout.stdout.contains("Recommendation: wait\n")
  })
}

test "a large group that has no buyer is" with scenarios {
  rows = "control,0,0,0,3,1,2500\n".repeat(20)
    + "control,0,0,0,3,0,0\n".repeat(980)
    + "treatment,0,0,0,3,0,0\n".repeat(1000)
  with_tool(() => {
    readout = run_command("--protect purchases-per-user=5", input: header + rows)
    expect readout.stdout.contains("Recommendation: stop\nA protected measure")
  })
}

// These take more than one read.
fn export(cents: Int, pairs: Size = 4000) -> Text {
  header + "control,1,1,1,1,1,{cents}\ntreatment,1,1,1,1,1,{cents}\n".repeat(pairs)
}

test "an export that's written again while it's read isn't mixed with the new one" with scenarios {
  with_tool(() => {
    write_file("users.csv", export(100))
    (result, _) = sim.pause_at_file_operation(
      each(1..=12),
      1m,
      () => run_command("users.csv"),
      _ => write_file("users.csv", export(200)),
    )

    spending = result.stdout.lines().first_where(line => line.starts_with("spend_cents "))
    expect result.exit_code == 2
      or spending?.words().list() is some([_, "400,000", "400,000"] | [_, "800,000", "800,000"])
  })
}

test "however and whenever a file changes, the run reads one version or gives up" with scenarios {
  set_time_limit(120s)
  earlier = export(100)
  later = each(
    export(200),
    export(2000),
    export(20, 5000),
    export(200, 10),
    earlier + "control,1,1,1,1,1,1\n",
    earlier.replace("purchases,spend_cents\n", "spend_cents,purchases\n").replace("1,100", "100,1"),
    "",
  )
  operation = each(1..=16)
  with_tool(() => {
    write_file("users.csv", earlier)
    (result, change) = sim.pause_at_file_operation(
      operation,
      1m,
      () => run_command("users.csv"),
      _ => write_file("users.csv", later),
    )

    if operation == 16 { expect change is none }  // So no operation was left out.

    expect (change is not none and result.exit_code == 2 and result.stdout == "")
      or result == run_command("", input: earlier)
      or result == run_command("", input: later)
  })
}

test "a wrong plan is refused, and the option is named" with scenarios {
  (options, name) = each(
    ("--day 15/14", "--day"),
    ("--day 0/14", "--day"),
    ("--day 1/1", "--day"),
    ("--day 1/366", "--day"),
    ("--day -1/14", "--day"),
    ("--day 3", "--day"),
    ("--day", "--day"),
    ("--day 3/14 --day 3/14", "--day"),
    ("--min-days 3", "--min-days"),
    ("--day 3/14 --min-days 0", "--min-days"),
    ("--day 3/14 --min-days -1", "--min-days"),
    ("--day 3/14 --min-days 15", "--min-days"),
    ("--day 3/365 --min-days 366", "--min-days"),
    ("--day 3/14 --min-days 2.5", "--min-days"),
    ("--day 3/14 --min-days 3 --min-days 3", "--min-days"),
  )
  with_tool(() => {
    result = run_command("three.csv {options}")
    expect result.exit_code == 2 and result.stdout == ""
    expect result.stderr.starts_with("readout: {name}")
  })
}

fn expect_readout(rows: Str, options: Str, readout: Str) {
  with_tool(() => {
    write_file("users.csv", rows)
    expect run_command("users.csv {options}") == CommandResult { stdout: readout }
  })
}

const modest_gain: Str = embed "samples/modest_gain.csv"

test "a plan widens the intervals, even on its last day" with scenarios {
  options = "--min-users 30 --protect visits-per-user=5 --protect spend-per-purchase=10 --day 14/14"
  readout = """
    Totals              control  treatment
    users                    40         40
    visits_before           457        475
    purchases_before        196        182
    spend_cents_before  512,442    462,273
    visits                  456        485
    purchases               194        241
    spend_cents         493,910    621,971

    Assignment check: passed (planned split 50:50, p = 1.0000)
    Plan: day 14 of 14. The intervals allow for a look on every day.

    Adjusted for earlier behavior, with 95% intervals. Spending is in cents.
    Measure               control  treatment              change               lift  variance cut
    spend-per-user       12424.12   15472.91  +3048.79 ± 2936.41  +0.80% to +53.86%           25%
    purchases-per-user     4.9598     5.9152    +0.9554 ± 1.0092  -1.01% to +43.66%            8%
    visits-per-user        11.560     11.965      +0.405 ± 0.963  -4.64% to +12.47%           59%
    spend-per-visit       1074.75    1293.18    +218.43 ± 224.89  -0.55% to +45.57%           15%
    purchases-per-visit   0.42905    0.49438  +0.06533 ± 0.07529  -2.16% to +35.67%           -5%
    spend-per-purchase    2504.97    2615.78    +110.82 ± 191.78  -3.17% to +12.55%           73%

    Goal       spend-per-user lift is above 0%          met
    Protected  visits-per-user falls by at most 5%      met
    Protected  spend-per-purchase falls by at most 10%  met

    Recommendation: launch
    Every criterion is met.

    """
  expect_readout(modest_gain, options, readout)
}

const lopsided: Str = embed "samples/lopsided.csv"

test "a failed assignment check says to wait, even on the last day" with scenarios {
  options = "--min-users 10 --day 5/5"
  readout = """
    Totals              control  treatment
    users                    16         48
    visits_before           177        519
    purchases_before         59        203
    spend_cents_before  137,822    521,227
    visits                  169        513
    purchases                74        415
    spend_cents         192,019  1,047,008

    Assignment check: FAILED (planned split 50:50, p < 0.0001)
    Plan: day 5 of 5. The intervals allow for a look on every day.

    Adjusted for earlier behavior, with 95% intervals. Spending is in cents.
    Measure               control  treatment              change                 lift  variance cut
    spend-per-user       13179.24   21419.98  +8240.74 ± 4529.51  +24.22% to +112.65%           53%
    purchases-per-user     4.6203     8.6474    +4.0272 ± 1.5282  +47.05% to +141.02%           24%
    visits-per-user        10.488     10.712      +0.225 ± 1.714   -12.95% to +21.41%           48%
    spend-per-visit       1256.64    1999.55    +742.91 ± 309.70  +30.40% to +101.10%           58%
    purchases-per-visit   0.44054    0.80723  +0.36669 ± 0.09901  +51.17% to +130.88%          -17%
    spend-per-purchase    2852.49    2477.04    -375.45 ± 404.86    -24.69% to +1.18%           44%

    Recommendation: wait
    There's no winner. The group sizes don't fit the planned split, so the estimates can't be
    trusted. More users won't mend that: find the fault in assignment or logging.

    """
  expect_readout(lopsided, options, readout)
}

const large_gain: Str = embed "samples/large_gain.csv"

test "a goal that's met on day 3 waits for a full week" with scenarios {
  options = "--min-users 30 --day 3/14"
  readout = """
    Totals              control  treatment
    users                    36         33
    visits_before           386        344
    purchases_before        164        147
    spend_cents_before  451,871    376,054
    visits                  411        363
    purchases               157        274
    spend_cents         426,378    697,839

    Assignment check: passed (planned split 50:50, p = 0.7180)
    Plan: day 3 of 14. The intervals allow for a look on every day.

    Adjusted for earlier behavior, with 95% intervals. Spending is in cents.
    Measure               control  treatment               change                 lift  variance cut
    spend-per-user       11105.47   21952.13  +10846.66 ± 6659.03  +30.37% to +211.64%           50%
    purchases-per-user     4.2494     8.4249     +4.1755 ± 2.3575  +35.08% to +194.94%           35%
    visits-per-user        11.298     11.130       -0.168 ± 2.102   -18.31% to +19.27%           61%
    spend-per-visit        982.98    1972.38     +989.40 ± 431.86  +47.80% to +193.57%           50%
    purchases-per-visit   0.37613    0.75697   +0.38084 ± 0.15397  +51.11% to +181.20%            5%
    spend-per-purchase    2613.41    2605.63       -7.78 ± 371.55   -13.52% to +15.30%           69%

    Goal  spend-per-user lift is above 0%  met

    Recommendation: wait
    The goal is judged from day 7 (--min-days).

    """
  expect_readout(large_gain, options, readout)
}

test "a team can choose to judge it sooner" with scenarios {
  options = "--min-users 30 --confidence 90 --day 3/14 --min-days 3"
  readout = """
    Totals              control  treatment
    users                    36         33
    visits_before           386        344
    purchases_before        164        147
    spend_cents_before  451,871    376,054
    visits                  411        363
    purchases               157        274
    spend_cents         426,378    697,839

    Assignment check: passed (planned split 50:50, p = 0.7180)
    Plan: day 3 of 14. The intervals allow for a look on every day.

    Adjusted for earlier behavior, with 90% intervals. Spending is in cents.
    Measure               control  treatment               change                 lift  variance cut
    spend-per-user       11105.47   21952.13  +10846.66 ± 6287.15  +33.39% to +202.23%           50%
    purchases-per-user     4.2494     8.4249     +4.1755 ± 2.2259  +37.97% to +187.65%           35%
    visits-per-user        11.298     11.130       -0.168 ± 1.984   -17.45% to +17.95%           61%
    spend-per-visit        982.98    1972.38     +989.40 ± 407.23  +50.38% to +186.09%           50%
    purchases-per-visit   0.37613    0.75697   +0.38084 ± 0.14519  +53.52% to +175.26%            5%
    spend-per-purchase    2613.41    2605.63       -7.78 ± 349.99   -12.81% to +14.29%           69%

    Goal  spend-per-user lift is above 0%  met

    Recommendation: launch
    Every criterion is met.

    """
  expect_readout(large_gain, options, readout)
}

const visits_in_doubt: Str = embed "samples/visits_in_doubt.csv"

test "a plan that ends with a protected measure still unclear says to stop" with scenarios {
  options = "--min-users 30 --protect visits-per-user=5 --protect spend-per-purchase=10 --day 14/14"
  readout = """
    Totals              control  treatment
    users                    40         40
    visits_before           462        450
    purchases_before        201        163
    spend_cents_before  495,412    406,067
    visits                  455        457
    purchases               178        224
    spend_cents         435,494    544,979

    Assignment check: passed (planned split 50:50, p = 1.0000)
    Plan: day 14 of 14. The intervals allow for a look on every day.

    Adjusted for earlier behavior, with 95% intervals. Spending is in cents.
    Measure               control  treatment              change               lift  variance cut
    spend-per-user       10615.95   13895.87  +3279.92 ± 2900.67  +3.14% to +68.54%           36%
    purchases-per-user     4.3406     5.7094    +1.3688 ± 1.1363  +4.74% to +67.43%           14%
    visits-per-user        11.168     11.632      +0.464 ± 1.069  -5.18% to +14.78%           64%
    spend-per-visit        950.55    1194.65    +244.10 ± 231.48  +1.18% to +57.29%           22%
    purchases-per-visit   0.38866    0.49084  +0.10219 ± 0.09039  +2.72% to +55.88%          -16%
    spend-per-purchase    2445.72    2433.87     -11.86 ± 204.71   -8.57% to +8.23%           69%

    Goal       spend-per-user lift is above 0%          met
    Protected  visits-per-user falls by at most 5%      unclear
    Protected  spend-per-purchase falls by at most 10%  met

    Recommendation: stop
    The plan has ended without a clear answer.
    The goal is met, but a protected measure may be worse than its margin allows.

    """
  expect_readout(visits_in_doubt, options, readout)
}

test "an unclear criterion says what the last day would have to show" with scenarios {
  options = "--min-users 30 --protect visits-per-user=5 --protect spend-per-purchase=10 --day 7/14"
  readout = """
    Totals              control  treatment
    users                    40         40
    visits_before           457        475
    purchases_before        196        182
    spend_cents_before  512,442    462,273
    visits                  456        485
    purchases               194        241
    spend_cents         493,910    621,971

    Assignment check: passed (planned split 50:50, p = 1.0000)
    Plan: day 7 of 14. The intervals allow for a look on every day.

    Adjusted for earlier behavior, with 95% intervals. Spending is in cents.
    Measure               control  treatment              change               lift  variance cut
    spend-per-user       12424.12   15472.91  +3048.79 ± 4307.20  -9.31% to +69.71%           25%
    purchases-per-user     4.9598     5.9152    +0.9554 ± 1.4803  -9.57% to +56.62%            8%
    visits-per-user        11.560     11.965      +0.405 ± 1.413  -8.21% to +17.02%           59%
    spend-per-visit       1074.75    1293.18    +218.43 ± 330.79  -9.66% to +59.16%           15%
    purchases-per-visit   0.42905    0.49438  +0.06533 ± 0.11075  -9.69% to +46.47%           -5%
    spend-per-purchase    2504.97    2615.78    +110.82 ± 283.06  -6.70% to +16.63%           73%

    Goal       spend-per-user lift is above 0%          unclear  needs about +16.8% on day 14
    Protected  visits-per-user falls by at most 5%      unclear  needs about +0.9% on day 14
    Protected  spend-per-purchase falls by at most 10%  met

    Recommendation: wait
    It isn't yet clear whether the goal is met.

    """
  expect_readout(modest_gain, options, readout)
}

const fewer_visits: Str = embed "samples/fewer_visits.csv"

test "harm stops the test on its first day" with scenarios {
  options = "--protect visits-per-user=5 --day 1/14"
  readout = """
    Totals              control  treatment
    users                    30         30
    visits_before           339        338
    purchases_before        134        132
    spend_cents_before  318,439    344,051
    visits                  332        212
    purchases               145         94
    spend_cents         353,927    245,077

    Assignment check: passed (planned split 50:50, p = 1.0000)
    Plan: day 1 of 14. The intervals allow for a look on every day.

    Adjusted for earlier behavior, with 95% intervals. Spending is in cents.
    Measure               control  treatment              change                lift  variance cut
    spend-per-user       12201.66    7765.14  -4436.51 ± 5238.12   -63.21% to +9.84%           23%
    purchases-per-user     4.8528     3.1139    -1.7389 ± 2.1222  -63.06% to +11.64%           -3%
    visits-per-user        11.032      7.101      -3.931 ± 2.102  -49.22% to -18.42%           57%
    spend-per-visit       1106.00    1093.51     -12.49 ± 519.66  -40.37% to +64.87%           33%
    purchases-per-visit   0.43987    0.43851  -0.00136 ± 0.21343  -40.61% to +65.98%           -4%
    spend-per-purchase    2514.38    2493.70     -20.68 ± 479.60  -18.12% to +21.02%           68%

    Goal       spend-per-user lift is above 0%      unclear  needs about +6.0% on day 14
    Protected  visits-per-user falls by at most 5%  failed

    Recommendation: stop
    A protected measure is shown to be worse than its margin allows.

    """
  expect_readout(fewer_visits, options, readout)
}

const clear_win: Str = embed "samples/clear_win.csv"

test "--brief prints one line in place of the readout" with scenarios {
  options = "--min-users 30 --protect visits-per-user=10 --brief"
  line = "launch: treatment beats control on spend-per-user (+31.29% to +112.59%). "
    + "Every criterion is met.\n"
  expect_readout(clear_win, options, line)
}

const new_page_loses: Str = embed "samples/new_page_loses.csv"

test "the line names the groups as the options do, and gives the treatment's lift whoever won"
    with scenarios {
  options =
    "--brief --goal purchases-per-visit --min-users 30 --control old-page --treatment new-page"
  line = "stop: old-page beats new-page on purchases-per-visit (-59.68% to -32.69%). "
    + "The goal's lift is shown to be no more than 0%.\n"
  with_tool(() => {
    expect run_command(options, input: new_page_loses) == CommandResult { stdout: line }
  })
}

const early_days: Str = embed "samples/early_days.csv"

test "the line gives the plan's day" with scenarios {
  options = "--min-users 30 --day 3/14 --brief"
  line = "wait (day 3 of 14): no clear winner on spend-per-user (-23.05% to +158.59%). "
    + "The goal is judged from day 7 (--min-days).\n"
  expect_readout(early_days, options, line)
}

const short_of_min_lift: Str = embed "samples/short_of_min_lift.csv"

test "the line can name a winner that misses the minimum lift, and joins a reason's lines"
    with scenarios {
  options = "--min-users 30 --min-lift 25 --day 14/14 --brief"
  line = "stop (day 14 of 14): treatment beats control on spend-per-user (+9.34% to +81.86%). "
    + "The plan has ended without a clear answer. It isn't yet clear whether the goal is met.\n"
  expect_readout(short_of_min_lift, options, line)
}

const win_with_harm: Str = embed "samples/win_with_harm.csv"

test "the line says to stop for harm, even if the treatment won on the goal" with scenarios {
  options =
    "--goal purchases-per-visit --min-users 30 --protect visits-per-user=2 --day 8/14 --brief"
  line =
    "stop (day 8 of 14): treatment beats control on purchases-per-visit (+56.54% to +167.49%). "
      + "A protected measure is shown to be worse than its margin allows.\n"
  expect_readout(win_with_harm, options, line)
}

const lift_from_zero: Str = embed "samples/lift_from_zero.csv"

test "a lift that starts at +0.00% has no clear winner" with scenarios {
  options = "--min-users 30 --brief"
  line = "wait: no clear winner on spend-per-user (+0.00% to +64.63%). "
    + "It isn't yet clear whether the goal is met.\n"
  expect_readout(lift_from_zero, options, line)
}

test "with too little data the line says that the lift is unknown" with scenarios {
  rows = header
    + "treatment,4,2,5626,6,2,4592\ntreatment,18,7,21210,16,5,14786\n"
    + "control,17,10,27240,15,6,15159\ncontrol,12,5,16125,12,6,19299\n"
  line = "wait: no clear winner on spend-per-user (lift unknown). "
    + "The goal is judged once each group has 1,000 users (--min-users).\n"
  expect_readout(rows, "--brief", line)
}

test "after a failed assignment check the line names no winner, on either side" with scenarios {
  (options, lift) = each(
    ("", "+24.22% to +112.65%"),
    ("--control treatment --treatment control", "-52.98% to -19.49%"),
  )
  line = "wait (day 5 of 5): no clear winner on spend-per-user ({lift}). "
    + "There's no winner. The group sizes don't fit the planned split, so the estimates can't be "
    + "trusted. More users won't mend that: find the fault in assignment or logging.\n"
  expect_readout(lopsided, "--min-users 10 --day 5/5 --brief {options}", line)
}

test "errors are the same with --brief" with scenarios {
  rows = header
    + "control,14,4,8886,14,4,9626\ncontrol,9,3,7529,6,3,8573\n"
    + "treatment,16,4,11441,16,8,12.50\ntreatment,9,6,23148,9,3,12157\n"
  with_tool(() => {
    write_file("users.csv", rows)
    expect run_command("users.csv --brief")
      == refusal(1, "line 4: spend_cents has to be a whole number, which fits in 64 bits")
    expect run_command("x --brief") == refusal(2, `"x": no such file or folder`)
  })
}

test "--brief can't be given twice, and takes no value" with scenarios {
  (options, message) = each(
    ("--brief --brief", "--brief was given twice"),
    ("--brief --min-users 1 --brief --", "--brief was given twice"),
    ("--brief=false", "--brief doesn't take a value"),
  )
  with_tool(() => {
    expect run_command("three.csv {options}") == refusal(2, "{message} (see --help)")
  })
}

test "a file or a group that's named --brief isn't a repeat" with scenarios {
  with_tool(() => {
    write_file("--brief", three_users.replace("control", "--brief"))
    result = run_command("--brief --control=--brief -- --brief")
    expect result.exit_code == 0 and result == run_command("three.csv --brief")
  })
}

const more_visits = "--goal visits-per-user --protect spend-per-user=2 --min-users 100"
const ten_subscribers: Str = embed "samples/ten_subscribers.csv"

test "ten subscribers who renew don't show that spending is safe" with scenarios {
  readout = """
    Totals              control  treatment
    users                   200        200
    visits_before           721        682
    purchases_before         10          0
    spend_cents_before    9,990          0
    visits                  730        899
    purchases                10          0
    spend_cents           9,990          0

    Assignment check: passed (planned split 50:50, p = 1.0000)

    Adjusted for earlier behavior, with 95% intervals. Spending is in cents.
    Measure              control  treatment            change                lift  variance cut
    spend-per-user             -          -   too little data
    purchases-per-user         -          -   too little data
    visits-per-user       3.5609     4.5841  +1.0233 ± 0.1504  +23.84% to +33.99%           82%
    spend-per-visit            -          -   too little data
    purchases-per-visit        -          -   too little data
    spend-per-purchase         -          -   too little data

    Goal       visits-per-user lift is above 0%    met
    Protected  spend-per-user falls by at most 2%  unclear

    Recommendation: wait
    The goal is met, but a protected measure may be worse than its margin allows.

    """
  expect_readout(ten_subscribers, more_visits, readout)
}

const many_subscribers: Str = embed "samples/many_subscribers.csv"

test "nor do 99 in a group, but 100 do" with scenarios {
  (last_user, line) = each(
    (
      "treatment,2,0,0,4,0,0",
      "wait: treatment beats control on visits-per-user (+16.67% to +27.77%). "
        + "The goal is met, but a protected measure may be worse than its margin allows.\n",
    ),
    (
      "treatment,2,1,999,4,1,980",
      "launch: treatment beats control on visits-per-user (+16.75% to +27.86%). "
        + "Every criterion is met.\n",
    ),
  )
  expect_readout("{many_subscribers}{last_user}", "{more_visits} --brief", line)
}

const bundle_in_treatment: Str = embed "samples/bundle_in_treatment.csv"

test "a bundle with few buyers isn't stopped for harm" with scenarios {
  options = "--split 4:1 --protect spend-per-user=0 --min-users 100 --day 10/14"
  readout = """
    Totals              control  treatment
    users                   600        150
    visits_before             0          0
    purchases_before          0          0
    spend_cents_before        0          0
    visits                1,491        394
    purchases               240          7
    spend_cents         688,664     58,616

    Assignment check: passed (planned split 4:1, p = 1.0000)
    Plan: day 10 of 14. The intervals allow for a look on every day.

    Adjusted for earlier behavior, with 95% intervals. Spending is in cents.
    Measure              control  treatment               change                   lift  variance cut
    spend-per-user       1147.77     390.77     -757.00 ± 642.83    -117.29% to +44.14%            0%
    purchases-per-user   0.40000    0.04667   -0.35333 ± 0.11010     -99.95% to -74.40%            0%
    visits-per-user       2.4850     2.6267     +0.1417 ± 0.2792      -5.43% to +17.68%            0%
    spend-per-visit       461.88     148.77     -313.11 ± 248.65    -116.55% to +37.02%            0%
    purchases-per-visit  0.16097    0.01777   -0.14320 ± 0.04705    -100.02% to -74.08%            0%
    spend-per-purchase   2869.43    8373.71  +5504.28 ± 14745.50  -324.85% to +1099.42%            0%

    Goal       spend-per-user lift is above 0%     unclear  needs about +39.9% on day 14
    Protected  spend-per-user falls by at most 0%  unclear  needs about +39.9% on day 14

    Recommendation: wait
    It isn't yet clear whether the goal is met.

    """
  expect_readout(bundle_in_treatment, options, readout)
}

const bundle_in_control: Str = embed "samples/bundle_in_control.csv"

test "nor is it beaten when it's the control" with scenarios {
  line = "wait: no clear winner on spend-per-user (-111.13% to +594.75%). "
    + "It isn't yet clear whether the goal is met.\n"
  expect_readout(bundle_in_control, "--split 1:4 --min-users 100 --brief", line)
}

const broken_checkout: Str = embed "samples/broken_checkout.csv"

test "a checkout that sells nothing is stopped early" with scenarios {
  options = "--split 4:1 --protect spend-per-user=0 --day 3/14 --brief"
  line = "stop (day 3 of 14): control beats treatment on spend-per-user (-100.00% to -54.22%). "
    + "A protected measure is shown to be worse than its margin allows.\n"
  expect_readout(broken_checkout, options, line)
}

const two_prices: Str = embed "samples/two_prices.csv"

test "twelve buyers who all chose the cheaper product don't lose on order size" with scenarios {
  readout = """
    Totals              control  treatment
    users                   200        200
    visits_before             0          0
    purchases_before          0          0
    spend_cents_before        0          0
    visits                  486        491
    purchases                12         60
    spend_cents          11,988    131,148

    Assignment check: passed (planned split 50:50, p = 1.0000)

    Adjusted for earlier behavior, with 95% intervals. Spending is in cents.
    Measure              control  treatment              change                   lift  variance cut
    spend-per-user         59.94     655.74    +595.80 ± 272.72  +202.56% to +6717.10%            0%
    purchases-per-user   0.06000    0.30000  +0.24000 ± 0.07215  +193.86% to +1039.41%            0%
    visits-per-user       2.4300     2.4550    +0.0250 ± 0.2251      -7.89% to +10.81%            0%
    spend-per-visit        24.67     267.10    +242.44 ± 113.30  +194.55% to +6778.70%            0%
    purchases-per-visit  0.02469    0.12220  +0.09751 ± 0.03117  +182.65% to +1019.63%            0%
    spend-per-purchase    999.00    2185.80  +1186.80 ± 1938.70    -36.21% to +650.41%            0%

    Goal  spend-per-purchase lift is above 0%  unclear

    Recommendation: wait
    It isn't yet clear whether the goal is met.

    """
  expect_readout(two_prices, "--goal spend-per-purchase --min-users 100", readout)
}

test "a header with no rows doesn't end the experiment" with scenarios {
  with_tool(() => {
    expect run_command("--day 14/14 --brief", input: "{header}\n")
      == refusal(1, "the input has a header, but no rows")
  })
}

test "any export with no users is refused, whatever the options, but one user is enough"
    with scenarios {
  titles = header.trim_end()
  empty =
    each(Text(titles), Text(header), "\u{feff}{titles}\r\n\r\n", "\n{header}\n\n", "", "\r\n\n")
  options = each("", "--brief", "--day 1/14", "--day 14/14 --min-users 0", "--split 9:1")
  with_tool(() => {
    write_file("users.csv", empty)
    for result in [run_command("users.csv {options}"), run_command(options, input: empty)] {
      expect result.exit_code == 1 and result.stdout == "" and result.stderr.contains("no rows")
    }

    for group in ["control", "treatment"] {
      expect run_command(options, input: "{header}{group},0,0,0,0,0,0").exit_code == 0
    }
  })
}

// Text can't be embedded with its byte-order mark, so the test puts that back.
const spreadsheet: Str = embed "samples/spreadsheet.csv"

test "a spreadsheet's export is read, with its quotes, CR LF and own order of columns"
    with scenarios {
  options = "- --goal purchases-per-user --min-lift -2.5 --min-users 40 --confidence 97.5"
  readout = """
    Totals              control  treatment
    users                    45         42
    visits_before           124        148
    purchases_before         42         69
    spend_cents_before  164,598    208,653
    visits                  228        220
    purchases                96         44
    spend_cents         347,991    153,650

    Assignment check: passed (planned split 50:50, p = 0.7477)

    Adjusted for earlier behavior, with 97.5% intervals. Spending is in cents.
    Measure              control  treatment              change                lift  variance cut
    spend-per-user       7790.99    3596.35  -4194.64 ± 3756.99   -78.78% to -7.44%            2%
    purchases-per-user    2.1683     1.0102    -1.1581 ± 0.8333  -76.40% to -18.77%           -2%
    visits-per-user       5.2880     5.0010    -0.2870 ± 1.9657  -38.06% to +37.97%            9%
    spend-per-visit      1473.33     719.13    -754.20 ± 683.62   -74.70% to -6.26%           -3%
    purchases-per-visit  0.41003    0.20200  -0.20803 ± 0.10963  -68.46% to -28.05%          -20%
    spend-per-purchase   3593.20    3560.05    -33.15 ± 1677.77  -40.76% to +59.51%          -18%

    Goal  purchases-per-user lift is above -2.5%  failed

    Recommendation: stop
    The goal's lift is shown to be no more than -2.5%.

    """
  with_tool(() => {
    expect run_command(options, input: "\u{feff}{spreadsheet}") == CommandResult { stdout: readout }
  })
}

const no_control_buyers: Str = embed "samples/no_control_buyers.csv"

test "a win over a control with no buyers has an unknown lift, so the plan ends in a stop"
    with scenarios {
  readout = """
    Totals              control  treatment
    users                    40         40
    visits_before             0          0
    purchases_before          0          0
    spend_cents_before        0          0
    visits                  115        131
    purchases                 0         17
    spend_cents               0     53,990

    Assignment check: passed (planned split 50:50, p = 1.0000)
    Plan: day 7 of 7. The intervals allow for a look on every day.

    Adjusted for earlier behavior, with 95% intervals. Spending is in cents.
    Measure              control  treatment              change                lift  variance cut
    spend-per-user          0.00    1349.75   +1349.75 ± 609.31             unknown            0%
    purchases-per-user   0.00000    0.42500  +0.42500 ± 0.18454             unknown            0%
    visits-per-user       2.8750     3.2750    +0.4000 ± 0.8057  -12.55% to +48.98%            0%
    spend-per-visit         0.00     412.14    +412.14 ± 212.91             unknown            0%
    purchases-per-visit  0.00000    0.12977  +0.12977 ± 0.06443             unknown            0%
    spend-per-purchase         -          -     too little data

    Goal  spend-per-user lift is above 0%  unclear

    Recommendation: stop
    The plan has ended without a clear answer.
    It isn't yet clear whether the goal is met.

    """
  expect_readout(no_control_buyers, "--min-users 40 --day 7/7", readout)
}

const one_price: Str = embed "samples/one_price.csv"

test "30 buyers who all paid one price meet a margin of 0 on order size" with scenarios {
  options = "--goal purchases-per-user --protect spend-per-purchase=0 --min-users 100"
  readout = """
    Totals              control  treatment
    users                   120        120
    visits_before             0          0
    purchases_before          0          0
    spend_cents_before        0          0
    visits                  279        292
    purchases                30         60
    spend_cents          29,970     59,940

    Assignment check: passed (planned split 50:50, p = 1.0000)

    Adjusted for earlier behavior, with 95% intervals. Spending is in cents.
    Measure              control  treatment              change                 lift  variance cut
    spend-per-user        249.75     499.50    +249.75 ± 119.94  +42.36% to +201.51%            0%
    purchases-per-user   0.25000    0.50000  +0.25000 ± 0.12006  +42.36% to +201.51%            0%
    visits-per-user       2.3250     2.4333    +0.1083 ± 0.2907    -7.41% to +18.34%            0%
    spend-per-visit       107.42     205.27      +97.85 ± 52.51  +34.42% to +187.75%            0%
    purchases-per-visit  0.10753    0.20548  +0.09795 ± 0.05256  +34.42% to +187.75%            0%
    spend-per-purchase    999.00     999.00        +0.00 ± 0.00     +0.00% to +0.00%             -

    Goal       purchases-per-user lift is above 0%     met
    Protected  spend-per-purchase falls by at most 0%  met

    Recommendation: launch
    Every criterion is met.

    """
  expect_readout(one_price, options, readout)
}

test "totals beyond 64 bits are printed exactly" with scenarios {
  rows = header
    + "control,1,1,-9223372036854775808,2,1,9223372036854775807\n"
    + "treatment,3,0,0,100000000,0,-250\n"
    + "control,0,0,-9223372036854775808,1,2,9223372036854775807\n"
  readout = """
    Totals                                  control    treatment
    users                                         2            1
    visits_before                                 1            3
    purchases_before                              1            0
    spend_cents_before  -18,446,744,073,709,551,616            0
    visits                                        3  100,000,000
    purchases                                     3            0
    spend_cents          18,446,744,073,709,551,614         -250

    Assignment check: passed (planned split 50:50, p = 0.5637)

    Adjusted for earlier behavior, with 95% intervals. Spending is in cents.
    Measure              control  treatment           change  lift  variance cut
    spend-per-user             -          -  too little data
    purchases-per-user         -          -  too little data
    visits-per-user            -          -  too little data
    spend-per-visit            -          -  too little data
    purchases-per-visit        -          -  too little data
    spend-per-purchase         -          -  too little data

    Goal  spend-per-user lift is above 0%  unclear

    Recommendation: wait
    The goal is judged once each group has 1,000 users (--min-users).

    """
  expect_readout(rows, "", readout)
}

const lopsided_win: Str = embed "samples/lopsided_win.csv"

test "after a failed assignment check the brief line keeps the lift, with no plan too"
    with scenarios {
  line = "wait: no clear winner on spend-per-user (+46.97% to +757.98%). "
    + "There's no winner. The group sizes don't fit the planned split, so the estimates can't be "
    + "trusted. More users won't mend that: find the fault in assignment or logging.\n"
  expect_readout(lopsided_win, "--min-users 10 --brief", line)
}

const unequal_accounts: Str = embed "samples/unequal_accounts.csv"

test "among very unequal accounts, a checkout that sells nothing can get a wait" with scenarios {
  line = "wait: no clear winner on spend-per-user (lift unknown). "
    + "It isn't yet clear whether the goal is met.\n"
  expect_readout(unequal_accounts, "--protect spend-per-user=2 --min-users 40 --brief", line)
}

test "the first bad line is named, and empty lines count toward its number" with scenarios {
  rows = "\n{header}control,1,0,0,2,1,500\n\r\ntreatment,3,1,250,1,0,0\n"
    + "Control,2,0,0,1,0,0\ntreatment,1,0,0,-1,0,0\n"
  with_tool(() => {
    write_file("users.csv", rows)
    expect run_command("users.csv")
      == refusal(1, "line 6: the group has to be control or treatment")
  })
}

test "a repeated --brief is refused before the input is read" with scenarios {
  with_tool(() => {
    expect run_command("--brief --min-users 1 --brief", input: header)
      == refusal(2, "--brief was given twice (see --help)")
  })
}
