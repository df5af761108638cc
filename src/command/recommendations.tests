// What's recommended, and why, by the team's criteria and the assignment check.
import server/scenarios { run_command }
import ../main { expect_readout, header, with_tool }
import ../samples

// Two groups of 120 with the same past. The treatment group spends about 10% more, and visits about
// 18% less.
fn trade_off_export() -> Text {
  var text = Text(header)
  for i in 0..120 {
    (visits, cents) = (4 + i % 3, 800 + 100 * (i % 5))
    text.add("control,{visits},1,{cents},{visits + i % 2},1,{cents + 10 * (i % 7)}\n")
    text.add("treatment,{visits},1,{cents},{visits - i % 2},1,{cents + 100 + 10 * (i % 7)}\n")
  }

  text
}

fn judged(options: Str) -> Text {
  result = run_command(options, input: trade_off_export())
  expect result.exit_code == 0 and result.stderr == ""
  result.stdout
}

test "the team's criteria decide the recommendation" with scenarios {
  (options, recommendation, reason) = each(
    ("", "launch", "Every criterion is met."),
    ("--protect visits-per-user=25", "launch", "Every criterion is met."),
    ("--protect visits-per-user=18", "wait", "The goal is met, but a protected measure may"),
    ("--protect spend-per-visit=0 --protect visits-per-user=5", "stop", "A protected measure is"),
    ("--min-lift 9", "launch", "Every criterion is met."),
    ("--min-lift 9 --confidence 99.99", "wait", "It isn't yet clear"),
    ("--min-lift 12.5", "stop", "The goal's lift is shown to be no more than 12.5%."),
    ("--goal visits-per-user", "stop", "The goal's lift is shown to be no more than 0%."),
    ("--control treatment --treatment control", "stop", "The goal's lift is shown"),
  )
  with_tool(() => {
    expect judged("--min-users 120 {options}")
      .contains("Recommendation: {recommendation}\n{reason}")
  })
}

test "on the last day each wait becomes a stop, and only then does it say so" with scenarios {
  ended = "stop\nThe plan has ended without a clear answer."
  (options, recommendation, reason) = each(
    ("--min-users 121", ended, "The goal is judged once each group has 121"),
    ("--min-users 120 --min-lift 9.7", ended, "It isn't yet clear"),
    ("--min-users 120 --protect visits-per-user=18", ended, "The goal is met, but"),
    ("--min-users 120 --min-lift 12.5", "stop", "The goal's lift is shown"),
    ("--min-users 121 --protect visits-per-user=5", "stop", "A protected measure is"),
    ("--min-users 120 --min-days 3", "launch", "Every criterion is met."),
  )
  with_tool(() => {
    expect judged("--day 3/3 {options}").contains("Recommendation: {recommendation}\n{reason}")
  })
}

test "a failed assignment check names no winner" with scenarios {
  with_tool(() => {
    readout = judged("--min-users 120 --split 70:30")
    expect readout.contains("Assignment check: FAILED (planned split 70:30, p < 0.0001)")
    expect readout.contains("Recommendation: wait\nThere's no winner.")
    expect not readout.contains("Goal")
  })
}

test "a failed assignment check says to wait, even on the last day" with scenarios {
  options = "--min-users 10 --day 5/5"
  readout = """
    Totals              control  treatment
    users                    16         48
    visits_before           177        519
    purchases_before         59        203
    spend_cents_before  137,822    521,227
    visits                  169        513
    purchases                74        415
    spend_cents         192,019  1,047,008

    Assignment check: FAILED (planned split 50:50, p < 0.0001)
    Plan: day 5 of 5. The intervals allow for a look on every day.

    Adjusted for earlier behavior, with 95% intervals. Spending is in cents.
    Measure               control  treatment              change                 lift  variance cut
    spend-per-user       13179.24   21419.98  +8240.74 ± 4529.51  +24.22% to +112.65%           53%
    purchases-per-user     4.6203     8.6474    +4.0272 ± 1.5282  +47.05% to +141.02%           24%
    visits-per-user        10.488     10.712      +0.225 ± 1.714   -12.95% to +21.41%           48%
    spend-per-visit       1256.64    1999.55    +742.91 ± 309.70  +30.40% to +101.10%           58%
    purchases-per-visit   0.44054    0.80723  +0.36669 ± 0.09901  +51.17% to +130.88%          -17%
    spend-per-purchase    2852.49    2477.04    -375.45 ± 404.86    -24.69% to +1.18%           44%

    Recommendation: wait
    There's no winner. The group sizes don't fit the planned split, so the estimates can't be
    trusted. More users won't mend that: find the fault in assignment or logging.

    """
  expect_readout(samples.lopsided, options, readout)
}
