// The line that --brief prints.
import server/scenarios { CommandResult, run_command }
import ../main { expect_readout, header, with_tool }
import ../samples

test "--brief prints one line in place of the readout" with scenarios {
  options = "--min-users 30 --protect visits-per-user=10 --brief"
  line = "launch: treatment beats control on spend-per-user (+31.29% to +112.59%). "
    + "Every criterion is met.\n"
  expect_readout(samples.clear_win, options, line)
}

test "the brief line names the groups as the options do, and gives the treatment's lift"
    with scenarios {
  options =
    "--brief --goal purchases-per-visit --min-users 30 --control old-page --treatment new-page"
  line = "stop: old-page beats new-page on purchases-per-visit (-59.68% to -32.69%). "
    + "The goal's lift is shown to be no more than 0%.\n"
  with_tool(() => {
    expect run_command(options, input: samples.new_page_loses) == CommandResult { stdout: line }
  })
}

test "the brief line gives the plan's day" with scenarios {
  options = "--min-users 30 --day 3/14 --brief"
  line = "wait (day 3 of 14): no clear winner on spend-per-user (-23.05% to +158.59%). "
    + "The goal is judged from day 7 (--min-days).\n"
  expect_readout(samples.early_days, options, line)
}

test "the brief line can name a winner that misses the minimum lift, and joins a reason's lines"
    with scenarios {
  options = "--min-users 30 --min-lift 25 --day 14/14 --brief"
  line = "stop (day 14 of 14): treatment beats control on spend-per-user (+9.34% to +81.86%). "
    + "The plan has ended without a clear answer. It isn't yet clear whether the goal is met.\n"
  expect_readout(samples.short_of_min_lift, options, line)
}

test "the brief line says to stop for harm, even if the treatment won on the goal" with scenarios {
  options =
    "--goal purchases-per-visit --min-users 30 --protect visits-per-user=2 --day 8/14 --brief"
  line =
    "stop (day 8 of 14): treatment beats control on purchases-per-visit (+56.54% to +167.49%). "
      + "A protected measure is shown to be worse than its margin allows.\n"
  expect_readout(samples.win_with_harm, options, line)
}

test "the brief line has no clear winner if the lift starts at +0.00%" with scenarios {
  options = "--min-users 30 --brief"
  line = "wait: no clear winner on spend-per-user (+0.00% to +64.63%). "
    + "It isn't yet clear whether the goal is met.\n"
  expect_readout(samples.lift_from_zero, options, line)
}

test "with too little data the brief line says that the lift is unknown" with scenarios {
  rows = header
    + "treatment,4,2,5626,6,2,4592\ntreatment,18,7,21210,16,5,14786\n"
    + "control,17,10,27240,15,6,15159\ncontrol,12,5,16125,12,6,19299\n"
  line = "wait: no clear winner on spend-per-user (lift unknown). "
    + "The goal is judged once each group has 1,000 users (--min-users).\n"
  expect_readout(rows, "--brief", line)
}

test "after a failed assignment check the brief line names no winner, on either side"
    with scenarios {
  (options, lift) = each(
    ("", "+24.22% to +112.65%"),
    ("--control treatment --treatment control", "-52.98% to -19.49%"),
  )
  line = "wait (day 5 of 5): no clear winner on spend-per-user ({lift}). "
    + "There's no winner. The group sizes don't fit the planned split, so the estimates can't be "
    + "trusted. More users won't mend that: find the fault in assignment or logging.\n"
  expect_readout(samples.lopsided, "--min-users 10 --day 5/5 --brief {options}", line)
}

test "after a failed assignment check the brief line keeps the lift, with no plan too"
    with scenarios {
  line = "wait: no clear winner on spend-per-user (+46.97% to +757.98%). "
    + "There's no winner. The group sizes don't fit the planned split, so the estimates can't be "
    + "trusted. More users won't mend that: find the fault in assignment or logging.\n"
  expect_readout(samples.lopsided_win, "--min-users 10 --brief", line)
}
