// What a team is told when a group has few buyers, or none.
import server/scenarios { run_command }
import ../main { expect_readout, header, with_tool }
import ../samples

test "a small group that has no buyer yet isn't shown to be worse" with scenarios {
  // If 1 user in 50 buys, 100 users have no buyer 13% of the time.
  rows = "control,0,0,0,3,1,2500\n".repeat(38)
    + "control,0,0,0,3,0,0\n".repeat(1862)
    + "treatment,0,0,0,3,0,0\n".repeat(100)
  with_tool(() => {
    readout = run_command("--split 95:5 --protect purchases-per-user=5", input: header + rows)
    expect readout.stdout.contains("Recommendation: wait\n")
  })
}

test "a large group that has no buyer is shown to be worse" with scenarios {
  rows = "control,0,0,0,3,1,2500\n".repeat(20)
    + "control,0,0,0,3,0,0\n".repeat(980)
    + "treatment,0,0,0,3,0,0\n".repeat(1000)
  with_tool(() => {
    readout = run_command("--protect purchases-per-user=5", input: header + rows)
    expect readout.stdout.contains("Recommendation: stop\nA protected measure")
  })
}

test "a checkout that sells nothing is stopped early" with scenarios {
  options = "--split 4:1 --protect spend-per-user=0 --day 3/14 --brief"
  line = "stop (day 3 of 14): control beats treatment on spend-per-user (-100.00% to -54.22%). "
    + "A protected measure is shown to be worse than its margin allows.\n"
  expect_readout(samples.broken_checkout, options, line)
}

test "among very unequal accounts, a checkout that sells nothing can get a wait" with scenarios {
  line = "wait: no clear winner on spend-per-user (lift unknown). "
    + "It isn't yet clear whether the goal is met.\n"
  expect_readout(
    samples.unequal_accounts,
    "--protect spend-per-user=2 --min-users 40 --brief",
    line,
  )
}

const more_visits = "--goal visits-per-user --protect spend-per-user=2 --min-users 100"

test "ten subscribers who renew don't show that spending is safe" with scenarios {
  readout = """
    Totals              control  treatment
    users                   200        200
    visits_before           721        682
    purchases_before         10          0
    spend_cents_before    9,990          0
    visits                  730        899
    purchases                10          0
    spend_cents           9,990          0

    Assignment check: passed (planned split 50:50, p = 1.0000)

    Adjusted for earlier behavior, with 95% intervals. Spending is in cents.
    Measure              control  treatment            change                lift  variance cut
    spend-per-user             -          -   too little data
    purchases-per-user         -          -   too little data
    visits-per-user       3.5609     4.5841  +1.0233 ± 0.1504  +23.84% to +33.99%           82%
    spend-per-visit            -          -   too little data
    purchases-per-visit        -          -   too little data
    spend-per-purchase         -          -   too little data

    Goal       visits-per-user lift is above 0%    met
    Protected  spend-per-user falls by at most 2%  unclear

    Recommendation: wait
    The goal is met, but a protected measure may be worse than its margin allows.

    """
  expect_readout(samples.ten_subscribers, more_visits, readout)
}

test "99 subscribers in a group don't show that spending is safe, but 100 do" with scenarios {
  (last_user, line) = each(
    (
      "treatment,2,0,0,4,0,0",
      "wait: treatment beats control on visits-per-user (+16.67% to +27.77%). "
        + "The goal is met, but a protected measure may be worse than its margin allows.\n",
    ),
    (
      "treatment,2,1,999,4,1,980",
      "launch: treatment beats control on visits-per-user (+16.75% to +27.86%). "
        + "Every criterion is met.\n",
    ),
  )
  expect_readout("{samples.many_subscribers}{last_user}", "{more_visits} --brief", line)
}

test "a bundle with few buyers isn't stopped for harm" with scenarios {
  options = "--split 4:1 --protect spend-per-user=0 --min-users 100 --day 10/14"
  readout = """
    Totals              control  treatment
    users                   600        150
    visits_before             0          0
    purchases_before          0          0
    spend_cents_before        0          0
    visits                1,491        394
    purchases               240          7
    spend_cents         688,664     58,616

    Assignment check: passed (planned split 4:1, p = 1.0000)
    Plan: day 10 of 14. The intervals allow for a look on every day.

    Adjusted for earlier behavior, with 95% intervals. Spending is in cents.
    Measure              control  treatment               change                   lift  variance cut
    spend-per-user       1147.77     390.77     -757.00 ± 642.83    -117.29% to +44.14%            0%
    purchases-per-user   0.40000    0.04667   -0.35333 ± 0.11010     -99.95% to -74.40%            0%
    visits-per-user       2.4850     2.6267     +0.1417 ± 0.2792      -5.43% to +17.68%            0%
    spend-per-visit       461.88     148.77     -313.11 ± 248.65    -116.55% to +37.02%            0%
    purchases-per-visit  0.16097    0.01777   -0.14320 ± 0.04705    -100.02% to -74.08%            0%
    spend-per-purchase   2869.43    8373.71  +5504.28 ± 14745.50  -324.85% to +1099.42%            0%

    Goal       spend-per-user lift is above 0%     unclear  needs about +39.9% on day 14
    Protected  spend-per-user falls by at most 0%  unclear  needs about +39.9% on day 14

    Recommendation: wait
    It isn't yet clear whether the goal is met.

    """
  expect_readout(samples.bundle_in_treatment, options, readout)
}

test "a bundle with few buyers isn't beaten when it's the control" with scenarios {
  line = "wait: no clear winner on spend-per-user (-111.13% to +594.75%). "
    + "It isn't yet clear whether the goal is met.\n"
  expect_readout(samples.bundle_in_control, "--split 1:4 --min-users 100 --brief", line)
}

test "twelve buyers who all chose the cheaper product don't lose on order size" with scenarios {
  readout = """
    Totals              control  treatment
    users                   200        200
    visits_before             0          0
    purchases_before          0          0
    spend_cents_before        0          0
    visits                  486        491
    purchases                12         60
    spend_cents          11,988    131,148

    Assignment check: passed (planned split 50:50, p = 1.0000)

    Adjusted for earlier behavior, with 95% intervals. Spending is in cents.
    Measure              control  treatment              change                   lift  variance cut
    spend-per-user         59.94     655.74    +595.80 ± 272.72  +202.56% to +6717.10%            0%
    purchases-per-user   0.06000    0.30000  +0.24000 ± 0.07215  +193.86% to +1039.41%            0%
    visits-per-user       2.4300     2.4550    +0.0250 ± 0.2251      -7.89% to +10.81%            0%
    spend-per-visit        24.67     267.10    +242.44 ± 113.30  +194.55% to +6778.70%            0%
    purchases-per-visit  0.02469    0.12220  +0.09751 ± 0.03117  +182.65% to +1019.63%            0%
    spend-per-purchase    999.00    2185.80  +1186.80 ± 1938.70    -36.21% to +650.41%            0%

    Goal  spend-per-purchase lift is above 0%  unclear

    Recommendation: wait
    It isn't yet clear whether the goal is met.

    """
  expect_readout(samples.two_prices, "--goal spend-per-purchase --min-users 100", readout)
}

test "30 buyers who all paid one price meet a margin of 0 on order size" with scenarios {
  options = "--goal purchases-per-user --protect spend-per-purchase=0 --min-users 100"
  readout = """
    Totals              control  treatment
    users                   120        120
    visits_before             0          0
    purchases_before          0          0
    spend_cents_before        0          0
    visits                  279        292
    purchases                30         60
    spend_cents          29,970     59,940

    Assignment check: passed (planned split 50:50, p = 1.0000)

    Adjusted for earlier behavior, with 95% intervals. Spending is in cents.
    Measure              control  treatment              change                 lift  variance cut
    spend-per-user        249.75     499.50    +249.75 ± 119.94  +42.36% to +201.51%            0%
    purchases-per-user   0.25000    0.50000  +0.25000 ± 0.12006  +42.36% to +201.51%            0%
    visits-per-user       2.3250     2.4333    +0.1083 ± 0.2907    -7.41% to +18.34%            0%
    spend-per-visit       107.42     205.27      +97.85 ± 52.51  +34.42% to +187.75%            0%
    purchases-per-visit  0.10753    0.20548  +0.09795 ± 0.05256  +34.42% to +187.75%            0%
    spend-per-purchase    999.00     999.00        +0.00 ± 0.00     +0.00% to +0.00%             -

    Goal       purchases-per-user lift is above 0%     met
    Protected  spend-per-purchase falls by at most 0%  met

    Recommendation: launch
    Every criterion is met.

    """
  expect_readout(samples.one_price, options, readout)
}
