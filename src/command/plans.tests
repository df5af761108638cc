// The full readout on a day of a plan.
import server/scenarios
import ../main { expect_readout }
import ../samples

test "harm stops an experiment on its first day" with scenarios {
  options = "--protect visits-per-user=5 --day 1/14"
  readout = """
    Totals              control  treatment
    users                    30         30
    visits_before           339        338
    purchases_before        134        132
    spend_cents_before  318,439    344,051
    visits                  332        212
    purchases               145         94
    spend_cents         353,927    245,077

    Assignment check: passed (planned split 50:50, p = 1.0000)
    Plan: day 1 of 14. The intervals allow for a look on every day.

    Adjusted for earlier behavior, with 95% intervals. Spending is in cents.
    Measure               control  treatment              change                lift  variance cut
    spend-per-user       12201.66    7765.14  -4436.51 ± 5238.12   -63.21% to +9.84%           23%
    purchases-per-user     4.8528     3.1139    -1.7389 ± 2.1222  -63.06% to +11.64%           -3%
    visits-per-user        11.032      7.101      -3.931 ± 2.102  -49.22% to -18.42%           57%
    spend-per-visit       1106.00    1093.51     -12.49 ± 519.66  -40.37% to +64.87%           33%
    purchases-per-visit   0.43987    0.43851  -0.00136 ± 0.21343  -40.61% to +65.98%           -4%
    spend-per-purchase    2514.38    2493.70     -20.68 ± 479.60  -18.12% to +21.02%           68%

    Goal       spend-per-user lift is above 0%      unclear  needs about +6.0% on day 14
    Protected  visits-per-user falls by at most 5%  failed

    Recommendation: stop
    A protected measure is shown to be worse than its margin allows.

    """
  expect_readout(samples.fewer_visits, options, readout)
}

test "a goal that's met on day 3 waits for a full week" with scenarios {
  options = "--min-users 30 --day 3/14"
  readout = """
    Totals              control  treatment
    users                    36         33
    visits_before           386        344
    purchases_before        164        147
    spend_cents_before  451,871    376,054
    visits                  411        363
    purchases               157        274
    spend_cents         426,378    697,839

    Assignment check: passed (planned split 50:50, p = 0.7180)
    Plan: day 3 of 14. The intervals allow for a look on every day.

    Adjusted for earlier behavior, with 95% intervals. Spending is in cents.
    Measure               control  treatment               change                 lift  variance cut
    spend-per-user       11105.47   21952.13  +10846.66 ± 6659.03  +30.37% to +211.64%           50%
    purchases-per-user     4.2494     8.4249     +4.1755 ± 2.3575  +35.08% to +194.94%           35%
    visits-per-user        11.298     11.130       -0.168 ± 2.102   -18.31% to +19.27%           61%
    spend-per-visit        982.98    1972.38     +989.40 ± 431.86  +47.80% to +193.57%           50%
    purchases-per-visit   0.37613    0.75697   +0.38084 ± 0.15397  +51.11% to +181.20%            5%
    spend-per-purchase    2613.41    2605.63       -7.78 ± 371.55   -13.52% to +15.30%           69%

    Goal  spend-per-user lift is above 0%  met

    Recommendation: wait
    The goal is judged from day 7 (--min-days).

    """
  expect_readout(samples.large_gain, options, readout)
}

test "--min-days lets a team judge the goal before a full week" with scenarios {
  options = "--min-users 30 --confidence 90 --day 3/14 --min-days 3"
  readout = """
    Totals              control  treatment
    users                    36         33
    visits_before           386        344
    purchases_before        164        147
    spend_cents_before  451,871    376,054
    visits                  411        363
    purchases               157        274
    spend_cents         426,378    697,839

    Assignment check: passed (planned split 50:50, p = 0.7180)
    Plan: day 3 of 14. The intervals allow for a look on every day.

    Adjusted for earlier behavior, with 90% intervals. Spending is in cents.
    Measure               control  treatment               change                 lift  variance cut
    spend-per-user       11105.47   21952.13  +10846.66 ± 6287.15  +33.39% to +202.23%           50%
    purchases-per-user     4.2494     8.4249     +4.1755 ± 2.2259  +37.97% to +187.65%           35%
    visits-per-user        11.298     11.130       -0.168 ± 1.984   -17.45% to +17.95%           61%
    spend-per-visit        982.98    1972.38     +989.40 ± 407.23  +50.38% to +186.09%           50%
    purchases-per-visit   0.37613    0.75697   +0.38084 ± 0.14519  +53.52% to +175.26%            5%
    spend-per-purchase    2613.41    2605.63       -7.78 ± 349.99   -12.81% to +14.29%           69%

    Goal  spend-per-user lift is above 0%  met

    Recommendation: launch
    Every criterion is met.

    """
  expect_readout(samples.large_gain, options, readout)
}

test "an unclear criterion says what the last day would have to show" with scenarios {
  options = "--min-users 30 --protect visits-per-user=5 --protect spend-per-purchase=10 --day 7/14"
  readout = """
    Totals              control  treatment
    users                    40         40
    visits_before           457        475
    purchases_before        196        182
    spend_cents_before  512,442    462,273
    visits                  456        485
    purchases               194        241
    spend_cents         493,910    621,971

    Assignment check: passed (planned split 50:50, p = 1.0000)
    Plan: day 7 of 14. The intervals allow for a look on every day.

    Adjusted for earlier behavior, with 95% intervals. Spending is in cents.
    Measure               control  treatment              change               lift  variance cut
    spend-per-user       12424.12   15472.91  +3048.79 ± 4307.20  -9.31% to +69.71%           25%
    purchases-per-user     4.9598     5.9152    +0.9554 ± 1.4803  -9.57% to +56.62%            8%
    visits-per-user        11.560     11.965      +0.405 ± 1.413  -8.21% to +17.02%           59%
    spend-per-visit       1074.75    1293.18    +218.43 ± 330.79  -9.66% to +59.16%           15%
    purchases-per-visit   0.42905    0.49438  +0.06533 ± 0.11075  -9.69% to +46.47%           -5%
    spend-per-purchase    2504.97    2615.78    +110.82 ± 283.06  -6.70% to +16.63%           73%

    Goal       spend-per-user lift is above 0%          unclear  needs about +16.8% on day 14
    Protected  visits-per-user falls by at most 5%      unclear  needs about +0.9% on day 14
    Protected  spend-per-purchase falls by at most 10%  met

    Recommendation: wait
    It isn't yet clear whether the goal is met.

    """
  expect_readout(samples.modest_gain, options, readout)
}

test "a plan widens the intervals, even on its last day" with scenarios {
  options = "--min-users 30 --protect visits-per-user=5 --protect spend-per-purchase=10 --day 14/14"
  readout = """
    Totals              control  treatment
    users                    40         40
    visits_before           457        475
    purchases_before        196        182
    spend_cents_before  512,442    462,273
    visits                  456        485
    purchases               194        241
    spend_cents         493,910    621,971

    Assignment check: passed (planned split 50:50, p = 1.0000)
    Plan: day 14 of 14. The intervals allow for a look on every day.

    Adjusted for earlier behavior, with 95% intervals. Spending is in cents.
    Measure               control  treatment              change               lift  variance cut
    spend-per-user       12424.12   15472.91  +3048.79 ± 2936.41  +0.80% to +53.86%           25%
    purchases-per-user     4.9598     5.9152    +0.9554 ± 1.0092  -1.01% to +43.66%            8%
    visits-per-user        11.560     11.965      +0.405 ± 0.963  -4.64% to +12.47%           59%
    spend-per-visit       1074.75    1293.18    +218.43 ± 224.89  -0.55% to +45.57%           15%
    purchases-per-visit   0.42905    0.49438  +0.06533 ± 0.07529  -2.16% to +35.67%           -5%
    spend-per-purchase    2504.97    2615.78    +110.82 ± 191.78  -3.17% to +12.55%           73%

    Goal       spend-per-user lift is above 0%          met
    Protected  visits-per-user falls by at most 5%      met
    Protected  spend-per-purchase falls by at most 10%  met

    Recommendation: launch
    Every criterion is met.

    """
  expect_readout(samples.modest_gain, options, readout)
}

test "a plan that ends with a protected measure still unclear says to stop" with scenarios {
  options = "--min-users 30 --protect visits-per-user=5 --protect spend-per-purchase=10 --day 14/14"
  readout = """
    Totals              control  treatment
    users                    40         40
    visits_before           462        450
    purchases_before        201        163
    spend_cents_before  495,412    406,067
    visits                  455        457
    purchases               178        224
    spend_cents         435,494    544,979

    Assignment check: passed (planned split 50:50, p = 1.0000)
    Plan: day 14 of 14. The intervals allow for a look on every day.

    Adjusted for earlier behavior, with 95% intervals. Spending is in cents.
    Measure               control  treatment              change               lift  variance cut
    spend-per-user       10615.95   13895.87  +3279.92 ± 2900.67  +3.14% to +68.54%           36%
    purchases-per-user     4.3406     5.7094    +1.3688 ± 1.1363  +4.74% to +67.43%           14%
    visits-per-user        11.168     11.632      +0.464 ± 1.069  -5.18% to +14.78%           64%
    spend-per-visit        950.55    1194.65    +244.10 ± 231.48  +1.18% to +57.29%           22%
    purchases-per-visit   0.38866    0.49084  +0.10219 ± 0.09039  +2.72% to +55.88%          -16%
    spend-per-purchase    2445.72    2433.87     -11.86 ± 204.71   -8.57% to +8.23%           69%

    Goal       spend-per-user lift is above 0%          met
    Protected  visits-per-user falls by at most 5%      unclear
    Protected  spend-per-purchase falls by at most 10%  met

    Recommendation: stop
    The plan has ended without a clear answer.
    The goal is met, but a protected measure may be worse than its margin allows.

    """
  expect_readout(samples.visits_in_doubt, options, readout)
}

test "a win over a control with no buyers has an unknown lift, so the plan ends in a stop"
    with scenarios {
  readout = """
    Totals              control  treatment
    users                    40         40
    visits_before             0          0
    purchases_before          0          0
    spend_cents_before        0          0
    visits                  115        131
    purchases                 0         17
    spend_cents               0     53,990

    Assignment check: passed (planned split 50:50, p = 1.0000)
    Plan: day 7 of 7. The intervals allow for a look on every day.

    Adjusted for earlier behavior, with 95% intervals. Spending is in cents.
    Measure              control  treatment              change                lift  variance cut
    spend-per-user          0.00    1349.75   +1349.75 ± 609.31             unknown            0%
    purchases-per-user   0.00000    0.42500  +0.42500 ± 0.18454             unknown            0%
    visits-per-user       2.8750     3.2750    +0.4000 ± 0.8057  -12.55% to +48.98%            0%
    spend-per-visit         0.00     412.14    +412.14 ± 212.91             unknown            0%
    purchases-per-visit  0.00000    0.12977  +0.12977 ± 0.06443             unknown            0%
    spend-per-purchase         -          -     too little data

    Goal  spend-per-user lift is above 0%  unclear

    Recommendation: stop
    The plan has ended without a clear answer.
    It isn't yet clear whether the goal is met.

    """
  expect_readout(samples.no_control_buyers, "--min-users 40 --day 7/7", readout)
}
