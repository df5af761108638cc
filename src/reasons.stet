// The words that explain a recommendation, in both forms of the readout.
import ./decision { Criteria, Verdict }
import ./numerals { plain_percent }

const plan_has_ended = "The plan has ended without a clear answer.\n"

// The one or more lines that follow the recommendation.
pub fn explanation(verdict: Verdict, criteria: Criteria) -> Text {
  spec was_a_wait = verdict.usual == :wait and verdict.recommendation(criteria.plan) == :stop

  // It agrees with the recommendation, and says that the plan has ended just when that's why a wait
  // became a stop.
  claim result == (if was_a_wait { plan_has_ended } else { "" }) + reason(verdict, criteria)

  why = reason(verdict, criteria)
  if verdict.is_out_of_time(criteria.plan) { plan_has_ended + why } else { why }
}

pub fn reason(verdict: Verdict, criteria: Criteria) -> Text {
  match verdict {
    :unfair_assignment =>
      "There's no winner. The group sizes don't fit the planned split, so the estimates can't be\n"
        + "trusted. More users won't mend that: find the fault in assignment or logging."
    :protection_broken => "A protected measure is shown to be worse than its margin allows."
    :too_few_users => "The goal is judged once each group has {criteria.min_users.with_commas()} users (--min-users)."
    :too_few_days => {
      min_days = criteria.plan?.min_days else panic("only a plan has days to wait for")
      "The goal is judged from day {min_days} (--min-days)."
    }
    :goal_missed =>
      "The goal's lift is shown to be no more than {plain_percent(criteria.min_lift)}."
    :goal_unclear => "It isn't yet clear whether the goal is met."
    :protection_unclear =>
      "The goal is met, but a protected measure may be worse than its margin allows."
    :criteria_met => "Every criterion is met."
  }
}
