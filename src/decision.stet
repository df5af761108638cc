// Turns the findings and the team's criteria into a recommendation.
import ./assignment { Split }
import ./estimates { Findings }
import ./measures { Lift, Measure, Percent }
import ./plan { Confidence, Plan }
import ./rows { Group }
import ./sums { Experiment }

pub type Margin = Percent where it >= 0

// A measure that mustn't fall by more than `margin` percent.
pub data Protection { measure: Measure, margin: Margin }

pub Protection is Shown {
  fn text(self) -> Text { "{@measure.label}={@margin}" }
}

pub Protection is FromText {
  misfit = "must be a measure and a margin in percent, such as visits-per-user=2.5"

  fn read(text: Str) -> Protection? {
    (label, some(margin)) = text.cut('=') else return none
    Protection {
      measure: try Measure.all.first_where(measure => measure.label == label),
      margin: try Margin.of(try Percent.read(margin)),
    }
  }
}

// - `min_lift`: what the goal's lift has to be shown to exceed.
// - `min_users`: how many users each group needs before the goal is judged.
// - `plan`: none if the team looks only once.
pub data Criteria {
  goal: Measure,
  min_lift: Percent,
  protections: List<Protection>,
  split: Split,
  min_users: Size,
  plan: Plan? = none,
}

pub type Recommendation = launch | stop | wait

// `usual` is what a verdict recommends while there's still time to wait.
pub table Verdict    | usual: Recommendation {
  unfair_assignment  | :wait
  protection_broken  | :stop
  too_few_users      | :wait
  too_few_days       | :wait
  goal_missed        | :stop
  goal_unclear       | :wait
  protection_unclear | :wait
  criteria_met       | :launch
}

// Whether the plan has ended without a clear answer. A failed assignment check never counts, since
// a stop would read as a win for the control group.
pub fn Verdict.is_out_of_time(self, planned: Plan?) -> Bool {
  day = planned?.day else return false
  day.is_last() and @usual == :wait and self != :unfair_assignment
}

pub fn Verdict.recommendation(self, planned: Plan?) -> Recommendation {
  if @is_out_of_time(planned) { :stop } else { @usual }
}

// What an interval shows about one criterion.
pub type Status = met | failed | unclear

pub fn Criteria.goal_status(self, findings: Findings) -> Status {
  claim (result == :met) == (findings.lift(@goal) is some(lift) and lift.low > @min_lift)
  claim (result == :failed) == (findings.lift(@goal) is some(lift) and lift.high <= @min_lift)

  lift = findings.lift(@goal) else return :unclear
  if lift.low > @min_lift { :met } else if lift.high <= @min_lift { :failed } else { :unclear }
}

pub fn Protection.status(self, findings: Findings) -> Status {
  claim (result == :met) == is_shown_safe(self, findings)
  claim (result == :failed) == is_shown_worse(self, findings)

  lift = findings.lift(@measure) else return :unclear
  if lift.low >= -@margin { :met } else if lift.high < -@margin { :failed } else { :unclear }
}

pub spec fn is_shown_worse(protection: Protection, findings: Findings) -> Bool {
  findings.lift(protection.measure) is some(lift) and lift.high < -protection.margin
}

pub spec fn is_shown_safe(protection: Protection, findings: Findings) -> Bool {
  findings.lift(protection.measure) is some(lift) and lift.low >= -protection.margin
}

pub fn decide(findings: Findings, criteria: Criteria) -> Verdict {
  spec is_fair = assignment.passes_chi_squared(findings.sizes, criteria.split)
  spec is_harmful = criteria.protections.any(protection => is_shown_worse(protection, findings))
  spec has_enough_users =
    findings.sizes.control >= criteria.min_users and findings.sizes.treatment >= criteria.min_users
  spec has_enough_days =
    not (criteria.plan is some(planned) and planned.day.number < planned.min_days)
  spec is_last_day = criteria.plan is some(planned) and planned.day.number == planned.day.last

  // No winner is declared, on either side, when the group sizes fail the assignment check.
  claim if not is_fair { result.recommendation(criteria.plan) == :wait }
  claim (result == :unfair_assignment) == not is_fair

  // A launch is never recommended while a protected measure is shown to be worse than its margin.
  claim if is_harmful { result.recommendation(criteria.plan) != :launch }

  // On the last day it never says to wait, unless the assignment check fails.
  claim if is_last_day and is_fair { result.recommendation(criteria.plan) != :wait }

  // It says to launch, or to stop, exactly when the criteria call for it.
  claim (result.recommendation(criteria.plan) == :launch)
    == (is_fair
      and has_enough_users
      and has_enough_days
      and (findings.lift(criteria.goal) is some(lift) and lift.low > criteria.min_lift)
      and criteria.protections.all(protection => is_shown_safe(protection, findings)))
  claim (result.recommendation(criteria.plan) == :stop)
    == (is_fair
      and (is_harmful
        or (is_last_day and result.recommendation(criteria.plan) != :launch)
        or (has_enough_users
          and has_enough_days
          and (findings.lift(criteria.goal) is some(lift) and lift.high <= criteria.min_lift))))

  if not assignment.is_fair(findings.sizes, criteria.split) { return :unfair_assignment }

  // Harm is reason to stop however early it shows.
  if criteria.protections.any(protection => protection.status(findings) == :failed) {
    return :protection_broken
  }

  if min(findings.sizes.control, findings.sizes.treatment) < criteria.min_users {
    return :too_few_users
  }

  if criteria.plan is some(planned) and planned.is_too_early() { return :too_few_days }

  match criteria.goal_status(findings) {
    :failed => :goal_missed
    :unclear => :goal_unclear
    :met if criteria.protections.all(protection => protection.status(findings) == :met) =>
      :criteria_met
    :met => :protection_unclear
  }
}

// What both forms of the readout are written from.
pub data Judgment { findings: Findings, verdict: Verdict }

pub fn judge(experiment: Experiment, criteria: Criteria, confidence: Confidence) -> Judgment {
  findings = Findings.of(experiment, plan.miss_chance(confidence, criteria.plan?.day))
  Judgment { findings, verdict: decide(findings, criteria) }
}

// The group that's shown to do better on the goal, by any amount. It decides nothing.
pub fn winner(findings: Findings, criteria: Criteria) -> Group? {
  spec is_fair = assignment.passes_chi_squared(findings.sizes, criteria.split)

  // No winner is declared, on either side, when the group sizes fail the assignment check.
  claim if not is_fair { result is none }

  claim (result == :treatment)
    == (is_fair and findings.lift(criteria.goal) is some(lift) and lift.low > 0)
  claim (result == :control)
    == (is_fair and findings.lift(criteria.goal) is some(lift) and lift.high < 0)

  if not assignment.is_fair(findings.sizes, criteria.split) { return none }

  lift = try findings.lift(criteria.goal)
  if lift.low > 0 { :treatment } else if lift.high < 0 { :control } else { none }
}
