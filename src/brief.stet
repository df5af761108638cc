// The readout in one line, for --brief: what to do, who won on the goal, and why.
import printf
import ./assignment { GroupSizes }
import ./decision { Criteria, Judgment }
import ./estimates { Findings }
import ./measures { Lift }
import ./numerals { lift_text, with_sign }
import ./plan { Confidence, Plan }
import ./reasons { explanation }
import ./rows { Group, GroupNames }
import ./sums { Experiment }

pub fn line(
  experiment: Experiment,
  names: GroupNames,
  criteria: Criteria,
  confidence: Confidence,
) -> Text {
  spec found = Findings.of(experiment, plan.miss_chance(confidence, criteria.plan?.day))
  spec decided = decision.decide(found, criteria)
  spec sizes = GroupSizes {
    control: experiment.control.users,
    treatment: experiment.treatment.users,
  }

  // Its recommendation, lift and reason are those that `report.readout` claims to print.
  claim result
    == decided.recommendation(criteria.plan).name
      + day_note(criteria.plan)
      + ": "
      + who_won(decision.winner(found, criteria), names)
      + " on "
      + criteria.goal.label
      + " ("
      + lift_note(found.lift(criteria.goal))
      + "). "
      + explanation(decided, criteria).replace("\n", " ")
      + "\n"

  // If the sizes fail the assignment check, it says to wait, and names no winner.
  claim if not assignment.passes_chi_squared(sizes, criteria.split) {
    result.starts_with("wait" + day_note(criteria.plan) + ": no clear winner on ")
  }

  // It never says to launch while a protected measure is shown to be worse than its margin.
  claim if criteria.protections.any(protection => decision.is_shown_worse(protection, found)) {
    not result.starts_with("launch")
  }

  Judgment { findings, verdict } = decision.judge(experiment, criteria, confidence)
  outcome = who_won(decision.winner(findings, criteria), names)
  lift = lift_note(findings.lift(criteria.goal))
  why = explanation(verdict, criteria).replace("\n", " ")
  "{verdict.recommendation(criteria.plan).name}{day_note(criteria.plan)}: "
    + "{outcome} on {criteria.goal.label} ({lift}). {why}\n"
}

fn day_note(planned: Plan?) -> Text {
  day = planned?.day else return ""
  " (day {day.number} of {day.last})"
}

// As in the tables, a control character in a name can't break the line.
fn who_won(winner: Group?, names: GroupNames) -> Text {
  (won, lost) = match winner {
    some(:treatment) => (names.treatment, names.control)
    some(:control) => (names.control, names.treatment)
    none => return "no clear winner"
  }

  "{printf.replace_control_chars(won)} beats {printf.replace_control_chars(lost)}"
}

fn lift_note(lift: Lift?) -> Text {
  claim match lift {
    some(known) =>
      result == with_sign(known.low.text()) + "% to " + with_sign(known.high.text()) + "%"
    none => result == "lift unknown"
  }

  if lift is none { "lift unknown" } else { lift_text(lift) }
}
