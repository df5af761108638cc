// Lays out the full readout.
import unicode
import ./assignment { GroupSizes, Split }
import ./decision { Criteria, Judgment, Status }
import ./estimates { Estimate, Findings }
import ./measures { Lift, Measure, Percent }
import ./numerals {
  grouped, lift_text, places_for, plain_percent, signed, whole_percent, with_sign,
}
import ./plan { Confidence, Outlook, Plan }
import ./reasons { explanation, reason }
import ./rows { Column, GroupNames }
import ./sums { Experiment, Sum }

pub fn readout(
  experiment: Experiment,
  names: GroupNames,
  criteria: Criteria,
  confidence: Confidence,
) -> Text {
  spec found = Findings.of(experiment, plan.miss_chance(confidence, criteria.plan?.day))
  spec decided = decision.decide(found, criteria)
  spec sizes = GroupSizes {
    control: experiment.control.users,
    treatment: experiment.treatment.users,
  }

  spec totals_table = unicode.format_table(total_cells(experiment, names), total_alignments)
  spec evidence = "{totals_table}\n"
    + "{assignment_check(sizes, criteria.split)}{plan_line(criteria.plan)}\n"
    + "{changes(found, names, confidence)}\n"
  spec is_fair = assignment.passes_chi_squared(sizes, criteria.split)
  spec ahead = Outlook.of(experiment, confidence, criteria.plan)

  // It ends with the decision, which is taken from the very sizes and intervals that it prints.
  claim if is_fair {
    result
      == evidence
        + unicode.format_table(criteria_cells(found, criteria, ahead), [])
        + "\nRecommendation: "
        + decided.recommendation(criteria.plan).name
        + "\n"
        + explanation(decided, criteria)
        + "\n"
  }

  // If those sizes fail the assignment check, it says to wait, and judges no criterion.
  claim if not is_fair {
    result == evidence + "Recommendation: wait\n" + reason(:unfair_assignment, criteria) + "\n"
  }

  // If they pass, and a protected measure is shown to be worse than its margin, it says to stop.
  claim if is_fair
      and criteria.protections.any(protection => decision.is_shown_worse(protection, found)) {
    result.ends_with("\nRecommendation: stop\n" + reason(decided, criteria) + "\n")
  }

  Judgment { findings, verdict } = decision.judge(experiment, criteria, confidence)
  var text = "{totals(experiment, names)}\n"
  text.add("{assignment_check(findings.sizes, criteria.split)}{plan_line(criteria.plan)}\n")
  text.add("{changes(findings, names, confidence)}\n")

  // Saying that the goal is met would name a winner.
  if verdict != :unfair_assignment {
    outlook = Outlook.of(experiment, confidence, criteria.plan)
    text.add("{criteria_table(findings, criteria, outlook)}\n")
  }

  text.add("Recommendation: {verdict.recommendation(criteria.plan).name}\n")
  text.add("{explanation(verdict, criteria)}\n")
  text
}

const totals_in_order: List<Column> = [
  :visits_before,
  :purchases_before,
  :spend_cents_before,
  :visits,
  :purchases,
  :spend_cents,
]

const total_alignments: List<unicode.Align> = [:left, :right, :right]

fn totals(experiment: Experiment, names: GroupNames) -> Text {
  unicode.format_table(total_cells(experiment, names), total_alignments)
}

spec fn shows_sum(cells: [Text], label: [u8], sum: Sum, experiment: Experiment) -> Bool {
  cells.size == 3
    and cells[0] == label
    and cells[1] == decimal_with_commas(experiment.control.value(sum))
    and cells[2] == decimal_with_commas(experiment.treatment.value(sum))
}

fn total_cells(experiment: Experiment, names: GroupNames) -> List<List<Text>> {
  claim result.size == 2 + totals_in_order.size,
    result[0] == ["Totals", names.control, names.treatment]
  claim shows_sum(result[1], "users", :users, experiment)
  claim every i, column in totals_in_order {
    shows_sum(result[2 + i], column.name, :total(column), experiment)
  }

  (control, treatment) = (experiment.control, experiment.treatment)
  var lines: List<List<Text>> = [
    ["Totals", names.control, names.treatment],
    ["users", control.users.with_commas(), treatment.users.with_commas()],
  ]

  for column in totals_in_order {
    lines.push([column.name, grouped(control.total(column)), grouped(treatment.total(column))])
  }

  lines
}

fn assignment_check(sizes: GroupSizes, split: Split) -> Text {
  spec is_fair = assignment.passes_chi_squared(sizes, split)
  claim result.starts_with(
    if is_fair { "Assignment check: passed" } else { "Assignment check: FAILED" }
  )

  outcome = if assignment.is_fair(sizes, split) { "passed" } else { "FAILED" }
  p = assignment.p_value(sizes, split)
  p_text = if p < 0.0001 { "p < 0.0001" } else { "p = {p.to_fixed(4)}" }
  "Assignment check: {outcome} (planned split {split}, {p_text})\n"
}

fn plan_line(planned: Plan?) -> Text {
  day = planned?.day else return ""
  "Plan: day {day.number} of {day.last}. The intervals allow for a look on every day.\n"
}

fn changes(findings: Findings, names: GroupNames, confidence: Confidence) -> Text {
  claim result.ends_with(unicode.format_table(change_cells(findings, names), change_alignments))

  "Adjusted for earlier behavior, with {plain_percent(confidence)} intervals. Spending is in cents.\n"
    + unicode.format_table(change_cells(findings, names), change_alignments)
}

const change_alignments: List<unicode.Align> = [:left, :right, :right, :right, :right, :right]

// Whether a measure's line has this interval in its `lift` column, or has none when there's none.
spec fn shows_lift(cells: [Text], measure: Measure, interval: Lift?) -> Bool {
  cells.size > 0 and cells[0] == measure.label and match interval {
    some(lift) => cells.size > 4
      and cells[4] == with_sign(lift.low.text()) + "% to " + with_sign(lift.high.text()) + "%"
    none => cells.size <= 4 or cells[4] == "unknown"
  }
}

fn change_cells(findings: Findings, names: GroupNames) -> List<List<Text>> {
  claim result.size == 1 + Measure.all.size, result[0].get(4) == "lift"
  claim every measure: Measure {
    shows_lift(result[1 + Int(measure)], measure, findings.lift(measure))
  }

  var lines: List<List<Text>> = [
    ["Measure", names.control, names.treatment, "change", "lift", "variance cut"],
  ]

  for measure in Measure.all {
    cells: List<Text> = match findings.estimates[Int(measure)] {
      some(estimate) => estimate_cells(estimate)
      none => ["-", "-", "too little data"]
    }

    lines.push([Text(measure.label)] + cells)
  }

  lines
}

fn estimate_cells(estimate: Estimate) -> List<Text> {
  places = places_for(max(estimate.control.abs(), estimate.treatment.abs()))
  change = (estimate.treatment - estimate.control).to_fixed(places)
  [
    estimate.control.to_fixed(places),
    estimate.treatment.to_fixed(places),
    "{signed(change)} ± {estimate.half_width.to_fixed(places)}",
    lift_text(estimate.lift),
    if estimate.variance_cut is some(cut) { whole_percent(cut) } else { "-" },
  ]
}

fn criteria_table(findings: Findings, criteria: Criteria, outlook: Outlook?) -> Text {
  unicode.format_table(criteria_cells(findings, criteria, outlook), [])
}

fn criteria_cells(findings: Findings, criteria: Criteria, outlook: Outlook?) -> List<List<Text>> {
  claim result.size == 1 + criteria.protections.size
  claim result[0].get(2) == criteria.goal_status(findings).name
  claim every i, protection in criteria.protections {
    result[1 + i].get(2) == protection.status(findings).name
  }

  // A criterion says what it needs just when there are days left, it's unclear and it has a lift.
  claim (result[0].size > 3)
    == (outlook is not none
      and criteria.goal_status(findings) == :unclear
      and findings.lift(criteria.goal) is not none)
  claim every i, protection in criteria.protections {
    (result[1 + i].size > 3)
      == (outlook is not none
        and protection.status(findings) == :unclear
        and findings.lift(protection.measure) is not none)
  }

  (goal, min_lift) = (criteria.goal, criteria.min_lift)
  var lines: List<List<Text>> = [
    [Text("Goal"), "{goal.label} lift is above {plain_percent(min_lift)}"]
      + status_cells(criteria.goal_status(findings), goal, min_lift, findings, outlook),
  ]

  for protection in criteria.protections {
    (measure, margin) = (protection.measure, protection.margin)
    lines.push(
      [Text("Protected"), "{measure.label} falls by at most {plain_percent(margin)}"]
        + status_cells(protection.status(findings), measure, -margin, findings, outlook)
    )
  }

  lines
}

// A criterion's status, and if it's unclear, what it would take for its measure to clear `bar`.
fn status_cells(
  status: Status,
  measure: Measure,
  bar: Percent,
  findings: Findings,
  outlook: Outlook?,
) -> List<Text> {
  if status == :unclear and findings.lift(measure) is not none and outlook is some(ahead) {
    needed = signed(ahead.needed_lift(measure, bar).text())
    return [status.name, "needs about {needed}% on day {ahead.day.last}"]
  }

  [status.name]
}
