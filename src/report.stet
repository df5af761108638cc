// Writes the readout.
import unicode
import ./assignment { GroupSizes, Split }
import ./decision { Criteria, Status, Verdict }
import ./estimates { Confidence, Estimate, Findings }
import ./measures { Lift, Measure, Percent }
import ./rows { Column, GroupNames }
import ./sums { Experiment }

pub fn readout(
  experiment: Experiment,
  names: GroupNames,
  criteria: Criteria,
  confidence: Confidence,
) -> Text {
  findings = Findings.of(experiment, confidence)
  verdict = decision.decide(findings, criteria)
  var sections: List<Text> = [
    totals(experiment, names),
    assignment_check(findings.sizes, criteria.split),
    changes(findings, names, confidence),
  ]

  // Saying that the goal is met would name a winner.
  if verdict != :unfair_assignment { sections.push(criteria_table(findings, criteria)) }
  sections.push("Recommendation: {verdict.recommendation.name}\n{reason(verdict, criteria)}\n")
  sections.join("\n")
}

const totals_in_order: List<Column> = [
  :visits_before,
  :purchases_before,
  :spend_cents_before,
  :visits,
  :purchases,
  :spend_cents,
]

fn totals(experiment: Experiment, names: GroupNames) -> Text {
  (control, treatment) = (experiment.control, experiment.treatment)
  var lines: List<List<Text>> = [
    ["Totals", names.control, names.treatment],
    ["users", control.users.with_commas(), treatment.users.with_commas()],
  ]

  for column in totals_in_order {
    lines.push([
      column.name,
      control.total(column).decimal().with_commas(),
      treatment.total(column).decimal().with_commas(),
    ])
  }

  unicode.format_table(lines, [:left, :right, :right])
}

fn assignment_check(sizes: GroupSizes, split: Split) -> Text {
  outcome = if assignment.is_fair(sizes, split) { "passed" } else { "FAILED" }
  p = assignment.p_value(sizes, split)
  p_text = if p < 0.0001 { "p < 0.0001" } else { "p = {p.to_fixed(4)}" }
  "Assignment check: {outcome} (planned split {split}, {p_text})\n"
}

fn changes(findings: Findings, names: GroupNames, confidence: Confidence) -> Text {
  var lines: List<List<Text>> = [
    ["Measure", names.control, names.treatment, "change", "lift", "variance cut"],
  ]

  for measure in Measure.all {
    cells: List<Text> = match findings.estimates[Int(measure)] {
      some(estimate) => estimate_cells(estimate)
      none => ["-", "-", "too little data"]
    }

    lines.push([Text(measure.label)] + cells)
  }

  "Adjusted for earlier behavior, with {plain(confidence)} intervals. Spending is in cents.\n"
    + unicode.format_table(lines, [:left, :right, :right, :right, :right, :right])
}

fn estimate_cells(estimate: Estimate) -> List<Text> {
  places = places_for(max(estimate.control.abs(), estimate.treatment.abs()))
  change = (estimate.treatment - estimate.control).to_fixed(places)
  [
    estimate.control.to_fixed(places),
    estimate.treatment.to_fixed(places),
    "{signed(change)} ± {estimate.half_width.to_fixed(places)}",
    lift_text(estimate.lift),
    if estimate.variance_cut is some(cut) { whole_percent(cut) } else { "-" },
  ]
}

// Enough decimal places to show five digits of a level, and at least two.
fn places_for(level: F64) -> Int {
  if level == 0.0 { 2 } else { (4.0 - level.log10().floor()).to_int_clamped(2, 100) }
}

fn lift_text(lift: Lift?) -> Text {
  Lift { low, high } = lift else return "unknown"
  "{signed(low.text())}% to {signed(high.text())}%"
}

fn signed(number: Str) -> Text {
  if number.starts_with("-") { number } else { "+{number}" }
}

fn whole_percent(part: F64) -> Text {
  digits = (100.0 * part).to_fixed(0)
  if digits == "-0" { "0%" } else { "{digits}%" }
}

fn plain(percent: Percent) -> Text { "{percent.text().without_trailing_zeros()}%" }

fn criteria_table(findings: Findings, criteria: Criteria) -> Text {
  var lines: List<List<Text>> = [
    [
      "Goal",
      "{criteria.goal.label} lift is above {plain(criteria.min_lift)}",
      criteria.goal_status(findings).name,
    ],
  ]

  for protection in criteria.protections {
    lines.push([
      "Protected",
      "{protection.measure.label} falls by at most {plain(protection.margin)}",
      protection.status(findings).name,
    ])
  }

  unicode.format_table(lines, [])
}

fn reason(verdict: Verdict, criteria: Criteria) -> Text {
  match verdict {
    :unfair_assignment =>
      "There's no winner. The group sizes don't fit the planned split, so the estimates can't be\n"
        + "trusted. More users won't mend that: find the fault in assignment or logging."
    :protection_broken => "A protected measure is shown to be worse than its margin allows."
    :too_few_users => "The goal is judged once each group has {criteria.min_users.with_commas()} users (--min-users)."
    :goal_missed => "The goal's lift is shown to be no more than {plain(criteria.min_lift)}."
    :goal_unclear => "It isn't yet clear whether the goal is met."
    :protection_unclear =>
      "The goal is met, but a protected measure may be worse than its margin allows."
    :criteria_met => "Every criterion is met."
  }
}
