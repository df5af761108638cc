// Writes the readout.
import unicode
import ./assignment { GroupSizes, Split }
import ./rows { Column, GroupNames }
import ./sums { Experiment }

const totals_in_order: List<Column> = [
  :visits_before,
  :purchases_before,
  :spend_cents_before,
  :visits,
  :purchases,
  :spend_cents,
]

pub fn totals(experiment: Experiment, names: GroupNames) -> Text {
  (control, treatment) = (experiment.control, experiment.treatment)
  var lines: List<List<Text>> = [
    ["Totals", names.control, names.treatment],
    ["users", control.users.with_commas(), treatment.users.with_commas()],
  ]

  for column in totals_in_order {
    lines.push([
      column.name,
      control.total(column).decimal().with_commas(),
      treatment.total(column).decimal().with_commas(),
    ])
  }

  unicode.format_table(lines, [:left, :right, :right])
}

pub fn assignment_check(sizes: GroupSizes, split: Split) -> Text {
  outcome = if assignment.is_fair(sizes, split) { "passed" } else { "FAILED" }
  p = assignment.p_value(sizes, split)
  p_text = if p < 0.0001 { "p < 0.0001" } else { "p = {p.to_fixed(4)}" }
  "Assignment check: {outcome} (planned split {split}, {p_text})\n"
}
