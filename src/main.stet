// readout [OPTIONS] [FILE]
import cli
import io
import system
import ./assignment { Split }
import ./brief
import ./decision { Criteria, Protection }
import ./input
import ./measures { Measure, Percent }
import ./pieces { BadLine }
import ./plan { Confidence, Day, DayNumber, Plan }
import ./report
import ./rows { GroupNames, Problem }
import ./sums { Experiment }

// Judges an experiment from a CSV file with a row for each user, and these columns: group,
// visits_before, purchases_before, spend_cents_before, visits, purchases and spend_cents.
data Options {
  file: cli.FileOrDash?,            // the rows, or standard input if there's no file
  goal: Measure = :spend_per_user,  // the measure that should improve
  min_lift: Percent = 0,            // the lift in the goal that a launch has to exceed
  protect: List<Protection>,        // a measure, and the most that it may fall
  min_users: Size = 1000,           // the users that each group needs before the goal is judged
  day: Day?,                        // the rows cover the first D days of N, with a look on each
  min_days: DayNumber?,             // the day from which the goal is judged (7, or N if less)
  confidence: Confidence = 95,      // the intervals' confidence level
  split: Split = Split {},          // the planned ratio of control users to treatment users
  control: Text = "control",        // what the file calls the group that saw the old version
  treatment: Text = "treatment",    // what it calls the group that saw the new one
  brief: Bool,                      // print just one line, which says who won and what to do
}
  where control != treatment, "--control and --treatment have to differ",
    min_days is none or day is not none, "--min-days needs --day",
    day?.allows(min_days) else true, "--min-days can't be more than the N of --day D/N"

Options is cli.Cli {
  file as "FILE"
  goal as "--goal MEASURE"
  min_lift as "--min-lift PERCENT"
  protect as "--protect MEASURE=PERCENT"
  day as "--day D/N"
  min_days as "--min-days M"
  confidence as "--confidence PERCENT"
  split as "--split C:T"
  control as "--control NAME"
  treatment as "--treatment NAME"
}

fn Options.criteria(self) -> Criteria {
  claim result.goal == @goal, result.min_lift == @min_lift, result.protections == @protect
  claim result.split == @split, result.min_users == @min_users
  claim result.plan?.day == @day
  claim if @day is some(today) { result.plan?.min_days == (@min_days else min(7, today.last)) }

  Criteria {
    goal: @goal,
    min_lift: @min_lift,
    protections: @protect,
    split: @split,
    min_users: @min_users,
    plan: @plan(),
  }
}

fn Options.plan(self) -> Plan? { Plan(try @day, @min_days) }

// No option but --protect may be given twice. `cli.read` refuses a repeat only of an option that
// takes a value, and --brief is the one that takes none, so it's counted here. An argument after
// `--` is a file's name, and doesn't count.
fn is_brief_repeated() -> Bool {
  args = Env.args()
  options_end = args.find_where(arg => arg == "--") else args.size
  args[..options_end].count(arg => arg == "--brief") > 1
}

fn report_error(exit_code: u8, message: Str) -> u8 {
  io.report(exit_code, "readout: {system.unquoted_line(message)}")
}

// Whether the text is the readout of what was added up, by the options' groups and criteria. It's
// the one line just when that was asked for.
spec fn is_the_readout(text: [u8], options: Options) -> Bool {
  names = GroupNames { control: options.control, treatment: options.treatment }
  any input.add_up(_, groups, _) returned experiment {
    groups == names
      and if options.brief {
        text == brief.line(experiment, names, options.criteria(), options.confidence)
      } else {
        text == report.readout(experiment, names, options.criteria(), options.confidence)
      }
  }
}

spec fn has_user(experiment: Experiment) -> Bool {
  experiment.control.users + experiment.treatment.users > 0
}

fn main() -> u8 {
  // What's printed: apart from help, only the readout of what was added up, and that at most once.
  claim never uses Stdout except [io.write_stdout, cli.read, cli.report]
  claim input.add_up.calls.size <= 1, io.write_stdout.calls.size <= 1
  claim before io.write_stdout(text) {
    any cli.read<Options> returned options { is_the_readout(text, options) }
  }

  // When it's printed: always if the input could be read and has a user, and never otherwise.
  claim after input.add_up returned experiment {
    if has_user(experiment) { io.write_stdout called }
  }

  claim before io.write_stdout(_) {
    any input.add_up returned experiment { has_user(experiment) }
  }

  // The exit code: once the options are read, it's 0 just when the whole readout was written. It's
  // 1 for input that could be read, but has no user.
  claim if cli.read<Options> never failed { (result == 0) == (io.write_stdout returned _) }
  claim every input.add_up returned experiment { has_user(experiment) or result == 1 }

  options = cli.read<Options>("readout", reject_repeats: true) catch e { return cli.report(e) }
  if is_brief_repeated() {
    return report_error(2, "--brief was given twice (see --help)")
  }

  names = GroupNames { control: options.control, treatment: options.treatment }
  experiment = input.add_up(options.file?.path(), names) catch e {
    return match e {
      BadLine(bad) => report_error(1, "line {bad.line}: {bad.problem.message()}")
      io.Error(reason) => report_error(2, "{reason}")
    }
  }

  // A query that failed can leave just a header, which would be a stop on the last day.
  if experiment.control.users == 0 and experiment.treatment.users == 0 {
    return report_error(1, Problem.no_rows.message())
  }

  text = if options.brief {
    brief.line(experiment, names, options.criteria(), options.confidence)
  } else {
    report.readout(experiment, names, options.criteria(), options.confidence)
  }

  io.write_stdout(text) catch e { return report_error(3, "the output is incomplete: {e}") }

  0
}
