// readout [OPTIONS] [FILE]
import cli
import io
import system
import ./assignment { Split }
import ./input
import ./report
import ./rows { GroupNames }

// Judges an experiment from a CSV file with one row for each user.
data Options {
  file: cli.FileOrDash?,          // the rows, or standard input if there's no file
  control: Text = "control",      // what the file calls the group that saw the old version
  treatment: Text = "treatment",  // what it calls the group that saw the new one
  split: Split = Split {},        // the planned ratio of control users to treatment users
} where control != treatment, "--control and --treatment have to differ"

Options is cli.Cli {
  file as "FILE",
  control as "--control NAME",
  treatment as "--treatment NAME",
  split as "--split C:T"
}

fn report_error(exit_code: u8, message: Str) -> u8 {
  io.report(exit_code, "readout: {system.unquoted_line(message)}")
}

fn main() -> u8 {
  options = cli.read<Options>("readout") catch e { return cli.report(e) }
  names = GroupNames { control: options.control, treatment: options.treatment }
  experiment = input.add_up(io.reader_or_stdin(options.file?.path()), names) catch e {
    return match e {
      input.BadLine(bad) => report_error(1, "line {bad.line}: {bad.problem.message()}")
      io.Error(reason) => report_error(2, "{reason}")
    }
  }

  sections = [
    report.totals(experiment, names),
    report.assignment_check(experiment.sizes(), options.split),
  ]
  io.write_stdout(sections.join("\n")) catch e {
    return report_error(3, "the output is incomplete: {e}")
  }

  0
}
