// Lemmas about cutting a line into cells, and a text into lines.
part of format

// A line's cells are those before any comma that isn't in quotes, and then those after it.
pub proof fn cells_join(left: [u8], right: [u8]) {
  require not is_in_quotes(left)
  decreases right.size
  claim is_in_quotes(left + [','] + right) == is_in_quotes(right)
  claim raw_cells(left + [','] + right) == raw_cells(left) + raw_cells(right)

  if right.size > 0 { cells_join(left, right[..right.size - 1]) }
}

pub proof fn lines_join(text: [u8], from: Int, at: Int, to: Int) {
  require 0 <= from <= at <= to <= text.size, at == from or at == to or text[at - 1] == '\n'
  claim lines_of(text[from..to]) == lines_of(text[from..at]) + lines_of(text[at..to])

  if from < at < to {
    end = if text[to - 1] == '\n' { to - 1 } else { to }
    prove text[from..end] == text[from..at - 1] + ['\n'] + text[at..end]
  }
}

// `stop` is where the line's LF is, or the end if it has none.
pub proof fn one_line(text: [u8], from: Int, stop: Int, to: Int) {
  require 0 <= from <= stop <= to <= text.size,
    from < to,
    every at in from..stop { text[at] != '\n' }
  require stop == to or (stop == to - 1 and text[stop] == '\n')
  claim lines_of(text[from..to]) == [without_cr(text[from..stop])]
}

pub proof fn totals_join(first: [[u8]], second: [[u8]], layout: Layout) {
  claim are_readable(first + second, layout)
    == (are_readable(first, layout) and are_readable(second, layout))
  claim every figure: Figure {
    total(first + second, layout, figure)
      == total(first, layout, figure) + total(second, layout, figure)
  }
}

// A bad line is still the first if readable lines come before it, and any lines after it.
pub proof fn bad_line_moves(before: [[u8]], lines: [[u8]], after: [[u8]], layout: Layout) {
  require are_readable(before, layout)
  claim every index in 0..lines.size {
    if is_first_bad_line(lines, index, layout) {
      is_first_bad_line(before + lines + after, before.size + index, layout)
    }
  }
}
