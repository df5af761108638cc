// Why the pieces' sums add up to those of the whole input.
part of input

proof fn pieces_add_up(merged: MergedPieces, parts: [[[u8]]], layout: Layout) {
  require merged.pieces.size == parts.size,
    every i in 0..parts.size { merged.pieces[i].is_of(parts[i], layout) }
  claim merged.tally.is_of(parts.flat_map(part => part), layout)

  first_pieces_add_up(merged.pieces, parts, layout)
}

proof fn first_pieces_add_up(pieces: [Tally], parts: [[[u8]]], layout: Layout) {
  spec lines = parts.flat_map(part => part)

  require pieces.size == parts.size, every i in 0..parts.size { pieces[i].is_of(parts[i], layout) }
  decreases parts.size

  claim pieces.sum(piece => piece.lines) == lines.size, format.are_readable(lines, layout)
  claim every figure: Figure {
    pieces.sum(piece => piece.experiment.value(figure)) == format.total(lines, layout, figure)
  }

  if parts.size > 0 {
    last = parts.size - 1
    first_pieces_add_up(pieces[..last], parts[..last], layout)
  }
}

// Each line starts in just one range.
proof fn ranges_join(text: [u8], parts: [Range], start: Int, end: Int) {
  require 0 < start <= end <= text.size <= Size.largest(), ranges.tile(parts, start, end)
  decreases parts.size
  claim parts.map(part => lines_in(text, part)).flat_map(part => part)
    == lines_in(text, Range { start, end })

  if parts.last() is some(last) {
    earlier = parts[..parts.size - 1]
    ranges_join(text, earlier, start, last.start)
    format.lines_join(
      text,
      line_start(text, start),
      line_start(text, last.start),
      line_start(text, end),
    )
  }
}
