// A borrowed stretch of a bit stream. A position counts bits from the start of the stream.

import ./bit_stream { errors_at, fewest_errors, holds, line_at }
import ./search
import ./wire { Polarity, Tolerance, marker_bits, wrong_bits }

// Spare bytes after the last real one, so that a wide load never needs a special case.
pub const padding = search.padding + 1

// It has the bits from `start` up to `end`. Whatever follows them in `bytes` makes no difference.
pub type Stretch {
  pub readonly bytes: [u8],
  pub readonly start: Size,
  pub readonly end: Size,
  pub readonly stream: ProofOnly<List<Bool>>,  // every bit before `end`
} where start <= end, end - start <= 8 * (bytes.size - padding)
  claim @stream.size == @end and holds(@bytes, @stream, @start)

pub fn Stretch.new(bytes: [u8], start: Size, end: Size, stream: ProofOnly<List<Bool>>) -> Stretch {
  require start <= end, end - start <= 8 * (bytes.size - padding)
  proved require stream.size == end and holds(bytes, stream, start)

  Stretch { bytes, start, end, stream }
}

// Returns the 64 bits that begin at a position.
pub fn Stretch.word_at(self, position: Size) -> u64 {
  require @start <= position, position + 64 <= @end
  claim wrong_bits(result) == errors_at(@stream, position)

  proof bit_stream.errors_are_counted(@bytes, @stream, @start, position)
  search.word_at(@bytes, position - @start)
}

// Whether it ends before all of a marker at a position, and has none of that marker's bits wrong.
pub fn Stretch.ends_inside_marker(self, position: Size, is_inverted: Bool) -> Bool {
  require @start <= position <= @end
  claim result == bit_stream.ends_inside_marker(@stream, position, is_inverted)

  if position + marker_bits <= @end { return false }
  for i in 0..@end - position {
    is_set = (wire.marker >> (marker_bits - 1 - i)) & 1 == 1
    if @bit_at(position + i) != (is_set != is_inverted) { return false }
  }

  true
}

fn Stretch.bit_at(self, position: Size) -> Bool {
  require @start <= position < @end
  claim result == @stream[position]

  offset = position - @start
  (@bytes[offset / 8] >> (7 - offset % 8)) & 1 == 1
}

// Returns the first position in `from..to` at which a marker begins.
pub fn Stretch.find_marker(
  self,
  from: Size,
  to: Size,
  tolerance: Tolerance,
  polarity: Polarity,
) -> Size? {
  require @start <= from <= to, to - 1 + marker_bits <= @end
  claim if result is some(position) {
    from <= position < to and fewest_errors(@stream, position, polarity) <= tolerance
  }

  claim every position in from..(result else to) {
    fewest_errors(@stream, position, polarity) > tolerance
  }

  prove every position in from..to {
    wrong_bits(search.word_at(@bytes, position - @start)) == errors_at(@stream, position)
  } by {
    bit_stream.errors_are_counted(@bytes, @stream, @start, position)
  }

  @start + try search.find_marker(@bytes, from - @start, to - @start, tolerance, polarity)
}

// Fills `out` with the line that begins at a position, upright and unscrambled.
pub fn Stretch.read_line(self, position: Size, is_inverted: Bool, edit out: [u8]) {
  require @start <= position, position + 8 * out.size <= @end
  claim out == line_at(@stream, position, out.size, is_inverted)

  at = (position - @start) / 8
  wire.read_line(@bytes[at..at + out.size + 1], (position - @start) % 8, is_inverted, edit out)
  proof bit_stream.line_is_read(@bytes, @stream, @start, position, is_inverted, out)
}
