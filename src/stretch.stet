// A borrowed stretch of a bit stream. A position counts bits from the start of the stream.

import ./search
import ./wire { Tolerance, marker_bits, wrong_bits }

// Spare bytes after the last real one, so that a wide load never needs a special case.
pub const padding = search.padding + 1

// It has the bits from `start` up to `end`. Whatever follows them in `bytes` makes no difference.
pub data Stretch { bytes: [u8], start: Size, end: Size }
  where start <= end, end - start <= 8 * (bytes.size - padding)

// Returns the 64 bits that begin at a position.
pub fn Stretch.word_at(self, position: Size) -> u64 {
  require @start <= position, position + 64 <= @end

  search.word_at(@bytes, position - @start)
}

// Returns the first position in `from..to` at which a marker begins.
pub fn Stretch.find_marker(self, from: Size, to: Size, tolerance: Tolerance) -> Size? {
  require @start <= from <= to, to - 1 + marker_bits <= @end
  claim if result is some(position) {
    from <= position < to and wrong_bits(@word_at(position)) <= tolerance
  }

  @start + try search.find_marker(@bytes, from - @start, to - @start, tolerance)
}

// Fills `out` with the line that begins at a position, unscrambled.
pub fn Stretch.read_line(self, position: Size, edit out: [u8]) {
  require @start <= position, position + 8 * out.size <= @end

  at = (position - @start) / 8
  wire.read_line(@bytes[at..at + out.size + 1], (position - @start) % 8, edit out)
}
