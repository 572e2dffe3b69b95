// What a stream's bits mean, in terms that only claims use. A stream is a plain list of bits here,
// and a position is an index into it.

part proofs/bit_stream

import ./search
import ./wire { Polarity, marker, wrong_bits }

// One of the bits of some bytes, each of which is sent highest bit first.
pub spec fn bit_at(bytes: [u8], index: Int) -> Bool {
  require 0 <= index < 8 * bytes.size

  bit_of(bytes[index / 8], index % 8)
}

pub spec fn bit_of(byte: u8, index: Int) -> Bool {
  require 0 <= index < 8

  (byte >> (7 - index)) & 1 == 1
}

// The first `count` bits of some bytes.
pub spec fn bits_of(bytes: [u8], count: Int) -> [Bool] {
  require 0 <= count <= 8 * bytes.size
  claim result.size == count
  claim every i in 0..count { result[i] == bit_at(bytes, i) }

  range_list(0, count).map(i => bit_at(bytes, i))
}

// Whether some bytes begin with the stream's bits, from `start` to its end.
pub spec fn holds(bytes: [u8], stream: [Bool], start: Int) -> Bool {
  opaque
  0 <= start <= stream.size <= start + 8 * bytes.size
    and every position in start..stream.size { stream[position] == bit_at(bytes, position - start) }
}

// How many of the 64 bits at a position differ from the marker's.
pub spec fn errors_at(stream: [Bool], position: Int) -> Int {
  opaque

  require 0 <= position <= stream.size - 64
  claim 0 <= result <= 64

  range_list(0, 64).count(i => stream[position + i] != has_bit(marker, 63 - i))
}

// The same, for a marker that may be inverted.
pub spec fn errors_as(stream: [Bool], position: Int, is_inverted: Bool) -> Int {
  require 0 <= position <= stream.size - 64

  if is_inverted { 64 - errors_at(stream, position) } else { errors_at(stream, position) }
}

// The same, in whichever polarity that counts is the better match.
pub spec fn fewest_errors(stream: [Bool], position: Int, polarity: Polarity) -> Int {
  require 0 <= position <= stream.size - 64

  min(errors_as(stream, position, false), errors_as(stream, position, polarity is :either))
}

// Whether the stream ends before all of a marker at a position, and has none of its bits wrong.
pub spec fn ends_inside_marker(stream: [Bool], position: Int, is_inverted: Bool) -> Bool {
  opaque

  require 0 <= position <= stream.size

  stream.size < position + 64 and every i in 0..stream.size - position {
    stream[position + i] == (has_bit(marker, 63 - i) != is_inverted)
  }
}

// The line that begins at a position, flipped back if it's inverted, and unscrambled.
pub spec fn line_at(stream: [Bool], position: Int, size: Int, is_inverted: Bool) -> [u8] {
  opaque

  require 0 <= position, 0 <= size, position + 8 * size <= stream.size

  flips: u8 = if is_inverted { 0xff } else { 0 }
  range_list(0, size).map(i => byte_in(stream, position + 8 * i) ^ flips ^ mask(i + 1))
}

// The bits of the frame that's sent for a line.
pub spec fn frame_for(line: [u8]) -> [Bool] {
  opaque

  claim result.size == 64 + 8 * line.size

  scrambled = range_list(0, line.size).map(i => line[i] ^ mask(i + 1))
  range_list(0, 64).map(i => has_bit(marker, 63 - i)) + bits_of(scrambled, 8 * line.size)
}

// The mask of a line's byte n, counting from 1, as README.md gives it.
pub spec fn mask(n: Int) -> u8 {
  opaque

  require n >= 1

  u8(n * n * 0x9e37_79b1 % (1 << 32) / (1 << 24))
}

pub spec fn byte_in(stream: [Bool], at: Int) -> u8 {
  opaque

  require 0 <= at <= stream.size - 8

  u8(
    128 * Int(stream[at])
      + 64 * Int(stream[at + 1])
      + 32 * Int(stream[at + 2])
      + 16 * Int(stream[at + 3])
      + 8 * Int(stream[at + 4])
      + 4 * Int(stream[at + 5])
      + 2 * Int(stream[at + 6])
      + Int(stream[at + 7])
  )
}
