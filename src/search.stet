// Finds a marker at any bit offset. An offset counts bits from the start of a slice of bytes.
//
// A sieve rules out nearly all of a block's offsets at once, and the few that are left are compared
// in full.

part proofs/search

import masks
import ./sieves { block_size, lanes }
import ./wire { Polarity, Tolerance, fewest_wrong_bits, wrong_bits }
import ./prefetch

// How many bytes must follow the one that an offset is in. What they hold beyond the marker's 64
// bits makes no difference.
pub const padding = lanes + 8

// Returns the 64 bits that begin at an offset.
pub inline fn word_at(bytes: [u8], offset: Size) -> u64 {
  require offset / 8 + 8 < bytes.size

  at = offset / 8
  (bytes.load_be64(at) <<% (offset % 8)) | (u64(bytes[at + 8]) >> (8 - offset % 8))
}

pub spec fn has_no_marker(
  bytes: [u8],
  from: Int,
  to: Int,
  tolerance: Int,
  polarity: Polarity,
) -> Bool {
  require 0 <= from, to / 8 + padding < bytes.size <= 1 << 48

  every offset in from..to {
    fewest_wrong_bits(word_at(bytes, offset), polarity) > tolerance
  }
}

pub spec fn is_first_marker(
  found: Size?,
  bytes: [u8],
  from: Size,
  to: Size,
  tolerance: Int,
  polarity: Polarity,
) -> Bool {
  require to / 8 + padding < bytes.size <= 1 << 48

  offset = found else return has_no_marker(bytes, from, to, tolerance, polarity)
  from <= offset < to
    and fewest_wrong_bits(word_at(bytes, offset), polarity) <= tolerance
    and has_no_marker(bytes, from, offset, tolerance, polarity)
}

// Returns the first offset in `from..to` at which a marker begins.
pub fn find_marker(
  bytes: [u8],
  from: Size,
  to: Size,
  tolerance: Tolerance,
  polarity: Polarity,
) -> Size? {
  require to / 8 + padding < bytes.size
  claim is_first_marker(result, bytes, from, to, tolerance, polarity)
  claim same as plain_find_marker

  // The fewer wrong bits are allowed, the less a sieve has to do.
  if tolerance == 0 {
    find_by_first_nibbles(bytes, from, to, polarity)
  } else if tolerance <= sieves.max_wrong_nibbles {
    find_by_nibbles(bytes, from, to, tolerance, polarity)
  } else {
    find_by_bits(bytes, from, to, tolerance, polarity)
  }
}

simd fn find_by_first_nibbles(bytes: [u8], from: Size, to: Size, polarity: Polarity) -> Size? {
  require to / 8 + padding < bytes.size
  claim is_first_marker(result, bytes, from, to, 0, polarity)

  sift(bytes, from, to, 0, polarity, block => sieves.by_first_nibbles(block, polarity))
}

simd fn find_by_nibbles(
  bytes: [u8],
  from: Size,
  to: Size,
  tolerance: Tolerance,
  polarity: Polarity,
) -> Size? {
  require to / 8 + padding < bytes.size
  proved require tolerance <= sieves.max_wrong_nibbles
  claim is_first_marker(result, bytes, from, to, tolerance, polarity)

  sift(bytes, from, to, tolerance, polarity, block => sieves.by_nibbles(block, polarity))
}

simd fn find_by_bits(
  bytes: [u8],
  from: Size,
  to: Size,
  tolerance: Tolerance,
  polarity: Polarity,
) -> Size? {
  require to / 8 + padding < bytes.size
  claim is_first_marker(result, bytes, from, to, tolerance, polarity)

  sift(bytes, from, to, tolerance, polarity, block => sieves.by_bits(block, tolerance, polarity))
}

inline fn sift(
  bytes: [u8],
  from: Size,
  to: Size,
  tolerance: Tolerance,
  polarity: Polarity,
  sieve: fn([u8]) -> u64,
) -> Size? {
  require to / 8 + padding < bytes.size
  proved require every at in 0..=bytes.size - block_size {
    sieves.keeps_markers(
      sieve(bytes[at..at + block_size]),
      bytes[at..at + block_size],
      tolerance,
      polarity,
    )
  }

  claim is_first_marker(result, bytes, from, to, tolerance, polarity)

  for at in from / 8..to.ceil_div(8) by lanes {
    // The blocks so far have no marker.
    invariant has_no_marker(bytes, from, min(8 * at, to), tolerance, polarity)

    bytes.prefetch(at + prefetch.distance)
    var suspects = sieve(bytes[at..at + block_size])
    proof sieve_is_sound(bytes, at, to, tolerance, polarity, suspects)
    while suspects != 0 {
      invariant only_suspects_remain(bytes, from, to, tolerance, polarity, at, suspects)

      first = 8 * (at + masks.first_set_bit(suspects))
      for offset in max(first, from)..min(first + 8, to) {
        invariant has_no_marker(bytes, from, min(offset, to), tolerance, polarity)

        if fewest_wrong_bits(word_at(bytes, offset), polarity) <= tolerance { return offset }
      }

      suspects = masks.clear_first_set_bit(suspects)
    }
  }

  none
}

// What `find_marker` has to agree with.
fn plain_find_marker(
  bytes: [u8],
  from: Size,
  to: Size,
  tolerance: Tolerance,
  polarity: Polarity,
) -> Size? {
  require to / 8 + padding < bytes.size
  claim is_first_marker(result, bytes, from, to, tolerance, polarity)

  for offset in from..to {
    if fewest_wrong_bits(word_at(bytes, offset), polarity) <= tolerance { return offset }
  }

  none
}
