// Finds a marker at any bit offset. An offset counts bits from the start of a slice of bytes.
//
// A sieve rules out nearly all of a block's offsets at once, and the few that are left are compared
// in full.

import masks
import ./sieves { block_size, lanes }
import ./wire { Tolerance, wrong_bits }

// How many bytes must follow the one that an offset is in. What they hold beyond the marker's 64
// bits makes no difference.
pub const padding = lanes + 8

// Returns the 64 bits that begin at an offset.
pub inline fn word_at(bytes: [u8], offset: Size) -> u64 {
  require offset / 8 + 8 < bytes.size

  at = offset / 8
  (bytes.load_be64(at) <<% (offset % 8)) | (u64(bytes[at + 8]) >> (8 - offset % 8))
}

// Returns the first offset in `from..to` at which a marker begins.
pub fn find_marker(bytes: [u8], from: Size, to: Size, tolerance: Tolerance) -> Size? {
  require to / 8 + padding < bytes.size
  claim if result is some(offset) {
    from <= offset < to and wrong_bits(word_at(bytes, offset)) <= tolerance
  }

  tested claim same as plain_find_marker

  if tolerance <= sieves.max_wrong_nibbles {
    find_by_nibbles(bytes, from, to, tolerance)
  } else {
    find_by_bits(bytes, from, to, tolerance)
  }
}

simd fn find_by_nibbles(bytes: [u8], from: Size, to: Size, tolerance: Tolerance) -> Size? {
  require to / 8 + padding < bytes.size

  sift(bytes, from, to, tolerance, block => sieves.by_nibbles(block))
}

simd fn find_by_bits(bytes: [u8], from: Size, to: Size, tolerance: Tolerance) -> Size? {
  require to / 8 + padding < bytes.size

  sift(bytes, from, to, tolerance, block => sieves.by_bits(block, tolerance))
}

inline fn sift(
  bytes: [u8],
  from: Size,
  to: Size,
  tolerance: Tolerance,
  sieve: fn([u8]) -> u64,
) -> Size? {
  require to / 8 + padding < bytes.size

  for at in from / 8..to.ceil_div(8) by lanes {
    bytes.prefetch(at + wire.prefetch_distance)
    var suspects = sieve(bytes[at..at + block_size])
    while suspects != 0 {
      first = 8 * (at + suspects.trailing_zeros())
      for offset in max(first, from)..min(first + 8, to) {
        if wrong_bits(word_at(bytes, offset)) <= tolerance { return offset }
      }

      suspects = masks.clear_first_set_bit(suspects)
    }
  }

  none
}

// What `find_marker` has to agree with.
fn plain_find_marker(bytes: [u8], from: Size, to: Size, tolerance: Tolerance) -> Size? {
  require to / 8 + padding < bytes.size

  for offset in from..to {
    if wrong_bits(word_at(bytes, offset)) <= tolerance { return offset }
  }

  none
}
