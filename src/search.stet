// Finds a marker at any bit offset. An offset counts bits from the start of a slice of bytes.
//
// Wherever in a byte a marker begins, it covers the next six bytes whole. A vector pass counts the
// wrong bits in just those, for 256 offsets at once, which rules out nearly all of them. The few
// that are left are compared in full.

import masks
import ./wire { Tolerance, marker, wrong_bits }

const lanes = 32
const sampled_bytes = 6

// How many bytes must follow the one that an offset is in. What they hold beyond the marker's 64
// bits makes no difference.
pub const padding = lanes + 8

// For each of the 8 phases of a marker within a byte, and each nibble of the sampled bytes, how
// many bits are wrong for each of that nibble's 16 values.
const nibble_errors = count_nibble_errors()

fn count_nibble_errors() -> [[[u8; 16]; 2 * sampled_bytes]; 8] {
  var errors = [[[u8(0); 16]; 2 * sampled_bytes]; 8]
  for phase in 0..8 {
    for nibble in 0..2 * sampled_bytes {
      expected = (marker >> (52 + phase - 4 * nibble)) & 15
      for value in 0..16 {
        errors[phase][nibble][value] = u8((expected ^ u64(value)).count_ones())
      }
    }
  }

  errors
}

// Returns the 64 bits that begin at an offset.
pub inline fn word_at(bytes: [u8], offset: Size) -> u64 {
  require offset / 8 + 8 < bytes.size

  at = offset / 8
  (bytes.load_be64(at) <<% (offset % 8)) | (u64(bytes[at + 8]) >> (8 - offset % 8))
}

// Returns the first offset in `from..to` at which a marker begins.
pub simd fn find_marker(bytes: [u8], from: Size, to: Size, tolerance: Tolerance) -> Size? {
  require to / 8 + padding < bytes.size
  claim if result is some(offset) {
    from <= offset < to and wrong_bits(word_at(bytes, offset)) <= tolerance
  }

  tested claim same as plain_find_marker

  for block in from / 8..to.ceil_div(8) by lanes {
    var suspects = u64(suspect_bytes(bytes[block..block + 1 + sampled_bytes + lanes], tolerance))
    while suspects != 0 {
      first = 8 * (block + suspects.trailing_zeros())
      for offset in max(first, from)..min(first + 8, to) {
        if wrong_bits(word_at(bytes, offset)) <= tolerance { return offset }
      }

      suspects = masks.clear_first_set_bit(suspects)
    }
  }

  none
}

// Returns a bit for each of the first 32 bytes, which is set if a marker may begin inside it.
inline fn suspect_bytes(block: [u8], tolerance: Tolerance) -> u32 {
  require block.size == 1 + sampled_bytes + lanes

  var errors = [[u8(0); lanes]; 8]
  for byte in 0..sampled_bytes {
    var high = [u8(0); lanes], low = [u8(0); lanes]
    for k in 0..lanes { high[k] = block[1 + byte + k] >> 4 }
    for k in 0..lanes { low[k] = block[1 + byte + k] & 15 }
    for phase in 0..8 {
      high_errors = nibble_errors[phase][2 * byte]
      low_errors = nibble_errors[phase][2 * byte + 1]
      for k in 0..lanes {
        errors[phase][k] = errors[phase][k] +% high_errors[high[k] & 15] +% low_errors[low[k] & 15]
      }
    }
  }

  var fewest = copy errors[0]
  for phase in 1..8 {
    for k in 0..lanes { fewest[k] = min(fewest[k], errors[phase][k]) }
  }

  masks.bitmask_x32(k => fewest[k] <= u8(tolerance))
}

// What `find_marker` has to agree with.
fn plain_find_marker(bytes: [u8], from: Size, to: Size, tolerance: Tolerance) -> Size? {
  require to / 8 + padding < bytes.size

  for offset in from..to {
    if wrong_bits(word_at(bytes, offset)) <= tolerance { return offset }
  }

  none
}
