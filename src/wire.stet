// The frame format, and how bits that arrive are compared with its marker. Frames follow each other
// with no gap, and each byte is sent highest bit first.
//
//   8 bytes    the marker
//   the rest   one scan line, with each byte XORed with `mask_byte` of its index

part proofs/wire

import ./prefetch

// Shifted by any distance from 1 to 16 bits, the marker differs from itself in at least 26 of the
// bits that overlap. That's what keeps a damaged marker from being mistaken for a slipped one.
pub const marker: u64 = 0x544a_c2ef_f832_9c6c
pub const marker_bits = 64
pub const marker_bytes = 8

// How many of a marker's bits may be wrong.
pub type Tolerance = Int where 0 <= it <= 12

// Which markers count. An inverted one has all of its bits flipped.
pub type Polarity = either | upright_only

// How many of the 64 bits differ from the marker's.
pub inline fn wrong_bits(word: u64) -> Int { (word ^ marker).count_ones() }

// The same, in whichever polarity that counts is the better match.
pub inline fn fewest_wrong_bits(word: u64, polarity: Polarity) -> Int {
  wrong = wrong_bits(word)
  if polarity is :either { min(wrong, marker_bits - wrong) } else { wrong }
}

pub inline fn mask_byte(index: Size) -> u8 {
  n = u32.wrap(index + 1)
  u8((n *% n *% 0x9e37_79b1) >> 24)
}

// Lines are scrambled so that a picture which has the marker's bytes in it doesn't send them.
// Scrambling a line again restores it.
pub simd fn scramble(edit line: [u8]) {
  claim every i in 0..line.size { line[i] == (old line)[i] ^ mask_byte(i) }

  for i in 0..line.size { line[i] ^= mask_byte(i) }
}

// The masks of a line's first bytes, which are much quicker to read than to work out.
const first_masks = list_masks()
const listed_masks = 2048

fn list_masks() -> [u8; listed_masks] {
  var masks = [u8(0); listed_masks]
  scramble(edit masks)
  masks
}

// The bits of each byte that the receiver flipped.
pub inline fn flipped_bits(is_inverted: Bool) -> u8 {
  if is_inverted { 0xff } else { 0 }
}

// Restores a line that was received after the first `skipped` bits of `source`.
pub simd fn read_line(source: [u8], skipped: Int, is_inverted: Bool, edit line: [u8]) {
  require source.size == line.size + 1, 0 <= skipped <= 7
  claim is_restored(line, line.size, source, skipped, is_inverted)
  claim same as plain_read_line

  // Vectors can't shift bytes, so this shifts words. Each byte then takes its high bits from its
  // own place, and the rest from the next.
  high_bits = u64(u8(0xff) <<% skipped) * 0x0101_0101_0101_0101
  flips = u64(flipped_bits(is_inverted)) * 0x0101_0101_0101_0101
  rows = min(line.size, listed_masks) / 64
  for row in 0..rows {
    at = 64 * row
    source.prefetch(at + prefetch.distance)
    var high = [u64(0); 8], low = [u64(0); 8], words = [u64(0); 8]
    for k in 0..8 { high[k] = source.load_le64(at + 8 * k) <<% skipped }
    for k in 0..8 { low[k] = source.load_le64(at + 1 + 8 * k) >> (8 - skipped) }
    for k in 0..8 { words[k] = low[k] ^ ((low[k] ^ high[k]) & high_bits) ^ flips }
    for k in 0..8 {
      invariant is_restored(line, at + 8 * k, source, skipped, is_inverted)

      proof word_is_restored(source, skipped, is_inverted, at + 8 * k, words[k])
      line.store_le64(at + 8 * k, words[k] ^ first_masks.load_le64(at + 8 * k))
    }
  }

  for i in 64 * rows..line.size {
    line[i] = byte_at(source, i, skipped) ^ flipped_bits(is_inverted) ^ mask_byte(i)
  }
}

// Whether a line's first `count` bytes have been shifted, turned upright and unscrambled.
pub spec fn is_restored(
  line: [u8],
  count: Int,
  source: [u8],
  skipped: Int,
  is_inverted: Bool,
) -> Bool {
  require count <= line.size < source.size <= 1 << 48, 0 <= skipped <= 7

  every i in 0..count {
    line[i] == byte_at(source, i, skipped) ^ flipped_bits(is_inverted) ^ mask_byte(i)
  }
}

// What `read_line` has to agree with.
fn plain_read_line(source: [u8], skipped: Int, is_inverted: Bool, edit line: [u8]) {
  require source.size == line.size + 1, 0 <= skipped <= 7
  claim is_restored(line, line.size, source, skipped, is_inverted)

  for i in 0..line.size {
    // The bytes so far are shifted and upright, and still scrambled.
    invariant every j in 0..i {
      line[j] == byte_at(source, j, skipped) ^ flipped_bits(is_inverted)
    }

    proof pair_is_shifted(source[i], source[i + 1], skipped)
    byte = u8.wrap(((u16(source[i]) << 8) | u16(source[i + 1])) >> (8 - skipped))
    line[i] = if is_inverted { ~byte } else { byte }
  }

  scramble(edit line)
}

// Returns the 8 bits that begin `skipped` bits into a byte.
pub inline fn byte_at(bytes: [u8], index: Size, skipped: Int) -> u8 {
  require index + 1 < bytes.size, 0 <= skipped <= 7

  (bytes[index] <<% skipped) | ((bytes[index + 1] >> 1) >> (7 - skipped))
}

pub fn encode(line: [u8]) -> List<u8> {
  claim result.size == marker_bytes + line.size and result[..marker_bytes] == marker.be_bytes()
  claim every i in 0..line.size { result[marker_bytes + i] == line[i] ^ mask_byte(i) }

  var frame = concat([marker.be_bytes(), line])
  scramble(edit frame[marker_bytes..])
  frame
}
