// The frame format. Frames follow each other with no gap, and each byte is sent highest bit first.
//
//   8 bytes    the marker
//   the rest   one scan line, with each byte XORed with `mask_byte` of its index

// Shifted by any distance from 1 to 16 bits, the marker differs from itself in at least 26 of the
// bits that overlap. That's what keeps a damaged marker from being mistaken for a slipped one.
pub const marker: u64 = 0x544a_c2ef_f832_9c6c
pub const marker_bits = 64
pub const marker_bytes = 8

// How many of a marker's bits may be wrong, and how far to either side to look for it. Within these
// limits, no two of the offsets that are tried can both pass for a marker.
pub type Tolerance = Int where 0 <= it <= 12
pub type Reach = Int where 0 <= it <= max_reach
pub const max_reach = 8

// How many of the 64 bits differ from the marker's.
pub inline fn wrong_bits(word: u64) -> Int { (word ^ marker).count_ones() }

inline fn mask_byte(index: Size) -> u8 {
  n = u32.wrap(index + 1)
  u8((n *% n *% 0x9e37_79b1) >> 24)
}

// Lines are scrambled so that a picture which has the marker's bytes in it doesn't send them.
// Scrambling a line again restores it.
pub simd fn scramble(edit line: [u8]) {
  for i in 0..line.size { line[i] ^= mask_byte(i) }
}

pub fn encode(line: [u8]) -> List<u8> {
  var frame = concat([marker.be_bytes(), line])
  scramble(edit frame[marker_bytes..])
  frame
}
