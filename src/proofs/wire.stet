// Why a line can be shifted and unscrambled a word at a time. Importers prove these again, without
// the proofs that are saved here, so each is kept small.

part of wire

// The byte that a word has at an index, when it's stored lowest byte first.
spec fn byte_of(word: u64, index: Int) -> u8 {
  require 0 <= index < 8

  u8.wrap(word >> (8 * index))
}

// Shifting whole words and blending them gives what shifting each byte would.
proof fn word_is_restored(source: [u8], skipped: Int, is_inverted: Bool, at: Size, word: u64) {
  require at + 8 < source.size <= 1 << 48, at + 8 <= listed_masks, 0 <= skipped <= 7

  spec high = source.load_le64(at) <<% skipped
  spec low = source.load_le64(at + 1) >> (8 - skipped)
  spec blend = low ^ ((low ^ high) & (u64(u8(0xff) <<% skipped) * 0x0101_0101_0101_0101))
  spec flips = flipped_bits(is_inverted)

  require word == blend ^ (u64(flips) * 0x0101_0101_0101_0101)

  spec masks = first_masks.load_le64(at)
  claim every k in 0..8 {
    byte_of(word ^ masks, k) == byte_at(source, at + k, skipped) ^ flips ^ mask_byte(at + k)
  }

  prove every k in 0..8 { byte_of(blend, k) == byte_at(source, at + k, skipped) } by {
    loaded_byte(source, at, k)

    // Its low bits come from the next byte.
    loaded_byte(source, at + 1, k)
    blended_byte(source.load_le64(at), source.load_le64(at + 1), skipped, k)
  }

  prove every k in 0..8 { byte_of(masks, k) == mask_byte(at + k) } by {
    loaded_byte(first_masks, at, k)
    masks_are_listed()
  }

  prove every k in 0..8 {
    byte_of(word ^ masks, k) == byte_of(blend, k) ^ flips ^ byte_of(masks, k)
  }
}

proof fn loaded_byte(bytes: [u8], at: Size, k: Int) {
  require at + 8 <= bytes.size <= 1 << 48, 0 <= k < 8
  claim byte_of(bytes.load_le64(at), k) == bytes[at + k]
}

proof fn blended_byte(first: u64, second: u64, skipped: Int, k: Int) {
  require 0 <= skipped <= 7, 0 <= k < 8

  spec high = first <<% skipped
  spec low = second >> (8 - skipped)
  claim byte_of(low ^ ((low ^ high) & (u64(u8(0xff) <<% skipped) * 0x0101_0101_0101_0101)), k)
    == (byte_of(first, k) <<% skipped) | ((byte_of(second, k) >> 1) >> (7 - skipped))
}

proof fn masks_are_listed() {
  claim every i in 0..listed_masks { first_masks[i] == mask_byte(i) }
}

proof fn pair_is_shifted(first: u8, second: u8, skipped: Int) {
  require 0 <= skipped <= 7
  claim u8.wrap(((u16(first) << 8) | u16(second)) >> (8 - skipped))
    == (first <<% skipped) | ((second >> 1) >> (7 - skipped))
}
