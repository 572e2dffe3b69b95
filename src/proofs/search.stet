// Why the search passes over no marker.

part of search

// Whether every marker in the block at `at` begins in a byte that's still a suspect.
spec fn only_suspects_remain(
  bytes: [u8],
  from: Int,
  to: Size,
  tolerance: Int,
  polarity: Polarity,
  at: Size,
  suspects: u64,
) -> Bool {
  require 0 <= from, to / 8 + padding < bytes.size <= 1 << 48

  every offset in max(from, 8 * at)..min(to, 8 * (at + lanes)) {
    fewest_wrong_bits(word_at(bytes, offset), polarity) > tolerance
      or has_bit(suspects, offset / 8 - at)
  }
}

proof fn sieve_is_sound(
  bytes: [u8],
  at: Size,
  to: Size,
  tolerance: Int,
  polarity: Polarity,
  suspects: u64,
) {
  require to / 8 + padding < bytes.size <= 1 << 48, at + block_size <= bytes.size
  require sieves.keeps_markers(suspects, bytes[at..at + block_size], tolerance, polarity)
  claim only_suspects_remain(bytes, 0, to, tolerance, polarity, at, suspects)

  prove every offset in 8 * at..min(to, 8 * (at + lanes)) {
    fewest_wrong_bits(word_at(bytes, offset), polarity) > tolerance
      or has_bit(suspects, offset / 8 - at)
  } by {
    samples_are_part_of_word(bytes, at, offset, offset / 8 - at, offset % 8)
  }
}

// The sampled nibbles are all but 8 of the marker's bits.
proof fn samples_are_part_of_word(
  bytes: [u8],
  at: Size,
  offset: Size,
  lane: Int,
  phase: sieves.Phase,
) {
  require 0 <= lane < lanes,
    offset == 8 * (at + lane) + phase,
    at + block_size <= bytes.size <= 1 << 48,
    at + lane + 8 < bytes.size

  spec block = bytes[at..at + block_size]
  claim 0 <= wrong_bits(word_at(bytes, offset)) - sieves.sampled_errors(block, lane, phase, 14) <= 8

  word = word_at(bytes, offset)
  prove every nibble in 0..14 {
    sieves.sampled_value(block, lane, nibble) == sieves.nibble_of(word, nibble, phase)
  }

  sieves.samples_are_top_bits(block, lane, phase, word, 14)
  shifting_drops_few_ones(word ^ wire.marker, phase)
}

proof fn shifting_drops_few_ones(word: u64, count: Int) {
  require 0 <= count < 64
  claim 0 <= word.count_ones() - (word >> count).count_ones() <= count

  if count > 0 {
    shifting_drops_few_ones(word, count - 1)
    rest = word >> (count - 1)
    prove rest >> 1 == word >> count
  }
}
