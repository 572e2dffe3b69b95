// Why a sieve never rules out a marker.

part of sieves

// What the bytes have in a sampled nibble, for a marker that begins in the byte at `at`.
pub spec fn sampled_value(bytes: [u8], at: Int, nibble: Nibble) -> u8 {
  require 0 <= at, at + 6 < bytes.size

  byte = bytes[at + 1 + nibble / 2]
  if nibble % 2 == 0 { byte >> 4 } else { byte & 15 }
}

spec fn errors_in_nibble(bytes: [u8], at: Int, phase: Phase, nibble: Nibble) -> Int {
  require 0 <= at, at + 6 < bytes.size

  (sampled_value(bytes, at, nibble) ^ expected_value(nibble, phase)).count_ones()
}

// The wrong bits in the first `count` of the sampled nibbles.
pub spec fn sampled_errors(bytes: [u8], at: Int, phase: Phase, count: Int) -> Int {
  require 0 <= at, at + 6 < bytes.size, 0 <= count <= sampled_nibbles
  claim 0 <= result <= 8 * count

  if count == 0 { return 0 }
  sampled_errors(bytes, at, phase, count - 1) + errors_in_nibble(bytes, at, phase, count - 1)
}

// A phase's binary digit in one lane.
spec fn digit(byte: u8, phase: Phase) -> Int {
  opaque

  claim 0 <= result <= 1

  Int((byte >> phase) & 1)
}

proof fn phases_are_listed(nibble: Nibble) {
  claim every phase in 0..8 {
    digit(phases_expecting[nibble][expected_value(nibble, phase)], phase) == 1
  }
}

proof fn errors_are_listed(phase: Phase, nibble: Nibble) {
  claim every value: u8 {
    if value < 16 {
      nibble_errors[phase][nibble][value] == (value ^ expected_value(nibble, phase)).count_ones()
    }
  } by {
    // Taking the table a row at a time spares an importer a long search.
    cases phase, nibble
  }
}

proof fn six_sets_majority(fours_a: u8, fours_b: u8, twos_a: u8, twos_b: u8, phase: Phase) {
  spec fours = digit(fours_a, phase) + digit(fours_b, phase)
  spec twos = digit(twos_a, phase) + digit(twos_b, phase)
  claim if 4 * fours + 2 * twos >= 5 { majority(fours_a, fours_b, twos_a | twos_b) != 0 }
}

// What a word that begins in a phase has in one of the sampled nibbles.
pub spec fn nibble_of(word: u64, nibble: Nibble, phase: Phase) -> u8 {
  u8((word >> (52 + phase - 4 * nibble)) & 15)
}

// The first `count` samples lie in the top bits of the word, and so have no more errors than those.
pub proof fn samples_are_fewer(block: [u8], lane: Int, phase: Phase, word: u64, count: Int) {
  require 0 <= lane, lane + 6 < block.size, 0 <= count <= sampled_nibbles
  require every nibble in 0..sampled_nibbles {
    sampled_value(block, lane, nibble) == nibble_of(word, nibble, phase)
  }

  claim sampled_errors(block, lane, phase, count)
    <= ((word ^ marker) >> (56 + phase - 4 * count)).count_ones()

  if count > 0 {
    samples_are_fewer(block, lane, phase, word, count - 1)
    rest = (word ^ marker) >> (56 + phase - 4 * count)
    prove rest.count_ones() == (rest >> 4).count_ones() + (rest & 15).count_ones()
    prove rest >> 4 == (word ^ marker) >> (56 + phase - 4 * (count - 1))
    prove (rest & 15).count_ones()
      == (nibble_of(word, count - 1, phase) ^ expected_value(count - 1, phase)).count_ones()
  }
}
