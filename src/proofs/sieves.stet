// Why a sieve never rules out a marker.

part of sieves

// What the bytes have in a sampled nibble, for a marker that begins in the byte at `at`.
pub spec fn sampled_value(bytes: [u8], at: Int, nibble: Nibble) -> u8 {
  require 0 <= at, at + 7 < bytes.size

  byte = bytes[at + 1 + nibble / 2]
  if nibble % 2 == 0 { byte >> 4 } else { byte & 15 }
}

spec fn errors_in_nibble(bytes: [u8], at: Int, phase: Phase, nibble: Nibble) -> Int {
  require 0 <= at, at + 7 < bytes.size
  claim result <= 4

  (sampled_value(bytes, at, nibble) ^ expected_value(nibble, phase)).count_ones()
}

// The wrong bits in the first `count` of the sampled nibbles.
pub spec fn sampled_errors(bytes: [u8], at: Int, phase: Phase, count: Int) -> Int {
  require 0 <= at, at + 7 < bytes.size, 0 <= count <= sampled_nibbles
  claim 0 <= result <= 8 * count

  if count == 0 { return 0 }
  sampled_errors(bytes, at, phase, count - 1) + errors_in_nibble(bytes, at, phase, count - 1)
}

// A phase's binary digit in one lane.
spec fn digit(byte: u8, phase: Phase) -> Int {
  opaque

  claim 0 <= result <= 1

  Int((byte >> phase) & 1)
}

// Whether a digit is set if a nibble is all right, or all wrong and inverted markers count.
spec fn is_marked(mark: Int, errors: Int, polarity: Polarity) -> Bool {
  mark + errors >= 1 and (polarity is :upright_only or mark + (4 - errors) >= 1)
}

proof fn phases_are_listed(nibble: Nibble, polarity: Polarity) {
  claim every phase in 0..8 {
    every value in 0..16 {
      is_marked(
        digit(phases_expecting[Int(polarity)][nibble][value], phase),
        (u8(value) ^ expected_value(nibble, phase)).count_ones(),
        polarity,
      )
    }
  } by {
    cases polarity, nibble
  }
}

proof fn errors_are_listed(phase: Phase, nibble: Nibble) {
  claim every value: u8 {
    if value < 16 {
      nibble_errors[phase][nibble][value] == (value ^ expected_value(nibble, phase)).count_ones()
    }
  } by {
    // Taking the table a row at a time spares an importer a long search.
    cases phase, nibble
  }
}

proof fn two_set_majority(a: u8, b: u8, c: u8, phase: Phase) {
  claim if digit(a, phase) + digit(b, phase) + digit(c, phase) >= 2 { majority(a, b, c) != 0 }
}

proof fn two_set_overlap(a: u8, b: u8, phase: Phase) {
  claim if digit(a, phase) + digit(b, phase) == 2 { (a & b) != 0 }
}

// What a word that begins in a phase has in one of the sampled nibbles.
pub spec fn nibble_of(word: u64, nibble: Nibble, phase: Phase) -> u8 {
  u8((word >> (52 + phase - 4 * nibble)) & 15)
}

// The first `count` samples are the top bits of the word, but for the few in its first byte.
pub proof fn samples_are_top_bits(block: [u8], lane: Int, phase: Phase, word: u64, count: Int) {
  require 0 <= lane, lane + 7 < block.size, 0 <= count <= sampled_nibbles
  require every nibble in 0..sampled_nibbles {
    sampled_value(block, lane, nibble) == nibble_of(word, nibble, phase)
  }

  spec top = (word ^ marker) >> (56 + phase - 4 * count)
  claim 0 <= top.count_ones() - sampled_errors(block, lane, phase, count) <= 8 - phase

  if count > 0 {
    samples_are_top_bits(block, lane, phase, word, count - 1)
    rest = (word ^ marker) >> (56 + phase - 4 * count)
    prove rest.count_ones() == (rest >> 4).count_ones() + (rest & 15).count_ones()
    prove rest >> 4 == (word ^ marker) >> (56 + phase - 4 * (count - 1))
    prove (rest & 15).count_ones()
      == (nibble_of(word, count - 1, phase) ^ expected_value(count - 1, phase)).count_ones()
  }
}
