// Vector code that rules out most of the places where a marker could begin. A sieve takes a block,
// and returns a bit for each of its first 64 bytes, which is set if a marker may begin inside it.
//
// At whichever of a byte's 8 bits a marker begins, which is its phase, it covers the next seven
// bytes whole. Their fourteen nibbles are the samples. `by_nibbles` and `by_bits` look at all of
// them, and `by_first_nibbles` at the first six.

part proofs/sieves

import masks
import ./wire { Polarity, Tolerance, marker }

pub const lanes = 64
pub const sampled_nibbles = 14
const sampled_bits = 4 * sampled_nibbles

pub const block_size = lanes + 1 + sampled_nibbles / 2

type Row = [u8; lanes]
pub type Nibble = Int where 0 <= it < sampled_nibbles
pub type Phase = Int where 0 <= it < 8

// What a marker has in one of the sampled nibbles.
fn expected_value(nibble: Nibble, phase: Phase) -> u8 {
  u8((marker >> (52 + phase - 4 * nibble)) & 15)
}

// Whether a sieve kept every byte whose samples have few enough wrong bits in some phase. A bit
// that's wrong for an upright marker is right for an inverted one.
pub spec fn keeps_markers(kept: u64, block: [u8], tolerance: Int, polarity: Polarity) -> Bool {
  require block.size == block_size

  every lane in 0..lanes {
    every phase in 0..8 {
      if may_be_marker(sampled_errors(block, lane, phase, sampled_nibbles), tolerance, polarity) {
        has_bit(kept, lane)
      }
    }
  }
}

spec fn may_be_marker(errors: Int, tolerance: Int, polarity: Polarity) -> Bool {
  errors <= tolerance or (polarity is :either and sampled_bits - errors <= tolerance)
}

// Looks up what each lane has there. A lookup in each branch saves masking the index again.
inline fn look_up(block: [u8], nibble: Nibble, entries: [u8; 16]) -> Row {
  require block.size == block_size
  claim every k in 0..lanes { result[k] == entries[sampled_value(block, k, nibble)] }

  at = 1 + nibble / 2
  var row = [u8(0); lanes]
  if nibble % 2 == 0 {
    for k in 0..lanes { row[k] = entries[block[at + k] >> 4] }
  } else {
    for k in 0..lanes { row[k] = entries[block[at + k] & 15] }
  }

  row
}

pub const max_wrong_nibbles = 6

// The sieve for a tolerance of up to six. Six wrong bits leave at least eight of the fourteen
// nibbles exactly right. One count serves both polarities, by letting an inverted nibble match too,
// and noise then gets through at one offset in 11,000.
//
// Each bit of a lane stands for a phase, so one lookup tries a nibble in all eight. The matches are
// then counted as a circuit would, with a row for each binary digit.
pub inline fn by_nibbles(block: [u8], polarity: Polarity) -> u64 {
  require block.size == block_size
  claim keeps_markers(result, block, max_wrong_nibbles, polarity)

  (ones_a, twos_a) =
    add(matches(block, 0, polarity), matches(block, 1, polarity), matches(block, 2, polarity))
  (ones_b, twos_b) =
    add(matches(block, 3, polarity), matches(block, 4, polarity), matches(block, 5, polarity))
  (ones_c, twos_c) =
    add(matches(block, 6, polarity), matches(block, 7, polarity), matches(block, 8, polarity))
  (ones_d, twos_d) =
    add(matches(block, 9, polarity), matches(block, 10, polarity), matches(block, 11, polarity))
  (ones_e, twos_e) = add(ones_a, ones_b, ones_c)
  (ones_f, twos_f) = add(ones_d, matches(block, 12, polarity), matches(block, 13, polarity))
  (_, twos_g) = add(ones_e, ones_f, [u8(0); lanes])
  (twos_h, fours_h) = add(twos_a, twos_b, twos_c)
  (twos_i, fours_i) = add(twos_d, twos_e, twos_f)
  (_, fours_j) = add(twos_g, twos_h, twos_i)

  prove every k in 0..lanes {
    every phase in 0..8 {
      if may_be_marker(
        sampled_errors(block, k, phase, sampled_nibbles),
        max_wrong_nibbles,
        polarity,
      ) {
        majority(fours_h[k], fours_i[k], fours_j[k]) != 0
      }
    }
  } by {
    unfold sampled_errors(block, k, phase, sampled_nibbles) 15
    two_set_majority(fours_h[k], fours_i[k], fours_j[k], phase)
  }

  // Eight takes two of the fours.
  masks.bitmask_x64(k => majority(fours_h[k], fours_i[k], fours_j[k]) != 0)
}

// The sieve for a perfect marker. It asks for the first six nibbles to be exactly right, and noise
// gets through at one offset in 262,000.
pub inline fn by_first_nibbles(block: [u8], polarity: Polarity) -> u64 {
  require block.size == block_size
  claim keeps_markers(result, block, 0, polarity)

  a = all_of(matches(block, 0, polarity), matches(block, 1, polarity), matches(block, 2, polarity))
  b = all_of(matches(block, 3, polarity), matches(block, 4, polarity), matches(block, 5, polarity))
  prove every k in 0..lanes {
    every phase in 0..8 {
      if may_be_marker(sampled_errors(block, k, phase, sampled_nibbles), 0, polarity) {
        (a[k] & b[k]) != 0
      }
    }
  } by {
    unfold sampled_errors(block, k, phase, sampled_nibbles) 15
    two_set_overlap(a[k], b[k], phase)
  }

  masks.bitmask_x64(k => (a[k] & b[k]) != 0)
}

// The phases that all three have in each lane.
inline fn all_of(a: Row, b: Row, c: Row) -> Row {
  claim every k in 0..lanes {
    every phase in 0..8 {
      digit(result[k], phase)
        == min(digit(a[k], phase), min(digit(b[k], phase), digit(c[k], phase)))
    }
  }

  var row = [u8(0); lanes]
  for k in 0..lanes { row[k] = a[k] & b[k] & c[k] }
  row
}

// For each polarity, each nibble and each of its 16 values, a bit for each phase that expects that
// value.
const phases_expecting = [list_phases(:either), list_phases(:upright_only)]

fn list_phases(polarity: Polarity) -> [[u8; 16]; sampled_nibbles] {
  var phases = [[u8(0); 16]; sampled_nibbles]
  for nibble in 0..sampled_nibbles {
    for phase in 0..8 {
      value = expected_value(nibble, phase)
      phases[nibble][value] |= u8(1) << phase
      if polarity is :either { phases[nibble][value ^ 15] |= u8(1) << phase }
    }
  }

  phases
}

// The phases in which each lane's nibble is exactly right, in a polarity that counts.
inline fn matches(block: [u8], nibble: Nibble, polarity: Polarity) -> Row {
  require block.size == block_size
  claim every k in 0..lanes {
    every phase in 0..8 {
      is_marked(digit(result[k], phase), errors_in_nibble(block, k, phase, nibble), polarity)
    }
  }

  proof phases_are_listed(nibble, polarity)

  look_up(block, nibble, phases_expecting[Int(polarity)][nibble])
}

// Adds three bits in each place, and returns the sums' low and high digits.
inline fn add(a: Row, b: Row, c: Row) -> (Row, Row) {
  claim every k in 0..lanes {
    every phase in 0..8 {
      digit(result.0[k], phase) + 2 * digit(result.1[k], phase)
        == digit(a[k], phase) + digit(b[k], phase) + digit(c[k], phase)
    }
  }

  var low = [u8(0); lanes], high = [u8(0); lanes]
  for k in 0..lanes { low[k] = a[k] ^ b[k] ^ c[k] }
  for k in 0..lanes { high[k] = majority(a[k], b[k], c[k]) }
  (low, high)
}

inline fn majority(a: u8, b: u8, c: u8) -> u8 { (a & b) | (c & (a ^ b)) }

// The sieve for any tolerance, which counts the wrong bits of each phase in a row of its own.
pub inline fn by_bits(block: [u8], tolerance: Tolerance, polarity: Polarity) -> u64 {
  require block.size == block_size
  claim keeps_markers(result, block, tolerance, polarity)

  var errors = [[u8(0); lanes]; 8]
  for nibble in 0..sampled_nibbles {
    for phase in 0..8 {
      invariant every p in 0..8 {
        every j in 0..lanes {
          errors[p][j] == sampled_errors(block, j, p, nibble + Int(p < phase))
        }
      }

      counts = look_up(block, nibble, nibble_errors[phase][nibble])
      proof errors_are_listed(phase, nibble)
      prove every j in 0..lanes { counts[j] == errors_in_nibble(block, j, phase, nibble) }
      spec before = errors
      for k in 0..lanes {
        invariant every j in 0..lanes {
          errors[phase][j] == before[phase][j] + if j < k { counts[j] } else { 0 }
        }

        errors[phase][k] = errors[phase][k] +% counts[k]
      }
    }
  }

  var fewest = copy errors[0], most = copy errors[0]
  for phase in 1..8 {
    invariant every p in 0..phase {
      every j in 0..lanes { fewest[j] <= errors[p][j] <= most[j] }
    }

    for k in 0..lanes { fewest[k] = min(fewest[k], errors[phase][k]) }
    for k in 0..lanes { most[k] = max(most[k], errors[phase][k]) }
  }

  upright = masks.bitmask_x64(k => fewest[k] <= u8(tolerance))
  if polarity is :upright_only { return upright }
  upright | masks.bitmask_x64(k => most[k] >= u8(sampled_bits - tolerance))
}

// For each phase and nibble, how many bits are wrong for each of that nibble's 16 values.
const nibble_errors = count_nibble_errors()

fn count_nibble_errors() -> [[[u8; 16]; sampled_nibbles]; 8] {
  var errors = [[[u8(0); 16]; sampled_nibbles]; 8]
  for phase in 0..8 {
    for nibble in 0..sampled_nibbles {
      for value in 0..16 {
        errors[phase][nibble][value] = u8((expected_value(nibble, phase) ^ u8(value)).count_ones())
      }
    }
  }

  errors
}
