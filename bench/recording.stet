// Simulates a station's recording of a whole pass, which is about 400 million bits.

import flywheel { Settings }
import random { Rng }

const frame_count = 36_000
const noise_bytes = 50_000_000 / 8

// Noise, and then frames that are worst at either horizon, and then noise again.
pub fn record_pass(seed: Int) -> List<u8> {
  var rng = random.new(seed), tape = Tape { bytes: rng.bytes(noise_bytes) }
  tape.add(rng.next(), rng.between(1, 8))
  for row in 0..frame_count {
    // This is 0 overhead, and 1 at the horizon.
    fade = (2.0 * F64(row) / F64(frame_count) - 1.0).powi(2)
    tape.add_frame(flywheel.encode(rng.bytes(Settings {}.line_size)), fade, edit rng)
  }

  tape.bytes.extend(rng.bytes(noise_bytes))
  take tape.bytes
}

// The lowest `spare_count` bits of `spare` are waiting to make up a byte.
type Tape { bytes: List<u8>, spare: u64 = 0, spare_count: Size = 0 }

// Adds the lowest `count` bits.
fn Tape.add(edit self, bits: u64, count: Size) {
  @spare = (@spare <<% count) | (bits & ((u64(1) << count) - 1))
  @spare_count += count
  while @spare_count >= 8 {
    @spare_count -= 8
    @bytes.push(u8.wrap(@spare >> @spare_count))
  }
}

// At full fade one bit in four is wrong, and one line in ten drops or doubles a bit.
fn Tape.add_frame(edit self, frame: [u8], fade: F64, edit rng: Rng) {
  slip_at = if rng.chance(0.1 * fade) { 8 * rng.below(frame.size / 8) } else { -1 }
  for at in 0..frame.size by 8 {
    word = frame.load_be64(at) ^ flips(0.25 * fade, edit rng)
    @add(word >> 32, 32)
    if at != slip_at {
      @add(word, 32)
    } else if rng.chance(0.5) {
      @add(word, 31)
    } else {
      @add(word >> 31, 1)
      @add(word, 32)
    }
  }
}

// Sets each bit by a chance, which it builds up a binary digit at a time.
fn flips(chance: F64, edit rng: Rng) -> u64 {
  digits = (4096.0 * chance).to_int_clamped(0, 4095)
  var bits = u64(0)
  for digit in 0..12 {
    bits = if (digits >> digit) & 1 == 1 { bits | rng.next() } else { bits & rng.next() }
  }

  bits
}
