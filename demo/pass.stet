// Simulates the radio link as a satellite sinks to the horizon. Errors and slips grow commoner,
// interference comes in bursts, and at one point a mast hides the satellite altogether. A
// receiver that turns starts inverted, and turns over more often as the signal fades.

import flywheel
import random { Rng }

// What became of a frame on the way, which a real ground station could never know. It's
// inverted if the receiver was as it began.
pub data Fate {
  position: Size,
  is_inverted: Bool,
  is_behind_mast: Bool,
  line: List<u8>,      // as it was sent
  speckles: List<u8>,  // the bits of the line that were flipped
  flips: Size = 0,
  slips: Size = 0,
  turns: Size = 0,
}

// What the receiver put out, with one fate for each line that was sent.
pub data Recording {
  bytes: List<u8> = [],
  bit_count: Size = 0,
  fates: List<Fate> = [],
  is_inverted: Bool,
}

pub fn record(lines: [List<u8>], seed: Int, can_turn: Bool = false) -> Recording {
  var rng = random.new(seed), recording = Recording { is_inverted: can_turn }

  // The receiver is switched on before the satellite's first frame.
  for _ in 0..rng.between(1000, 5000) { recording.add(rng.chance(0.5)) }
  for row, line in lines {
    recording.add_frame(line, F64(row) / F64(lines.size), can_turn, edit rng)
  }

  recording
}

// `progress` runs from 0, overhead, to 1 at the horizon.
fn Recording.add_frame(edit self, line: [u8], progress: F64, can_turn: Bool, edit rng: Rng) {
  frame = flywheel.encode(line)
  marker_size = frame.size - line.size
  length = 8 * frame.size
  is_behind_mast = 0.55 <= progress < 0.565
  flip_chance = if is_behind_mast { 0.5 } else { 0.3 * progress.powi(5) }
  slip_chance = 0.12 * progress * progress / F64(length)
  turn_chance = 0.06 * progress / F64(length)

  // The pass begins with no bursts, so the first line that's sent isn't lost to one.
  has_burst = progress > 0.1 and rng.chance(0.1 * progress)
  burst_end = if has_burst { rng.below(length / 4) } else { 0 }

  var fate = Fate {
    position: @bit_count,
    is_inverted: @is_inverted,
    is_behind_mast,
    line,
    speckles: List.filled(line.size, u8(0)),
  }

  for i in 0..length {
    if can_turn and rng.chance(turn_chance) {
      @is_inverted = not @is_inverted
      fate.turns += 1
    }

    is_flipped = rng.chance(if i < burst_end { 0.5 } else { flip_chance })
    bit = ((frame[i / 8] >> (7 - i % 8)) & 1 == 1) != is_flipped
    copies = if not rng.chance(slip_chance) { 1 } else if rng.chance(0.5) { 0 } else { 2 }
    for _ in 0..copies { @add(bit != @is_inverted) }
    if is_flipped and i / 8 >= marker_size {
      fate.speckles[i / 8 - marker_size] |= u8(0x80) >> (i % 8)
    }

    fate.flips += Int(is_flipped)
    fate.slips += Int(copies != 1)
  }

  @fates.push(fate)
}

fn Recording.add(edit self, bit: Bool) {
  if @bit_count % 8 == 0 { @bytes.push(0) }
  if bit { @bytes[@bit_count / 8] |= u8(0x80) >> (@bit_count % 8) }
  @bit_count += 1
}
