import random

test "in a simulated pass, lines keep their rows and the flywheel saves more of them" {
  var rng = random.new(1)
  lines = List.filled_by(400, _ => rng.bytes(64))
  recording = pass.record(lines, each(1, 2, 3))
  rows = receive(recording, Settings { line_size: 64 })
  baseline_rows = receive(recording, Settings { ..without_flywheel, line_size: 64 })

  for i, fate in recording.fates {
    frame = rows[i] else continue
    expect (frame.position - fate.position).abs() <= 4
    if fate.flips + fate.slips == 0 { expect frame.line == lines[i] }
  }

  // Until the mast, the only lines that don't survive are those that a slip tore.
  early = recording.fates[..220]
  expect survivors(rows, early) == early.count(fate => fate.slips == 0)
  expect survivors(rows, recording.fates) >= survivors(baseline_rows, recording.fates) + 20
}

test "if the receiver turns, lines keep their rows and following either polarity saves more" {
  var rng = random.new(1)
  lines = List.filled_by(400, _ => rng.bytes(64))
  recording = pass.record(lines, each(1, 2, 3), can_turn: true)
  fates = recording.fates
  expect fates[0].is_inverted
  expect fates[..200].sum(fate => fate.turns) < fates[200..].sum(fate => fate.turns)

  rows = receive(recording, Settings { ..either_polarity, line_size: 64 })
  upright_rows = receive(recording, Settings { ..upright_only, line_size: 64 })
  for i, fate in fates {
    for received in [rows[i], upright_rows[i]] {
      frame = received else continue
      expect (frame.position - fate.position).abs() < 64
      if fate.flips == 0 {
        expect (survivors([frame], [fate]) == 1) == (frame.line == lines[i])
      }
    }
  }

  expect rows[0] is not none and upright_rows[0] is none
  expect survivors(rows, fates) > survivors(upright_rows, fates) > 0
}

fn wrong_bits(line: [u8], sent: [u8]) -> Int {
  var wrong = 0
  for i, byte in line { wrong += (byte ^ sent[i]).count_ones() }
  wrong
}

// Sends random lines through a pass, and receives it in each of the demo's ways. Calls `check` for
// each frame, with its fate, whether it's counted as having survived, and its wrong bits.
fn check_frames(
  count: Size,
  line_size: flywheel.LineSize,
  seed: Int,
  can_turn: Bool,
  check: fn(Fate, Bool, Int),
) {
  var rng = random.new(seed)
  lines = List.filled_by(count, _ => rng.bytes(line_size))
  recording = pass.record(lines, seed, can_turn)
  for settings in [either_polarity, upright_only, without_flywheel] {
    for i, row in receive(recording, Settings { ..settings, line_size }) {
      frame = row else continue
      fate = recording.fates[i]
      check(fate, survivors([frame], [fate]) == 1, wrong_bits(frame.line, lines[i]))
    }
  }
}

// The faintest line has 35% of its bits wrong, if it's in a burst too. Noise or a shear gives 50%.
test "a line that's counted as having survived resembles the one that was sent" (
  seed: u32,
  can_turn: Bool,
) {
  check_frames(60, 256, seed, can_turn, (_, is_counted, wrong) => {
    if is_counted { expect 100 * wrong < 43 * 8 * 256 }
  })
}

test "a line that comes out as sent is counted, and one with more than its speckles isn't" (
  seed: u32,
  can_turn: Bool,
) {
  check_short_lines(seed, can_turn)
}

test "a line is counted if a doubled bit pushes out its only wrong one, as in row 284 of this pass" {
  check_short_lines(6_866_839, can_turn: false)
}

// With lines this short, half of the slips and turns fall in a marker.
fn check_short_lines(seed: Int, can_turn: Bool) {
  check_frames(400, 8, seed, can_turn, (fate, is_counted, wrong) => {
    expect if is_counted { wrong <= fate.flips } else { wrong > 0 }
  })
}
