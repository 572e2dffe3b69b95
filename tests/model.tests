// Compares the synchroniser with a plain version that has the whole stream at once, as a list of
// bits. The plain version calls none of the package's code.
import flywheel { Frame, Marker, Reach, Settings, Synchroniser, Tolerance }
import random { Rng }
import ./helpers { DiskFull, keep_and_fail, lines_of, transmit }
import ../src/bits { invert, pack, unpack }

const marker = unpack([0x54, 0x4a, 0xc2, 0xef, 0xf8, 0x32, 0x9c, 0x6c])

fn errors_at(stream: [Bool], at: Int, is_inverted: Bool) -> Int {
  var errors = 0
  for i in 0..64 { errors += Int(stream[at + i] != (marker[i] != is_inverted)) }
  errors
}

fn has_wide_reach(settings: Settings) -> Bool { settings.max_slip > 8 }

// The values of `is_inverted` to try.
fn polarities_to_try(settings: Settings) -> List<Bool> {
  if settings.polarity is :either { [false, true] } else { [false] }
}

// Returns where the lock is taken, and whether it's inverted.
fn plain_search(stream: [Bool], from: Int, settings: Settings) -> (Int, Bool)? {
  length = 64 + 8 * settings.line_size
  tried = polarities_to_try(settings)
  for at in from..=stream.size - length - 64 {
    for is_inverted in tried {
      errors = errors_at(stream, at, is_inverted)
      if errors > settings.search_tolerance { continue }
      if errors_at(stream, at + length, is_inverted) > settings.lock_tolerance { continue }
      between = List.filled_by(length - 1, i => at + 1 + i)
      if between.all(other => tried.all(way => errors_at(stream, other, way) > errors)) {
        return (at, is_inverted)
      }
    }
  }

  none
}

// Returns what's there, and whether it's a turn.
fn plain_marker(
  stream: [Bool],
  expected: Int,
  was_inverted: Bool,
  settings: Settings,
) -> (Marker?, Bool) {
  arrived = stream[expected..min(expected + 64, stream.size)].map(bit => bit != was_inverted)
  if has_wide_reach(settings) and arrived.size < 64 and arrived == marker[..arrived.size] {
    return (none, false)
  }

  var slips = List.filled_by(2 * settings.max_slip + 1, i => i - settings.max_slip)
  if has_wide_reach(settings) { slips.sort_by(slip => (slip.abs(), slip)) }
  for slip in slips.filter(slip => expected + slip + 64 <= stream.size) {
    for is_inverted in polarities_to_try(settings) {
      if errors_at(stream, expected + slip, is_inverted) <= settings.lock_tolerance {
        return (if slip == 0 { :on_time } else { :slipped(slip) }, is_inverted != was_inverted)
      }
    }
  }

  (if expected + 64 <= stream.size { :missed } else { none }, false)
}

// Whether a marker that's found after the frame at a position is weak, and its line holds a perfect
// one.
fn is_outshone(stream: [Bool], at: Int, found: Marker?, settings: Settings) -> Bool {
  if found is none | some(:missed) { return false }
  end = at + 64 + 8 * settings.line_size
  next = end + if found is some(:slipped(slip)) { slip } else { 0 }
  is_weak = min(errors_at(stream, next, false), errors_at(stream, next, true)) > 6
  if not is_weak { return false }
  any other in at + 64..=end - 64 {
    polarities_to_try(settings).any(way => errors_at(stream, other, way) == 0)
  }
}

fn plain_line(bits: [Bool]) -> List<u8> {
  bytes = pack(bits)
  List.filled_by(bytes.size, i => bytes[i] ^ u8((i + 1) * (i + 1) * 0x9e37_79b1 / (1 << 24) % 256))
}

fn plain_frames(stream: [Bool], settings: Settings) -> List<Frame> {
  length = 64 + 8 * settings.line_size
  var frames = List<Frame>(), at = 0
  while plain_search(stream, at, settings) is some(found) {
    at = found.0
    var opening = Marker.on_time, misses = 0, is_inverted = found.1
    while misses <= settings.max_misses {
      if at + length > stream.size { return frames }
      var (closing, has_turn) = plain_marker(stream, at + length, is_inverted, settings)
      if is_outshone(stream, at, closing, settings) { (closing, has_turn) = (:missed, false) }
      row = frames.last().map(last => row_after(last, at, settings)) else 0
      line = plain_line(stream[at + 64..at + length].map(bit => bit != is_inverted))
      frames.push(Frame { row, position: at, opening, closing, line, is_inverted, has_turn })

      opening = closing else return frames
      misses = if opening is :missed { misses + 1 } else { 0 }
      if has_turn { is_inverted = not is_inverted }
      at += length + if opening is :slipped(slip) { slip } else { 0 }
    }
  }

  frames
}

fn row_after(last: Frame, position: Int, settings: Settings) -> Int {
  length = 64 + 8 * settings.line_size
  var distance = position - last.position
  if has_wide_reach(settings) and last.closing is some(:slipped(slip)) { distance -= slip }
  last.row + distance / length + Int(2 * (distance % length) >= length)
}

fn noise(edit rng: Rng, size: Size) -> List<Bool> { List.filled_by(size, _ => rng.chance(0.5)) }

fn damaged_marker(edit rng: Rng, errors: Size) -> List<Bool> {
  var bits = copy marker
  for i in rng.sample(List.filled_by(64, i => i), errors) { bits[i] = not bits[i] }
  bits
}

// Frames with every kind of harm: damaged markers, look-alikes, slips, turns and stretches of
// noise.
fn rough_stream(edit rng: Rng, settings: Settings) -> List<Bool> {
  line_size = settings.line_size
  most_slipped = max(settings.max_slip, 8) + 2
  var stream = noise(edit rng, rng.below(100))
  for _ in 0..rng.below(30) {
    stream.extend(damaged_marker(edit rng, if rng.chance(0.5) { 0 } else { rng.below(17) }))
    stream.extend(noise(edit rng, 8 * line_size))
    match rng.below(12) {
      0 => stream.truncate(max(stream.size - rng.between(1, most_slipped), 0))
      1 => stream.extend(noise(edit rng, rng.between(1, most_slipped)))
      2 => stream.extend(noise(edit rng, rng.below(1000)))
      3 => {
        at = stream.size - 64 - rng.below(8 * line_size)
        stream[at..at + 64].copy_from(damaged_marker(edit rng, rng.below(8)))
        if at % 2 == 1 { invert(edit stream[at..at + 64]) }
      }
      4 if line_size >= 8 => {
        at = stream.size - rng.between(64, 8 * line_size)
        stream[at..at + 64].copy_from(marker)
        if rng.chance(0.5) { invert(edit stream[at..at + 64]) }
      }
      else => {}
    }
  }

  // It often ends near a marker, where the last frame's fate is decided.
  stream.extend(damaged_marker(edit rng, rng.below(17)) + noise(edit rng, most_slipped))
  stream.truncate(stream.size - rng.below(most_slipped + if rng.chance(0.5) { 2 } else { 65 }))
  if rng.chance(0.5) {
    for _ in 0..rng.below(8) { invert(edit stream[rng.between(0, stream.size)..]) }
    if rng.chance(0.5) { invert(edit stream) }
  }

  stream
}

// How much of the stream it takes to know what closes a frame. A marker that's outshone takes no
// longer than if it had counted.
fn decided_at(frame: Frame, stream: [Bool], settings: Settings) -> Int {
  expected = frame.position + 64 + 8 * settings.line_size
  reach = match plain_marker(stream, expected, frame.is_inverted, settings).0 {
    some(:on_time) | none => 0
    some(:slipped(slip)) if not has_wide_reach(settings) => slip
    some(:slipped(_) | :missed) => settings.max_slip
  }

  expected + 64 + reach
}

// Also checks that each frame comes out with the chunk that decides it and those before it, and
// isn't held back.
fn receive_in_chunks(stream: [Bool], settings: Settings, chunk_size: fn() -> Size) -> List<Frame> {
  var synchroniser = Synchroniser(settings), frames = List<Frame>(), at = 0, due_at = 0
  while at < stream.size {
    size = min(chunk_size(), stream.size - at)
    synchroniser.push_bits(pack(stream[at..at + size]), size, frame => {
      due_at = max(due_at, decided_at(frame, stream, settings))
      expect at < due_at <= at + size
      frames.push(frame)
    })

    at += size
    expect synchroniser.bits_read() == at
  }

  synchroniser.finish(frame => {
    due_at = max(due_at, decided_at(frame, stream, settings))
    expect due_at > stream.size
    frames.push(frame)
  })

  frames
}

fn any_settings(edit rng: Rng) -> Settings {
  line_size = rng.between(1, if rng.chance(0.25) { 8 } else { 48 })
  widest = min(31 + 4 * line_size, 64)
  Settings {
    line_size,
    search_tolerance: rng.between(0, 12),
    lock_tolerance: rng.between(0, 12),
    max_slip: if rng.chance(0.5) { rng.between(0, 8) } else { rng.between(9, widest) },
    max_misses: rng.between(0, 5),
    polarity: if rng.chance(0.75) { :either } else { :upright_only },
  }
}

test "a rough stream gives the plain version's frames, however it's cut" (seed: u64) {
  var rng = random.new(seed)
  settings = any_settings(edit rng)
  stream = rough_stream(edit rng, settings)
  expected = plain_frames(stream, settings)
  expect receive_in_chunks(stream, settings, () => stream.size) == expected
  expect receive_in_chunks(stream, settings, () => 1) == expected
  expect receive_in_chunks(stream, settings, () => 8 * rng.below(100)) == expected
  expect receive_in_chunks(stream, settings, () => rng.below(1000)) == expected
  expect receive_in_chunks(stream, settings, () => rng.below(5000)) == expected
}

test "full-size lines give the plain version's frames, in a file's chunks or a receiver's packets" {
  var rng = random.new(each(1, 2, 3))
  settings = each(Settings {}, Settings { max_slip: 64 })
  stream = rough_stream(edit rng, settings)
  expected = plain_frames(stream, settings)
  expect not expected.is_empty()
  expect receive_in_chunks(stream, settings, () => 8 * rng.between(4096, 8192)) == expected
  expect receive_in_chunks(stream, settings, () => 8 * rng.between(16, 256)) == expected
}

test "a caller that resumes whenever its emit fails gets the plain version's frames" (seed: u64) {
  var rng = random.new(seed), frames = List<Frame>()
  settings = any_settings(edit rng)
  stream = rough_stream(edit rng, settings)
  var synchroniser = Synchroniser(settings)
  while synchroniser.bits_read() < stream.size {
    at = synchroniser.bits_read()
    size = min(rng.below(5000), stream.size - at)

    // The chunk goes on past the bits that are to be read.
    synchroniser.push_bits(pack(stream[at..]), size, frame => {
      frames.push(frame)
      if rng.chance(0.5) { fail DiskFull {} }
    }) catch _ {}

    taken = synchroniser.bits_read() - at
    expect taken == size or (0 <= taken < size and taken % 8 == 0)
  }

  synchroniser.finish(frame => frames.push(frame))
  expect frames == plain_frames(stream, settings)
}

test "streams that follow a finish carry on its positions and rows, even if emit fails" (
  seed: u64,
) {
  var rng = random.new(seed), frames = List<Frame>(), expected = List<Frame>()
  settings = any_settings(edit rng)
  var synchroniser = Synchroniser(settings)
  for _ in 0..3 {
    bytes = pack(rough_stream(edit rng, settings))
    start = synchroniser.bits_read()
    for frame in plain_frames(unpack(bytes), settings) {
      position = start + frame.position
      row = expected.last().map(last => row_after(last, position, settings)) else 0
      expected.push(Frame { ..frame, row, position })
    }

    // A push that fails at the very end leaves its other frames to `finish`.
    while synchroniser.bits_read() < start + 8 * bytes.size {
      synchroniser.push(bytes[(synchroniser.bits_read() - start) / 8..], frame => {
        keep_and_fail(edit frames, frame)
      }) catch _ {}
    }

    loop {
      synchroniser.finish(frame => keep_and_fail(edit frames, frame)) catch _ { continue }
      break
    }

    expect frames == expected and not synchroniser.is_locked()
  }
}

// The tests from here on need no model, so they would catch a rule that the model has wrong too.
test "inverting a rough stream changes nothing but its frames' polarity" (seed: u64) {
  var rng = random.new(seed)
  settings = Settings { ..any_settings(edit rng), polarity: :either }
  var stream = rough_stream(edit rng, settings)
  frames = receive_in_chunks(stream, settings, () => rng.below(1000))
  invert(edit stream)
  expect receive_in_chunks(stream, settings, () => rng.below(1000))
    == frames.map(frame => Frame { ..frame, is_inverted: not frame.is_inverted })
}

test "no look-alike gets a wrong line out of a clean stream" (
  seed: u64,
  tolerance: Tolerance,
  max_slip: Reach,
  is_inverted: Bool,
  forges_inverted: Bool,
) {
  var rng = random.new(seed), sent = List<List<u8>>()
  column = rng.below(129)
  errors = rng.below(3)
  for row in 0..8 {
    var bits = noise(edit rng, 192)
    if row < 4 or (row > 4 and rng.chance(0.5)) {
      bits[column..column + 64].copy_from(damaged_marker(edit rng, errors))
      if forges_inverted { invert(edit bits[column..column + 64]) }
    }

    sent.push(plain_line(bits))
  }

  skipped = rng.below(600)
  var stream = copy transmit(sent)[skipped..]
  if is_inverted { invert(edit stream) }
  settings = Settings { line_size: 24, search_tolerance: tolerance, max_slip }
  frames = receive_in_chunks(stream, settings, () => rng.below(1000))
  expect frames.size >= 4
  expect lines_of(frames) == sent.last_items(frames.size)
  expect not frames.any(frame => frame.is_doubtful() or frame.is_inverted != is_inverted)
}
