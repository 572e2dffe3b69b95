// Slips of up to 64 bits. Most tests send five lines, in frames of 192 bits.
import flywheel { Frame, LineSize, Reach, Settings, Synchroniser }
import random
import sim
import tasks
import ./helpers {
  DiskFull, dropped, emit_times, forged_line, keep_and_fail, letter_lines, lines_of, places,
  receive, repeated, slipped, transmit,
}
import ../src/bits { invert, pack }
import ../src/wire

const wide = Settings { line_size: 16, max_slip: 64 }
const sent: List<List<u8>> = letter_lines("abcde", 16)

fn widest_for(line_size: LineSize) -> Settings {
  Settings { line_size, max_slip: min(31 + 4 * line_size, 64) }
}

fn without_row_2(lines: [List<u8>]) -> List<List<u8>> { lines[..2] + lines[3..] }

test "with a wide reach, losing 16 bits costs one line" {
  frames = receive(dropped(transmit(sent), 480, 16), wide)
  expect places(frames) == "0@0 1@192 2@384? 3@560? 4@752"
  expect frames[2].line.starts_with("cccc") and frames[2].closing == :slipped(-16)
  expect without_row_2(lines_of(frames)) == without_row_2(sent)
}

test "with the default reach, losing 16 bits costs the lines after it too" {
  frames = receive(dropped(transmit(sent), 480, 16), Settings { line_size: 16 })
  expect places(frames) == "0@0 1@192 2@384? 3@576?" and lines_of(frames[..2]) == sent[..2]
  expect frames[2].closing == :missed and frames[3].closing == :missed
  expect not lines_of(frames).has(sent[3]) and not lines_of(frames).has(sent[4])
}

test "a marker is found 64 bits early, and no earlier" {
  frames = receive(dropped(transmit(sent), 480, 64), wide)
  expect places(frames) == "0@0 1@192 2@384? 3@512? 4@704" and frames[2].closing == :slipped(-64)
  expect without_row_2(lines_of(frames)) == without_row_2(sent)

  beyond = receive(dropped(transmit(sent), 480, 65), wide)
  expect places(beyond) == "0@0 1@192 2@384? 3@576?" and lines_of(beyond[..2]) == sent[..2]
  expect beyond[2].closing == :missed and beyond[3].closing == :missed
}

test "a marker is found 64 bits late, unless the reach is less" {
  stream = repeated(transmit(sent), 480, 64)
  frames = receive(stream, wide)
  expect places(frames) == "0@0 1@192 2@384? 3@640? 4@832" and frames[2].closing == :slipped(64)
  expect without_row_2(lines_of(frames)) == without_row_2(sent)

  beyond = receive(stream, Settings { ..wide, max_slip: 63 })
  expect places(beyond) == "0@0 1@192 2@384? 3@576? 4@768?" and lines_of(beyond[..2]) == sent[..2]
  expect beyond[2..].all(frame => frame.closing == :missed)
}

test "a wide slip and a turn in one line are both found" {
  var stream = dropped(transmit(sent), 480, 40)
  invert(edit stream[480..])
  frames = receive(stream, wide)
  expect places(frames) == "0@0 1@192 2@384? 3@536? 4@728"
  expect frames[2].closing == :slipped(-40) and frames[2].has_turn
  expect frames.map(frame => frame.is_inverted) == [false, false, false, true, true]
  expect without_row_2(lines_of(frames)) == without_row_2(sent)
}

test "a wide slip inside a marker is found at the next one" {
  frames = receive(dropped(transmit(sent), 600, 16), wide)
  expect places(frames) == "0@0 1@192 2@384? 3@576? 4@752?"
  expect frames[3].opening == :missed and frames[3].closing == :slipped(-16)
  expect lines_of(frames[..3] + frames[4..]) == sent[..3] + sent[4..]
}

test "a marker that moved may have twelve wrong bits, and no more" {
  wrong = each(12, 13)
  var stream = dropped(transmit(sent), 480, 16)
  invert(edit stream[560..560 + wrong])
  frames = receive(stream, Settings { ..wide, max_misses: 0 })
  expect lines_of(frames[..2]) == sent[..2]
  if wrong == 12 {
    expect places(frames) == "0@0 1@192 2@384? 3@560? 4@752"
  } else {
    expect places(frames) == "0@0 1@192 2@384?" and frames[2].closing == :missed
  }
}

test "the frame after a slip of nearly half a frame is in the next row" {
  lines = ["ocean", "coast", "hills", "cloud", "peaks"].map(line => copy line.bytes)
  stream = transmit(lines)
  frames = receive(stream[..312] + List.filled(51, false) + stream[312..], widest_for(5))
  expect places(frames) == "0@0 1@104 2@208? 3@363? 4@467"
  expect lines_of(frames) == lines and frames[2].closing == :slipped(51)
}

test "a reach of 65 is refused, and the default is 4" {
  expect Reach.of(64) == 64 and Reach.of(65) is none and Settings {}.max_slip == 4
}

// Returns none if they're refused, which is a panic.
fn allowed_settings(line_size: LineSize, max_slip: Reach) -> Settings? {
  sim.allow_panics(1)
  tasks.isolated(() => Settings { line_size, max_slip }) catch _ { return none }
}

test "a reach of half a frame or more is refused" {
  for (line_size, widest) in [(1, 35), (2, 39), (5, 51), (8, 63), (9, 64)] {
    for max_slip in 0..=64 {
      expect (allowed_settings(line_size, max_slip) is none) == (max_slip > widest)
    }
  }
}

test "with the widest reach that's allowed, a short line that's repeated comes out once" {
  lines = letter_lines("abcdef", 2)
  frames = receive(repeated(transmit(lines), 176, 39), Settings { line_size: 2, max_slip: 39 })
  expect places(frames) == "0@0 1@80 2@160? 3@279? 4@359 5@439"
  expect frames[2].closing == :slipped(39) and lines_of(frames[3..]) == lines[3..]
}

test "whatever settings are allowed, a slip in reach leaves each line in its own row, once" (
  seed: u64,
) {
  var rng = random.new(seed)
  line_size = rng.between(1, 10)
  settings = allowed_settings(line_size, rng.between(0, 64)) else return
  length = settings.frame_bits()
  lines = letter_lines("abcdeabcde", line_size)
  stream = transmit(lines)
  for _ in 0..30 {
    count = rng.between(-settings.max_slip, settings.max_slip)
    frames = receive(slipped(stream, rng.between(2 * length, 3 * length), count), settings)
    expect frames.size == lines.size
    for i, frame in frames {
      expect frame.row == i and [0, count].has(frame.position - i * length)
      expect if frame.is_doubtful() { 1 <= i <= 5 } else { frame.line == lines[i] }
    }
  }
}

test "a wide slip resets the count of misses" {
  var stream = transmit(sent + sent[..2])
  for at in [384, 768] { stream[at..at + 64].fill(false) }
  expect places(receive(dropped(stream, 480, 32), Settings { ..wide, max_misses: 1 }))
    == "0@0 1@192? 2@384? 3@544? 4@736? 5@928 6@1120"
}

test "the search allows no slip, however wide the reach" {
  expect places(receive(dropped(transmit(sent), 100, 16), wide)) == "0@176 1@368 2@560 3@752"
}

test "any slip in a line costs that line alone, however short it is" {
  line_size = each(1, 2, 5, 7, 8, 9, 16)
  wrong = each(0, 12)
  lines = letter_lines("abcdeabcde", line_size)
  length = 64 + 8 * line_size
  var stream = transmit(lines)
  invert(edit stream[3 * length..3 * length + wrong])
  settings = widest_for(line_size)
  for slip in -min(8 * line_size, settings.max_slip)..=settings.max_slip {
    if slip == 0 { continue }
    at = 3 * length + min(slip, 0)
    frames =
      receive(stream[..at] + List.filled(max(slip, 0), false) + stream[3 * length..], settings)

    expect frames[2].closing == :slipped(slip) and frames[3].opening == :slipped(slip)
    expect without_row_2(lines_of(frames)) == without_row_2(lines)
    for i, frame in frames {
      expect frame.row == i and frame.is_doubtful() == (i is 2 | 3)
    }
  }
}

test "wherever a word is dropped or repeated, no line that it tears is trusted" {
  count = each(-64, -32, -16, 16, 32, 64)
  for at in 384..576 {
    frames = receive(slipped(transmit(sent), at, count), wide)
    expect frames.size == 5 and frames[4].line == sent[4]
    for i, frame in frames {
      expect frame.row == i and (frame.is_doubtful() or frame.line == sent[i])
    }
  }
}

test "look-alikes in reach don't draw the lock from a marker that's on time, even a damaged one" {
  flaw: u64 = each(0, 1)
  wrong = each(0, 6, 12)
  look_alike = (each(wire.marker, ~wire.marker) ^ flaw).be_bytes()
  forged = forged_line(16, 0, concat([look_alike, look_alike]))
  lines = sent[..1] + List.filled(3, forged) + sent[4..]
  var stream = transmit(lines)
  invert(edit stream[576..576 + wrong])
  frames = receive(stream, wide)

  // A perfect look-alike makes a weak marker a miss.
  doubt = if flaw == 0 and wrong == 12 { "?" } else { "" }
  expect places(frames) == "0@0 1@192 2@384{doubt} 3@576{doubt} 4@768"
  expect lines_of(frames) == lines
}

test "after a slip, the nearest match counts, or the earlier of two as near" {
  marker = wire.marker.be_bytes()
  stream = transmit(sent[..2] + [forged_line(16, 0, concat([marker, marker]))] + sent[3..])

  // The look-alike at the line's end is 64 bits before the true marker.
  expect receive(repeated(stream, 480, 31), wide)[2].closing == :slipped(31)
  expect receive(repeated(stream, 480, 32), wide)[2].closing == :slipped(-32)
}

test "a frame waits for every place in reach, unless the marker after it is on time" {
  times = emit_times(dropped(transmit(sent), 480, 16), wide)
  expect times == [192 + 64, 384 + 64, 576 + 64 + 64, 752 + 64]
}

test "a wide slip is found even if the stream ends with the marker that moved" {
  count = each(-62, -40, -16, -1, 1, 16, 63)
  stream = slipped(transmit(sent), 480, count)
  for end in 640 + count..=704 {
    frames = receive(stream[..end], wide)
    expect places(frames) == "0@0 1@192 2@384?" and frames[2].closing == :slipped(count)
  }
}

test "a clean stream's last line is trusted wherever it stops, even if it ends like a marker" {
  line_size = each(7, 8, 9, 16)
  marker = each(wire.marker, ~wire.marker).be_bytes()
  ending = marker.last_items(line_size)
  lines = letter_lines("ab", line_size) + [forged_line(line_size, line_size - ending.size, ending)]
  var stream = transmit(lines + lines)
  if each(false, true) { invert(edit stream) }
  length = 64 + 8 * line_size
  for end in 3 * length..4 * length {
    frames = receive(stream[..end], widest_for(line_size))
    expect lines_of(frames) == lines and not frames.any(frame => frame.is_doubtful())
  }
}

test "a stream that ends with a marker 63 or 64 bits early passes for clean" {
  count = each(63, 64)
  stream = dropped(transmit(sent), 480, count)
  expect places(receive(stream[..640 - count], wide)) == "0@0 1@192 2@384"
  expect places(receive(stream[..584], wide)) == "0@0 1@192 2@384?"
}

const shortest = widest_for(1)

test "every whole frame that's still waiting comes out at the end" {
  lines = letter_lines("abcd", 1)
  frames = receive(dropped(transmit(lines), 208, 8), shortest)
  expect places(frames) == "0@0 1@72 2@144? 3@208?" and frames[3].line == lines[3]

  var coasting = transmit(lines)
  coasting[216..280].fill(false)
  expect places(receive(coasting[..288], Settings { ..shortest, max_slip: 9 }))
    == "0@0 1@72 2@144? 3@216?"
  expect lines_of(receive(coasting, shortest)) == lines
}

test "if emit fails with frames still waiting, finishing again gives out the rest" {
  stream = dropped(transmit(letter_lines("abcd", 1)), 208, 8)
  var synchroniser = Synchroniser(shortest), frames = List<Frame>()
  synchroniser.push(pack(stream), frame => frames.push(frame))
  for is_last in [false, true] {
    expect synchroniser.finish(frame => keep_and_fail(edit frames, frame)) fails DiskFull {}

    expect synchroniser.is_locked() != is_last
  }

  expect frames == receive(stream, shortest)
}
