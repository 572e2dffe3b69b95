// A marker with more than 6 wrong bits is weak. If the line before it holds a perfect one, it's
// outshone, and counts as missed.
import flywheel { Frame, Settings }
import random
import ./helpers { doubts, dropped, emit_times, letter_lines, lines_of, receive, transmit }
import ../src/bits { invert, unpack }
import ../src/wire

const marker = unpack(wire.marker.be_bytes())

// Its frame has an inverted marker with 12 wrong bits, 3,190 bits from the start.
const ramp = List.filled_by(1024, i => u8((246 + i) % 256))

// Whether they're trusted and upright ramps, in every row from the first one given.
fn are_ramps(frames: [Frame], first_row: Int) -> Bool {
  every i, frame in frames {
    frame.row == first_row + i
      and frame.line == ramp
      and not frame.is_doubtful()
      and not frame.is_inverted
  }
}

test "a ramp doesn't capture the lock after a loss that lands on its look-alike" {
  stream = transmit(List.filled(100, ramp))
  frames = receive(dropped(stream, 20_000, 3190), Settings {})
  expect frames.size == 99 and are_ramps(frames[..2], 0)
  for i, frame in frames[2..7] {
    expect frame.row == 2 + i and frame.position == 16_512 + 8256 * i
    expect frame.closing == :missed and not frame.is_inverted and not frame.has_turn
  }

  expect are_ramps(frames[7..], 8) and frames[7].position == 62_858
}

test "a ramp doesn't keep a lock that the search gave to its look-alike" {
  var stream = transmit(List.filled(100, ramp))
  invert(edit stream[8256..=8268])
  frames = receive(stream, Settings { search_tolerance: 12 })
  expect frames.size == 99 and frames[0].position == 3190 and frames[0].line != ramp
  expect frames[0].is_inverted and not frames[0].is_doubtful()
  for i, frame in frames[1..6] { expect frame.row == 1 + i and frame.closing == :missed }
  expect are_ramps(frames[6..], 7) and frames[6].position == 57_792
}

test "if a loss moves the lock to any weak look-alike, the lines that are trusted are as sent" (
  seed: u64,
) {
  var rng = random.new(seed), look_alike = copy marker
  for i in rng.sample(List.filled_by(64, i => i), rng.between(7, 12)) {
    look_alike[i] = not look_alike[i]
  }

  if rng.chance(0.5) { invert(edit look_alike) }
  settings = Settings {
    line_size: rng.between(24, 48),
    max_slip: rng.between(0, if rng.chance(0.5) { 8 } else { 31 }),
    max_misses: rng.between(0, 4),
  }

  length = settings.frame_bits()
  column = rng.between(64, length - 64)
  var stream = transmit(List.filled_by(12, _ => rng.bytes(settings.line_size)))
  for row in 0..12 { stream[row * length + column..][..64].copy_from(look_alike) }
  lines = lines_of(receive(stream, settings))
  expect lines.size == 12

  // The loss comes after the third marker, and leaves a look-alike where the fourth was due.
  frames = receive(dropped(stream, 2 * length + 64, column), settings)
  for frame in frames { expect frame.is_doubtful() or lines.has(frame.line) }
  expect lines_of(frames.last_items(2)) == lines[10..]
}

// The rest send five lines, in frames of 192 bits. Row 2's line is bits 448 to 575.
const short = Settings { line_size: 16 }
const sent: List<List<u8>> = letter_lines("abcde", 16)

// Puts a perfect marker at a position, and flips some bits of the marker after row 2.
fn forged(at: Size = 481, wrong: Size = 7) -> List<Bool> {
  var stream = transmit(sent)
  stream[at..at + 64].copy_from(marker)
  invert(edit stream[576..576 + wrong])
  stream
}

test "a weak marker is missed after a line that holds a perfect one, anywhere and either way up" {
  is_inverted = each(false, true)
  for at in 448..=512 {
    var stream = forged(at)
    if is_inverted { invert(edit stream[at..at + 64]) }
    frames = receive(stream, short)
    expect doubts(frames) == "..??." and frames[2].closing == :missed
    for i, frame in frames { expect (frame.line == sent[i]) == (i != 2) }
    expect doubts(receive(stream, Settings { ..short, max_misses: 0 })) == "..?"
  }
}

test "a marker with six wrong bits isn't weak, so it isn't outshone" {
  expect doubts(receive(forged(wrong: 6), short)) == "....."
}

test "a marker in the line that has a wrong bit doesn't outshine a weak one" {
  var stream = forged()
  invert(edit stream[481..=481])
  expect doubts(receive(stream, short)) == "....."
}

test "with upright only, an inverted marker in the line doesn't outshine a weak one" {
  var stream = forged()
  invert(edit stream[481..=544])
  expect doubts(receive(stream, Settings { ..short, polarity: :upright_only })) == "....."
}

test "a perfect marker that's partly outside the line doesn't outshine a weak one" {
  expect doubts(receive(forged(at: each(447, 513)), short)) == "....."
}

test "a weak marker that's missed shows no slip and no turn" {
  stream = forged()
  var moved = stream[..560] + stream[560 - each(-3, 0, 3)..]
  invert(edit moved[560..])
  frames = receive(moved, Settings { ..short, max_slip: each(4, 64) })
  expect frames[2].closing == :missed and not frames[2].has_turn
  expect frames[3].position == 576 and not frames[3].is_inverted and frames[3].has_turn
}

test "a frame comes out with the last bit of an outshone marker, even an early one" {
  expect emit_times(dropped(forged(), 560, 3), short) == [192 + 64, 384 + 64, 573 + 64, 765 + 64]
}

test "an outshone marker is missed even if the stream ends with it" {
  stream = forged(at: 448)
  (count, max_slip) = each((3, 4), (16, 64))
  frames = receive(stream[..520] + stream[520 + count..640], Settings { ..short, max_slip })
  expect doubts(frames) == "..?" and frames[2].closing == :missed
}
