// What happens at the limits that README.md and NOTES.md give. Most tests send five lines, in
// frames of 192 bits.
import flywheel { Frame, Settings, Synchroniser }
import ./helpers { dropped, letter_lines, lines_of, places, receive, repeated, transmit }
import ../src/bits { invert, pack, unpack }
import ../src/wire

const narrow = Settings { line_size: 16 }
const wide = Settings { ..narrow, max_slip: 64 }
const sent: List<List<u8>> = letter_lines("abcde", 16)

fn marker_with_first_flipped(count: Size) -> List<Bool> {
  var bits = unpack(wire.marker.be_bytes())
  invert(edit bits[..count])
  bits
}

fn zeros(count: Size) -> List<Bool> { List.filled(count, false) }

// A line that begins with four of one letter, and goes on with another.
fn spliced(first: u8, second: u8) -> List<u8> { List.filled(4, first) + List.filled(12, second) }

test "losing exactly a frame's length splices two lines, and every frame is trusted" {
  frames = receive(dropped(transmit(sent), 480, 192), narrow)
  expect places(frames) == "0@0 1@192 2@384 3@576"
  expect lines_of(frames) == sent[..2] + [spliced('c', 'd')] + sent[4..]
}

test "repeating exactly a frame's length adds a spliced line, and every frame is trusted" {
  frames = receive(repeated(transmit(sent), 480, 192), narrow)
  expect places(frames) == "0@0 1@192 2@384 3@576 4@768 5@960"
  expect lines_of(frames) == sent[..3] + [spliced('d', 'c')] + sent[3..]
}

test "two slips that cancel leave a spoiled line trusted" {
  frames = receive(dropped(repeated(transmit(sent), 504, 2), 460, 2), narrow)
  expect places(frames) == "0@0 1@192 2@384 3@576 4@768"
  for row, frame in frames { expect (frame.line == sent[row]) == (row != 2) }
}

test "a loss beyond the reach can pass for a late slip, and leave later rows one too low" {
  frames = receive(dropped(transmit(sent), 512, 128), wide)
  expect places(frames) == "0@0 1@192 2@384? 3@640?"
  expect frames[2].closing == :slipped(64) and frames[3].line == sent[4]
}

test "a repeat beyond the reach can pass for an early slip, and give a short line twice" {
  lines = letter_lines("abcdef", 2)
  frames = receive(repeated(transmit(lines), 176, 64), Settings { line_size: 2, max_slip: 39 })
  expect places(frames) == "0@0 1@80 2@160? 3@224? 4@304 5@384 6@464"
  expect frames[2].closing == :slipped(-16) and lines_of(frames) == lines[..3] + lines[2..]
}

test "no other place in reach is tried once the marker that's found is outshone" {
  var stream = dropped(transmit(sent), 448, 64)
  stream[576..640].copy_from(marker_with_first_flipped(7))
  frames = receive(stream, wide)
  expect places(frames) == "0@0 1@192 2@384? 3@576? 4@704?"
  expect frames[2].closing == :missed and frames[3].closing == :slipped(-64)
  expect frames[4].line == sent[4]
}

// Eight frames with a look-alike in each line, and a loss in row 2 that moves the lock to those.
fn receive_on_look_alikes(wrong: Size) -> List<Frame> {
  var stream = transmit(letter_lines("abcdefgh", 16))
  for row in 0..8 {
    stream[192 * row + 96..][..64].copy_from(marker_with_first_flipped(wrong))
  }

  receive(dropped(stream, 448, 96), narrow)
}

test "a look-alike that isn't weak keeps the lock, and its lines are trusted" {
  expect places(receive_on_look_alikes(wrong: 6)) == "0@0 1@192 2@384 3@576 4@768 5@960 6@1152"
}

test "a weak look-alike that has taken the lock is missed in frame after frame" {
  frames = receive_on_look_alikes(wrong: 7)
  expect places(frames) == "0@0 1@192 2@384? 3@576? 4@768? 5@960? 6@1152?"
  expect frames[2..].all(frame => frame.closing == :missed)
}

test "a gap of half a frame that loses the lock adds a row, and a shorter one doesn't" {
  (gap, expected) = each((95, "0@0 1@192? 2@479 3@671 4@863"), (96, "0@0 1@192? 3@480 4@672 5@864"))
  stream = transmit(sent[..2]) + zeros(gap) + transmit(sent[2..])
  frames = receive(stream, Settings { ..narrow, max_misses: 0 })
  expect places(frames) == expected and lines_of(frames) == sent
}

test "after a finish, the last slip counts towards the next row with a narrow reach alone" {
  (max_slip, expected) = each((8, "4@672 5@864"), (9, "3@672 4@864"))
  first = transmit(sent[..3]) + zeros(8) + unpack(wire.marker.be_bytes()) + zeros(24)
  var synchroniser = Synchroniser(Settings { ..narrow, max_slip }), frames = List<Frame>()
  for stream in [first, transmit(sent[3..])] {
    synchroniser.push(pack(stream), frame => frames.push(frame))
    synchroniser.finish(frame => frames.push(frame))
  }

  expect frames[2].closing == :slipped(8) and places(frames[3..]) == expected
  expect lines_of(frames) == sent
}
