// Inverted signals and turns. Most tests send five short lines, in frames of 104 bits.
import flywheel { Frame, Settings, Synchroniser }
import ../src/bits { invert, pack, unpack }
import ../src/wire

const either = Settings { line_size: 5 }
const upright_only = Settings { ..either, polarity: :upright_only }

const sent: List<List<u8>> =
  ["ocean", "coast", "hills", "cloud", "peaks"].map(line => copy line.bytes)

fn transmit(lines: [List<u8>] = sent) -> List<Bool> {
  unpack(lines.flat_map(line => flywheel.encode(line)))
}

fn turned(take stream: List<Bool>, at: Size) -> List<Bool> {
  invert(edit stream[at..])
  stream
}

fn receive(stream: [Bool], settings: Settings = either) -> List<Frame> {
  var synchroniser = Synchroniser(settings), frames = List<Frame>()
  synchroniser.push_bits(pack(stream), stream.size, frame => frames.push(frame))
  synchroniser.finish(frame => frames.push(frame))
  frames
}

// A word for each frame: U for upright or I for inverted, then t for a turn and ? for doubt.
fn summary(frames: [Frame]) -> Text { frames.map(frame => word_for(frame)).join(" ") }

fn word_for(frame: Frame) -> Text {
  polarity = if frame.is_inverted { "I" } else { "U" }
  turn = if frame.has_turn { "t" } else { "" }
  doubt = if frame.is_doubtful() { "?" } else { "" }
  "{polarity}{turn}{doubt}"
}

fn lines_of(frames: [Frame]) -> List<List<u8>> { frames.map(frame => frame.line) }

fn places(frames: [Frame]) -> List<(Size, Size)> {
  frames.map(frame => (frame.row, frame.position))
}

test "an inverted stream comes out as sent, unless the setting is upright only" {
  stream = turned(transmit(), 0)
  frames = receive(stream)
  expect summary(frames) == "I I I I I" and lines_of(frames) == sent
  expect places(frames) == [(0, 0), (1, 104), (2, 208), (3, 312), (4, 416)]
  expect receive(stream, upright_only) == []
}

test "a turn leaves the rest of its line a negative, and is followed from the next marker" {
  frames = receive(turned(transmit(), 296))
  expect summary(frames) == "U U Ut? I I" and frames[2].closing == :on_time
  expect lines_of(frames) == sent[..2] + [[0x68, 0x69, 0x6c, 0x93, 0x8c]] + sent[3..]
}

test "with upright only, the markers after a turn are missed" {
  frames = receive(turned(transmit(), 296), upright_only)
  expect summary(frames) == "U U U? U? U?"
  expect frames[3].line == [0x9c, 0x93, 0x90, 0x8a, 0x9b]
}

test "a turn and a slip in one line are both found" {
  stream = transmit()
  frames = receive(turned(stream[..296] + stream[298..], 296))
  expect summary(frames) == "U U Ut? I? I" and frames[2].closing == :slipped(-2)
  expect places(frames[3..]) == [(3, 310), (4, 414)] and lines_of(frames[3..]) == sent[3..]
}

test "a turn in the first line puts off the lock by a frame" {
  frames = receive(turned(transmit(), 88))
  expect summary(frames) == "I I I I" and lines_of(frames) == sent[1..]
  expect places(frames)[0] == (0, 104)
}

test "a turn halfway through a marker is found at the next one" {
  frames = receive(turned(transmit(), 344))
  expect summary(frames) == "U U U? Ut? I"
  expect frames[3].opening == :missed and frames[3].closing == :on_time
  expect lines_of(frames) == sent[..3] + [[0x9c, 0x93, 0x90, 0x8a, 0x9b]] + sent[4..]
}

test "a turn allows twelve wrong bits, and no more" {
  settings = Settings { ..either, max_misses: 0 }
  frames = receive(turned(transmit(), 324), settings)
  expect summary(frames) == "U U Ut? I I" and lines_of(frames) == sent

  fewer = receive(turned(transmit(), 325), settings)
  expect summary(fewer) == "U U U?" and lines_of(fewer) == sent[..3] and fewer[2].closing == :missed
}

test "a missed marker leaves the polarity as it was" {
  var stream = turned(transmit(), 0)
  stream[312..376].fill(false)
  frames = receive(stream)
  expect summary(frames) == "I I I? I? I" and lines_of(frames) == sent
}

test "an inverted look-alike that recurs in the lines can't take the lock" {
  var forged = List.filled(16, u8(0))
  forged.store_be64(4, ~wire.marker)
  wire.scramble(edit forged)
  honest = "abc".bytes.map(letter => List.filled(16, letter))
  frames = receive(transmit(List.filled(3, forged) + honest)[70..], Settings { line_size: 16 })
  expect summary(frames) == "U U U" and lines_of(frames) == honest
  expect places(frames) == [(0, 506), (1, 698), (2, 890)]
}

test "wherever a locked line turns, that line alone is spoiled, and it's doubtful" {
  was_inverted = each(false, true)
  for at in 272..=312 {
    frames = receive(turned(turned(transmit(), if was_inverted { 0 } else { 520 }), at))
    expect summary(frames) == if was_inverted { "I I It? U U" } else { "U U Ut? I I" }
    expect lines_of(frames[..2] + frames[3..]) == sent[..2] + sent[3..]
  }
}

test "a turn resets the count of misses" {
  var stream = turned(transmit(sent + sent[..2]), 296)
  for at in [208, 416] { stream[at..at + 64].fill(false) }
  expect summary(receive(stream, Settings { ..either, max_misses: 1 })) == "U U? Ut? I? I? I I"
}

test "a search tries both polarities after a lock is lost, and its first frame follows no turn" {
  stream = transmit(sent[..2]) + List.filled(104, false) + turned(transmit(sent[3..]), 0)
  settings = Settings { ..either, max_misses: 0 }
  expect summary(receive(stream, settings)) == "U U? I I"
  expect summary(receive(turned(stream, 0), settings)) == "I I? U U"
}

test "two turns in one line, or one in the last, can't be seen" {
  twice = receive(turned(turned(transmit(), 280), 296))
  expect summary(twice) == "U U U U U" and twice[2].line != sent[2]

  last = receive(turned(transmit(), 500))
  expect summary(last) == "U U U U U" and last[4].line != sent[4]
}

// The 80 bits that pass for an inverted marker and, 16 bits on, for an upright one. The two
// disagree about 22 of the bits that they share, and each gets its way in 11.
fn two_markers() -> List<Bool> {
  marker = unpack(wire.marker.be_bytes())
  var bits = turned(marker[..16] + marker, 0), disputes = 0
  for i in 16..80 {
    is_disputed = i < 64 and marker[i] == marker[i - 16]
    disputes += Int(is_disputed)
    bits[i] = marker[i - 16] != (is_disputed and disputes % 2 == 0)
  }

  bits
}

test "if two places in reach match, the earlier counts, and no sheared line is trusted" {
  stream = transmit(sent[..3])[..304] + two_markers() + transmit(sent[3..] + sent)[64..]
  settings = Settings { ..either, max_slip: 8, max_misses: 0 }
  frames = receive(stream, settings)
  expect summary(frames) == "U U Ut? I? U U U U U U" and frames[2].closing == :slipped(-8)
  expect lines_of(frames[4..]) == sent[4..] + sent

  expect receive(stream, Settings { ..settings, polarity: :upright_only })[2].closing == :slipped(8)
}
