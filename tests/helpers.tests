// What the tests of the whole package share, to make a stream, harm it, receive it and describe its
// frames.
import flywheel { Frame, Settings, Synchroniser }
import ../src/bits { invert, pack, unpack }
import ../src/wire

// A line for each letter, which has nothing else in it.
pub fn letter_lines(letters: Str, line_size: Size) -> List<List<u8>> {
  letters.bytes.map(letter => List.filled(line_size, letter))
}

// A line that's made to send some bytes from an index on, in spite of the scrambling.
pub fn forged_line(line_size: Size, at: Size, bytes: [u8]) -> List<u8> {
  var line = List.filled(line_size, u8(0))
  line[at..at + bytes.size].copy_from(bytes)
  wire.scramble(edit line)
  line
}

pub fn transmit(lines: [List<u8>]) -> List<Bool> {
  unpack(lines.flat_map(line => flywheel.encode(line)))
}

pub fn dropped(stream: [Bool], at: Size, count: Size) -> List<Bool> {
  stream[..at] + stream[at + count..]
}

pub fn repeated(stream: [Bool], at: Size, count: Size) -> List<Bool> {
  stream[..at + count] + stream[at..]
}

// Repeats some bits, or drops them if the count is negative.
pub fn slipped(stream: [Bool], at: Size, count: Int) -> List<Bool> {
  if count < 0 { dropped(stream, at, -count) } else { repeated(stream, at, count) }
}

pub fn turned(take stream: List<Bool>, at: Size) -> List<Bool> {
  invert(edit stream[at..])
  stream
}

// Pushes a whole stream at once, and finishes it.
pub fn receive(stream: [Bool], settings: Settings) -> List<Frame> {
  var synchroniser = Synchroniser(settings), frames = List<Frame>()
  synchroniser.push_bits(pack(stream), stream.size, frame => frames.push(frame))
  synchroniser.finish(frame => frames.push(frame))
  frames
}

// Pushes a bit at a time, and returns how many had been read as each frame came out. It doesn't
// finish the stream.
pub fn emit_times(stream: [Bool], settings: Settings) -> List<Size> {
  var synchroniser = Synchroniser(settings), times = List<Size>()
  for i, bit in stream {
    synchroniser.push_bits(pack([bit]), 1, _ => times.push(i + 1))
  }

  times
}

pub data DiskFull {}

// An `emit` that takes its frame and then fails.
pub fn keep_and_fail(edit frames: List<Frame>, frame: Frame) {
  frames.push(frame)
  fail DiskFull {}
}

pub fn lines_of(frames: [Frame]) -> List<List<u8>> { frames.map(frame => frame.line) }

// For each frame, ? if it's doubtful and a dot if it's trusted.
pub fn doubts(frames: [Frame]) -> Text {
  frames.map(frame => if frame.is_doubtful() { "?" } else { "." }).join("")
}

// For each frame, its row and position, and then ? for doubt, as in "2@384?".
pub fn places(frames: [Frame]) -> Text {
  frames.map(frame => "{frame.row}@{frame.position}{doubt_mark(frame)}").join(" ")
}

// For each frame, U for upright or I for inverted, then t for a turn and ? for doubt, as in "Ut?".
pub fn polarities(frames: [Frame]) -> Text { frames.map(frame => polarity_word(frame)).join(" ") }

fn polarity_word(frame: Frame) -> Text {
  polarity = if frame.is_inverted { "I" } else { "U" }
  turn = if frame.has_turn { "t" } else { "" }
  "{polarity}{turn}{doubt_mark(frame)}"
}

fn doubt_mark(frame: Frame) -> Str {
  if frame.is_doubtful() { "?" } else { "" }
}
