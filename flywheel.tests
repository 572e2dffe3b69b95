import random
import ./src/bits { pack }
import ./tests/helpers {
  doubts, dropped, emit_times, forged_line, keep_and_fail, lines_of, receive, slipped, transmit,
}

// Most tests use short frames, of 256 bits.
const short = Settings { line_size: 24 }
const frame_bits = 256

fn random_lines(count: Size, size: Size = 24, seed: Int = 1) -> List<List<u8>> {
  var rng = random.new(seed)
  List.filled_by(count, _ => rng.bytes(size))
}

// Flips some bits of a frame's marker.
fn damage(edit stream: [Bool], frame: Size, wrong: Size) {
  for i in 0..wrong {
    at = frame * frame_bits + i * 5 % 64
    stream[at] = not stream[at]
  }
}

fn starts(frames: [Frame]) -> List<Size> { frames.map(frame => frame.position) }

test "a clean stream comes out as sent, at any line size" (seed: u32) {
  for line_size in [1, 2, 7, 8, 9, 33, 1024] {
    lines = random_lines(6, line_size, seed)
    frames = receive(transmit(lines), Settings { line_size })
    expect lines_of(frames) == lines and doubts(frames) == "......"
  }
}

test "tuning in at any bit gives every whole frame" {
  lines = random_lines(5)
  stream = transmit(lines)
  for skipped in 1..=frame_bits {
    frames = receive(stream[skipped..], short)
    expect lines_of(frames) == lines[1..]
    expect frames[0].position == frame_bits - skipped
  }
}

test "stopping at any bit gives every whole frame, once a second marker has arrived" {
  lines = random_lines(3)
  stream = transmit(lines)
  for end in 0..=stream.size {
    frames = receive(stream[..end], Settings { ..short, max_slip: 8 })
    expect lines_of(frames) == if end < frame_bits + 64 { [] } else { lines[..end / frame_bits] }
    expect not frames.any(frame => frame.is_doubtful())
  }
}

test "a marker that doesn't recur a frame later gives no lock" {
  stream = transmit(random_lines(2))
  expect receive([], short) == []
  expect receive(stream[..frame_bits], short) == []
  expect receive(stream[..frame_bits] + [false] + stream[frame_bits..], short) == []
}

test "the search allows six wrong bits, and no more" {
  wrong = each(6, 7)
  var stream = transmit(random_lines(3))
  damage(edit stream, 0, wrong)
  expect starts(receive(stream, short)) == if wrong == 6 { [0, 256, 512] } else { [256, 512] }
}

test "verifying allows twelve wrong bits, and no more" {
  wrong = each(12, 13)
  var stream = transmit(random_lines(4))
  damage(edit stream, 1, wrong)
  expect starts(receive(stream, short)) == if wrong == 12 { [0, 256, 512, 768] } else { [512, 768] }
}

const forged = forged_line(24, 9, wire.marker.be_bytes())

test "a look-alike that recurs in the lines can't take the lock" {
  lines = List.filled(4, forged) + random_lines(3)
  frames = receive(transmit(lines)[each(0, 1, 100, 136, 137)..], short)
  expect lines_of(frames) == lines[4..]
}

test "a look-alike doesn't disturb a lock" {
  lines = random_lines(1) + List.filled(4, forged)
  expect lines_of(receive(transmit(lines), short)) == lines
}

test "a frame that's cut short by the end of the stream is left out" {
  expect starts(receive(transmit(random_lines(3))[..3 * frame_bits - 1], short)) == [0, 256]
}

test "finishing twice gives the last frame once, and a new stream can follow" {
  var synchroniser = Synchroniser(short), frames = List<Frame>()
  for _ in 0..2 {
    synchroniser.push(pack(transmit(random_lines(2))), frame => frames.push(frame))
    expect synchroniser.is_locked()
    for _ in 0..2 { synchroniser.finish(frame => frames.push(frame)) }
    expect not synchroniser.is_locked()
  }

  expect starts(frames) == [0, 256, 512, 768]
}

test "a lock allows twelve wrong bits, and coasts through thirteen" {
  wrong = each(12, 13)
  lines = random_lines(6)
  var stream = transmit(lines)
  damage(edit stream, 3, wrong)
  frames = receive(stream, short)
  expect lines_of(frames) == lines
  expect doubts(frames) == if wrong == 12 { "......" } else { "..??.." }
}

test "four misses in a row are coasted through, again and again" {
  lines = random_lines(14)
  var stream = transmit(lines)
  for frame in [2, 3, 4, 5, 7, 8, 9, 10] { damage(edit stream, frame, 30) }
  frames = receive(stream, short)
  expect lines_of(frames) == lines
  expect doubts(frames) == ".??????????..."
}

test "a fifth miss goes back to searching" {
  lines = random_lines(10)
  var stream = transmit(lines)
  for frame in 2..7 { damage(edit stream, frame, 30) }
  frames = receive(stream, short)
  expect lines_of(frames) == lines[..6] + lines[7..]
  expect doubts(frames) == ".?????..."
}

test "with no coasting, the first miss goes back to searching" {
  var stream = transmit(random_lines(5))
  damage(edit stream, 2, 30)
  expect starts(receive(stream, Settings { ..short, max_misses: 0 })) == [0, 256, 768, 1024]
}

test "a last frame that was coasted into is doubtful" {
  var stream = transmit(random_lines(3))
  damage(edit stream, 2, 30)
  expect doubts(receive(stream, short)) == ".??"
}

test "a slip within reach costs only the line that it's in, even with a damaged marker" {
  wrong = each(0, 12)
  for count in [-8, -4, -3, -2, -1, 1, 2, 3, 4, 8] {
    lines = random_lines(6)
    var stream = transmit(lines)
    damage(edit stream, 3, wrong)
    stream = slipped(stream, 2 * frame_bits + 100, count)
    frames =
      receive(stream, if count.abs() == 8 { Settings { ..short, max_slip: 8 } } else { short })
    expect lines_of(frames[..2] + frames[3..]) == lines[..2] + lines[3..]
    expect doubts(frames) == "..??.."
    expect frames[2].closing == :slipped(count) and frames[3].opening == :slipped(count)
  }
}

test "wherever one bit slips, no line that it tears is trusted" {
  lines = random_lines(6)
  count = each(-1, 1)
  for at in 2 * frame_bits..3 * frame_bits {
    frames = receive(slipped(transmit(lines), at, count), short)
    expect frames.size == 6 and lines_of(frames[3..]) == lines[3..]
    for i, frame in frames { expect frame.is_doubtful() or frame.line == lines[i] }
  }
}

test "a slip while coasting is caught at the next good marker, which forgives the misses" {
  lines = random_lines(13)
  var stream = transmit(lines)
  for frame in [2, 3, 4, 5, 7, 8, 9, 10] { damage(edit stream, frame, 30) }
  stream = slipped(stream, 3 * frame_bits + 100, -2)
  frames = receive(stream, short)
  expect frames[6].opening == :slipped(-2)
  expect lines_of(frames[6..]) == lines[6..]
}

test "a slip that's out of reach is found by searching again" {
  count = each(-5, 5)
  lines = random_lines(11)
  frames = receive(slipped(transmit(lines), frame_bits + 100, count), short)
  expect doubts(frames[..6]) == ".?????"
  expect lines_of(frames[6..]) == if count > 0 { lines[6..] } else { lines[7..] }
}

test "a last frame is doubtful if the stream ends just after its closing marker was missed" {
  var stream = transmit(random_lines(3))
  damage(edit stream, 2, 30)
  expect doubts(receive(stream[..2 * frame_bits + 64], short)) == ".?"
}

test "an early marker shows its slip, even if the stream ends with it" {
  count = each(1, 4)
  stream = dropped(transmit(random_lines(4)), 2 * frame_bits + 100, count)
  for spare in 0..=2 * count {
    frames = receive(stream[..3 * frame_bits - count + 64 + spare], short)
    expect doubts(frames) == "..?" and frames[2].closing == :slipped(-count)
  }
}

test "the shortest of frames comes out after an early marker, even if the stream ends with it" {
  lines = random_lines(4, size: 1)
  stream = dropped(transmit(lines), 2 * 72 + 64, 8)
  frames = receive(stream, Settings { line_size: 1, max_slip: 8 })
  expect doubts(frames) == "..??" and frames[3].line == lines[3]
}

test "rows leave a gap for the lines that a fade swallowed, even if bits slipped in it" {
  lines = random_lines(20)
  var stream = transmit(lines)
  for frame in 3..15 { damage(edit stream, frame, 30) }
  stream = slipped(stream, 9 * frame_bits, each(-127, 0, 127))
  frames = receive(stream[100..], short)
  expect frames.map(frame => frame.row) == [0, 1, 2, 3, 4, 5, 14, 15, 16, 17, 18]
  for frame in frames { expect frame.line == lines[frame.row + 1] }
}

test "a frame comes out with the last bit of the marker after it" {
  expect emit_times(transmit(random_lines(3)), short) == [256 + 64, 512 + 64]
}

type BadRow { row: Int }

test "a failure of emit comes straight back to the caller, with no frame after it" {
  stream = pack(transmit(random_lines(20)))
  chunk_size = each(1, 40, 200, stream.size)
  for bad_row in 0..20 {
    var synchroniser = Synchroniser(short), rows = List<Size>()
    expect receive_until(edit synchroniser, stream, chunk_size, frame => {
      rows.push(frame.row)
      if frame.row == bad_row { fail BadRow { row: bad_row } }
    }) fails BadRow { row: bad_row }

    expect rows == List.filled_by(bad_row + 1, row => row)
  }
}

fn receive_until(
  edit synchroniser: Synchroniser,
  stream: [u8],
  chunk_size: Size,
  emit: fn(Frame) fails BadRow,
) {
  for chunk in stream.chunks(chunk_size) { synchroniser.push(chunk, emit) }
  synchroniser.finish(emit)
}

test "a caller whose emit fails can carry on, and no frame is lost or repeated" {
  lines = random_lines(20)
  stream = pack(transmit(lines))
  var synchroniser = Synchroniser(short), frames = List<Frame>()
  while synchroniser.bits_read() < 8 * stream.size {
    synchroniser.push(stream[synchroniser.bits_read() / 8..], frame => {
      keep_and_fail(edit frames, frame)
    }) catch _ {}
  }

  synchroniser.finish(frame => frames.push(frame))
  expect lines_of(frames) == lines
}
