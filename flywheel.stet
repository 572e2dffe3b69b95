// Turns a weather satellite's noisy bit stream back into scan lines.

pub module

// No signal can make an index, a shift or a subtraction go out of range.
must only panic explicitly

import ./src/window { Window }
import ./src/wire { marker_bits, marker_bytes, wrong_bits }

pub type LineSize = Size where it >= 1
pub type Tolerance = wire.Tolerance
pub type Reach = wire.Reach

pub data Settings {
  line_size: LineSize = 1024,       // the bytes in a scan line
  search_tolerance: Tolerance = 6,  // the wrong bits allowed in a marker that could be anywhere
  lock_tolerance: Tolerance = 12,   // the wrong bits allowed in a marker that's expected
  max_slip: Reach = 4,              // the bits to look to either side of an expected marker
  max_misses: Size = 4,             // the missed markers in a row to coast through
}

// The length of a frame, with its marker.
pub fn Settings.frame_bits(self) -> Int { marker_bits + 8 * @line_size }

// The least input from a frame's start that can decide anything about it.
fn Settings.span_bits(self) -> Int { @frame_bits() + marker_bits }

// How many spent bytes may pile up in the window. Forgetting them can move a whole frame, which is
// too slow to do for every small chunk.
fn Settings.slack_bytes(self) -> Int { @line_size / 4 + 1 }

// The window also holds a frame and the marker after it, with a few bytes for a slip and odd bits.
fn Settings.window_bytes(self) -> Int { @slack_bytes() + @line_size + 2 * marker_bytes + 2 }

// What was seen where a marker was expected. One that slipped came that many bits late, or early if
// the number is negative.
pub type Marker = on_time | slipped(Slip) | missed
pub type Slip = Int where -wire.max_reach <= it <= wire.max_reach

fn slip_of(marker: Marker?) -> Slip {
  if marker is some(:slipped(slip)) { slip } else { 0 }
}

pub data Frame {
  row: Size,         // its row in the picture, from 0, with a gap for lines lost while searching
  position: Size,    // how many bits of the stream came before its marker
  opening: Marker,   // its own marker
  closing: Marker?,  // the next frame's marker, or none if the stream ended first
  line: List<u8>,
}

// Whether the line may be out of alignment. A slip only shows at the marker after it, so both ends
// count. Any line may have wrong bits, doubtful or not.
pub fn Frame.is_doubtful(self) -> Bool {
  @opening is not :on_time or (@closing is some(marker) and marker is not :on_time)
}

// Returns the frame that the satellite sends for a scan line.
pub fn encode(line: [u8]) -> List<u8> { wire.encode(line) }

// `opening` is the marker at the cursor, and `misses` counts the missed ones in a row up to there.
type Mode = searching | locked(opening: Marker, misses: Size)

pub type Synchroniser {
  pub readonly settings: Settings,
  window: Window,
  mode: Mode,
  cursor: Size,     // the next position to search, or when locked, where the next frame begins
  frame: Frame,     // the latest frame, whose line is reused for the next
  has_frame: Bool,  // false until the first frame is cut
}
  tested claim @window.start <= @cursor <= @window.end
  tested claim @window.capacity() == @settings.window_bytes()
  tested claim @frame.row <= if @has_frame { @frame.position } else { 0 }
  tested claim @frame.line.size == @settings.line_size

  // The cursor never goes back into a frame that has been given out, further than a slip can reach.
  tested claim if @has_frame {
    @cursor >= @frame.position + @settings.frame_bits() - @settings.max_slip
  }

pub fn Synchroniser.new(settings: Settings = Settings {}) -> Synchroniser {
  Synchroniser {
    settings,
    window: Window.new(settings.window_bytes()),
    mode: :searching,
    cursor: 0,
    frame: Frame {
      row: 0,
      position: 0,
      opening: :missed,
      closing: none,
      line: List.filled(settings.line_size, u8(0)),
    },
    has_frame: false,
  }
}

pub fn Synchroniser.is_locked(self) -> Bool { @mode is not :searching }

// How many bits have been read since the start.
pub fn Synchroniser.bits_read(self) -> Size { @window.end }

// Reads the next bytes of the stream, highest bit first, and calls `emit` with each frame that they
// complete. A frame is complete once the marker after it has been looked for.
//
// If `emit` fails, that frame still counts as given out, and the rest of the chunk is left unread.
// To carry on, push it again from the byte that `bits_read` has reached.
pub fn Synchroniser.push<E>(edit self, chunk: [u8], emit: fn(Frame) fails E) fails E {
  @push_bits(chunk, 8 * chunk.size, emit)
}

// Like `push`, but reads only the first `bit_count` bits, for a chunk that ends inside a byte.
pub fn Synchroniser.push_bits<E>(edit self, chunk: [u8], bit_count: Size, emit: fn(Frame) fails E)
    fails E {
  require bit_count <= 8 * chunk.size
  claim terminates
  tested claim if succeeds { @bits_read() == (old self).bits_read() + bit_count }

  // Most small chunks decide nothing, and only have to be kept.
  is_idle = @window.end + bit_count < @cursor + @settings.span_bits()
  if is_idle and bit_count <= 8 * @window.room() {
    @window.append(chunk[..bit_count.ceil_div(8)], bit_count)
  } else {
    @read_all(chunk, bit_count, emit)
  }
}

fn Synchroniser.read_all<E>(edit self, chunk: [u8], bit_count: Size, emit: fn(Frame) fails E)
    fails E {
  require bit_count <= 8 * chunk.size

  var at = 0
  loop {
    invariant @window.end == old @window.end + min(8 * at, bit_count)
    decreases chunk.size - at

    @drain(emit)
    if 8 * at >= bit_count { return }
    at += @refill(chunk[at..], bit_count - 8 * at)
  }
}

// Ends the stream, and calls `emit` with the last frame if all of it arrived. Anything that's
// pushed afterwards is searched afresh.
pub fn Synchroniser.finish<E>(edit self, emit: fn(Frame) fails E) fails E {
  claim terminates

  @drain(emit)
  has_last_frame = @cut_last_frame()
  @mode = :searching
  @cursor = @window.end
  if has_last_frame { emit(@frame) }
}

// Moves as many of the chunk's bits into the window as will fit, and returns how many bytes it
// read.
fn Synchroniser.refill(edit self, chunk: [u8], bit_count: Size) -> Size {
  require bit_count <= 8 * chunk.size
  claim never allocates
  tested claim result <= chunk.size

  count = min(bit_count, 8 * @window.room())
  @window.append(chunk[..count.ceil_div(8)], count)
  count.ceil_div(8)
}

// Gives out every frame that's complete.
fn Synchroniser.drain<E>(edit self, emit: fn(Frame) fails E) fails E {
  tested claim @window.end == old @window.end
  tested claim if succeeds { @needs_input() }

  while @advance() {
    decreases @window.end - @cursor

    emit(@frame)
  }

  if @cursor - @window.start >= 8 * @settings.slack_bytes() { @window.forget_before(@cursor) }
}

// Whether no more than a frame and a marker are waiting, so that there's room to read on.
spec fn Synchroniser.needs_input(self) -> Bool {
  @window.end - @cursor < @settings.frame_bits() + marker_bits + @settings.max_slip
}

// Whether the latest frame comes after an earlier state's, in a later row. The two may share only
// the few bits that a slip can drop.
spec fn Synchroniser.follows(self, earlier: Synchroniser) -> Bool {
  @has_frame
    and if earlier.has_frame {
      @frame.row > earlier.frame.row
        and @frame.position >= earlier.frame.position + 64 + 8 * @settings.line_size - 8
    } else {
      @frame.row == 0
    }
}

// Whether the latest frame is trusted only if it was neither coasted into nor realigned, and the
// next marker is exactly a frame later, or hasn't arrived.
spec fn Synchroniser.doubts_enough(self, earlier: Synchroniser) -> Bool {
  next = @frame.position + 64 + 8 * @settings.line_size
  @frame.is_doubtful()
    or ((earlier.mode is :searching | :locked(:on_time, _))
      and (next + 64 > @window.end or (next >= @window.start and @has_expected_marker(next))))
}

// Puts the next frame in `frame`, or returns false if that needs more input.
fn Synchroniser.advance(edit self) -> Bool {
  claim never allocates
  tested claim @window.end == old @window.end
  tested claim if result { @cursor > old @cursor } else { @needs_input() }
  tested claim if result { @follows(old self) and @doubts_enough(old self) }
  tested claim result or (@frame == old @frame and @has_frame == old @has_frame)

  // The next frame opens with the marker that closed this one, and so inherits the doubt, unless
  // that marker really is a frame later.
  tested claim if result and @frame.closing == :on_time {
    @cursor == @frame.position + 64 + 8 * @settings.line_size and @has_expected_marker(@cursor)
  }

  tested claim if result and @mode is :locked(opening, _) { @frame.closing == opening }
  tested claim if not result and (old self).is_locked() { @mode == old @mode }

  if @mode is :searching { @search() }
  :locked(opening, misses) = @mode else return false
  closing = @look_for_marker(@cursor + @settings.frame_bits()) else return false

  @cut_frame(opening, closing)
  @mode = mode_after(closing, misses, @settings.max_misses)
  true
}

// Looks where a marker is expected, and then further and further to either side. Returns none if it
// runs out of input first, so the answer never depends on how much has arrived.
fn Synchroniser.look_for_marker(self, expected: Int) -> Marker? {
  require @window.start + @settings.max_slip <= expected <= 1 << 61
  tested claim result is not none or expected + @settings.max_slip + marker_bits > @window.end
  tested claim if result is not none { expected + slip_of(result) + marker_bits <= @window.end }
  tested claim if result is not none { expected + marker_bits <= @window.end }
  tested claim slip_of(result).abs() <= @settings.max_slip

  for distance in 0..=@settings.max_slip {
    if expected + distance + marker_bits > @window.end { return none }
    if @has_expected_marker(expected + distance) {
      return if distance == 0 { :on_time } else { :slipped(distance) }
    }

    if @has_expected_marker(expected - distance) { return :slipped(-distance) }
  }

  :missed
}

fn mode_after(marker: Marker, misses: Size, max_misses: Size) -> Mode {
  match marker {
    :on_time | :slipped(_) => :locked(marker, 0)
    :missed if misses < max_misses => :locked(marker, misses + 1)
    :missed => :searching
  }
}

// Puts the frame that's waiting for its closing marker in `frame`, if there's a whole one.
fn Synchroniser.cut_last_frame(edit self) -> Bool {
  claim never allocates
  tested claim if result { @follows(old self) and @doubts_enough(old self) }

  :locked(opening, _) = @mode else return false
  expected = @cursor + @settings.frame_bits()
  if expected > @window.end { return false }

  // If the marker's own place has arrived, then the marker wasn't there.
  @cut_frame(opening, if expected + marker_bits <= @window.end { :missed } else { none })
  true
}

// Moves the cursor until it locks, or comes too near the end of the input to verify a marker.
fn Synchroniser.search(edit self) {
  require @mode is :searching
  tested claim identical(self, Synchroniser { ..old self, mode: @mode, cursor: @cursor })
  tested claim @cursor >= old @cursor and (@is_locked() or @needs_input())

  // It runs on to the end of the input, and so has nothing to do until another frame has arrived.
  limit = @window.end - marker_bits + 1
  while @cursor + @settings.span_bits() <= @window.end {
    @cursor = @window.find_marker(@cursor, limit, @settings.search_tolerance) else {
      @cursor = limit
      return
    }

    if @cursor + @settings.span_bits() > @window.end { return }
    if @is_verified(@cursor) {
      @mode = :locked(:on_time, 0)
      return
    }

    @cursor += 1
  }
}

// A marker is believed if it recurs a frame later, and nothing in between is as good a match. So
// a look-alike in a clean stream's lines can't take the lock, even one that recurs, since a true
// marker always lies between the two.
fn Synchroniser.is_verified(self, candidate: Size) -> Bool {
  require @window.start <= candidate,
    candidate + @settings.frame_bits() + marker_bits <= @window.end
  require wrong_bits(@window.word_at(candidate)) <= @settings.search_tolerance

  next = candidate + @settings.frame_bits()
  @has_expected_marker(next)
    and @window.find_marker(candidate + 1, next, wrong_bits(@window.word_at(candidate))) is none
}

fn Synchroniser.has_expected_marker(self, position: Int) -> Bool {
  require @window.start <= position <= @window.end - marker_bits

  wrong_bits(@window.word_at(position)) <= @settings.lock_tolerance
}

// Copies the frame at the cursor into `frame`, and moves the cursor to its closing marker.
fn Synchroniser.cut_frame(edit self, opening: Marker, closing: Marker?) {
  require @cursor + @settings.frame_bits() + max(slip_of(closing), 0) <= @window.end
  require slip_of(closing).abs() <= @settings.max_slip

  if @has_frame {
    @frame.row += frames_in(@cursor - @frame.position, @settings.frame_bits())
  }

  @has_frame = true
  @frame.position = @cursor
  @frame.opening = opening
  @frame.closing = closing
  @window.read_line(@cursor + marker_bits, edit @frame.line)
  @cursor += @settings.frame_bits() + slip_of(closing)
}

// The whole number of frames that's nearest to a distance in bits.
fn frames_in(distance: Size, frame_bits: Int) -> Size {
  require frame_bits > 0

  (distance + frame_bits / 2) / frame_bits
}
