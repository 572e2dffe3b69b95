// Turns a weather satellite's noisy bit stream back into scan lines.

pub module

// No signal can make an index, a shift or a subtraction go out of range.
must only panic explicitly

part tracker

import ./src/bit_stream { bits_of, errors_as, fewest_errors }
import ./src/outlet { Outlet }
import ./src/plain
import ./src/stretch { Stretch }
import ./src/window { Window }
import ./src/wire { fewest_wrong_bits, marker_bits, marker_bytes, wrong_bits }

pub type LineSize = Size where it >= 1
pub type Tolerance = wire.Tolerance
pub type Polarity = wire.Polarity

// How many bits to look to either side of an expected marker.
pub type Reach = Int where 0 <= it <= max_reach
const max_reach = 64

// In a narrow reach, no two places can both pass for a marker of the same polarity, so the earliest
// match counts. In a wide one, a line's own bits can pass for one, so the nearest match counts.
const max_narrow_reach = 8

// The reach is under half a frame, or the markers of two frames could both be within it.
pub data Settings {
  line_size: LineSize = 1024,       // the bytes in a scan line
  search_tolerance: Tolerance = 6,  // the wrong bits allowed in a marker that could be anywhere
  lock_tolerance: Tolerance = 12,   // the wrong bits allowed in a marker that's expected
  max_slip: Reach = 4,              // the bits to look to either side of an expected marker
  max_misses: Size = 4,             // the missed markers in a row to coast through
  polarity: Polarity = :either,     // whether to follow an inverted signal too
} where 2 * max_slip < marker_bits + 8 * line_size

// The length of a frame, with its marker.
pub fn Settings.frame_bits(self) -> Int { marker_bits + 8 * @line_size }

fn Settings.has_wide_reach(self) -> Bool { @max_slip > max_narrow_reach }

// A frame and the marker after it.
fn Settings.span_bits(self) -> Int { @frame_bits() + marker_bits }

// The least input from a frame's start that can decide anything about it.
fn Settings.least_span_bits(self) -> Int { @span_bits() - @max_slip }

// How many spent bytes may pile up in the window. Forgetting them can move a whole frame, which is
// too slow to do for every small chunk.
fn Settings.slack_bytes(self) -> Int { @line_size / 4 + 1 }

// The window also holds a frame and the marker after it, with room for a slip and for odd bits.
fn Settings.window_bytes(self) -> Int {
  claim 8 * result >= 8 * @slack_bytes() + @span_bits() + @max_slip + 6

  // With the line, that's three frames at most.
  claim result + @line_size <= 3 * (8 + @line_size)

  slip_bytes = if @has_wide_reach() { (@max_slip + 7) / 8 } else { 1 }
  @slack_bytes() + @line_size + 2 * marker_bytes + slip_bytes + 1
}

// What was seen where a marker was expected. One that slipped came that many bits late, or early if
// the number is negative.
pub type Marker = on_time | slipped(Slip) | missed
pub type Slip = Int where -max_reach <= it <= max_reach

fn slip_of(marker: Marker?) -> Slip {
  if marker is some(:slipped(slip)) { slip } else { 0 }
}

pub data Frame {
  row: Size,         // its row in the picture, from 0, with a gap for lines lost while searching
  position: Size,    // how many bits of the stream came before its marker
  opening: Marker,   // its own marker
  closing: Marker?,  // the next frame's marker, or none if the stream ended first
  line: List<u8>,
  is_inverted: Bool = false,  // whether it was read as inverted, and its line flipped back
  has_turn: Bool = false,     // whether the next frame's marker was of the other polarity
}

// Whether the line may be out of alignment, or partly a negative. A slip only shows at the marker
// after it, so both ends count. Any line may have wrong bits, doubtful or not.
pub fn Frame.is_doubtful(self) -> Bool {
  @opening is not :on_time or (@closing is some(marker) and marker is not :on_time) or @has_turn
}

// Returns the frame that the satellite sends for a scan line.
pub fn encode(line: [u8]) -> List<u8> {
  claim bits_of(result, 8 * result.size) == bit_stream.frame_for(line) by {
    bit_stream.bytes_are_the_frame(result, line)
  }

  wire.encode(line)
}

// The window has the input that the tracker hasn't finished with.
pub type Synchroniser {
  pub readonly settings: Settings,
  window: Window,
  tracker: Tracker,
  outlet: Outlet,
}
  claim @window.start <= @tracker.cursor <= @window.end
  claim @window.capacity() == @settings.window_bytes()
  claim @tracker.settings == @settings
  claim @outlet.given == @tracker.frames_cut  // Each frame is given out once, as soon as it's cut.

pub fn Synchroniser.new(settings: Settings = Settings {}) -> Synchroniser {
  claim result.settings == settings and result.stream().is_empty() and result.given().is_empty()
  claim result.due() == plain.State {}

  Synchroniser {
    settings,
    window: Window.new(settings.window_bytes()),
    tracker: Tracker(settings),
    outlet: Outlet(),
  }
}

pub fn Synchroniser.is_locked(self) -> Bool { @tracker.is_locked() }

// How many bits have been read since the start.
pub fn Synchroniser.bits_read(self) -> Size { @window.end }

// Every bit that has been read.
internal spec fn Synchroniser.stream(self) -> [Bool] { @window.stream }

// Every frame that has been given out. proved.stet shows that these are what `emit` gets.
internal spec fn Synchroniser.given(self) -> [Frame] { @outlet.given }

// Where the plain rules get to, from here, on the bits that have been read.
internal spec fn Synchroniser.due(self) -> plain.State {
  opaque
  plain.run(@settings, @stream(), @tracker.state())
}

// Whether it has given out every frame that's due, and is locked just if the plain rules are.
internal spec fn Synchroniser.is_up_to_date(self) -> Bool {
  opaque
  plain.cuts_of(@given()) == @due().frames and @is_locked() == (@due().lock is not none)
}

// Whether it has read the start of a chunk since an earlier state, and kept to the plain rules.
internal spec fn Synchroniser.has_read_from(self, earlier: Synchroniser, chunk: [u8]) -> Bool {
  opaque
  count = @bits_read() - earlier.bits_read()
  0 <= count <= 8 * chunk.size
    and @stream() == earlier.stream() + bits_of(chunk, count)
    and @keeps_to_rules(earlier)
}

spec fn Synchroniser.keeps_to_rules(self, earlier: Synchroniser) -> Bool {
  opaque
  @settings == earlier.settings
    and earlier.stream().is_prefix_of(@stream())
    and @due() == plain.run(@settings, @stream(), earlier.due())
}

proof fn rules_are_kept_throughout(first: Synchroniser, middle: Synchroniser, last: Synchroniser) {
  require middle.keeps_to_rules(first), last.keeps_to_rules(middle)

  about middle.keeps_to_rules(first), last.keeps_to_rules(middle)
  claim last.keeps_to_rules(first)
}

// Reads the next bytes of the stream, highest bit first, and calls `emit` with each frame that they
// complete. A frame is complete once the marker after it has been looked for.
//
// If `emit` fails, that frame still counts as given out, and the rest of the chunk is left unread.
// To carry on, push it again, less one byte at its start for each 8 bits that `bits_read` grew by.
pub fn Synchroniser.push<E>(edit self, chunk: [u8], emit: fn(Frame) fails E) fails E {
  claim terminates
  claim @has_read_from(old self, chunk)
  claim (@bits_read() - (old self).bits_read()) % 8 == 0
  claim if succeeds {
    @bits_read() == (old self).bits_read() + 8 * chunk.size and @is_up_to_date()
  }

  @push_bits(chunk, 8 * chunk.size, emit)
}

// Like `push`, but reads only the first `bit_count` bits, for a chunk that ends inside a byte.
pub fn Synchroniser.push_bits<E>(edit self, chunk: [u8], bit_count: Size, emit: fn(Frame) fails E)
    fails E {
  require bit_count <= 8 * chunk.size
  spec start = (old self).bits_read()
  claim terminates
  claim @has_read_from(old self, chunk) and @bits_read() <= start + bit_count
  claim @bits_read() == start + bit_count or (@bits_read() - start) % 8 == 0
  claim if succeeds { @bits_read() == start + bit_count and @is_up_to_date() }

  // Most small chunks decide nothing, and only have to be kept.
  is_idle = @window.end + bit_count < @tracker.cursor + @settings.least_span_bits()
  if is_idle and bit_count <= 8 * @window.room() {
    @window.append(chunk[..bit_count.ceil_div(8)], bit_count)
    proof plain.waiting_holds_nothing_back(@settings, @window.stream, @tracker.state())
  } else {
    @read_all(chunk, bit_count, emit)
  }
}

fn Synchroniser.read_all<E>(edit self, chunk: [u8], bit_count: Size, emit: fn(Frame) fails E)
    fails E {
  require bit_count <= 8 * chunk.size
  spec whole = old @window.stream + bits_of(chunk, bit_count)
  claim terminates
  claim old @window.end <= @window.end <= whole.size and @window.stream == whole[..@window.end]
  claim @window.end == whole.size or (@window.end - old @window.end) % 8 == 0
  claim if succeeds { @window.end == whole.size and @is_up_to_date() }
  claim @keeps_to_rules(old self)

  start = @window.end
  end = window.position_after(start, bit_count)

  // The bits of the chunk that have enough bytes after them to be read where they are.
  body_end = start + 8 * min(bit_count / 8, chunk.size - stretch.padding)
  loop {
    // The window's end stays in the chunk, at the start of a byte until the chunk is used up.
    invariant start <= @window.end <= end
    invariant @window.end == end or (@window.end - start) % 8 == 0
    invariant @window.stream == whole[..@window.end]

    // This holds whether the last pass read in place or through the window.
    invariant @keeps_to_rules(old self)
    decreases end - @window.end

    @drain(emit)
    if @window.end == end { return }

    // A frame that began in an earlier chunk has to be finished in the window first.
    if start <= @tracker.cursor < body_end and body_end > @window.end + 8 * @window.room() {
      @read_in_place(Stretch(chunk, start, body_end, proof_only(whole[..body_end])), emit)
    } else {
      @refill(chunk, start, end)
    }
  }
}

// Gives out a stretch's frames without copying it, and then keeps what the tracker still needs.
fn Synchroniser.read_in_place<E>(edit self, bits: Stretch, emit: fn(Frame) fails E) fails E {
  proved require bits.start <= @tracker.cursor, @window.end < bits.end
  proved require (@window.end - bits.start) % 8 == 0, @window.stream.is_prefix_of(bits.stream)
  claim terminates
  claim old @window.end <= @window.end <= bits.end and @window.stream == bits.stream[..@window.end]
  claim @keeps_to_rules(old self) by {
    plain.steps_keep_the_outcome(
      @settings,
      @window.stream,
      (old @tracker).state(),
      @tracker.state(),
    )
  }

  claim @window.end == bits.end or (fails and (@window.end - bits.start) % 8 == 0)

  @tracker.drain(bits, edit @outlet, emit) catch problem {
    @window.move_to(bits, @tracker.cursor)

    // The window may not take all of the stretch, but it takes all that the tracker looked at.
    proof if @window.end < bits.end {
      plain.fewer_bits_keep_steps(
        @settings,
        @window.stream,
        bits.stream,
        (old @tracker).state(),
        @tracker.state(),
      )
    }

    fail problem
  }

  @window.move_to(bits, @tracker.cursor)
}

// Ends the stream, and calls `emit` with each whole frame that was still waiting. Anything that's
// pushed afterwards is searched afresh.
//
// If `emit` fails, the stream may not have ended yet, so call this again.
pub fn Synchroniser.finish<E>(edit self, emit: fn(Frame) fails E) fails E {
  spec ended = plain.finish(old @settings, (old self).stream(), (old self).due())
  claim terminates
  claim @settings == old @settings and @stream() == (old self).stream()
  claim if succeeds { @due() == ended and @is_up_to_date() }

  // After a failure, another call comes to the same end. Only a wide reach can stop partway there.
  claim plain.finish(@settings, @stream(), @due()) == ended
  claim @due() == ended or @due() == (old self).due() or plain.has_wide_reach(@settings)

  loop {
    invariant @settings == old @settings and @stream() == (old self).stream()
    invariant plain.finish(@settings, @stream(), @due()) == ended

    // A narrow reach leaves one frame at most, and the stream has ended before that is given out.
    invariant @due() == ended or @due() == (old self).due() or plain.has_wide_reach(@settings)
    decreases @window.end - @tracker.cursor

    @drain(emit)
    proof plain.waiting_holds_nothing_back(@settings, @stream(), @tracker.state())
    if not @tracker.wind_down(@window.stretch()) { return }
    @outlet.give(@tracker.frame, emit)
  }
}

// Moves as many more of a chunk's bits into the window as will fit. It has those in `start..end`.
fn Synchroniser.refill(edit self, chunk: [u8], start: Size, end: Size) {
  proved require start <= @window.end <= end <= start + 8 * chunk.size
  proved require (@window.end - start) % 8 == 0
  claim never allocates
  claim @keeps_to_rules(old self)
  claim @window.end == min(end, old @window.end + 8 * (old @window).room())
  claim @window.stream
    == old @window.stream
      + bits_of(chunk, end - start)[old @window.end - start..@window.end - start]

  at = (@window.end - start) / 8
  count = min(end - @window.end, 8 * @window.room())
  @window.append(chunk[at..at + count.ceil_div(8)], count)
}

// Gives out every frame that's complete in the window, and makes room to read on.
fn Synchroniser.drain<E>(edit self, emit: fn(Frame) fails E) fails E {
  claim @window.end == old @window.end and @window.stream == old @window.stream
  claim @tracker.cursor >= old @tracker.cursor
  claim @settings == old @settings and @due() == (old self).due() by {
    plain.steps_keep_the_outcome(@settings, @stream(), (old @tracker).state(), @tracker.state())
  }

  claim terminates
  claim @keeps_to_rules(old self)
  claim if succeeds {
    @window.room() > 0 and @tracker.is_waiting(@stream()) and @is_up_to_date()
  }

  @tracker.drain(@window.stretch(), edit @outlet, emit)
  proof plain.waiting_holds_nothing_back(@settings, @stream(), @tracker.state())
  if @tracker.cursor - @window.start >= 8 * @settings.slack_bytes() {
    @window.forget_before(@tracker.cursor)
  }
}
