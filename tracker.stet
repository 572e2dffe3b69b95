// The flywheel itself, which keeps no input. Each step is shown a stretch that has the cursor in
// it.
//
// Three things that are claimed here matter to a caller. Each step keeps to the plain rules, which
// is what laws.stet builds on. Each frame that's cut is given out once, and the frames stay in
// order. The other claims support those, or show that no index is out of range, that every loop
// ends and that nothing allocates.

part of flywheel

// A marker with more wrong bits than this is weak.
const weak_threshold = 6

type Lock {
  opening: Marker,    // the marker at the cursor
  misses: Size,       // how many in a row have been missed, up to that one
  is_inverted: Bool,  // the polarity of the latest one that was found
}

type Tracker {
  settings: Settings,
  lock: Lock?,      // none while it's searching
  cursor: Size,     // the next position to search, or when locked, where the next frame begins
  frame: Frame,     // the latest frame, whose line is reused for the next
  has_frame: Bool,  // false until the first frame is cut
  frames_cut: ProofOnly<List<Frame>>,
}
  // This holds after `finish` too, where the laws about a single stream stop.
  claim are_in_order(@frames_cut, @settings)

  // The next row is counted from `frame`, and the next line is read into it.
  claim @frames_cut.last() == if @has_frame { @frame } else { none }
  claim @frame.line.size == @settings.line_size

  // A row can't overflow, since a position can't.
  claim @frame.row <= if @has_frame { @frame.position } else { 0 }

  // The cursor never goes back into a frame that has been given out, further than its slip.
  // That's what keeps the next one in order.
  claim if @has_frame {
    @cursor >= @frame.position + @settings.frame_bits() + slip_of(@frame.closing)
      and slip_of(@frame.closing).abs() <= @settings.max_slip
  }

spec fn are_in_order(frames: [Frame], settings: Settings) -> Bool {
  opaque

  spacing = 64 + 8 * settings.line_size - settings.max_slip
  (frames.is_empty() or frames[0].row == 0) and every j in 0..frames.size {
    every i in 0..j {
      frames[i].row < frames[j].row and frames[i].position + spacing <= frames[j].position
    }
  }
}

fn Tracker.new(settings: Settings) -> Tracker {
  Tracker {
    settings,
    lock: none,
    cursor: 0,
    frame: Frame {
      row: 0,
      position: 0,
      opening: :missed,
      closing: none,
      line: List.filled(settings.line_size, u8(0)),
    },
    has_frame: false,
    frames_cut: proof_only([]),
  }
}

fn Tracker.is_locked(self) -> Bool { @lock is not none }

spec fn Lock.as_plain(self) -> plain.Lock {
  plain.Lock { opening: @opening, misses: @misses, is_inverted: @is_inverted }
}

// Where the plain rules would be.
spec fn Tracker.state(self) -> plain.State {
  opaque
  plain.State {
    cursor: @cursor,
    lock: if @lock is some(lock) { lock.as_plain() } else { none },
    frames: plain.cuts_of(@frames_cut),
  }
}

// Whether the plain rules lead here from an earlier state.
spec fn Tracker.came_from(self, earlier: Tracker, stream: [Bool]) -> Bool {
  opaque
  plain.leads_to(@settings, stream, earlier.state(), @state())
}

spec fn Tracker.is_waiting(self, stream: [Bool]) -> Bool {
  opaque
  plain.is_waiting(@settings, stream, @state())
}

// Gives out every frame that's complete.
fn Tracker.drain<E>(edit self, bits: Stretch, edit outlet: Outlet, emit: fn(Frame) fails E)
    fails E {
  proved require bits.start <= @cursor <= bits.end
  proved require outlet.given == @frames_cut
  claim outlet.given == @frames_cut
  claim old @cursor <= @cursor <= bits.end and @settings == old @settings
  claim @came_from(old self, bits.stream)
  claim if succeeds { @needs_input(bits) and @is_waiting(bits.stream) }

  loop {
    // This holds too if `emit` fails, which is why a caller can resume.
    invariant @came_from(old self, bits.stream) and outlet.given == @frames_cut
    decreases bits.end - @cursor

    spec before = @state()
    has_frame = @advance(bits)
    proof plain.steps_join(@settings, bits.stream, (old self).state(), before, @state())
    if not has_frame { return }
    outlet.give(@frame, emit)
  }
}

// Whether no more than a frame and a marker are waiting, so that there's room to read on.
spec fn Tracker.needs_input(self, bits: Stretch) -> Bool {
  bits.end - @cursor < @settings.frame_bits() + marker_bits + @settings.max_slip
}

// Puts the next frame in `frame`, or returns false if that needs more input.
fn Tracker.advance(edit self, bits: Stretch) -> Bool {
  proved require bits.start <= @cursor <= bits.end
  claim never allocates

  // Each frame moves the cursor on, so `drain` ends, and leaves room in the window when it does.
  claim @settings == old @settings and old @cursor <= @cursor <= bits.end
  claim if result { @cursor > old @cursor } else { @needs_input(bits) }

  // It cuts the plain rules' next frame, and only stops where they have to wait.
  claim @came_from(old self, bits.stream) and (result or @is_waiting(bits.stream))
  claim @frames_cut == if result { old @frames_cut + [@frame] } else { old @frames_cut }

  if not @is_locked() { @search(bits) }
  spec before = @state()
  lock = @lock else return false
  found = @look_for_marker(bits, @cursor + @settings.frame_bits()) else return false
  @close_frame(bits, lock, found)

  // Finding the marker and closing the frame make one step of the plain rules.
  prove plain.step(@settings, bits.stream, before) == @state()
  proof plain.steps_join(@settings, bits.stream, (old self).state(), before, @state())
  true
}

// Puts the frame at the cursor in `frame`, and has the lock follow the marker that closes it.
fn Tracker.close_frame(edit self, bits: Stretch, lock: Lock, found: Marker?) {
  proved require @lock == lock, @can_close(bits, found)
  claim @frames_cut == old @frames_cut + [@frame]
  claim @state() == plain.closed(
    @settings,
    bits.stream,
    (old self).state(),
    lock.as_plain(),
    plain.unless_outshone(@settings, bits.stream, old @cursor, found),
  )

  (closing, has_turn) = @judge_marker(bits, lock, found)
  @cut_frame(bits, lock, closing, has_turn)
  @lock = lock.after(closing, has_turn, @settings.max_misses)
}

// Where a marker that closes the frame at the cursor begins, or was expected to.
fn Tracker.position_of(self, closing: Marker?) -> Int {
  @cursor + @settings.frame_bits() + slip_of(closing)
}

// Whether all of the frame at the cursor has arrived, and so has what was found in reach after it.
fn Tracker.can_close(self, bits: Stretch, found: Marker?) -> Bool {
  bits.start <= @cursor
    and @cursor + @settings.frame_bits() <= bits.end
    and slip_of(found).abs() <= @settings.max_slip
    and (found is none or @position_of(found) + marker_bits <= bits.end)
}

// What the marker that's found after the frame at the cursor counts as, and whether it's a turn.
// One function answers both so that the marker is only read once, which shows with short lines.
fn Tracker.judge_marker(self, bits: Stretch, lock: Lock, found: Marker?) -> (Marker?, Bool) {
  proved require @can_close(bits, found)
  claim result.0 == plain.unless_outshone(@settings, bits.stream, @cursor, found)

  if found is none | some(:missed) { return (found, false) }
  position = @position_of(found)

  // A weak marker that's outshone by one in the line is likelier to be part of the picture.
  if is_weak_at(bits, position) and @holds_perfect_marker(bits) { return (:missed, false) }
  (found, is_inverted_at(bits, position) != lock.is_inverted)
}

// Whether a perfect marker lies wholly inside the line of the frame at the cursor.
fn Tracker.holds_perfect_marker(self, bits: Stretch) -> Bool {
  require bits.start <= @cursor, @cursor + @settings.frame_bits() <= bits.end
  claim result == plain.holds_perfect_marker(@settings, bits.stream, @cursor)

  first = @cursor + marker_bits
  last = @cursor + @settings.frame_bits() - marker_bits
  first <= last and bits.find_marker(first, last + 1, 0, @settings.polarity) is not none
}

// Puts the frame at the cursor in `frame`, and moves the cursor on to the marker that closes it.
fn Tracker.cut_frame(edit self, bits: Stretch, lock: Lock, closing: Marker?, has_turn: Bool) {
  proved require bits.start <= @cursor, @cursor + @settings.frame_bits() <= bits.end
  proved require slip_of(closing).abs() <= @settings.max_slip, @position_of(closing) <= bits.end

  next = @position_of(closing)
  @frame.row = @next_row()
  @frame.position = @cursor
  @frame.opening = lock.opening
  @frame.closing = closing
  @frame.is_inverted = lock.is_inverted
  @frame.has_turn = has_turn
  bits.read_line(@cursor + marker_bits, lock.is_inverted, edit @frame.line)
  @has_frame = true
  @frames_cut = proof_only(@frames_cut + [@frame])
  @cursor = next
}

// The row of the frame at the cursor, by its distance from the one before.
fn Tracker.next_row(self) -> Size {
  proved require @cursor + @settings.frame_bits() <= 1 << 56  // Its end is a position too.

  if not @has_frame { return 0 }

  // With a wide reach, the slip that closed that frame is left out of the distance. A slip is under
  // half a frame, so this only changes a row if `finish` came next, and skipped more bits after it.
  slip = if @settings.has_wide_reach() { slip_of(@frame.closing) } else { 0 }
  @frame.row + frames_in(@cursor - @frame.position - slip, @settings.frame_bits())
}

// The lock once a frame has closed, or none if the stream has ended or there are too many misses.
fn Lock.after(self, closing: Marker?, has_turn: Bool, max_misses: Size) -> Lock? {
  opening = try closing
  is_inverted = @is_inverted != has_turn
  match opening {
    :on_time | :slipped(_) => Lock { opening, misses: 0, is_inverted }
    :missed if @misses < max_misses => Lock { opening, misses: @misses + 1, is_inverted }
    :missed => none
  }
}

// Tries each place within reach of an expected marker. Returns none if more input could change the
// answer, so that it never depends on how much has arrived.
fn Tracker.look_for_marker(self, bits: Stretch, expected: Int) -> Marker? {
  require bits.start + @settings.max_slip <= expected <= 1 << 61
  claim result is not none or expected + @settings.max_slip + marker_bits > bits.end
  claim if result is not none { expected + slip_of(result) + marker_bits <= bits.end }
  claim slip_of(result).abs() <= @settings.max_slip
  claim result == plain.marker_near(@settings, bits.stream, expected)

  if not @settings.has_wide_reach() { return @earliest_in_narrow_reach(bits, expected) }

  // A wide reach waits for every place, unless the marker is on time.
  has_every_place = expected + @settings.max_slip + marker_bits <= bits.end
  if not has_every_place and not @has_marker(bits, expected) { return none }
  @nearest_in_wide_reach(bits, expected)
}

// The first match to arrive, or none if the input ends before it's known which that is.
fn Tracker.earliest_in_narrow_reach(self, bits: Stretch, expected: Int) -> Marker? {
  require bits.start + @settings.max_slip <= expected <= 1 << 61
  claim result is not none or expected + @settings.max_slip + marker_bits > bits.end
  claim if result is not none { expected + slip_of(result) + marker_bits <= bits.end }
  claim slip_of(result).abs() <= @settings.max_slip
  claim result
    == plain.earliest_in_narrow_reach(@settings, bits.stream, expected, -@settings.max_slip)

  for slip in -@settings.max_slip..=@settings.max_slip {
    invariant plain.earliest_in_narrow_reach(@settings, bits.stream, expected, slip)
      == plain.earliest_in_narrow_reach(@settings, bits.stream, expected, -@settings.max_slip)

    if expected + slip + marker_bits > bits.end { return none }
    if @errors_at(bits, expected + slip) <= @settings.lock_tolerance {
      return if slip == 0 { :on_time } else { :slipped(slip) }
    }
  }

  :missed
}

// The nearest match among the places in reach that have arrived, or the earlier of two as near. So
// nothing in a line can draw the lock away from a marker that's on time.
fn Tracker.nearest_in_wide_reach(self, bits: Stretch, expected: Int) -> Marker {
  require bits.start + @settings.max_slip <= expected <= 1 << 61
  claim result == plain.nearest_in_wide_reach(@settings, bits.stream, expected, 0)

  if @has_marker(bits, expected) { return :on_time }
  for distance in 1..=@settings.max_slip {
    invariant plain.nearest_in_wide_reach(@settings, bits.stream, expected, distance)
      == plain.nearest_in_wide_reach(@settings, bits.stream, expected, 0)

    if @has_marker(bits, expected - distance) { return :slipped(-distance) }
    if @has_marker(bits, expected + distance) { return :slipped(distance) }
  }

  :missed
}

// Once the stream has ended, puts a frame that's waiting for its closing marker in `frame`, if
// there's a whole one. The lock is let go as soon as no other is left.
fn Tracker.wind_down(edit self, bits: Stretch) -> Bool {
  proved require bits.start <= @cursor <= bits.end, @is_waiting(bits.stream)
  claim never allocates

  // Each frame moves the cursor on, so `finish` ends.
  claim @settings == old @settings and old @cursor <= @cursor <= bits.end
  claim if result { @cursor > old @cursor }

  // It cuts the plain rules' next frame, and stays on the way to where they end the stream.
  spec ended = plain.finish(old @settings, bits.stream, (old self).state())
  claim @frames_cut == if result { old @frames_cut + [@frame] } else { old @frames_cut }
  claim plain.finish(@settings, bits.stream, plain.run(@settings, bits.stream, @state())) == ended

  // It reaches that end when no frame is left, which takes a single call with a narrow reach.
  claim if not result or not plain.has_wide_reach(@settings) {
    @state() == ended and plain.run(@settings, bits.stream, ended) == ended
  }

  has_frame = @has_whole_frame(bits)
  if has_frame and @lock is some(lock) {
    found = @marker_at_end(bits, @cursor + @settings.frame_bits(), lock.is_inverted)
    @close_frame(bits, lock, found)
    prove plain.last_step(@settings, bits.stream, (old self).state()) == @state()
  }

  if not @has_whole_frame(bits) {
    proof plain.nothing_is_left(@settings, bits.stream, @state())
    @lock = none
    @cursor = bits.end
  }

  has_frame
}

fn Tracker.has_whole_frame(self, bits: Stretch) -> Bool {
  @is_locked() and @cursor + @settings.frame_bits() <= bits.end
}

// What closes a frame if the stream ends before every place in reach has arrived.
fn Tracker.marker_at_end(self, bits: Stretch, expected: Int, is_inverted: Bool) -> Marker? {
  require bits.start + @settings.max_slip <= expected <= bits.end
  claim result == plain.marker_at_end(@settings, bits.stream, expected, is_inverted)

  // If the marker may yet be on time, an earlier match could just be the end of a clean line.
  if @settings.has_wide_reach() and not bits.ends_inside_marker(expected, is_inverted) {
    marker = @nearest_in_wide_reach(bits, expected)
    if marker is not :missed { return marker }
  }

  // If the marker's own place has arrived, then the marker wasn't there.
  if expected + marker_bits <= bits.end { :missed } else { none }
}

// Moves the cursor until it locks, or comes too near the end of the input to verify a marker.
fn Tracker.search(edit self, bits: Stretch) {
  proved require bits.start <= @cursor <= bits.end
  require not @is_locked()
  claim identical(self, Tracker { ..old self, lock: @lock, cursor: @cursor })
  claim @cursor >= old @cursor and (@is_locked() or @needs_input(bits))
  claim @cursor <= bits.end and @came_from(old self, bits.stream)
  claim if @lock is some(lock) {
    lock.opening is :on_time and lock.misses == 0
  } else {
    @is_waiting(bits.stream)
  }

  // It runs on to the end of the input, and so has nothing to do until another frame has arrived.
  limit = bits.end - marker_bits + 1
  while @cursor + @settings.span_bits() <= bits.end {
    spec before = @state()
    @cursor =
      bits.find_marker(@cursor, limit, @settings.search_tolerance, @settings.polarity) else limit
    spec candidate = @state()
    proof plain.search_passes_over(@settings, bits.stream, before, @cursor)
    proof plain.steps_join(@settings, bits.stream, (old self).state(), before, candidate)
    if @cursor + @settings.span_bits() > bits.end { return }

    if @is_verified(bits, @cursor) {
      @lock = Lock { opening: :on_time, misses: 0, is_inverted: is_inverted_at(bits, @cursor) }
    } else {
      @cursor += 1
    }

    proof plain.one_step(@settings, bits.stream, candidate, @state())
    if @is_locked() { return }
  }
}

// A marker is believed if it recurs a frame later in the same polarity, and nothing in between is
// as good a match in any that counts. So a look-alike in a clean stream's lines can't take the
// lock, even one that recurs, since a true marker always lies between the two.
fn Tracker.is_verified(self, bits: Stretch, candidate: Size) -> Bool {
  require bits.start <= candidate, candidate + @settings.frame_bits() + marker_bits <= bits.end
  require @errors_at(bits, candidate) <= @settings.search_tolerance
  claim result == plain.is_verified(@settings, bits.stream, candidate)

  next = candidate + @settings.frame_bits()
  @has_marker_as(bits, next, is_inverted_at(bits, candidate))
    and bits.find_marker(candidate + 1, next, @errors_at(bits, candidate), @settings.polarity)
      is none
}

// The wrong bits of a marker at a position, in whichever polarity that counts has fewer.
fn Tracker.errors_at(self, bits: Stretch, position: Int) -> Int {
  require bits.start <= position <= bits.end - marker_bits
  claim result == fewest_errors(bits.stream, position, @settings.polarity)

  fewest_wrong_bits(bits.word_at(position), @settings.polarity)
}

// Whether all of an expected marker has arrived at a position, in any polarity that counts.
fn Tracker.has_marker(self, bits: Stretch, position: Int) -> Bool {
  require bits.start <= position
  claim result == plain.is_match(@settings, bits.stream, position)

  position <= bits.end - marker_bits and @errors_at(bits, position) <= @settings.lock_tolerance
}

// Whether an expected marker is at a position, in one polarity.
fn Tracker.has_marker_as(self, bits: Stretch, position: Int, is_inverted: Bool) -> Bool {
  require bits.start <= position <= bits.end - marker_bits
  claim result == (errors_as(bits.stream, position, is_inverted) <= @settings.lock_tolerance)

  word = bits.word_at(position)
  wrong_bits(if is_inverted { ~word } else { word }) <= @settings.lock_tolerance
}

// The polarity of a marker that has been found. Most of an inverted one's bits are wrong.
fn is_inverted_at(bits: Stretch, position: Int) -> Bool {
  require bits.start <= position <= bits.end - marker_bits
  claim result == plain.is_inverted_at(bits.stream, position)

  wrong_bits(bits.word_at(position)) > marker_bits / 2
}

// Whether a marker that has been found is weak, whichever its polarity.
fn is_weak_at(bits: Stretch, position: Int) -> Bool {
  require bits.start <= position <= bits.end - marker_bits
  claim result == plain.is_weak_at(bits.stream, position)

  fewest_wrong_bits(bits.word_at(position), :either) > weak_threshold
}

// The whole number of frames that's nearest to a distance in bits.
fn frames_in(distance: Size, frame_bits: Int) -> Size {
  require frame_bits > 0
  claim result == plain.rounded(distance, frame_bits)

  (distance + frame_bits / 2) / frame_bits
}
