// The synchroniser's rules at their plainest, for claims to compare it with. This has the whole
// stream as a list of bits and takes one small step at a time, so it knows nothing of chunks,
// windows or vectors. It calls none of the package's code.

part proofs/plain

import ../flywheel { Frame, Marker, Settings }
import ./bit_stream { errors_as, errors_at, ends_inside_marker, fewest_errors, line_at }

// The code has its own copies of these, so that one wrong number can't change both.
const max_narrow_reach = 8
const weak_threshold = 6

// A Frame whose numbers have no limit.
pub spec data Cut {
  row: Int,
  position: Int,
  opening: Marker,
  closing: Marker?,
  line: List<u8>,
  is_inverted: Bool,
  has_turn: Bool,
}

pub spec fn cut_of(frame: Frame) -> Cut {
  Cut {
    row: frame.row,
    position: frame.position,
    opening: frame.opening,
    closing: frame.closing,
    line: frame.line,
    is_inverted: frame.is_inverted,
    has_turn: frame.has_turn,
  }
}

pub spec fn cuts_of(frames: [Frame]) -> [Cut] { frames.map(frame => cut_of(frame)) }

// The marker at the cursor, how many in a row have been missed up to there, and the polarity of the
// latest that was found.
pub spec data Lock { opening: Marker, misses: Int, is_inverted: Bool }

// The cursor is the next position to search, or with a lock, where the next frame begins.
pub spec data State { cursor: Int = 0, lock: Lock? = none, frames: List<Cut> = [] }
  where cursor >= 0

pub spec fn frame_length(settings: Settings) -> Int { 64 + 8 * settings.line_size }

// In a narrow reach the earliest match counts, and in a wide one the nearest does.
pub spec fn has_wide_reach(settings: Settings) -> Bool { settings.max_slip > max_narrow_reach }

// The frames of a whole stream.
pub spec fn frames(settings: Settings, stream: [Bool]) -> [Cut] {
  finish(settings, stream, run(settings, stream, State {})).frames
}

// Takes every step that the stream is long enough for.
pub spec fn run(settings: Settings, stream: [Bool], state: State) -> State {
  opaque

  decreases steps_left(stream, state)
  claim result.cursor >= state.cursor

  next = step(settings, stream, state) else return state
  run(settings, stream, next)
}

// Returns none if the stream is too short to decide the next step.
pub spec fn step(settings: Settings, stream: [Bool], state: State) -> State? {
  opaque

  claim if result is some(next) {
    next.cursor >= state.cursor and 0 <= steps_left(stream, next) < steps_left(stream, state)
  }

  lock = state.lock else return search(settings, stream, state)
  found = try marker_near(settings, stream, state.cursor + frame_length(settings))
  closed(settings, stream, state, lock, unless_outshone(settings, stream, state.cursor, found))
}

// What a marker that's found after the frame at `start` counts as. A weak one is missed if the
// frame's line holds a perfect one.
pub spec fn unless_outshone(
  settings: Settings,
  stream: [Bool],
  start: Int,
  found: Marker?,
) -> Marker? {
  require 0 <= start <= stream.size - frame_length(settings)
  require if found is some(marker) {
    start + frame_length(settings) + slip_of(marker) + 64 <= stream.size
  }

  if found is some(marker)
      and marker is not :missed
      and is_weak_at(stream, start + frame_length(settings) + slip_of(marker))
      and holds_perfect_marker(settings, stream, start) {
    return :missed
  }

  found
}

pub spec fn is_weak_at(stream: [Bool], position: Int) -> Bool {
  require 0 <= position <= stream.size - 64

  fewest_errors(stream, position, :either) > weak_threshold
}

// Whether a perfect marker lies wholly inside the line of the frame at `start`.
pub spec fn holds_perfect_marker(settings: Settings, stream: [Bool], start: Int) -> Bool {
  opaque

  require 0 <= start <= stream.size - frame_length(settings)

  any position in start + 64..=start + frame_length(settings) - 64 {
    fewest_errors(stream, position, settings.polarity) == 0
  }
}

// Cuts the frame at the cursor, and follows the marker that closes it, if there's one.
pub spec fn closed(
  settings: Settings,
  stream: [Bool],
  state: State,
  lock: Lock,
  marker: Marker?,
) -> State {
  require state.cursor + frame_length(settings) <= stream.size
  require if marker is some(found) and found is not :missed {
    state.cursor + frame_length(settings) + slip_of(found) + 64 <= stream.size
  }

  expected = state.cursor + frame_length(settings)
  closing = marker else {
    last = cut(settings, stream, state, lock.opening, none, lock.is_inverted, has_turn: false)
    return State { cursor: expected, lock: none, frames: state.frames + [last] }
  }

  misses = if closing is :missed { lock.misses + 1 } else { 0 }
  cursor = expected + slip_of(closing)
  is_inverted = if closing is :missed { lock.is_inverted } else { is_inverted_at(stream, cursor) }
  has_turn = is_inverted != lock.is_inverted
  State {
    cursor,
    lock: if misses <= settings.max_misses {
      Lock { opening: closing, misses, is_inverted }
    } else {
      none
    },
    frames: state.frames
      + [cut(settings, stream, state, lock.opening, closing, lock.is_inverted, has_turn)],
  }
}

pub spec fn search(settings: Settings, stream: [Bool], state: State) -> State? {
  if state.cursor + 64 > stream.size { return none }
  if fewest_errors(stream, state.cursor, settings.polarity) <= settings.search_tolerance {
    if state.cursor + frame_length(settings) + 64 > stream.size { return none }
    if is_verified(settings, stream, state.cursor) {
      is_inverted = is_inverted_at(stream, state.cursor)
      return State { ..state, lock: Lock { opening: :on_time, misses: 0, is_inverted } }
    }
  }

  State { ..state, cursor: state.cursor + 1 }
}

// Whether the bits at a position are more like an inverted marker than an upright one.
pub spec fn is_inverted_at(stream: [Bool], position: Int) -> Bool {
  require 0 <= position <= stream.size - 64

  errors_as(stream, position, true) < errors_as(stream, position, false)
}

// Whether a marker recurs a frame later in the same polarity, with nothing in between that's as
// good a match.
pub spec fn is_verified(settings: Settings, stream: [Bool], position: Int) -> Bool {
  require 0 <= position, position + frame_length(settings) + 64 <= stream.size

  next = position + frame_length(settings)
  errors_as(stream, next, is_inverted_at(stream, position)) <= settings.lock_tolerance
    and every other in position + 1..next {
      fewest_errors(stream, other, settings.polarity)
        > fewest_errors(stream, position, settings.polarity)
    }
}

// What's within reach of where a marker is expected, or none if the stream is too short to tell.
pub spec fn marker_near(settings: Settings, stream: [Bool], expected: Int) -> Marker? {
  require expected >= settings.max_slip
  claim if result is none { expected + settings.max_slip + 64 > stream.size }
  claim if result is some(marker) {
    slip_of(marker).abs() <= settings.max_slip and expected + slip_of(marker) + 64 <= stream.size
  }

  if not has_wide_reach(settings) {
    return earliest_in_narrow_reach(settings, stream, expected, -settings.max_slip)
  }

  if is_match(settings, stream, expected) { return :on_time }
  if expected + settings.max_slip + 64 > stream.size { return none }
  nearest_in_wide_reach(settings, stream, expected, 0)
}

// Whether all of an expected marker is at a position.
pub spec fn is_match(settings: Settings, stream: [Bool], position: Int) -> Bool {
  0 <= position <= stream.size - 64
    and fewest_errors(stream, position, settings.polarity) <= settings.lock_tolerance
}

// The nearest match that's at least `distance` bits to either side.
pub spec fn nearest_in_wide_reach(
  settings: Settings,
  stream: [Bool],
  expected: Int,
  distance: Int,
) -> Marker {
  require distance >= 0
  decreases settings.max_slip + 1 - distance
  claim slip_of(result).abs() <= settings.max_slip
  claim result is :missed or is_match(settings, stream, expected + slip_of(result))

  if distance > settings.max_slip { return :missed }
  if is_match(settings, stream, expected - distance) {
    return if distance == 0 { :on_time } else { :slipped(-distance) }
  }

  if is_match(settings, stream, expected + distance) { return :slipped(distance) }
  nearest_in_wide_reach(settings, stream, expected, distance + 1)
}

// The earliest match that's at least `slip` bits late.
pub spec fn earliest_in_narrow_reach(
  settings: Settings,
  stream: [Bool],
  expected: Int,
  slip: Int,
) -> Marker? {
  require expected >= settings.max_slip, slip >= -settings.max_slip
  decreases settings.max_slip + 1 - slip
  claim if result is none { expected + settings.max_slip + 64 > stream.size }
  claim if result is some(marker) { slip_of(marker).abs() <= settings.max_slip }
  claim if result is some(marker) and slip <= settings.max_slip {
    expected + slip_of(marker) + 64 <= stream.size
  }

  if slip > settings.max_slip { return :missed }
  if expected + slip + 64 > stream.size { return none }
  if fewest_errors(stream, expected + slip, settings.polarity) <= settings.lock_tolerance {
    return if slip == 0 { :on_time } else { :slipped(slip) }
  }

  earliest_in_narrow_reach(settings, stream, expected, slip + 1)
}

pub spec fn slip_of(marker: Marker) -> Int {
  if marker is :slipped(slip) { slip } else { 0 }
}

// The frame that begins at the cursor.
pub spec fn cut(
  settings: Settings,
  stream: [Bool],
  state: State,
  opening: Marker,
  closing: Marker?,
  is_inverted: Bool,
  has_turn: Bool,
) -> Cut {
  require state.cursor + frame_length(settings) <= stream.size

  Cut {
    row: if state.frames.last() is some(last) {
      slip = if has_wide_reach(settings) and last.closing is some(marker) {
        slip_of(marker)
      } else {
        0
      }

      last.row + rounded(state.cursor - last.position - slip, frame_length(settings))
    } else {
      0
    },
    position: state.cursor,
    opening,
    closing,
    line: line_at(stream, state.cursor + 64, settings.line_size, is_inverted),
    is_inverted,
    has_turn,
  }
}

// The whole number of frames that's nearest to a distance.
pub spec fn rounded(distance: Int, length: Int) -> Int {
  opaque

  require length > 0

  distance / length + Int(2 * (distance % length) >= length)
}

// Ends the stream, with each frame that's left if all of it arrived.
pub spec fn finish(settings: Settings, stream: [Bool], state: State) -> State {
  opaque

  decreases max(stream.size - state.cursor, 0)

  next = last_step(settings, stream, state) else return ended(stream, state)
  finish(settings, stream, run(settings, stream, next))
}

pub spec fn ended(stream: [Bool], state: State) -> State {
  State { cursor: stream.size, lock: none, frames: state.frames }
}

// Cuts a frame that the end of the stream has left waiting, or returns none if none is whole.
pub spec fn last_step(settings: Settings, stream: [Bool], state: State) -> State? {
  opaque

  claim if result is some(next) { state.cursor < next.cursor <= stream.size }

  lock = try state.lock
  expected = state.cursor + frame_length(settings)
  if expected > stream.size { return none }
  found = marker_at_end(settings, stream, expected, lock.is_inverted)
  closed(settings, stream, state, lock, unless_outshone(settings, stream, state.cursor, found))
}

// What closes a frame if the stream ends too soon for `marker_near` to tell.
pub spec fn marker_at_end(
  settings: Settings,
  stream: [Bool],
  expected: Int,
  is_inverted: Bool,
) -> Marker? {
  require 0 <= expected <= stream.size

  nearest = nearest_in_wide_reach(settings, stream, expected, 0)
  if has_wide_reach(settings)
      and nearest is not :missed
      and not ends_inside_marker(stream, expected, is_inverted) {
    return nearest
  }

  if expected + 64 <= stream.size { :missed } else { none }
}
