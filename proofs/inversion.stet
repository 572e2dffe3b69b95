// Why the rules read an inverted stream as they do an upright one.

part of proved

// Whether two streams differ in every bit from a position on.
spec fn are_opposite(stream: [Bool], other: [Bool], from: Int) -> Bool {
  opaque

  0 <= from
    and stream.size == other.size
    and every position in from..stream.size { other[position] != stream[position] }
}

proof fn errors_are_opposite(stream: [Bool], other: [Bool], from: Int) {
  require are_opposite(stream, other, from)
  claim every position in from..=stream.size - 64 {
    errors_at(other, position) == 64 - errors_at(stream, position)
  }
}

proof fn nearest_is_the_same(
  settings: Settings,
  stream: [Bool],
  other: [Bool],
  expected: Int,
  distance: Int,
) {
  require settings.polarity is :either, distance >= 0
  require are_opposite(stream, other, expected - settings.max_slip)
  decreases settings.max_slip + 1 - distance
  claim plain.nearest_in_wide_reach(settings, other, expected, distance)
    == plain.nearest_in_wide_reach(settings, stream, expected, distance)

  errors_are_opposite(stream, other, expected - settings.max_slip)
  if distance <= settings.max_slip {
    nearest_is_the_same(settings, stream, other, expected, distance + 1)
  }
}

proof fn closing_is_the_same(
  settings: Settings,
  stream: [Bool],
  other: [Bool],
  expected: Int,
  is_inverted: Bool,
) {
  require settings.polarity is :either, settings.max_slip <= expected <= stream.size
  require are_opposite(stream, other, expected - settings.max_slip)
  claim closing_at(settings, other, expected, not is_inverted)
    == closing_at(settings, stream, expected, is_inverted)

  errors_are_opposite(stream, other, expected - settings.max_slip)
  nearest_is_the_same(settings, stream, other, expected, 0)
  prove ends_inside_marker(other, expected, not is_inverted)
    == ends_inside_marker(stream, expected, is_inverted)
}

// Whether two states would go on alike, but for their polarity.
spec fn are_mirrored(state: State, mirror: State) -> Bool {
  mirror.cursor == state.cursor
    and mirror.lock
      == if state.lock is some(lock) {
        plain.Lock { ..lock, is_inverted: not lock.is_inverted }
      } else {
        none
      }
    and mirror.frames.size == state.frames.size
    and if state.frames.last() is some(last) {
      twin = mirror.frames[mirror.frames.size - 1]
      twin.row == last.row and twin.position == last.position and twin.closing == last.closing
    }
}

// Whether two lists of frames have gained the same ones since two states, but for their polarity.
spec fn grew_alike(state: State, mirror: State, frames: [Cut], twins: [Cut]) -> Bool {
  state.frames.is_prefix_of(frames)
    and twins == mirror.frames + turned_over(frames[state.frames.size..])
}

proof fn step_is_mirrored(
  settings: Settings,
  stream: [Bool],
  other: [Bool],
  state: State,
  mirror: State,
) {
  require settings.polarity is :either,
    are_opposite(stream, other, state.cursor),
    are_mirrored(state, mirror)
  claim if any_step(settings, stream, state) is some(next) {
    any_step(settings, other, mirror) is some(twin)
      and are_mirrored(next, twin)
      and grew_alike(state, mirror, next.frames, twin.frames)
  } else {
    any_step(settings, other, mirror) is none
  }

  errors_are_opposite(stream, other, state.cursor)
  expected = state.cursor + frame_length(settings)
  if state.lock is some(lock) and expected <= stream.size {
    bit_stream.flipping_keeps_line(
      stream,
      other,
      state.cursor + 64,
      settings.line_size,
      lock.is_inverted,
    )
    closing_is_the_same(settings, stream, other, expected, lock.is_inverted)
    prove plain.holds_perfect_marker(settings, other, state.cursor)
      == plain.holds_perfect_marker(settings, stream, state.cursor)
    closing_marker_is_there(settings, stream, expected, lock.is_inverted)
  }
}

proof fn outcome_is_mirrored(
  settings: Settings,
  stream: [Bool],
  other: [Bool],
  state: State,
  mirror: State,
) {
  require settings.polarity is :either,
    are_opposite(stream, other, state.cursor),
    are_mirrored(state, mirror)
  decreases plain.steps_left(stream, state)
  claim grew_alike(
    state,
    mirror,
    outcome(settings, stream, state),
    outcome(settings, other, mirror),
  )

  step_is_mirrored(settings, stream, other, state, mirror)

  // Each stream's outcome is that of its next step.
  outcome_goes_by_steps(settings, stream, state)
  outcome_goes_by_steps(settings, other, mirror)
  if any_step(settings, stream, state) is some(next)
      and any_step(settings, other, mirror) is some(twin) {
    outcome_is_mirrored(settings, stream, other, next, twin)
  }
}

// The next marker is found on time in both streams, and from there on they mirror each other.
proof fn turn_is_followed(
  settings: Settings,
  stream: [Bool],
  other: [Bool],
  state: State,
  lock: plain.Lock,
) {
  spec i = state.frames.size
  spec expected = state.cursor + frame_length(settings)

  require settings.polarity is :either, state.lock == lock
  require are_opposite(stream, other, expected), expected + 64 <= stream.size
  require errors_as(stream, expected, lock.is_inverted) <= settings.lock_tolerance
  require not is_outshone(settings, stream, state.cursor, expected)
  require not is_outshone(settings, other, state.cursor, expected)

  spec frames = outcome(settings, stream, state)
  spec turned = outcome(settings, other, state)
  claim i < frames.size and turned.size == frames.size and turned[..i] == frames[..i]
  claim turned[i] == Cut { ..frames[i], line: turned[i].line, has_turn: true }
  claim turned[i + 1..] == turned_over(frames[i + 1..])

  if not has_wide_reach(settings) {
    marker_in_narrow_reach_is_found(
      settings,
      stream,
      expected,
      -settings.max_slip,
      0,
      lock.is_inverted,
    )
    marker_in_narrow_reach_is_found(
      settings,
      other,
      expected,
      -settings.max_slip,
      0,
      not lock.is_inverted,
    )
  }

  errors_are_opposite(stream, other, expected)
  prove closing_at(settings, stream, expected, lock.is_inverted) == Marker.on_time
  prove closing_at(settings, other, expected, lock.is_inverted) == Marker.on_time
  outcome_goes_by_steps(settings, stream, state)
  outcome_goes_by_steps(settings, other, state)
  if any_step(settings, stream, state) is some(next)
      and any_step(settings, other, state) is some(twin) {
    outcome_is_mirrored(settings, stream, other, next, twin)
  }
}
