// What each step of the plain rules keeps true.

part of proved

// Whether a frame tells the truth about the stream.
spec fn is_faithful(settings: Settings, stream: [Bool], frame: Cut) -> Bool {
  expected = frame.position + frame_length(settings)
  0 <= frame.position
    and expected <= stream.size
    and frame.line == line_at(stream, frame.position + 64, settings.line_size, frame.is_inverted)
    and is_followed(settings, frame.is_inverted)
    and (frame.opening is :missed
      or has_marker(settings, stream, frame.position, frame.is_inverted))
    and frame.has_turn
      == (frame.closing is some(marker)
        and marker is not :missed
        and has_marker(settings, stream, expected + slip_of(marker), not frame.is_inverted))
    and frame.closing == plain.unless_outshone(
      settings,
      stream,
      frame.position,
      closing_at(settings, stream, expected, frame.is_inverted),
    )
}

// What's found after a frame, whether or not the stream ends near it.
spec fn closing_at(
  settings: Settings,
  stream: [Bool],
  expected: Int,
  is_inverted: Bool,
) -> Marker? {
  require settings.max_slip <= expected <= stream.size

  if plain.marker_near(settings, stream, expected) is some(marker) { return marker }
  plain.marker_at_end(settings, stream, expected, is_inverted)
}

// The next step in a stream that's known to have ended.
spec fn any_step(settings: Settings, stream: [Bool], state: State) -> State? {
  opaque

  claim if result is some(next) {
    next.cursor >= state.cursor
      and 0 <= plain.steps_left(stream, next) < plain.steps_left(stream, state)
  }

  lock = state.lock else return plain.search(settings, stream, state)
  expected = state.cursor + frame_length(settings)
  if expected > stream.size { return none }
  found = closing_at(settings, stream, expected, lock.is_inverted)
  plain.closed(
    settings,
    stream,
    state,
    lock,
    plain.unless_outshone(settings, stream, state.cursor, found),
  )
}

proof fn outcome_goes_by_steps(settings: Settings, stream: [Bool], state: State) {
  claim outcome(settings, stream, state)
    == if any_step(settings, stream, state) is some(next) {
      outcome(settings, stream, next)
    } else {
      state.frames
    }

  prove any_step(settings, stream, state)
    == if plain.step(settings, stream, state) is none {
      plain.last_step(settings, stream, state)
    } else {
      plain.step(settings, stream, state)
    }
}

// Where the lock expects the next frame to begin, or none if there's no lock after these.
spec fn next_start(settings: Settings, frames: [Cut]) -> Int? {
  last = try frames.last()
  marker = try last.closing
  if marker is :missed and coasted(frames) >= settings.max_misses { return none }
  last.position + frame_length(settings) + slip_of(marker)
}

spec fn may_begin(
  settings: Settings,
  earlier: [Cut],
  position: Int,
  opening: Marker,
  is_inverted: Bool,
) -> Bool {
  if next_start(settings, earlier) is some(next) {
    last = earlier[earlier.size - 1]
    position == next
      and last.closing == opening
      and is_inverted == (last.is_inverted != last.has_turn)
  } else {
    opening is :on_time
  }
}

spec fn may_follow(settings: Settings, earlier: [Cut], frame: Cut) -> Bool {
  opaque

  may_begin(settings, earlier, frame.position, frame.opening, frame.is_inverted)
    and (next_start(settings, earlier) is none or frame.row == earlier[earlier.size - 1].row + 1)
}

spec fn are_sound(settings: Settings, stream: [Bool], frames: [Cut]) -> Bool {
  opaque

  (every frame in frames { is_faithful(settings, stream, frame) })
    and every i in 0..frames.size { may_follow(settings, frames[..i], frames[i]) }
}

spec fn is_sound(settings: Settings, stream: [Bool], state: State) -> Bool {
  are_sound(settings, stream, state.frames)
    and if state.lock is some(lock) {
      may_begin(settings, state.frames, state.cursor, lock.opening, lock.is_inverted)
        and slip_of(lock.opening).abs() <= settings.max_slip
        and is_followed(settings, lock.is_inverted)
        and (lock.opening is :missed
          or has_marker(settings, stream, state.cursor, lock.is_inverted))
        and lock.misses == if lock.opening is :missed { coasted(state.frames) + 1 } else { 0 }
    } else {
      next_start(settings, state.frames) is none
    }
}

proof fn earliest_is_a_match(settings: Settings, stream: [Bool], expected: Int, slip: Int) {
  require expected >= settings.max_slip, slip >= -settings.max_slip
  decreases settings.max_slip + 1 - slip
  claim if plain.earliest_in_narrow_reach(settings, stream, expected, slip) is some(marker) {
    marker is :missed
      or fewest_errors(stream, expected + slip_of(marker), settings.polarity)
        <= settings.lock_tolerance
  }

  if slip <= settings.max_slip { earliest_is_a_match(settings, stream, expected, slip + 1) }
}

proof fn closing_marker_is_there(
  settings: Settings,
  stream: [Bool],
  expected: Int,
  is_inverted: Bool,
) {
  require settings.max_slip <= expected <= stream.size
  claim if closing_at(settings, stream, expected, is_inverted) is some(marker) {
    slip_of(marker).abs() <= settings.max_slip
      and (marker is :missed or plain.is_match(settings, stream, expected + slip_of(marker)))
  }

  earliest_is_a_match(settings, stream, expected, -settings.max_slip)
}

proof fn step_is_sound(settings: Settings, stream: [Bool], state: State, next: State) {
  require is_sound(settings, stream, state), any_step(settings, stream, state) == next
  claim is_sound(settings, stream, next)

  if state.lock is some(lock) {
    closing_marker_is_there(
      settings,
      stream,
      state.cursor + frame_length(settings),
      lock.is_inverted,
    )
  }
}

proof fn outcome_is_sound(settings: Settings, stream: [Bool], state: State) {
  require is_sound(settings, stream, state)
  decreases plain.steps_left(stream, state)

  spec frames = outcome(settings, stream, state)
  claim are_sound(settings, stream, frames)
  claim if next_start(settings, frames) is some(next) {
    next + frame_length(settings) > stream.size
  }

  outcome_goes_by_steps(settings, stream, state)
  if any_step(settings, stream, state) is some(next) {
    step_is_sound(settings, stream, state, next)
    outcome_is_sound(settings, stream, next)
  }
}

proof fn frames_are_sound(settings: Settings, stream: [Bool]) {
  spec frames = plain.frames(settings, stream)
  claim every frame in frames { is_faithful(settings, stream, frame) }
  claim every i in 0..frames.size { may_follow(settings, frames[..i], frames[i]) }
  claim if next_start(settings, frames) is some(next) {
    next + frame_length(settings) > stream.size
  }

  outcome_is_sound(settings, stream, State {})
}

proof fn run_before_coasting(frames: [Cut]) {
  claim coasted(frames) == frames.size
    or frames[frames.size - 1 - coasted(frames)].opening is not :missed

  if frames.size > 0 { run_before_coasting(frames[..frames.size - 1]) }
}

// No earlier place passes for a marker, since it would clash with the one at `slip`.
proof fn marker_in_narrow_reach_is_found(
  settings: Settings,
  stream: [Bool],
  expected: Int,
  from: Int,
  slip: Int,
  is_inverted: Bool,
) {
  require not has_wide_reach(settings), expected >= settings.max_slip
  require -settings.max_slip <= from <= slip <= settings.max_slip
  require expected + slip + 64 <= stream.size
  require is_followed(settings, is_inverted)
  require errors_as(stream, expected + slip, is_inverted) <= settings.lock_tolerance
  require not is_forestalled(settings, stream, expected, slip, is_inverted)
  decreases slip - from
  claim plain.earliest_in_narrow_reach(settings, stream, expected, from)
    == if slip == 0 { Marker.on_time } else { Marker.slipped(slip) }

  if from < slip {
    bit_stream.nearby_markers_clash(stream, expected + from, slip - from)
    marker_in_narrow_reach_is_found(settings, stream, expected, from + 1, slip, is_inverted)
  }
}

// The same for a wide reach, and any place that's nearer.
proof fn marker_in_wide_reach_is_found(
  settings: Settings,
  stream: [Bool],
  expected: Int,
  distance: Int,
  slip: Int,
  is_inverted: Bool,
) {
  require has_wide_reach(settings), expected >= settings.max_slip
  require 0 <= distance <= slip.abs() <= settings.max_slip
  require expected + slip + 64 <= stream.size
  require is_followed(settings, is_inverted)
  require errors_as(stream, expected + slip, is_inverted) <= settings.lock_tolerance
  require not is_forestalled(settings, stream, expected, slip, is_inverted)
  decreases slip.abs() - distance
  claim plain.nearest_in_wide_reach(settings, stream, expected, distance)
    == if slip == 0 { Marker.on_time } else { Marker.slipped(slip) }

  if slip != -distance {
    other_place_is_no_match(settings, stream, expected, -distance, slip, is_inverted)
  }

  if distance < slip.abs() {
    other_place_is_no_match(settings, stream, expected, distance, slip, is_inverted)
    marker_in_wide_reach_is_found(settings, stream, expected, distance + 1, slip, is_inverted)
  }
}

proof fn other_place_is_no_match(
  settings: Settings,
  stream: [Bool],
  expected: Int,
  other: Int,
  slip: Int,
  is_inverted: Bool,
) {
  require has_wide_reach(settings), expected >= settings.max_slip
  require slip.abs() <= settings.max_slip
  require -slip.abs() <= other < slip.abs(), other != slip, expected + slip + 64 <= stream.size
  require errors_as(stream, expected + slip, is_inverted) <= settings.lock_tolerance
  require not is_forestalled(settings, stream, expected, slip, is_inverted)
  claim not plain.is_match(settings, stream, expected + other)

  if (other - slip).abs() < min_rival_distance and expected + other + 64 <= stream.size {
    bit_stream.nearby_markers_clash(stream, expected + min(other, slip), (other - slip).abs())
  }
}

// The frames that a stream ends up with, from some state on.
spec fn outcome(settings: Settings, stream: [Bool], state: State) -> [Cut] {
  plain.finish(settings, stream, plain.run(settings, stream, state)).frames
}

proof fn search_finds_no_pair(settings: Settings, stream: [Bool], cursor: Int) {
  require cursor >= 0,
    every at in 0..stream.size {
      not has_marker_pair(settings, stream, at, false)
        and not has_marker_pair(settings, stream, at, true)
    }

  decreases stream.size - cursor
  claim outcome(settings, stream, State { cursor }).is_empty()

  if any_step(settings, stream, State { cursor }) is not none {
    search_finds_no_pair(settings, stream, cursor + 1)
  }
}

proof fn pair_is_not_passed_over(
  settings: Settings,
  stream: [Bool],
  state: State,
  at: Int,
  is_inverted: Bool,
) {
  require has_marker_pair(settings, stream, at, is_inverted),
    plain.is_verified(settings, stream, at)
  require state.cursor <= at or is_covered(settings, state.frames, at)
  decreases plain.steps_left(stream, state)
  claim is_covered(settings, outcome(settings, stream, state), at)

  outcome_goes_by_steps(settings, stream, state)
  if any_step(settings, stream, state) is some(next) {
    // A late marker can't carry the cursor past this one. With a narrow reach the two would clash.
    // With a wide one, this is nearer, so it would have counted unless the other is its rival.
    expected = state.cursor + frame_length(settings)
    if state.lock is some(lock) and expected <= at < next.cursor {
      closing_marker_is_there(settings, stream, expected, lock.is_inverted)
      if not has_wide_reach(settings) {
        bit_stream.nearby_markers_clash(stream, at, next.cursor - at)
      } else {
        no_match_is_nearer(settings, stream, expected, 0, at - expected)
      }
    }

    pair_is_not_passed_over(settings, stream, next, at, is_inverted)
  }
}

proof fn no_match_is_nearer(
  settings: Settings,
  stream: [Bool],
  expected: Int,
  distance: Int,
  late: Int,
) {
  require 0 <= distance <= late, plain.is_match(settings, stream, expected + late)
  decreases late - distance
  claim slip_of(plain.nearest_in_wide_reach(settings, stream, expected, distance)) <= late

  if distance < late {
    no_match_is_nearer(settings, stream, expected, distance + 1, late)
  }
}
