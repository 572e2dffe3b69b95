// What each step of the plain rules keeps true.

part of proved

// Whether a frame tells the truth about the stream.
spec fn is_faithful(settings: Settings, stream: [Bool], frame: Cut) -> Bool {
  expected = frame.position + frame_length(settings)
  0 <= frame.position
    and expected <= stream.size
    and frame.line == line_at(stream, frame.position + 64, settings.line_size, frame.is_inverted)
    and is_followed(settings, frame.is_inverted)
    and (frame.opening is :missed
      or has_marker(settings, stream, frame.position, frame.is_inverted))
    and frame.has_turn
      == (frame.closing is some(marker)
        and marker is not :missed
        and has_marker(settings, stream, expected + slip_of(marker), not frame.is_inverted))
    and if plain.marker_near(settings, stream, expected) is some(marker) {
      frame.closing == marker
    } else if expected + 64 <= stream.size {
      frame.closing == Marker.missed
    } else {
      frame.closing is none
    }
}

// Where the lock expects the next frame to begin, or none if there's no lock after these.
spec fn next_start(settings: Settings, frames: [Cut]) -> Int? {
  last = try frames.last()
  marker = try last.closing
  if marker is :missed and coasted(frames) >= settings.max_misses { return none }
  last.position + frame_length(settings) + slip_of(marker)
}

spec fn may_begin(
  settings: Settings,
  earlier: [Cut],
  position: Int,
  opening: Marker,
  is_inverted: Bool,
) -> Bool {
  if next_start(settings, earlier) is some(next) {
    last = earlier[earlier.size - 1]
    position == next
      and last.closing == opening
      and is_inverted == (last.is_inverted != last.has_turn)
  } else {
    opening is :on_time
  }
}

spec fn may_follow(settings: Settings, earlier: [Cut], frame: Cut) -> Bool {
  opaque

  may_begin(settings, earlier, frame.position, frame.opening, frame.is_inverted)
}

spec fn are_sound(settings: Settings, stream: [Bool], frames: [Cut]) -> Bool {
  opaque

  (every frame in frames { is_faithful(settings, stream, frame) })
    and every i in 0..frames.size { may_follow(settings, frames[..i], frames[i]) }
}

spec fn is_sound(settings: Settings, stream: [Bool], state: State) -> Bool {
  are_sound(settings, stream, state.frames)
    and if state.lock is some(lock) {
      may_begin(settings, state.frames, state.cursor, lock.opening, lock.is_inverted)
        and is_followed(settings, lock.is_inverted)
        and (lock.opening is :missed
          or has_marker(settings, stream, state.cursor, lock.is_inverted))
        and lock.misses == if lock.opening is :missed { coasted(state.frames) + 1 } else { 0 }
    } else {
      next_start(settings, state.frames) is none
    }
}

proof fn found_marker_is_there(settings: Settings, stream: [Bool], expected: Int, slip: Int) {
  require expected >= settings.max_slip, slip >= -settings.max_slip
  decreases settings.max_slip + 1 - slip
  claim if plain.marker_from(settings, stream, expected, slip) is some(marker) {
    marker is :missed
      or fewest_errors(stream, expected + slip_of(marker), settings.polarity)
        <= settings.lock_tolerance
  }

  if slip <= settings.max_slip { found_marker_is_there(settings, stream, expected, slip + 1) }
}

proof fn step_is_sound(settings: Settings, stream: [Bool], state: State, next: State) {
  require is_sound(settings, stream, state), plain.step(settings, stream, state) == next
  claim is_sound(settings, stream, next)

  if state.lock is not none {
    found_marker_is_there(
      settings,
      stream,
      state.cursor + frame_length(settings),
      -settings.max_slip,
    )
  }
}

proof fn run_is_sound(settings: Settings, stream: [Bool], state: State) {
  require is_sound(settings, stream, state)
  decreases plain.steps_left(stream, state)
  claim is_sound(settings, stream, plain.run(settings, stream, state))
  claim plain.step(settings, stream, plain.run(settings, stream, state)) is none

  if plain.step(settings, stream, state) is some(next) {
    step_is_sound(settings, stream, state, next)
    run_is_sound(settings, stream, next)
  }
}

proof fn frames_are_sound(settings: Settings, stream: [Bool]) {
  spec frames = plain.frames(settings, stream)
  claim every frame in frames { is_faithful(settings, stream, frame) }
  claim every i in 0..frames.size { may_follow(settings, frames[..i], frames[i]) }
  claim if next_start(settings, frames) is some(next) {
    next + frame_length(settings) > stream.size
  }

  run_is_sound(settings, stream, State {})
}

proof fn run_before_coasting(frames: [Cut]) {
  claim coasted(frames) == frames.size
    or frames[frames.size - 1 - coasted(frames)].opening is not :missed

  if frames.size > 0 { run_before_coasting(frames[..frames.size - 1]) }
}

// No earlier place passes for a marker, since it would clash with the one at `slip`.
proof fn only_marker_is_found(
  settings: Settings,
  stream: [Bool],
  expected: Int,
  from: Int,
  slip: Int,
  is_inverted: Bool,
) {
  require expected >= settings.max_slip, -settings.max_slip <= from <= slip <= settings.max_slip
  require expected + slip + 64 <= stream.size
  require is_followed(settings, is_inverted)
  require errors_as(stream, expected + slip, is_inverted) <= settings.lock_tolerance
  require not is_forestalled(settings, stream, expected, slip, is_inverted)
  decreases slip - from
  claim plain.marker_from(settings, stream, expected, from)
    == if slip == 0 { Marker.on_time } else { Marker.slipped(slip) }

  if from < slip {
    bit_stream.nearby_markers_clash(stream, expected + from, slip - from)
    only_marker_is_found(settings, stream, expected, from + 1, slip, is_inverted)
  }
}

// The frames that a stream ends up with, from some state on.
spec fn outcome(settings: Settings, stream: [Bool], state: State) -> [Cut] {
  plain.finish(settings, stream, plain.run(settings, stream, state)).frames
}

proof fn search_finds_no_pair(settings: Settings, stream: [Bool], cursor: Int) {
  require cursor >= 0,
    every at in 0..stream.size {
      not has_marker_pair(settings, stream, at, false)
        and not has_marker_pair(settings, stream, at, true)
    }

  decreases stream.size - cursor
  claim outcome(settings, stream, State { cursor }).is_empty()

  if plain.step(settings, stream, State { cursor }) is some(next) {
    search_finds_no_pair(settings, stream, cursor + 1)
  }
}

proof fn pair_is_not_passed_over(
  settings: Settings,
  stream: [Bool],
  state: State,
  at: Int,
  is_inverted: Bool,
) {
  require has_marker_pair(settings, stream, at, is_inverted),
    plain.is_verified(settings, stream, at)
  require state.cursor <= at or is_covered(settings, state.frames, at)
  decreases plain.steps_left(stream, state)
  claim is_covered(settings, outcome(settings, stream, state), at)

  if plain.step(settings, stream, state) is some(next) {
    // A late marker can't carry the cursor past this one, since the two would clash.
    expected = state.cursor + frame_length(settings)
    if state.lock is not none and expected <= at < next.cursor {
      found_marker_is_there(settings, stream, expected, -settings.max_slip)
      bit_stream.nearby_markers_clash(stream, at, next.cursor - at)
    }

    pair_is_not_passed_over(settings, stream, next, at, is_inverted)
  }
}
