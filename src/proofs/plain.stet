// Why the plain rules give the same frames whenever the bits arrive.

part of plain

// This falls with each step.
pub spec fn steps_left(stream: [Bool], state: State) -> Int {
  2 * max(stream.size - state.cursor, 0) + Int(state.lock is none)
}

// Whether some number of steps leads from one state to another.
pub spec fn leads_to(settings: Settings, stream: [Bool], from: State, to: State) -> Bool {
  opaque

  decreases steps_left(stream, from)
  claim if result { from.cursor <= to.cursor }
  claim if from == to { result }

  from == to
    or (step(settings, stream, from) is some(next) and leads_to(settings, stream, next, to))
}

// Whether no frame can be cut, and no lock taken, until more of the stream arrives.
pub spec fn is_waiting(settings: Settings, stream: [Bool], state: State) -> Bool {
  expected = state.cursor + frame_length(settings)
  if state.lock is none { return expected + 64 > stream.size }
  marker_near(settings, stream, expected) is none
}

pub proof fn one_step(settings: Settings, stream: [Bool], from: State, to: State) {
  require step(settings, stream, from) == to
  claim leads_to(settings, stream, from, to)
}

pub proof fn steps_join(settings: Settings, stream: [Bool], from: State, via: State, to: State) {
  require leads_to(settings, stream, from, via), leads_to(settings, stream, via, to)
  decreases steps_left(stream, from)
  claim leads_to(settings, stream, from, to)

  if from != via and step(settings, stream, from) is some(next) {
    steps_join(settings, stream, next, via, to)
  }
}

pub proof fn steps_keep_the_outcome(settings: Settings, stream: [Bool], from: State, to: State) {
  require leads_to(settings, stream, from, to)
  decreases steps_left(stream, from)
  claim run(settings, stream, from) == run(settings, stream, to)

  if from != to and step(settings, stream, from) is some(next) {
    steps_keep_the_outcome(settings, stream, next, to)
  }
}

pub proof fn run_takes_steps(settings: Settings, stream: [Bool], state: State) {
  decreases steps_left(stream, state)
  claim leads_to(settings, stream, state, run(settings, stream, state))

  if step(settings, stream, state) is some(next) { run_takes_steps(settings, stream, next) }
}

pub proof fn search_passes_over(settings: Settings, stream: [Bool], state: State, to: Int) {
  require state.lock is none, state.cursor <= to <= stream.size - 63
  require every position in state.cursor..to {
    fewest_errors(stream, position, settings.polarity) > settings.search_tolerance
  }

  decreases to - state.cursor
  claim leads_to(settings, stream, state, State { ..state, cursor: to })

  if state.cursor < to {
    next = State { ..state, cursor: state.cursor + 1 }
    search_passes_over(settings, stream, next, to)
  }
}

pub proof fn waiting_holds_nothing_back(settings: Settings, stream: [Bool], state: State) {
  require is_waiting(settings, stream, state)
  decreases steps_left(stream, state)

  spec end = run(settings, stream, state)
  claim end.frames == state.frames and end.lock == state.lock
  claim state.lock is none or end.cursor == state.cursor

  if step(settings, stream, state) is some(next) {
    waiting_holds_nothing_back(settings, stream, next)
  }
}

// With no whole frame waiting, and no room to take a lock, the stream just ends.
pub proof fn nothing_is_left(settings: Settings, stream: [Bool], state: State) {
  require state.cursor + frame_length(settings) + (if state.lock is none { 64 } else { 0 })
    > stream.size

  spec end = ended(stream, state)
  claim finish(settings, stream, state) == end
  claim finish(settings, stream, run(settings, stream, state)) == end
  claim run(settings, stream, end) == end and finish(settings, stream, end) == end
}

proof fn errors_stay(short: [Bool], long: [Bool]) {
  require short.is_prefix_of(long)
  claim every position in 0..=short.size - 64 {
    errors_at(short, position) == errors_at(long, position)
  }
}

pub proof fn line_stays(short: [Bool], long: [Bool], position: Int, size: Int, is_inverted: Bool) {
  require short.is_prefix_of(long), 0 <= position, 0 <= size, position + 8 * size <= short.size
  claim line_at(short, position, size, is_inverted) == line_at(long, position, size, is_inverted)
}

proof fn earliest_stays(settings: Settings, short: [Bool], long: [Bool], expected: Int, slip: Int) {
  require short.is_prefix_of(long), expected >= settings.max_slip, slip >= -settings.max_slip
  decreases settings.max_slip + 1 - slip

  spec found = earliest_in_narrow_reach(settings, short, expected, slip)
  claim if found is none {
    expected + settings.max_slip + 64 > short.size
  } else {
    found == earliest_in_narrow_reach(settings, long, expected, slip)
  }

  if slip <= settings.max_slip { earliest_stays(settings, short, long, expected, slip + 1) }
}

proof fn nearest_stays(
  settings: Settings,
  short: [Bool],
  long: [Bool],
  expected: Int,
  distance: Int,
) {
  require short.is_prefix_of(long), distance >= 0, expected + settings.max_slip + 64 <= short.size
  decreases settings.max_slip + 1 - distance
  claim nearest_in_wide_reach(settings, short, expected, distance)
    == nearest_in_wide_reach(settings, long, expected, distance)

  errors_stay(short, long)
  if distance <= settings.max_slip { nearest_stays(settings, short, long, expected, distance + 1) }
}

// Later bits never change a step, and no step looks further than a frame, a slip and a marker.
proof fn step_stays(settings: Settings, short: [Bool], long: [Bool], state: State) {
  require short.is_prefix_of(long)
  claim if step(settings, short, state) is none {
    state.cursor + frame_length(settings) + settings.max_slip + 64 > short.size
  } else {
    step(settings, short, state) == step(settings, long, state)
  }

  errors_stay(short, long)
  expected = state.cursor + frame_length(settings)
  earliest_stays(settings, short, long, expected, -settings.max_slip)
  if expected + settings.max_slip + 64 <= short.size {
    nearest_stays(settings, short, long, expected, 0)
  }

  if state.lock is some(lock) and state.cursor + frame_length(settings) <= short.size {
    line_stays(short, long, state.cursor + 64, settings.line_size, lock.is_inverted)
    prove holds_perfect_marker(settings, short, state.cursor)
      == holds_perfect_marker(settings, long, state.cursor)
  }
}

pub proof fn more_bits_keep_steps(
  settings: Settings,
  short: [Bool],
  long: [Bool],
  from: State,
  to: State,
) {
  require short.is_prefix_of(long), leads_to(settings, short, from, to)
  decreases steps_left(short, from)
  claim leads_to(settings, long, from, to)

  step_stays(settings, short, long, from)
  if from != to and step(settings, short, from) is some(next) {
    more_bits_keep_steps(settings, short, long, next, to)
  }
}

pub proof fn fewer_bits_keep_steps(
  settings: Settings,
  short: [Bool],
  long: [Bool],
  from: State,
  to: State,
) {
  require short.is_prefix_of(long), leads_to(settings, long, from, to)
  require to.cursor + frame_length(settings) + settings.max_slip + 64 <= short.size
  decreases steps_left(long, from)
  claim leads_to(settings, short, from, to)

  step_stays(settings, short, long, from)
  if from != to and step(settings, long, from) is some(next) {
    fewer_bits_keep_steps(settings, short, long, next, to)
  }
}

// Running on part of a stream and then on all of it is the same as running on all of it.
pub proof fn runs_join(settings: Settings, short: [Bool], long: [Bool], state: State) {
  require short.is_prefix_of(long)

  about run(settings, long, run(settings, short, state))
  claim run(settings, long, run(settings, short, state)) == run(settings, long, state)

  run_takes_steps(settings, short, state)
  more_bits_keep_steps(settings, short, long, state, run(settings, short, state))
}
