// Why a clean stream comes out as sent.

part of proved

// Whether the rest of a stream, from `at`, is the undamaged frames of some lines, and then the
// first `tail_size` bits of another.
spec fn carries(
  settings: Settings,
  stream: [Bool],
  at: Int,
  lines: [List<u8>],
  tail_size: Int,
) -> Bool {
  decreases lines.size
  claim if result { 0 <= at and 0 <= tail_size < frame_length(settings) }
  claim if result {
    at + tail_size <= stream.size and begins_with_marker(stream, at)
  }

  if at < 0 or not begins_with_marker(stream, at) { return false }
  if lines.is_empty() {
    return 0 <= tail_size < frame_length(settings) and at + tail_size == stream.size
  }

  at + frame_length(settings) <= stream.size
    and line_at(stream, at + 64, settings.line_size, false) == lines[0]
    and carries(settings, stream, at + frame_length(settings), lines[1..], tail_size)
}

// Whether, as far as the stream goes, there's a perfect marker at `at` and none of either polarity
// within a narrow reach before it.
spec fn begins_with_marker(stream: [Bool], at: Int) -> Bool {
  require at >= 0

  at <= stream.size
    and (if at + 64 > stream.size {
      ends_inside_marker(stream, at, false)
    } else {
      errors_at(stream, at) == 0
    })
    and every early in max(at - max_narrow_reach, 0)..min(at, stream.size - 63) {
      fewest_errors(stream, early, :either) > 12
    }
}

proof fn perfect_marker_stands_alone(stream: [Bool], whole: [Bool], at: Int) {
  require stream.is_prefix_of(whole), 0 <= at <= whole.size - 64, errors_at(whole, at) == 0
  require at <= stream.size
  claim begins_with_marker(stream, at)

  bit_stream.perfect_marker_has_its_bits(whole, at)
  prove every early in max(at - max_narrow_reach, 0)..at {
    fewest_errors(whole, early, :either) > 12
  } by {
    bit_stream.nearby_markers_clash(whole, early, at - early)
  }
}

proof fn sent_lines_are_carried(
  settings: Settings,
  lead: [Bool],
  lines: [List<u8>],
  unfinished: [u8],
  tail_size: Int,
) {
  require unfinished.size == settings.line_size, 0 <= tail_size < frame_length(settings)
  require every line in lines { line.size == settings.line_size }
  decreases lines.size

  spec stream = lead + sent(lines) + frame_for(unfinished)[..tail_size]
  claim carries(settings, stream, lead.size, lines, tail_size)

  if lines.is_empty() {
    whole = lead + frame_for(unfinished)
    bit_stream.frame_reads_back(whole, lead.size, unfinished)
    perfect_marker_stands_alone(stream, whole, lead.size)
  } else {
    prove sent(lines) == frame_for(lines[0]) + sent(lines[1..])
    sent_lines_are_carried(settings, lead + frame_for(lines[0]), lines[1..], unfinished, tail_size)
    bit_stream.frame_reads_back(stream, lead.size, lines[0])
    perfect_marker_stands_alone(stream, stream, lead.size)
  }
}

proof fn true_marker_is_earliest(settings: Settings, stream: [Bool], expected: Int, from: Int) {
  require not has_wide_reach(settings), expected >= settings.max_slip
  require -settings.max_slip <= from <= 0
  require begins_with_marker(stream, expected)
  decreases -from
  claim plain.earliest_in_narrow_reach(settings, stream, expected, from)
    == if expected + 64 <= stream.size { Marker.on_time } else { none }

  if from < 0 {
    true_marker_is_earliest(settings, stream, expected, from + 1)
  }
}

proof fn lock_follows_true_markers(
  settings: Settings,
  stream: [Bool],
  state: State,
  lines: [List<u8>],
  tail_size: Int,
) {
  spec done = state.frames.size

  require state.lock is some(lock) and lock.opening is :on_time and not lock.is_inverted
  require done <= lines.size,
    are_as_sent(state.frames, lines[..done], false),
    carries(settings, stream, state.cursor, lines[done..], tail_size)
  require done == 0 or state.frames[done - 1].position + frame_length(settings) == state.cursor
  decreases lines.size - state.frames.size

  claim are_as_sent(outcome(settings, stream, state), lines, false)

  expected = state.cursor + frame_length(settings)
  outcome_goes_by_steps(settings, stream, state)
  if done < lines.size {
    if not has_wide_reach(settings) {
      true_marker_is_earliest(settings, stream, expected, -settings.max_slip)
    }

    prove closing_at(settings, stream, expected, false)
      == if expected + 64 <= stream.size { Marker.on_time } else { none }
  }

  if any_step(settings, stream, state) is some(next) {
    if next.lock is none {
      // The lock is only let go at the end of the stream.
      plain.nothing_is_left(settings, stream, next)
    } else {
      lock_follows_true_markers(settings, stream, next, lines, tail_size)
    }
  }
}

// The next true marker is at `at`, and it spoils any look-alike that comes before it.
proof fn search_finds_true_marker(
  settings: Settings,
  stream: [Bool],
  cursor: Int,
  at: Int,
  lines: [List<u8>],
  tail_size: Int,
) {
  require 0 <= cursor,
    at - frame_length(settings) < cursor <= at,
    carries(settings, stream, at, lines, tail_size)
  decreases stream.size - cursor

  spec frames = outcome(settings, stream, State { cursor })
  spec skipped = forged_frames(settings, stream, at)
  claim if lines.size + Int(tail_size >= 64) - skipped >= 2 {
    are_as_sent(frames, lines[skipped..], false)
  } else {
    frames.is_empty()
  }

  state = State { cursor }
  length = frame_length(settings)
  if cursor + length + 64 > stream.size {
    plain.nothing_is_left(settings, stream, state)
  } else if cursor < at {
    // Nothing here can be a better match than the true marker, which is less than a frame on.
    prove errors_at(stream, at) == 0 and not plain.is_verified(settings, stream, cursor)
    search_finds_true_marker(settings, stream, cursor + 1, at, lines, tail_size)
  } else if plain.is_verified(settings, stream, at) {
    lock_follows_true_markers(
      settings,
      stream,
      State { cursor, lock: plain.Lock { opening: :on_time, misses: 0, is_inverted: false } },
      lines,
      tail_size,
    )
  } else {
    search_finds_true_marker(settings, stream, cursor + 1, at + length, lines[1..], tail_size)
  }
}
