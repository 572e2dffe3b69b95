// Why a clean stream comes out as sent.

part of proved

// Whether the rest of a stream, from `at`, is the undamaged frames of some lines.
spec fn carries(settings: Settings, stream: [Bool], at: Int, lines: [List<u8>]) -> Bool {
  decreases lines.size

  if lines.is_empty() { return 0 <= at and at == stream.size }
  0 <= at <= stream.size - frame_length(settings)
    and errors_at(stream, at) == 0
    and line_at(stream, at + 64, settings.line_size) == lines[0]
    and carries(settings, stream, at + frame_length(settings), lines[1..])
}

proof fn sent_lines_are_carried(settings: Settings, lead: [Bool], lines: [List<u8>]) {
  require every line in lines { line.size == settings.line_size }
  decreases lines.size
  claim carries(settings, lead + sent(lines), lead.size, lines)

  if not lines.is_empty() {
    prove sent(lines) == frame_for(lines[0]) + sent(lines[1..])
    sent_lines_are_carried(settings, lead + frame_for(lines[0]), lines[1..])
    bit_stream.frame_reads_back(lead + sent(lines), lead.size, lines[0])
  }
}

// The frames that a stream ends up with, from some state on.
spec fn outcome(settings: Settings, stream: [Bool], state: State) -> [Cut] {
  plain.finish(settings, stream, plain.run(settings, stream, state)).frames
}

proof fn lock_follows_true_markers(
  settings: Settings,
  stream: [Bool],
  state: State,
  lines: [List<u8>],
) {
  spec done = state.frames.size

  require state.lock is some(lock) and lock.opening is :on_time
  require done < lines.size,
    are_as_sent(state.frames, lines[..done]),
    carries(settings, stream, state.cursor, lines[done..])
  require done == 0 or state.frames[done - 1].position + frame_length(settings) == state.cursor
  decreases lines.size - state.frames.size

  claim are_as_sent(outcome(settings, stream, state), lines)

  // No place before the next true marker passes for one.
  expected = state.cursor + frame_length(settings)
  if done + 1 < lines.size {
    prove carries(settings, stream, expected, lines[done + 1..])
    only_marker_is_found(settings, stream, expected, -settings.max_slip, 0)
  }

  if plain.step(settings, stream, state) is some(next) {
    lock_follows_true_markers(settings, stream, next, lines)
  }
}

// The next true marker is at `at`, and it spoils any look-alike that comes before it.
proof fn search_finds_true_marker(
  settings: Settings,
  stream: [Bool],
  cursor: Int,
  at: Int,
  lines: [List<u8>],
) {
  require 0 <= cursor,
    at - frame_length(settings) < cursor <= at,
    carries(settings, stream, at, lines)
  decreases stream.size - cursor

  spec frames = outcome(settings, stream, State { cursor })
  spec skipped = forged_frames(settings, stream, at)
  claim if lines.size - skipped >= 2 {
    are_as_sent(frames, lines[skipped..])
  } else {
    frames.is_empty()
  }

  state = State { cursor }
  length = frame_length(settings)
  unfold plain.run(settings, stream, state)
  if cursor + length + 64 > stream.size {
    plain.waiting_holds_nothing_back(settings, stream, state)
  } else if cursor < at {
    // Nothing here can be a better match than the true marker, which is less than a frame on.
    prove errors_at(stream, at) == 0 and not plain.is_verified(settings, stream, cursor)
    search_finds_true_marker(settings, stream, cursor + 1, at, lines)
  } else if plain.is_verified(settings, stream, at) {
    prove skipped == 0 and lines.size >= 2
    lock_follows_true_markers(
      settings,
      stream,
      State { cursor, lock: plain.Lock { opening: :on_time, misses: 0 } },
      lines,
    )
  } else {
    search_finds_true_marker(settings, stream, cursor + 1, at + length, lines[1..])
  }
}
