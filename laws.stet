// What follows from the plain rules, in a ground station's terms. proved.stet shows that a stream's
// frames are `plain.frames`, and these show that those do no harm, in case a rule itself is wrong.

part of proved

// The laws have their own copies of the rules' numbers, so that a wrong rule can't change them too.
const max_narrow_reach = 8
const weak_threshold = 6  // A marker with more wrong bits than this is weak.

// No two places that are nearer to each other than this can both pass for a marker.
const min_rival_distance = 11

pub spec fn has_wide_reach(settings: Settings) -> Bool { settings.max_slip > max_narrow_reach }

// Frames come out in order and never twice, whatever calls are made. Two can only share the bits
// that a slip drops.
pub proof fn frames_are_in_order(synchroniser: Synchroniser) {
  spec frames = synchroniser.given()
  spec spacing = frame_length(synchroniser.settings) - synchroniser.settings.max_slip
  claim frames.is_empty() or frames[0].row == 0
  claim every j in 0..frames.size {
    every i in 0..j {
      frames[i].row < frames[j].row and frames[i].position + spacing <= frames[j].position
    }
  }
}

// What `Frame.is_doubtful` is the opposite of.
pub spec fn is_trusted(frame: Cut) -> Bool {
  frame.opening is :on_time and frame.closing is none | some(:on_time) and not frame.has_turn
}

pub proof fn doubtful_is_not_trusted(frame: Frame) {
  claim frame.is_doubtful() == not is_trusted(plain.cut_of(frame))
}

// Whether the settings let a signal of a polarity be read.
pub spec fn is_followed(settings: Settings, is_inverted: Bool) -> Bool {
  settings.polarity is :either or not is_inverted
}

// Whether the bits at a position would pass for a marker of a polarity, by either tolerance.
pub spec fn has_marker(
  settings: Settings,
  stream: [Bool],
  position: Int,
  is_inverted: Bool,
) -> Bool {
  0 <= position <= stream.size - 64
    and is_followed(settings, is_inverted)
    and errors_as(stream, position, is_inverted)
      <= max(settings.search_tolerance, settings.lock_tolerance)
}

// Each line is the bits after its frame's marker, flipped back if it's inverted, and unscrambled.
pub proof fn lines_are_as_received(settings: Settings, stream: [Bool]) {
  claim every frame in plain.frames(settings, stream) {
    0 <= frame.position <= stream.size - frame_length(settings)
      and frame.line == line_at(stream, frame.position + 64, settings.line_size, frame.is_inverted)
  }

  frames_are_sound(settings, stream)
}

// A trusted frame begins with a marker of its own polarity, and there's another exactly a frame
// later, unless the stream ends first. So a frame that's coasted into or out of, torn by a slip or
// spoiled by a turn is doubtful.
pub proof fn trusted_frames_lie_between_markers(settings: Settings, stream: [Bool]) {
  claim every frame in plain.frames(settings, stream) {
    next = frame.position + frame_length(settings)
    if is_trusted(frame) {
      has_marker(settings, stream, frame.position, frame.is_inverted)
        and (next + 64 > stream.size or has_marker(settings, stream, next, frame.is_inverted))
    }
  }

  frames_are_sound(settings, stream)
}

// Whether the marker at a position is weak, and the line of the frame at `start` holds a perfect
// one, in a polarity that's followed.
pub spec fn is_outshone(settings: Settings, stream: [Bool], start: Int, position: Int) -> Bool {
  require 0 <= start <= stream.size - frame_length(settings), 0 <= position <= stream.size - 64

  fewest_errors(stream, position, :either) > weak_threshold
    and any other in start + 64..=start + frame_length(settings) - 64 {
      fewest_errors(stream, other, settings.polarity) == 0
    }
}

// A lock can't follow weak look-alikes past perfect markers. A frame whose line holds a perfect
// marker is never trusted if the marker after it is weak, and never slips or turns to a weak one.
pub proof fn outshone_marker_is_not_followed(settings: Settings, stream: [Bool], frame: Cut) {
  spec expected = frame.position + frame_length(settings)

  require plain.frames(settings, stream).has(frame)

  claim if is_trusted(frame) and expected + 64 <= stream.size {
    not is_outshone(settings, stream, frame.position, expected)
  }

  claim if frame.closing is some(marker) and marker is not :missed {
    not is_outshone(settings, stream, frame.position, expected + slip_of(marker))
  }

  frames_are_sound(settings, stream)
}

// A frame has the polarity of its own marker, unless that was missed, and only has a turn if it
// closes with a marker of the other one. With upright only, none is inverted or has a turn.
pub proof fn polarity_goes_by_the_markers(settings: Settings, stream: [Bool], frame: Cut) {
  require plain.frames(settings, stream).has(frame)

  spec expected = frame.position + frame_length(settings)
  claim frame.opening is :missed or has_marker(settings, stream, frame.position, frame.is_inverted)
  claim frame.has_turn
    == (frame.closing is some(marker)
      and marker is not :missed
      and has_marker(settings, stream, expected + slip_of(marker), not frame.is_inverted))
  claim if settings.polarity is :upright_only { not frame.is_inverted and not frame.has_turn }

  frames_are_sound(settings, stream)
}

// How many frames in a row were coasted into, at the end of a list.
pub spec fn coasted(frames: [Cut]) -> Int {
  claim 0 <= result <= frames.size

  if frames.last() is some(last) and last.opening is :missed {
    coasted(frames[..frames.size - 1]) + 1
  } else {
    0
  }
}

// Whether a marker in reach loses to a rival match. In a wide reach, the rival has to be nearer to
// the expected place, or as near and earlier. In a narrow one, it has to be earlier and of the
// other polarity, which takes a wider reach than the default and one of the two highest tolerances.
pub spec fn is_forestalled(
  settings: Settings,
  stream: [Bool],
  expected: Int,
  slip: Int,
  is_inverted: Bool,
) -> Bool {
  require settings.max_slip <= expected, expected + slip + 64 <= stream.size

  if has_wide_reach(settings) {
    return any other in -slip.abs()..slip.abs() {
      (other - slip).abs() >= min_rival_distance
        and plain.is_match(settings, stream, expected + other)
    }
  }

  settings.polarity is :either
    and 2 * settings.max_slip >= min_rival_distance
    and settings.lock_tolerance > 10
    and any early in -settings.max_slip..=slip - min_rival_distance {
      errors_as(stream, expected + early, not is_inverted) <= settings.lock_tolerance
    }
}

// A slip that's within reach is measured exactly once all of the marker after it has arrived, even
// if that's damaged. A marker only counts as yet to come if there's none in reach, and as missed
// if there's none or it's outshone.
pub proof fn markers_in_reach_are_found(
  settings: Settings,
  stream: [Bool],
  frame: Cut,
  slip: Int,
  is_inverted: Bool,
) {
  spec expected = frame.position + frame_length(settings)

  require plain.frames(settings, stream).has(frame), slip.abs() <= settings.max_slip
  require 0 <= frame.position, expected + slip + 64 <= stream.size
  require is_followed(settings, is_inverted)
  require errors_as(stream, expected + slip, is_inverted) <= settings.lock_tolerance
  require not is_forestalled(settings, stream, expected, slip, is_inverted)

  // A wide reach takes a stream for clean if it stops inside a perfect marker that's on time.
  require not has_wide_reach(settings)
    or not ends_inside_marker(stream, expected, frame.is_inverted)

  spec counts = not is_outshone(settings, stream, frame.position, expected + slip)
  claim frame.closing
    == if not counts {
      Marker.missed
    } else if slip == 0 {
      Marker.on_time
    } else {
      Marker.slipped(slip)
    }

  claim frame.has_turn == (counts and is_inverted != frame.is_inverted)

  frames_are_sound(settings, stream)
  if not has_wide_reach(settings) {
    marker_in_narrow_reach_is_found(
      settings,
      stream,
      expected,
      -settings.max_slip,
      slip,
      is_inverted,
    )
  } else {
    marker_in_wide_reach_is_found(settings, stream, expected, 0, slip, is_inverted)
  }
}

// The lock is kept through a slip and through `max_misses` missed markers in a row. Then the next
// frame comes out if all of it arrives. It opens as this one closed, so it's doubtful unless it
// begins exactly a frame later. Its polarity only differs after a turn.
pub proof fn lock_is_kept(settings: Settings, stream: [Bool], i: Int, marker: Marker) {
  spec frames = plain.frames(settings, stream)

  require 0 <= i < frames.size, frames[i].closing == marker
  require marker is not :missed or coasted(frames[..i + 1]) < settings.max_misses

  spec next = frames[i].position + frame_length(settings) + slip_of(marker)

  require next + frame_length(settings) <= stream.size

  claim i + 1 < frames.size and frames[i + 1].position == next and frames[i + 1].opening == marker
  claim frames[i + 1].is_inverted == (frames[i].is_inverted != frames[i].has_turn)

  frames_are_sound(settings, stream)
}

// One miss more loses it. However long a signal stays away, no more than `max_misses` frames in a
// row begin without a marker.
pub proof fn lock_is_lost(settings: Settings, stream: [Bool], first: Int) {
  spec frames = plain.frames(settings, stream)
  spec last = first + settings.max_misses

  require 0 <= first, last < frames.size

  claim any i in first..=last {
    has_marker(settings, stream, frames[i].position, frames[i].is_inverted)
  }

  frames_are_sound(settings, stream)
  prove may_follow(settings, frames[..last], frames[last])
  run_before_coasting(frames[..last + 1])
}

// A slip that's found, however wide, makes the frames on both sides of it doubtful, and puts them
// in neighbouring rows.
pub proof fn slip_lies_between_doubtful_neighbours(settings: Settings, stream: [Bool], i: Int) {
  spec frames = plain.frames(settings, stream)

  require 0 <= i < frames.size - 1, frames[i].closing is some(:slipped(_))

  claim not is_trusted(frames[i]) and not is_trusted(frames[i + 1])
  claim frames[i + 1].row == frames[i].row + 1

  frames_are_sound(settings, stream)
}

// Whether there's a marker that the search should notice, and another of the same polarity a frame
// later.
pub spec fn has_marker_pair(
  settings: Settings,
  stream: [Bool],
  at: Int,
  is_inverted: Bool,
) -> Bool {
  0 <= at <= stream.size - frame_length(settings) - 64
    and is_followed(settings, is_inverted)
    and errors_as(stream, at, is_inverted) <= settings.search_tolerance
    and errors_as(stream, at + frame_length(settings), is_inverted) <= settings.lock_tolerance
}

// Nothing comes out of noise, or of markers that don't recur.
pub proof fn lock_needs_a_marker_pair(settings: Settings, stream: [Bool]) {
  require every at in 0..stream.size {
    not has_marker_pair(settings, stream, at, false)
      and not has_marker_pair(settings, stream, at, true)
  }

  claim plain.frames(settings, stream).is_empty()

  search_finds_no_pair(settings, stream, 0)
}

// Whether a position is in one of the frames.
pub spec fn is_covered(settings: Settings, frames: [Cut], at: Int) -> Bool {
  any frame in frames {
    frame.position <= at < frame.position + frame_length(settings)
  }
}

// However bad the signal has been, it's picked up when it returns. A pair of markers with no rival
// between them begins a frame, unless a lock that's still held gives out a frame across it.
pub proof fn lock_is_regained(settings: Settings, stream: [Bool], at: Int, is_inverted: Bool) {
  require has_marker_pair(settings, stream, at, is_inverted)
  require every other in at + 1..at + frame_length(settings) {
    fewest_errors(stream, other, settings.polarity) > errors_as(stream, at, is_inverted)
  }

  claim is_covered(settings, plain.frames(settings, stream), at)

  pair_is_not_passed_over(settings, stream, State {}, at, is_inverted)
}

pub spec fn inverted(stream: [Bool]) -> [Bool] { stream.map(bit => not bit) }

// The same frames, each with the other polarity.
pub spec fn turned_over(frames: [Cut]) -> [Cut] {
  frames.map(frame => Cut { ..frame, is_inverted: not frame.is_inverted })
}

// Inverting any stream, however damaged, changes nothing but its frames' polarity.
pub proof fn inverting_changes_only_polarity(settings: Settings, stream: [Bool]) {
  require settings.polarity is :either
  claim plain.frames(settings, inverted(stream)) == turned_over(plain.frames(settings, stream))

  outcome_is_mirrored(settings, stream, inverted(stream), State {}, State {})
}

// Say that the bits `before` leave it locked in frame `i`, and that the next marker is due to come
// on time in the same polarity, and isn't outshone with the turn or without it. If the signal turns
// there, that frame is doubtful, and no other changes but for its polarity. So on a clean stream,
// all the others still come out as sent and trusted.
pub proof fn turn_spoils_one_line(
  settings: Settings,
  before: [Bool],
  after: [Bool],
  lock: plain.Lock,
) {
  spec state = plain.run(settings, before, State {})
  spec i = state.frames.size
  spec next = state.cursor + frame_length(settings)

  require settings.polarity is :either, state.lock == lock
  require before.size <= next <= before.size + after.size - 64
  require errors_as(before + after, next, lock.is_inverted) <= settings.lock_tolerance
  require not is_outshone(settings, before + after, state.cursor, next)
  require not is_outshone(settings, before + inverted(after), state.cursor, next)

  spec frames = plain.frames(settings, before + after)
  spec turned = plain.frames(settings, before + inverted(after))
  claim i < frames.size and turned.size == frames.size and turned[..i] == frames[..i]
  claim turned[i] == Cut { ..frames[i], line: turned[i].line, has_turn: true }
  claim not is_trusted(turned[i])
  claim turned[i + 1..] == turned_over(frames[i + 1..])

  // Both streams pass through `state`.
  plain.runs_join(settings, before, before + after, State {})
  plain.runs_join(settings, before, before + inverted(after), State {})
  turn_is_followed(settings, before + after, before + inverted(after), state, lock)
}

// The bits that the satellite sends for some lines.
pub spec fn sent(lines: [List<u8>]) -> [Bool] { lines.flat_map(line => frame_for(line)) }

// How many frames in a row, from the one at `at`, have a line that's forged to send a perfect
// marker, in a polarity that's followed.
pub spec fn forged_frames(settings: Settings, stream: [Bool], at: Int) -> Int {
  require at >= 0
  decreases stream.size - at
  claim result >= 0

  next = at + frame_length(settings)
  if next + 64 <= stream.size
      and any other in at + 1..next { fewest_errors(stream, other, settings.polarity) == 0 } {
    forged_frames(settings, stream, next) + 1
  } else {
    0
  }
}

// On a clean stream, every whole frame from lock onwards comes out as sent, trusted and in its own
// row, in any polarity that's followed. The stream may begin with anything that's shorter than a
// frame, such as the end of one, and may stop anywhere in the frame for `unfinished`. The lock is
// taken at the first frame that isn't forged, if there's a whole marker after it.
pub proof fn clean_stream_comes_out_as_sent(
  settings: Settings,
  lead: [Bool],
  lines: [List<u8>],
  unfinished: [u8],
  tail_size: Int,
  is_inverted: Bool,
) {
  require is_followed(settings, is_inverted)
  require lead.size < frame_length(settings), 0 <= tail_size < frame_length(settings)
  require unfinished.size == settings.line_size,
    every line in lines { line.size == settings.line_size }

  spec stream = lead + sent(lines) + frame_for(unfinished)[..tail_size]
  spec frames = plain.frames(settings, if is_inverted { inverted(stream) } else { stream })
  spec skipped = forged_frames(settings, stream, lead.size)
  claim if lines.size + Int(tail_size >= 64) - skipped >= 2 {
    are_as_sent(frames, lines[skipped..], is_inverted)
  } else {
    frames.is_empty()
  }

  sent_lines_are_carried(settings, lead, lines, unfinished, tail_size)
  search_finds_true_marker(settings, stream, 0, lead.size, lines, tail_size)
  if is_inverted { inverting_changes_only_polarity(settings, stream) }
}

pub spec fn are_as_sent(frames: [Cut], lines: [List<u8>], is_inverted: Bool) -> Bool {
  frames.size == lines.size and every i, frame in frames {
    frame.line == lines[i]
      and frame.row == i
      and is_trusted(frame)
      and frame.is_inverted == is_inverted
  }
}
