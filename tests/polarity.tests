// Inverted signals and turns. Most tests send five short lines, in frames of 104 bits.
import flywheel { Settings }
import ./helpers {
  dropped, forged_line, letter_lines, lines_of, places, polarities, receive, transmit, turned,
}
import ../src/bits { unpack }
import ../src/wire

const either = Settings { line_size: 5 }
const upright_only = Settings { ..either, polarity: :upright_only }

const sent: List<List<u8>> =
  ["ocean", "coast", "hills", "cloud", "peaks"].map(line => copy line.bytes)

test "an inverted stream comes out as sent, unless the setting is upright only" {
  stream = turned(transmit(sent), 0)
  frames = receive(stream, either)
  expect polarities(frames) == "I I I I I" and lines_of(frames) == sent
  expect places(frames) == "0@0 1@104 2@208 3@312 4@416"
  expect receive(stream, upright_only) == []
}

test "a turn leaves the rest of its line a negative, and is followed from the next marker" {
  frames = receive(turned(transmit(sent), 296), either)
  expect polarities(frames) == "U U Ut? I I" and frames[2].closing == :on_time
  expect lines_of(frames) == sent[..2] + [[0x68, 0x69, 0x6c, 0x93, 0x8c]] + sent[3..]
}

test "with upright only, the markers after a turn are missed" {
  frames = receive(turned(transmit(sent), 296), upright_only)
  expect polarities(frames) == "U U U? U? U?"
  expect frames[3].line == [0x9c, 0x93, 0x90, 0x8a, 0x9b]
}

test "a turn and a slip in one line are both found" {
  frames = receive(turned(dropped(transmit(sent), 296, 2), 296), either)
  expect polarities(frames) == "U U Ut? I? I" and frames[2].closing == :slipped(-2)
  expect places(frames[3..]) == "3@310? 4@414" and lines_of(frames[3..]) == sent[3..]
}

test "a turn in the first line puts off the lock by a frame" {
  frames = receive(turned(transmit(sent), 88), either)
  expect polarities(frames) == "I I I I" and lines_of(frames) == sent[1..]
  expect places(frames[..1]) == "0@104"
}

test "a turn halfway through a marker is found at the next one" {
  frames = receive(turned(transmit(sent), 344), either)
  expect polarities(frames) == "U U U? Ut? I"
  expect frames[3].opening == :missed and frames[3].closing == :on_time
  expect lines_of(frames) == sent[..3] + [[0x9c, 0x93, 0x90, 0x8a, 0x9b]] + sent[4..]
}

test "a turn allows twelve wrong bits, and no more" {
  settings = Settings { ..either, max_misses: 0 }
  frames = receive(turned(transmit(sent), 324), settings)
  expect polarities(frames) == "U U Ut? I I" and lines_of(frames) == sent

  fewer = receive(turned(transmit(sent), 325), settings)
  expect polarities(fewer) == "U U U?"
    and lines_of(fewer) == sent[..3]
    and fewer[2].closing == :missed
}

test "a missed marker leaves the polarity as it was" {
  var stream = turned(transmit(sent), 0)
  stream[312..376].fill(false)
  frames = receive(stream, either)
  expect polarities(frames) == "I I I? I? I" and lines_of(frames) == sent
}

test "an inverted look-alike that recurs in the lines can't take the lock" {
  forged = forged_line(16, 4, (~wire.marker).be_bytes())
  honest = letter_lines("abc", 16)
  frames = receive(transmit(List.filled(3, forged) + honest)[70..], Settings { line_size: 16 })
  expect polarities(frames) == "U U U" and lines_of(frames) == honest
  expect places(frames) == "0@506 1@698 2@890"
}

test "wherever a locked line turns, that line alone is spoiled, and it's doubtful" {
  was_inverted = each(false, true)
  for at in 272..=312 {
    frames = receive(turned(turned(transmit(sent), if was_inverted { 0 } else { 520 }), at), either)
    expect polarities(frames) == if was_inverted { "I I It? U U" } else { "U U Ut? I I" }
    expect lines_of(frames[..2] + frames[3..]) == sent[..2] + sent[3..]
  }
}

test "a turn resets the count of misses" {
  var stream = turned(transmit(sent + sent[..2]), 296)
  for at in [208, 416] { stream[at..at + 64].fill(false) }
  expect polarities(receive(stream, Settings { ..either, max_misses: 1 })) == "U U? Ut? I? I? I I"
}

test "a search tries both polarities after a lock is lost, and its first frame follows no turn" {
  stream = transmit(sent[..2]) + List.filled(104, false) + turned(transmit(sent[3..]), 0)
  settings = Settings { ..either, max_misses: 0 }
  expect polarities(receive(stream, settings)) == "U U? I I"
  expect polarities(receive(turned(stream, 0), settings)) == "I I? U U"
}

test "two turns in one line, or one in the last, can't be seen" {
  twice = receive(turned(turned(transmit(sent), 280), 296), either)
  expect polarities(twice) == "U U U U U" and twice[2].line != sent[2]

  last = receive(turned(transmit(sent), 500), either)
  expect polarities(last) == "U U U U U" and last[4].line != sent[4]
}

// The 80 bits that pass for an inverted marker and, 16 bits on, for an upright one. The two
// disagree about 22 of the bits that they share, and each gets its way in 11.
fn two_markers() -> List<Bool> {
  marker = unpack(wire.marker.be_bytes())
  var bits = turned(marker[..16] + marker, 0), disputes = 0
  for i in 16..80 {
    is_disputed = i < 64 and marker[i] == marker[i - 16]
    disputes += Int(is_disputed)
    bits[i] = marker[i - 16] != (is_disputed and disputes % 2 == 0)
  }

  bits
}

test "if two places in reach match, the earlier counts, and no sheared line is trusted" {
  stream = transmit(sent[..3])[..304] + two_markers() + transmit(sent[3..] + sent)[64..]
  settings = Settings { ..either, max_slip: 8, max_misses: 0 }
  frames = receive(stream, settings)
  expect polarities(frames) == "U U Ut? I? U U U U U U" and frames[2].closing == :slipped(-8)
  expect lines_of(frames[4..]) == sent[4..] + sent

  expect receive(stream, Settings { ..settings, polarity: :upright_only })[2].closing == :slipped(8)
}
