// Claims about what a caller gets. Each function here calls the real synchroniser as a ground
// station would, and nothing else uses them.

part laws, proofs/laws, proofs/clean_stream, proofs/inversion

import ./flywheel { Frame, Marker, Settings, Synchroniser }
import ./src/bit_stream {
  bits_of, ends_inside_marker, errors_as, errors_at, fewest_errors, frame_for, line_at,
}
import ./src/outlet { Outlet }
import ./src/plain { Cut, State, cuts_of, frame_length, slip_of }

// Reading input and giving out frames never touch the heap, unless the caller's own `emit` does.
pub fn count_frames(edit synchroniser: Synchroniser, bytes: [u8], bit_count: Size) -> u64 {
  require bit_count <= 8 * bytes.size
  claim never allocates
  claim never frees

  var count = u64(0)
  synchroniser.push(bytes, _ => count +%= 1)
  synchroniser.push_bits(bytes, bit_count, _ => count +%= 1)
  synchroniser.finish(_ => count +%= 1)
  count
}

pub data Refused {}

// The claims from here to `give_one` show that `given()` lists what `emit` is handed, even if that
// fails. First, `emit` is only ever called by `Outlet.give`, and at most once each time.
claim before accept(_, _) inside Outlet.give { not accept called }

// A claim at the top level, like that one, only covers what an export or a main calls.
export fn make_every_call(bytes: [u8], bit_count: Size, bad_row: Int) {
  require bit_count <= 8 * bytes.size

  var synchroniser = Synchroniser()
  push_and_accept(edit synchroniser, bytes, bad_row)
  push_bits_and_accept(edit synchroniser, bytes, bit_count, bad_row)
  finish_and_accept(edit synchroniser, bad_row)
}

// Second, no call of `give` goes without a call of `emit`. Nor is a failure of `emit` ever hidden.
fn push_and_accept(edit synchroniser: Synchroniser, bytes: [u8], bad_row: Int) {
  claim before call_ends(_) { accept.calls.size == Outlet.give.calls.size }
  claim before call_ends(has_failed) { has_failed == (accept failed _) }

  synchroniser.push(bytes, frame => accept(frame, bad_row)) catch _ {
    return call_ends(has_failed: true)
  }

  call_ends(has_failed: false)
}

fn push_bits_and_accept(
  edit synchroniser: Synchroniser,
  bytes: [u8],
  bit_count: Size,
  bad_row: Int,
) {
  require bit_count <= 8 * bytes.size
  claim before call_ends(_) { accept.calls.size == Outlet.give.calls.size }
  claim before call_ends(has_failed) { has_failed == (accept failed _) }

  synchroniser.push_bits(bytes, bit_count, frame => accept(frame, bad_row)) catch _ {
    return call_ends(has_failed: true)
  }

  call_ends(has_failed: false)
}

fn finish_and_accept(edit synchroniser: Synchroniser, bad_row: Int) {
  claim before call_ends(_) { accept.calls.size == Outlet.give.calls.size }
  claim before call_ends(has_failed) { has_failed == (accept failed _) }

  synchroniser.finish(frame => accept(frame, bad_row)) catch _ {
    return call_ends(has_failed: true)
  }

  call_ends(has_failed: false)
}

// Marks the end of a call, so that those claims can take the form `claim before`. That's far easier
// to prove through the loops than a claim on the function's return, which matters since a project
// that adds the package doesn't get proofs/found/.
fn call_ends(has_failed: Bool) { _ = has_failed }

// Third, `give` records the frame that it hands over.
pub fn give_one(edit outlet: Outlet, frame: Frame, edit received: List<Frame>) {
  claim received == old received + [frame] and outlet.given == old outlet.given + [frame]

  outlet.give(frame, handed => received.push(handed))
}

// An `emit` that may fail.
fn accept(frame: Frame, bad_row: Int) fails Refused {
  if frame.row == bad_row { fail Refused {} }
}

pub data Chunk { bytes: List<u8>, bit_count: Size } where bit_count <= 8 * bytes.size

spec fn joined(chunks: [Chunk]) -> [Bool] {
  chunks.flat_map(chunk => bits_of(chunk.bytes, chunk.bit_count))
}

// However a stream is cut, its frames are those of the plain rules, which never see the cuts.
pub fn receive(settings: Settings, chunks: [Chunk]) -> Synchroniser {
  claim cuts_of(result.given()) == plain.frames(settings, joined(chunks))

  var synchroniser = Synchroniser(settings)
  for done, chunk in chunks {
    invariant synchroniser.settings == settings and synchroniser.stream() == joined(chunks[..done])
    invariant synchroniser.due() == plain.run(settings, synchroniser.stream(), State {})

    synchroniser.push_bits(chunk.bytes, chunk.bit_count, _ => {})
  }

  synchroniser.finish(_ => {})
  synchroniser
}

// If `emit` fails, no frame of the bits that were read is lost or repeated.
pub fn receive_despite_failures(
  settings: Settings,
  chunks: [Chunk],
  bad_rows: [Int],
) -> Synchroniser {
  claim cuts_of(result.given()) == plain.frames(settings, result.stream())

  var synchroniser = Synchroniser(settings)
  for chunk in chunks {
    invariant synchroniser.due() == plain.run(settings, synchroniser.stream(), State {})

    synchroniser.push_bits(chunk.bytes, chunk.bit_count, frame => {
      if bad_rows.has(frame.row) { fail Refused {} }
    }) catch _ {}
  }

  synchroniser.finish(_ => {})
  synchroniser
}
