// Times a station's work on whole passes, with a caller that reads every line. Three passes in four
// come in chunks, as from a file, and the fourth in packets, as from a live receiver.
//
//   passes [ROUNDS [upright | inverted]]
//
// What was received goes to standard output, so that builds can be compared, and times to the log.
import flywheel { Frame, Synchroniser }
import random { Rng }
import ./recording { record_pass }

type Tally { lines: Int = 0, doubtful: Int = 0, gaps: Int = 0, next_row: Int = 0, digest: u64 = 0 }

fn Tally.add(edit self, frame: Frame) {
  @lines += 1
  @doubtful += Int(frame.is_doubtful())
  @gaps += Int(frame.row > @next_row)
  @next_row = frame.row + 1
  @digest = (@digest *% 31) +% sum_of_words(frame.line) +% u64(frame.position + frame.row)
}

simd fn sum_of_words(line: [u8]) -> u64 {
  var sum = u64(0)
  for word in 0..line.size / 8 { sum = sum +% line.load_le64(8 * word) }
  sum
}

// Pushes a recording in pieces of random sizes, and returns how long that took.
fn receive(recording: [u8], least: Size, most: Size, edit rng: Rng, edit tally: Tally) -> Duration {
  start = Clock.monotonic()
  var synchroniser = Synchroniser(), at = 0
  while at < recording.size {
    end = min(at + rng.between(least, most), recording.size)
    synchroniser.push(recording[at..end], frame => tally.add(frame))
    at = end
  }

  synchroniser.finish(frame => tally.add(frame))
  Clock.monotonic() - start
}

fn main() {
  rounds = Env.args().first()?.to_int() else 100
  flips: u8 = if Env.args().get(1) is some(word) and word == "inverted" { 0xff } else { 0 }
  recordings = List.filled_by(4, seed => record_pass(seed).map(byte => byte ^ flips))
  var rng = random.new(1), tally = Tally {}, in_chunks = 0s, in_packets = 0s
  for round in 0..rounds {
    for i, recording in recordings {
      if i == round % 4 {
        in_packets += receive(recording, 16, 256, edit rng, edit tally)
      } else {
        in_chunks += receive(recording, 4096, 65_536, edit rng, edit tally)
      }
    }
  }

  Console.print("{tally.lines} lines, {tally.doubtful} doubtful, {tally.gaps} gaps, {tally.digest}")
  Log.line("a pass in chunks   {(in_chunks / (3 * rounds)).micros()} us")
  Log.line("a pass in packets  {(in_packets / rounds).micros()} us")
  Log.line("all {4 * rounds} passes     {(in_chunks + in_packets).ms()} ms")
}
