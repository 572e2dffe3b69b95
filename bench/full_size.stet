// Runs 400 million bits of each kind of signal through the synchroniser, checks the frames, and
// prints how long it took.
import flywheel { Frame, Settings, Synchroniser }
import random

const total_bits = 400_000_000
const usual = Settings {}
const widest = Settings { max_slip: 64 }
const marker: u64 = 0x544a_c2ef_f832_9c6c

// Pushes the same chunk again and again, and returns how many times it did.
fn run(name: Str, chunk: [u8], chunk_bits: Size, settings: Settings, emit: fn(Frame)) -> Int {
  var synchroniser = Synchroniser(settings)
  repeats = total_bits.ceil_div(chunk_bits)
  start = Clock.monotonic()
  for _ in 0..repeats { synchroniser.push_bits(chunk, chunk_bits, emit) }
  synchroniser.finish(emit)
  report(name, Clock.monotonic() - start)
  repeats
}

fn report(name: Str, elapsed: Duration) {
  Console.print("{name.pad_end(32)} {elapsed.ms()} ms")
  check(elapsed < 30s, "it took too long")
}

fn check(holds: Bool, problem: Str) {
  if not holds { panic("{problem}") }
}

fn inverted(bytes: [u8]) -> List<u8> { bytes.map(byte => ~byte) }

// Sends 64 lines over and over, with `extra` stray bits after each 64th. The first `inverted_count`
// of them are inverted.
fn run_frames(name: Str, extra: Size = 0, inverted_count: Size = 0, settings: Settings = usual) {
  var rng = random.new(1), count = 0, doubtful = 0
  lines = List.filled_by(64, _ => rng.bytes(usual.line_size))
  sent = lines.flat_map(line => flywheel.encode(line)) + [0; 8]
  turn_at = inverted_count * usual.frame_bits() / 8
  chunk = inverted(sent[..turn_at]) + sent[turn_at..]
  repeats = run(name, chunk, 64 * usual.frame_bits() + extra, settings, frame => {
    check(frame.row == count and frame.line == lines[count % 64], "a line is wrong")
    check(frame.is_inverted == (count % 64 < inverted_count), "a polarity is wrong")
    count += 1
    doubtful += Int(frame.is_doubtful())
  })

  check(count == 64 * repeats, "lines were lost")
  slips = if extra == 0 { 0 } else { repeats - 1 }
  turns = if inverted_count % 64 == 0 { 0 } else { 2 * repeats - 1 }

  // If the stream ends with a marker's length of stray bits, the last frame closes with a miss.
  check(doubtful == 2 * slips + turns + Int(extra == 64), "the wrong lines are doubtful")
}

fn run_junk(name: Str, chunk: [u8], settings: Settings) {
  _ = run(name, chunk, 8 * chunk.size, settings, _ => panic("it locked on junk"))
}

// The most work that a reach can make, with every place tried for each of the shortest frames.
fn run_coasting() {
  settings = Settings { line_size: 1, max_slip: 35, max_misses: total_bits }
  var synchroniser = Synchroniser(settings), count = 0
  silence = List.filled(total_bits / 8, u8(0))
  start = Clock.monotonic()
  for chunk in [flywheel.encode([0]), flywheel.encode([0]), silence] {
    synchroniser.push(chunk, _ => count += 1)
  }

  synchroniser.finish(_ => count += 1)
  report("coasting, at the widest reach", Clock.monotonic() - start)
  check(count == 2 + total_bits / settings.frame_bits(), "lines were lost")
}

// Every line has to be searched for a perfect marker, and is packed with ones that have a wrong
// bit.
fn run_weak_markers() {
  var synchroniser = Synchroniser(), trusted = 0
  line = List.filled_by(usual.line_size, i => (marker ^ 1).be_bytes()[i % 8])
  count = total_bits / usual.frame_bits()
  start = Clock.monotonic()
  for row in 0..count {
    sent = concat([(if row == 0 { marker } else { marker ^ 0xfff }).be_bytes(), line])
    synchroniser.push(sent, frame => trusted += Int(not frame.is_doubtful()))
  }

  synchroniser.finish(frame => trusted += Int(not frame.is_doubtful()))
  report("weak markers and look-alikes", Clock.monotonic() - start)
  check(trusted == count, "lines were lost or doubted")
}

// A push mustn't take longer just because the frames are long.
fn run_trickle() {
  var synchroniser = Synchroniser(Settings { line_size: 1_000_000 })
  start = Clock.monotonic()
  for i in 0..4_100_000 {
    synchroniser.push([0], _ => panic("it locked on silence"))
    if i % 1000 == 0 {
      check(Clock.monotonic() - start < 60s, "small chunks took too long")
    }
  }
}

fn main() {
  run_frames("clean frames")
  run_frames("frames with slips", extra: 1)
  run_frames("inverted frames", inverted_count: 64)
  run_frames("frames with turns", inverted_count: 32)
  run_frames("frames with wide slips", extra: 64, settings: widest)
  run_coasting()
  run_weak_markers()

  var rng = random.new(2)
  noise = rng.bytes(1 << 20)
  run_junk("noise", noise, usual)
  run_junk("noise, at the widest tolerance", noise, Settings { search_tolerance: 12 })
  run_junk("silence", List.filled(1 << 16, u8(0)), usual)

  // Every marker here recurs a frame later, and has to be turned down by its rivals.
  markers = List.filled_by(1 << 16, i => marker.be_bytes()[i % 8])
  run_junk("nothing but markers", markers, usual)
  run_junk("nothing but inverted markers", inverted(markers), usual)
  run_trickle()
}
