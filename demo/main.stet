// Simulates a pass with worsening noise, and shows how many scan lines survive.

import cli
import flywheel { Frame, Settings, Synchroniser }
import io
import ./pass { Fate, Recording }
import ./picture
import ./scene

const line_count = 1000
const lines_per_stage = 100

const with_flywheel = Settings { line_size: scene.width, polarity: :upright_only }

// For comparison, this goes back to searching as soon as a marker isn't where it should be.
const without_flywheel = Settings { ..with_flywheel, max_slip: 0, max_misses: 0 }

const either_polarity = Settings { ..with_flywheel, polarity: :either }

// Simulates a weather satellite's pass, and shows how many scan lines survive.
data Options {
  seed: Int = 1,  // chooses the noise
  // the receiver starts inverted and turns over, and either polarity is compared with upright only
  turns: Bool,
  // a BMP file to draw, with the table's last column on the left and the others on the right
  picture: cli.File?,
}

Options is cli.Cli

// Returns the frame for each row of the picture, or none where it was lost.
fn receive(recording: Recording, settings: Settings) -> List<Frame?> {
  var synchroniser = Synchroniser(settings), frames = List<Frame>()
  synchroniser.push_bits(recording.bytes, recording.bit_count, frame => frames.push(frame))
  synchroniser.finish(frame => frames.push(frame))

  var rows = List<Frame?>.filled(recording.fates.size, none)
  first = frames.first() else return rows

  // Row 0 is the first frame that comes out, which is a late one if an inverted start was ignored.
  skipped =
    recording.fates.find_min_by(fate => (fate.position - first.position).abs()) else return rows
  for frame in take frames {
    row = skipped + frame.row
    rows[row] = frame
  }

  rows
}

// A line survives if it's in its own row with every pixel in place and no part a negative, however
// speckled it is. Behind the mast there's only noise.
fn survivors(rows: [Frame?], fates: [Fate]) -> Int {
  var count = 0
  for i, fate in fates {
    frame = rows[i] else continue
    is_whole = every x, pixel in frame.line { (pixel ^ fate.line[x]) & ~fate.speckles[x] == 0 }
    count += Int(is_whole and not fate.is_behind_mast)
  }

  count
}

const turns_column = 3

fn print_row(take cells: List<Text>, shows_turns: Bool) {
  if not shows_turns { _ = cells.remove(turns_column) }
  Console.print(cells.map(cell => cell.pad_start(11)).join(""))
}

fn print_stage(name: Str, fates: [Fate], rows: [Frame?], plain_rows: [Frame?], shows_turns: Bool) {
  error_rate = F64(fates.sum(fate => fate.flips)) / F64(fates.size * with_flywheel.frame_bits())
  print_row(
    [
      name,
      "{(100.0 * error_rate).to_fixed(2)}%",
      "{fates.sum(fate => fate.slips)}",
      "{fates.sum(fate => fate.turns)}",
      "{rows.count(row => row is some(frame) and not frame.is_doubtful())}",
      "{rows.count(row => row is some(frame) and frame.is_doubtful())}",
      "{rows.count(row => row is none)}",
      "{survivors(rows, fates)}",
      "{survivors(plain_rows, fates)}",
    ],
    shows_turns,
  )
}

fn print_report(fates: [Fate], rows: [Frame?], plain_rows: [Frame?], shows_turns: Bool) {
  (upper, lower) = if shows_turns { ("upright", "only") } else { ("without a", "flywheel") }
  print_row(["", "wrong", "", "", "", "", "", "", upper], shows_turns)
  print_row(
    ["lines", "bits", "slips", "turns", "trusted", "doubtful", "lost", "survived", lower],
    shows_turns,
  )
  for from in 0..fates.size by lines_per_stage {
    to = from + lines_per_stage
    print_stage(
      "{from}-{to - 1}",
      fates[from..to],
      rows[from..to],
      plain_rows[from..to],
      shows_turns,
    )
  }

  print_stage("all", fates, rows, plain_rows, shows_turns)
}

fn main() -> u8 {
  options = cli.read<Options>("demo") catch e { return cli.report(e) }
  recording =
    pass.record(List.filled_by(line_count, row => scene.line(row)), options.seed, options.turns)
  rows = receive(recording, if options.turns { either_polarity } else { with_flywheel })
  plain_rows = receive(recording, if options.turns { with_flywheel } else { without_flywheel })
  print_report(recording.fates, rows, plain_rows, options.turns)
  if options.picture is some(file) {
    io.save(file.path(), picture.side_by_side(plain_rows, rows, scene.width))
  }

  0
}
