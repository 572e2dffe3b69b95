// Simulates a pass with worsening noise, and shows how many scan lines survive.

import cli
import flywheel { Frame, Settings, Synchroniser }
import io
import ./pass { Fate, Recording }
import ./picture
import ./scene

const line_count = 1000
const lines_per_stage = 100

const with_flywheel = Settings { line_size: scene.width }

// For comparison, this goes back to searching as soon as a marker isn't where it should be.
const without_flywheel = Settings { ..with_flywheel, max_slip: 0, max_misses: 0 }

// Simulates a weather satellite's pass, and shows how many scan lines survive.
data Options {
  seed: Int = 1,  // chooses the noise
  // a BMP file to draw, without the flywheel on the left and with it on the right
  picture: cli.File?,
}

Options is cli.Cli

// Returns the frame for each row of the picture, or none where it was lost.
fn receive(recording: Recording, settings: Settings) -> List<Frame?> {
  var synchroniser = Synchroniser(settings), frames = List<Frame>()
  synchroniser.push_bits(recording.bytes, recording.bit_count, frame => frames.push(frame))
  synchroniser.finish(frame => frames.push(frame))

  var rows = List<Frame?>.filled(recording.fates.size, none)
  for frame in take frames {
    row = frame.row
    rows[row] = frame
  }

  rows
}

// A line survives if it's in its own row with every pixel in place, however speckled it is.
fn survivors(rows: [Frame?], fates: [Fate]) -> Int {
  var count = 0
  for i, fate in fates {
    count += Int(fate.slips == 0 and rows[i]?.position == fate.position)
  }

  count
}

fn print_row(cells: [Text]) {
  Console.print(cells.map(cell => cell.pad_start(11)).join(""))
}

fn print_stage(name: Str, fates: [Fate], rows: [Frame?], plain_rows: [Frame?]) {
  error_rate = F64(fates.sum(fate => fate.flips)) / F64(fates.size * with_flywheel.frame_bits())
  print_row([
    name,
    "{(100.0 * error_rate).to_fixed(2)}%",
    "{fates.sum(fate => fate.slips)}",
    "{rows.count(row => row is some(frame) and not frame.is_doubtful())}",
    "{rows.count(row => row is some(frame) and frame.is_doubtful())}",
    "{rows.count(row => row is none)}",
    "{survivors(rows, fates)}",
    "{survivors(plain_rows, fates)}",
  ])
}

fn print_report(fates: [Fate], rows: [Frame?], plain_rows: [Frame?]) {
  print_row(["", "wrong", "", "", "", "", "", "without a"])
  print_row(["lines", "bits", "slips", "trusted", "doubtful", "lost", "survived", "flywheel"])
  for from in 0..fates.size by lines_per_stage {
    to = from + lines_per_stage
    print_stage("{from}-{to - 1}", fates[from..to], rows[from..to], plain_rows[from..to])
  }

  print_stage("all", fates, rows, plain_rows)
}

fn main() -> u8 {
  options = cli.read<Options>("demo") catch e { return cli.report(e) }
  recording = pass.record(List.filled_by(line_count, row => scene.line(row)), options.seed)
  rows = receive(recording, with_flywheel)
  plain_rows = receive(recording, without_flywheel)
  print_report(recording.fates, rows, plain_rows)
  if options.picture is some(file) {
    io.save(file.path(), picture.side_by_side(plain_rows, rows, scene.width))
  }

  0
}
