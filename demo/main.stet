// Simulates a pass with worsening noise, and shows how many scan lines survive.

import cli
import flywheel { Frame, Settings, Synchroniser }
import io
import ./pass { Fate, Recording }
import ./picture
import ./scene

const line_count = 1000
const lines_per_stage = 100

const either_polarity = Settings { line_size: scene.width }
const upright_only = Settings { ..either_polarity, polarity: :upright_only }

// This goes back to searching as soon as a marker isn't where it should be.
const without_flywheel = Settings { ..upright_only, max_slip: 0, max_misses: 0 }

// A column of the table, with the two lines of its heading.
table Column                | upper: Str  | lower: Str {
  lines                     | ""          | "lines"
  wrong_bits                | "wrong"     | "bits"
  slips                     | ""          | "slips"
  turns                     | ""          | "turns"
  trusted                   | ""          | "trusted"
  doubtful                  | ""          | "doubtful"
  lost                      | ""          | "lost"
  survived                  | ""          | "survived"
  survived_without_flywheel | "without a" | "flywheel"
  survived_upright_only     | "upright"   | "only"
}

// A pass is received twice. The baseline only shows in the table's last column, and in the left
// half of the picture.
type Comparison { settings: Settings, baseline: Settings, columns: List<Column> }

const steady_comparison = Comparison {
  settings: upright_only,
  baseline: without_flywheel,
  columns: [
    :lines,
    :wrong_bits,
    :slips,
    :trusted,
    :doubtful,
    :lost,
    :survived,
    :survived_without_flywheel,
  ],
}

const turning_comparison = Comparison {
  settings: either_polarity,
  baseline: upright_only,
  columns: [
    :lines,
    :wrong_bits,
    :slips,
    :turns,
    :trusted,
    :doubtful,
    :lost,
    :survived,
    :survived_upright_only,
  ],
}

// Simulates a weather satellite's pass, and shows how many scan lines survive.
data Options {
  seed: Int = 1,  // chooses the noise
  // the receiver starts inverted and turns over, and either polarity is compared with upright only
  turns: Bool,
  // a BMP file to draw, with the table's last column on the left and the others on the right
  picture: cli.File?,
}

Options is cli.Cli

// Returns the frame for each row of the picture, or none where it was lost.
fn receive(recording: Recording, settings: Settings) -> List<Frame?> {
  var synchroniser = Synchroniser(settings), frames = List<Frame>()
  synchroniser.push_bits(recording.bytes, recording.bit_count, frame => frames.push(frame))
  synchroniser.finish(frame => frames.push(frame))

  var rows = List<Frame?>.filled(recording.fates.size, none)
  first = frames.first() else return rows

  // Row 0 is the first frame that comes out, which is a late one if an inverted start was ignored.
  skipped =
    recording.fates.find_min_by(fate => (fate.position - first.position).abs()) else return rows
  for frame in take frames {
    row = skipped + frame.row
    rows[row] = frame
  }

  rows
}

// A line survives if it's in its own row with every pixel in place and no part a negative, however
// speckled it is. Behind the mast there's only noise.
fn survivors(rows: [Frame?], fates: [Fate]) -> Int {
  var count = 0
  for i, fate in fates {
    frame = rows[i] else continue
    is_whole = every x, pixel in frame.line { (pixel ^ fate.line[x]) & ~fate.speckles[x] == 0 }
    count += Int(is_whole and not fate.is_behind_mast)
  }

  count
}

// The lines that one row of the table is about.
type Stage { name: Text, fates: [Fate], rows: [Frame?], baseline_rows: [Frame?] }

fn Stage.cell(self, column: Column) -> Text {
  match column {
    :lines => @name
    :wrong_bits => "{(100.0 * @error_rate()).to_fixed(2)}%"
    :slips => "{@fates.sum(fate => fate.slips)}"
    :turns => "{@fates.sum(fate => fate.turns)}"
    :trusted => "{@rows.count(row => row is some(frame) and not frame.is_doubtful())}"
    :doubtful => "{@rows.count(row => row is some(frame) and frame.is_doubtful())}"
    :lost => "{@rows.count(row => row is none)}"
    :survived => "{survivors(@rows, @fates)}"
    :survived_without_flywheel | :survived_upright_only => "{survivors(@baseline_rows, @fates)}"
  }
}

fn Stage.error_rate(self) -> F64 {
  F64(@fates.sum(fate => fate.flips)) / F64(@fates.size * either_polarity.frame_bits())
}

fn print_row(columns: [Column], cell: fn(Column) -> Text) {
  Console.print(columns.map(column => cell(column).pad_start(11)).join(""))
}

fn print_table(columns: [Column], fates: [Fate], rows: [Frame?], baseline_rows: [Frame?]) {
  print_row(columns, column => column.upper)
  print_row(columns, column => column.lower)
  for from in 0..fates.size by lines_per_stage {
    to = from + lines_per_stage
    stage = Stage {
      name: "{from}-{to - 1}",
      fates: fates[from..to],
      rows: rows[from..to],
      baseline_rows: baseline_rows[from..to],
    }

    print_row(columns, column => stage.cell(column))
  }

  whole_pass = Stage { name: "all", fates, rows, baseline_rows }
  print_row(columns, column => whole_pass.cell(column))
}

fn main() -> u8 {
  options = cli.read<Options>("demo") catch e { return cli.report(e) }
  recording =
    pass.record(List.filled_by(line_count, row => scene.line(row)), options.seed, options.turns)
  comparison = if options.turns { turning_comparison } else { steady_comparison }
  rows = receive(recording, comparison.settings)
  baseline_rows = receive(recording, comparison.baseline)
  print_table(comparison.columns, recording.fates, rows, baseline_rows)
  if options.picture is some(file) {
    io.save(file.path(), picture.side_by_side(baseline_rows, rows, scene.width))
  }

  0
}
