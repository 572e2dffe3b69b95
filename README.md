# flywheel

This package turns a weather satellite's noisy bit stream back into scan lines, for a ground station
that's written in Stet. The satellite sends each line in a *frame*, which begins with a fixed 64-bit
*marker*. The package finds those markers, keeps the lines aligned as the signal fades, and tells you
which lines to doubt. It gets through hundreds of millions of bits in a second, and holds only a few
frames.

## Using it
Add it to your project with `stet add PATH_TO_THIS_FOLDER ground/flywheel`. Then put this in
src/main.stet, and run it with `stet run src/main.stet`.

```stet
import ground/flywheel { Frame, Settings, Synchroniser }

fn show(frame: Frame) {
  note = if frame.is_doubtful() { " (doubtful)" } else { "" }
  Console.print("row {frame.row}: {frame.line.utf8_lossy()}{note}")
}

fn main() {
  // This stands in for a receiver. The fourth frame's marker is ruined.
  var stream = List<u8>()
  for line in ["ocean", "coast", "hills", "cloud", "peaks"] { stream.extend(flywheel.encode(line)) }
  stream[39..47].fill(0)

  var synchroniser = Synchroniser(Settings { line_size: 5 })
  for chunk in stream.chunks(7) { synchroniser.push(chunk, frame => show(frame)) }
  synchroniser.finish(frame => show(frame))  // The last frame only comes out here.
}
```

It prints every line, and doubts the two on either side of the ruined marker.

```text
row 0: ocean
row 1: coast
row 2: hills (doubtful)
row 3: cloud (doubtful)
row 4: peaks
```

Give `push` each chunk as it arrives, in any size, and call `finish` when the stream ends. Both call
your function, `emit`, with each frame that's ready. For a chunk that ends inside a byte, call
`push_bits(chunk, bit_count, emit)`.

If `emit` fails, so does the call, and that frame isn't offered again. The rest of the chunk is left
unread, and `bits_read` says where to resume. If `finish` fails, call it again.

## How it works
The synchroniser *searches* every bit offset for a marker, and allows a few wrong bits. If the marker
recurs exactly a frame later, it *locks*, and from then on it expects a marker after each line. These
are the things that can go wrong there:

- A **slip** is when the receiver drops or repeats some bits, so that the next marker comes early or
  late. The **reach** is how many bits the synchroniser looks to either side of the expected place. It
  realigns to a marker that it finds in reach, and the frame that begins there is in the next row.
- A **miss** is when no marker is found in reach. The synchroniser *coasts*, which means that it cuts
  the next frame where it was expected. After too many misses in a row, it goes back to searching.
- A **turn** is when the receiver starts or stops flipping every bit. The signal's *polarity* is
  *inverted* while the bits are flipped, and *upright* otherwise. By default, both are followed.
- A **look-alike** is a part of a line that passes for a marker, by chance or because the line was
  forged. A test ramp can have one in every line, and the lock can stray to those.

To free a lock that has strayed, a marker with more than 6 wrong bits is called *weak*. If the one
that's found after a frame is weak, and that frame's line holds a perfect marker, the weak one is
*outshone*. It then counts as a miss, and no slip or turn is reported. The perfect one has to lie wholly
inside the line as it was received, at any bit offset, in a polarity that's followed.

## What a frame tells you
A `Frame` has its `line`, its `row` in the picture and its bit `position` in the stream. Its `opening`
and `closing` say what was seen of the markers before and after the line, which is `:on_time`,
`:slipped(bits)` or `:missed`. The `closing` is none if the stream ended first.

If it `is_inverted`, its whole line has been flipped back, so that it reads as sent. If it `has_turn`,
the marker after it had the other polarity. The part of its line after the turn isn't repaired, and so
may be a negative.

A frame is *doubtful* if it has a turn, or either of its markers slipped or was missed. Otherwise it's
*trusted*. That's about alignment and polarity alone, so read "Limits" before you rely on it.

## Settings
| Setting | Default | Range | What it is |
|-|-|-|-|
| `line_size` | 1024 | 1 or more | The bytes in a scan line |
| `search_tolerance` | 6 | 0 to 12 | The wrong bits allowed in a marker that could be anywhere |
| `lock_tolerance` | 12 | 0 to 12 | The wrong bits allowed in a marker that's expected |
| `max_slip` | 4 | 0 to 64, and under half a frame | The reach, in bits |
| `max_misses` | 4 | 0 or more | The missed markers in a row to coast through |
| `polarity` | `:either` | `:either` or `:upright_only` | Whether a marker with all of its bits flipped counts too |

If your receiver drops or repeats whole words, set `max_slip` to their size. It has to be under half
a frame, counting the marker, so the most is 31 + 4 × `line_size` for lines of 8 bytes or less: 35 for
one byte, and 63 for eight.

A reach of 8 or less is *narrow*, and one over 8 is *wide*. A slip that's found is reported in the same
way with both. They differ if two places match. In a narrow reach, the earlier always counts. In a wide
one, the nearer to the expected place counts, or the earlier if they're as near.

## The format
A frame is the 64-bit marker `544A C2EF F832 9C6C` and then one line, highest bit first, with no gap
before the next frame. The line is scrambled, so that a picture with the marker's bytes in it doesn't
send them: byte n, counting from 1, is XORed with the top byte of the 32-bit product
n × n × `0x9E3779B1`. `flywheel.encode(line)` makes a frame.

## Limits
There's no checksum, so any line can have wrong bits. The first four limits below are the known ways
for a line that's sheared, spliced or partly a negative to pass as trusted.

- **Harm that cancels.** A line is trusted if two slips cancel inside it, or the signal turns twice
  inside it.
- **A frame's length.** A line is trusted if exactly a frame's length, or several, is lost or repeated
  inside it. Later rows are then off as well.
- **The last line.** It's trusted if the stream ends before the marker that would show its slip or its
  turn. With a wide reach, an early slip isn't reported either if the stream ends less than 64 bits
  after the frame's expected end, and those bits begin a perfect marker. A clean line that ends like a
  marker looks the same.
- **A look-alike in line after line.** Noise or a slip can give it the lock. If it isn't weak, it can
  keep the lock, and its lines are then wrong and trusted. So can a weak one, if it overlaps the true
  marker, or for as long as the true markers aren't perfect.
- **Forged lines.** Lines that are forged to send a perfect marker can cost a lock whose true markers
  are weak.
- **A look-alike in a wide reach.** It never draws the lock from a marker that's on time, but it can
  beat one that slipped further, or stand in for one that's ruined.
- **A slip beyond the reach.** It can pass for one within the reach, if it's a frame's length give or
  take `max_slip`. Later rows are then one too low, or one too high, and a line that was repeated can
  come out twice. Short lines aren't refused, though they make this likelier. With 2-byte lines and a
  reach of 39, a word of 64 bits that's repeated can pass for a marker that's 16 bits early.
- **A slip before the lock.** The search allows no slip, however wide the reach, so a marker has to
  recur at exactly a frame's distance.
- **Waiting.** With a wide reach, a frame waits until every place in reach has arrived, unless the next
  marker is on time. So with short lines, `finish` may give out several frames.

## A simulated pass
Run the demo from this folder.

    stet build demo/main.stet -o tmp/demo
    tmp/demo --picture tmp/pass.bmp

This sends 1,000 lines of a cyclone through worsening noise, slips, bursts of interference and a
blackout behind a mast. A line survives if it comes out in its own row with every pixel in place,
however speckled and whatever became of its marker, unless it was sent behind the mast. The last
column is for no coasting and no realigning, which is also the left half of the picture. `--seed N`
gives other noise.

```text
                 wrong                                                         without a
      lines       bits      slips    trusted   doubtful       lost   survived   flywheel
       0-99      0.00%          0        100          0          0        100        100
    100-199      0.04%          0         98          2          0        100         99
    200-299      0.16%          0         96          4          0        100         98
    300-399      0.52%          0         91          9          0        100         95
    400-499      0.93%          0         86         14          0        100         93
    500-599      9.09%          7         59         28         13         76         70
    600-699      3.98%          7         76         24          0         94         85
    700-799      7.59%          8         71         29          0         92         79
    800-899     13.93%         12         54         46          0         86         46
    900-999     23.70%         11          1          5         94          1          1
        all      5.99%         45        732        161        107        849        766
```

With `--turns`, the receiver starts inverted, and turns over more often as the signal fades. A line
that's wholly or partly a negative doesn't survive. The table is then for following either polarity,
and its last column and the left half of the picture are for upright only.

```text
                 wrong                                                                      upright
      lines       bits      slips      turns    trusted   doubtful       lost   survived       only
       0-99      0.00%          0          0        100          0          0        100          0
    100-199      0.07%          0          1         97          3          0         99         58
    200-299      0.03%          0          2         98          2          0         98         47
    300-399      0.56%          2          7         78         22          0         91         72
    400-499      1.02%          6          1         77         23          0         92         70
    500-599      9.32%          5          7         55         34         11         74         42
    600-699      3.93%          1          2         85         15          0         97         56
    700-799      7.33%          7          6         78         22          0         88         33
    800-899     13.80%          9          6         51         49          0         82         23
    900-999     23.63%          9         10          1         29         70         20          0
        all      5.97%         39         42        720        199         81        841        401
```

## Speed and memory
These are for one core of a Xeon, and a whole pass of 400 million bits that's already in memory, with
noise at both ends and a caller that reads every line (bench/passes.stet). Just reading that much
memory takes about 4 ms. An inverted pass takes as long as an upright one.

| Pushed in | With AVX-512 | With AVX2 |
|-|-|-|
| Chunks of 4 to 64 KB | 6 ms | 10 ms |
| Packets of 16 to 256 bytes | 10 ms | 15 ms |

With AVX-512, as many bits of noise take 8 ms, or 60 ms if `search_tolerance` is over 6, and a stream
of nothing but markers takes 0.5 s (bench/full_size.stet). Pushing a byte at a time takes about 0.3 s.
Coasting through as many bits with one-byte lines and a `max_slip` of 35 takes 1 s. If every marker
is weak and every line is full of look-alikes, it takes 0.1 s.

A synchroniser holds a frame and a quarter of input and one line of output, about 2.4 KB, however
large the chunks are. It reads a large chunk where it is, and only copies the ends.

## What's proved
src/plain.stet gives the rules for searching, locking, coasting and cutting frames, on a plain list
of bits. For every stream and every setting, the tuned code is proved to follow them (proved.stet):

- `emit` is called once for each of those rules' frames, in order, however the input is cut into
  chunks. That goes right down to the chunks' bytes, and covers all of the vector code.
- A push that succeeds gives out every frame that those rules have ready, and leaves `is_locked` as
  they have it.
- A call fails if `emit` does, and for no other reason. The frame that it failed on isn't offered
  again. The other frames of the bits that `bits_read` counts each still come out once.
- A push that fails stops a whole number of bytes into the chunk, or at its end, so you can resume.
  If `finish` fails, calling it again gives out the rest.

A rule could be wrong in both, so these are proved of the frames too (laws.stet). They hold in each
polarity that's followed:

- **Clean streams.** Wherever you tune in to undamaged frames from `encode`, and wherever they stop,
  each whole one from lock onwards comes out as sent, trusted and in its own row. The lock is taken
  at the first whole frame that has a marker after it and isn't forged to send a perfect marker.
- **Lines.** On any stream, a line is the bits after its marker, flipped back if the frame is
  inverted, and unscrambled as described above.
- **Order.** Each frame is in a later row than the one before, and begins at least a frame less
  `max_slip` bits after it.
- **Doubt.** A frame is only trusted if it begins with a marker of its own polarity, and there's
  another such exactly a frame later or the stream ends first. One that the lock realigned to is
  doubtful.
- **Weak markers.** A frame whose line holds a perfect marker is never trusted if all of the marker
  after it arrives and is weak. Nor does it report a slip or a turn to a weak one.
- **Slips.** A slip that's found, however wide, makes the frames on both sides of it doubtful, and
  puts them in neighbouring rows.
- **Polarity.** A frame has its own marker's polarity. If that was missed, it has the polarity of the
  frame before. It has a turn just if it closes with a marker of the other one. With upright only, no
  frame is inverted or has a turn.
- **Taking the lock.** Nothing comes out of a stream in which no marker recurs a frame later in the
  same polarity. A marker that does, with nothing as good in between, begins a frame however bad the
  signal was before, unless an earlier lock gives out a frame across it.
- **Keeping it.** After a marker that's found, or up to `max_misses` misses in a row, the next frame
  comes out if all of it arrives. A marker that's outshone is one of those misses.
- **Losing it.** No more than `max_misses` frames in a row begin without a marker.
- **Measuring a slip.** A slip of up to `max_slip` bits is measured exactly, if all of the marker after
  it arrives and is within `lock_tolerance`, unless it's outshone, and then it's missed. With the
  default settings there's no other exception. Otherwise:
  - With a reach of 6 to 8, a late marker can lose to an earlier match of the other polarity. That
    takes `:either` and a `lock_tolerance` over 10.
  - With a wide reach, a marker can lose to a match that's nearer to the expected place, or as
    near and earlier. And a stream that stops inside a perfect marker that's on time is taken as clean.

These two are proved for `:either`:

- **Inverting.** If you invert every bit of any stream, however damaged, you get the same frames with
  only their polarity changed.
- **Turning.** Say that the lock is held, the frame before has come out, and the next marker is going
  to be on time in the lock's polarity, and isn't outshone with the turn or without it. If the signal
  turns inside the line, that frame has a turn and is doubtful. The frames before it are unchanged, and
  those after it change only in polarity. So on a clean stream, a turn in any line but the first or the
  last spoils that line alone, and marks it.

These two hold whatever the signal:

- It never crashes or hangs, unless `emit` does or there's no memory for a new synchroniser's
  buffers. The one exception is a deliberate panic after 2^56 bits.
- Its buffers keep the size that they start with, which is at most three frames and 73 bytes of
  padding. `push`, `push_bits` and `finish` never allocate, unless `emit` does.

## Where the proofs stop
- On a damaged stream, the laws are about the bits that arrived, and a marker is anything within
  tolerance of one. They don't say that a line is as it was sent, or in its true row of the picture.
  Nor do they stop a line that the receiver repeated from coming out twice. "Limits" has the known
  cases.
- A claim can't ask what a closure was given, so the claims are about a record that's kept by the one
  function that calls `emit`. It's proved that each call of `emit` comes from there, and that each
  recorded frame has one. That the code in between doesn't wrap `emit` in something that alters the
  frame is only tested.
- Claims about `emit` are proved for the closures that this package passes, some of which fail. Your
  own `stet prove` goes through the package's main claims again, which takes about half a minute the
  first time. `stet prove deps` proves them all, in about a minute and a half.
- The laws are about one stream, from a new synchroniser to its `finish`. For what's pushed after
  `finish`, it's proved that each call follows the plain rules and that frames stay in order.
- The code and the claims share the marker's constant, which a test compares with the one above.
- That nothing allocates is checked in this package's own native build, and not again in yours or in
  JavaScript.

## What's checked at run time
These are a caller's mistakes, and no signal can cause them. Where the compiler can't rule one out,
it's tested as the program runs, and panics.

- A setting is outside its range, or `max_slip` is half a frame or more.
- `push_bits` is asked for more bits than its chunk has.

## What's only tested
- The frames match those of a second plain version, on generated streams with every kind of damage
  (tests/model.tests). None comes out before the chunk that decides it.
- The caller gets `emit`'s own failure, and `emit` isn't called again before that.
- If a loss moves the lock to a weak look-alike that's wholly inside each line, and the true markers are
  perfect, no wrong line is trusted and the lock returns to them.
- However short the lines are, one slip that's within reach leaves each in its own row, once.
- Several of the limits above have a worked case, with its exact frames (tests/limits.tests).
- Each default threshold holds at its edge, and rows stay aligned with the picture across a lost
  lock.
- The built code gets through 400 million bits of each kind of signal within 30 s, and gives the
  frames that it gave before it was tuned, from upright or inverted passes (test/).
- A project that adds the package can prove and run the example above. The scripts in slow/, which
  have to be run by hand, check that it can prove all of the package's claims too.
- The simulated pass prints the tables above, and counts just the lines that come out whole.
