# Reviews

## 2027-01-07, at 339315c: no bug found
I drove the built package from a caller that isn't committed.

- 12,000 streams with drops, repeats, turns, bursts, planted markers and cut ends gave the same 79,016
  frames as a model in Python. The settings, the chunks and `emit`'s failures were drawn at random.
- I dropped and repeated a word of 8 to 64 bits at every bit of a frame, with lines of 1 to 32 bytes
  and a reach of 64. No torn line was trusted. With lines of 9 bytes or more, the last row was always
  right. For shorter ones, see 1 below.
- 400 million bits of clean frames, noise and bare markers took 4.2 s at worst, with lines of 1 byte to
  10 MB, in chunks from a byte to the whole stream.
- The demo prints both of the README's tables, and runs on 300 seeds with and without `--turns`.
  Finishing twice and pushing after `finish` do what NOTES.md says.

### Gaps for the owner to decide
Each follows from a rule in NOTES.md, and could still hurt a user. Unless it says otherwise, the reach
is 64, lines have 16 bytes, the stream is the frames for a line of `a`s, one of `b`s and so on, and
bits count from 0.

1. **With lines of 8 bytes or less, one lost or repeated word can put every later row off by one.**
   The frames at the slip are doubtful, but the later ones are trusted. README.md only admitted this
   for lost bits and lines of under 8 bytes.
   - With 8-byte lines, drop bits 384 to 447, which are a marker. The `e`s are row 3, not 4.
   - With 8-byte lines, send bits 256 to 319 twice. The `d`s are row 4, not 3, and trusted.
   - With 2-byte lines, send bits 176 to 239 twice. `cc` comes out twice, as rows 2 and 3, both
     doubtful, though the spec says "never twice". The repeated bits pass for a marker that's 16 bits
     early, which is nearer than the perfect one that's 64 late.

   I don't count these as bugs. The first two are the very bits of another slip that the ticket says to
   follow, and the third is the stated price of the first open question in NOTES.md. Should a wide
   reach be refused for such short lines?
2. **Losing exactly a frame's length splices two lines, with no warning,** at any reach. With the default
   reach, drop bits 480 to 671. Row 2 is `ccccdddddddddddd` and trusted, and every later row is one too
   low. README.md didn't list this. It matters if a receiver can drop a buffer that's a whole number of
   frames long. Only a frame counter or a checksum would show it.
3. **A loss beyond the reach can pass for a late slip,** if it's within reach of a whole frame. Drop bits
   512 to 639. Row 2 closes 64 bits late, not with a miss, and the `e`s are row 3, not 4.
4. **A look-alike that's nearer beats a perfect marker that slipped.** Replace bits 520 to 575 with a
   marker and 56 zeros, in a stream of seven frames. Row 2 closes 56 bits early, not 64 late, and the
   last four lines all come out as doubtful noise.
5. **A spoiled last line can be trusted.** In five frames, send bits 884 to 899 twice, or invert from bit
   900. Or drop bits 480 to 543 and end the stream with the marker that moved, which is the second open
   question in NOTES.md. Should a frame whose `closing` is none be doubtful?
6. **Two slips that cancel, or two turns, leave a spoiled line trusted.** Drop bits 460 to 475 and send
   504 to 519 twice, or invert bits 460 to 519.
7. **A forged marker can take the lock and keep it.** Send five frames whose lines each send a perfect
   marker from their fifth byte, and flip one bit in each of the first two true markers. Four wrong
   lines come out, all trusted. It takes lines that are made to defeat the scrambler.

## 2027-01-07, at 00a9281: one small bug in the demo, and none in the package
I looked where the review above didn't, from callers that aren't committed.

- **Other builds.** 1,000 damaged streams, with lines of 1 to 5,000 bytes, gave the same 7,705 frames
  in a release, a development build, one without AVX-512, JavaScript and Wasm.
- **The version before wide slips (5af5ba3).** The 594 of those streams with a reach of 8 or less gave
  the same frames. In 108 timed mixes of signal, line size, reach and chunk size, frames came out in
  the same chunks, and took 0.89 to 1.13 times as long, with a median of 0.99.
- **Importers.** A station whose `emit` writes and can fail was proved and released. Another read 19
  billion bits from a pipe, with every row, position and line right, in under 14 MB.
- **The demo's counts.** I compared its frames with the lines that were sent, on 400 seeds with and
  without `--turns`. Every row was right, and the only spoiled lines that were trusted had two slips
  or two turns. Extreme seeds work, and bad picture paths are reported.
- **Ordinary pictures that resemble a marker.** I searched flat lines and ramps. See gap 1.

### Bug
1. **The demo leaves out of "survived" a line that's whole, if its marker had a slip or a turn in it.**
   It's minor: about one line in a pass, on a few seeds in a hundred, and I found none on the default.
   - Input: `tmp/demo --seed 91 --turns --picture tmp/pass.bmp`.
   - Right answer: 95 of lines 200-299 survive. README.md says that a line does "if it comes out in its
     own row with every pixel in place, however speckled". In the right half of the picture, only rows
     215, 248, 258, 274 and 287 are spoiled. Row 290, which opened 1 bit late, is the line that was sent,
     with one wrong bit in each of pixels 30, 107, 403, 567 and 978.
   - What it did: it printed 94. Row 599 of `--seed 45`, without `--turns`, is left out in the same way.

### Gaps for the owner to decide
Settings are the defaults unless it says otherwise, and bits count from 0.

1. **A picture that nobody forged can capture the lock, and then every line is wrong and trusted.**
   README.md lists this only for forged lines. Send 100 frames of the test ramp whose byte i is
   (246 + i) mod 256. Each has an inverted marker with 12 wrong bits, 3,190 bits from its start.
   - With a `search_tolerance` of 12, flip the first 13 bits of the second marker. All 99 lines that
     come out are wrong and trusted, though every later marker is perfect.
   - With the defaults, drop bits 20,000 to 23,189. The last 96 lines are wrong and trusted.

   It's rare. It needs the same look-alike in line after line, and of the 1,280 flat lines and gentle
   ramps of 1,024 bytes that I tried, only this one and its negative have one. It follows from "A lock
   doesn't give way to a better marker" in NOTES.md. Should it give way, or at least doubt such lines?
2. **Repeating exactly a frame's length splices two lines, or gives one twice, with no warning.**
   README.md's list of lines that pass as trusted has only the loss of that length. Lines here have 16
   bytes, and are `a`s, `b`s and so on.
   - Send bits 480 to 671 twice. Row 3 is `ddddcccccccccccc` and trusted, and later rows are one too high.
   - Send bits 384 to 575 twice. The `c`s are rows 2 and 3, both trusted.
3. **`stet prove deps` fails in a project that adds the package.** `stet add` suggests that command, and
   `stet doc REVIEW.packages` tells users to have CI run it. In a new project with the README's example,
   it gives up after over four minutes, on the claims at proved.stet:47 and 48. A comment there says
   that they need their files in proofs/found/, and `stet add` reports that it doesn't copy that folder.
   I don't count it as a bug, since README.md promises only a plain `stet prove`, which passes.
4. **The demo counts lines of pure noise as having survived.** With the default seed, rows 550 to 553
   are coasted through behind the mast, and each has about 4,100 of its 8,192 bits wrong. They're 4 of
   the flywheel's 853 lines, and of its lead of 87. Some such rows count on 374 of 400 seeds. README.md
   does say "however speckled", and the ticket keeps the table as it is. Should a line with no signal count?
