# Reviews

## 2027-01-07, at 339315c: no bug found
I drove the built package from a caller that isn't committed.

- 12,000 streams with drops, repeats, turns, bursts, planted markers and cut ends gave the same 79,016
  frames as a model in Python. The settings, the chunks and `emit`'s failures were drawn at random.
- I dropped and repeated a word of 8 to 64 bits at every bit of a frame, with lines of 1 to 32 bytes
  and a reach of 64. No torn line was trusted. With lines of 9 bytes or more, the last row was always
  right. For shorter ones, see 1 below.
- 400 million bits of clean frames, noise and bare markers took 4.2 s at worst, with lines of 1 byte to
  10 MB, in chunks from a byte to the whole stream.
- The demo prints both of the README's tables, and runs on 300 seeds with and without `--turns`.
  Finishing twice and pushing after `finish` do what NOTES.md says.

### Gaps for the owner to decide
Each follows from a rule in NOTES.md, and could still hurt a user. Unless it says otherwise, the reach
is 64, lines have 16 bytes, the stream is the frames for a line of `a`s, one of `b`s and so on, and
bits count from 0.

1. **With lines of 8 bytes or less, one lost or repeated word can put every later row off by one.**
   The frames at the slip are doubtful, but the later ones are trusted. README.md only admitted this
   for lost bits and lines of under 8 bytes.
   - With 8-byte lines, drop bits 384 to 447, which are a marker. The `e`s are row 3, not 4.
   - With 8-byte lines, send bits 256 to 319 twice. The `d`s are row 4, not 3, and trusted.
   - With 2-byte lines, send bits 176 to 239 twice. `cc` comes out twice, as rows 2 and 3, both
     doubtful, though the spec says "never twice". The repeated bits pass for a marker that's 16 bits
     early, which is nearer than the perfect one that's 64 late.

   I don't count these as bugs. The first two are the very bits of another slip that the ticket says to
   follow, and the third is the stated price of the first open question in NOTES.md. Should a wide
   reach be refused for such short lines?
2. **Losing exactly a frame's length splices two lines, with no warning,** at any reach. With the default
   reach, drop bits 480 to 671. Row 2 is `ccccdddddddddddd` and trusted, and every later row is one too
   low. README.md didn't list this. It matters if a receiver can drop a buffer that's a whole number of
   frames long. Only a frame counter or a checksum would show it.
3. **A loss beyond the reach can pass for a late slip,** if it's within reach of a whole frame. Drop bits
   512 to 639. Row 2 closes 64 bits late, not with a miss, and the `e`s are row 3, not 4.
4. **A look-alike that's nearer beats a perfect marker that slipped.** Replace bits 520 to 575 with a
   marker and 56 zeros, in a stream of seven frames. Row 2 closes 56 bits early, not 64 late, and the
   last four lines all come out as doubtful noise.
5. **A spoiled last line can be trusted.** In five frames, send bits 884 to 899 twice, or invert from bit
   900. Or drop bits 480 to 543 and end the stream with the marker that moved, which is the second open
   question in NOTES.md. Should a frame whose `closing` is none be doubtful?
6. **Two slips that cancel, or two turns, leave a spoiled line trusted.** Drop bits 460 to 475 and send
   504 to 519 twice, or invert bits 460 to 519.
7. **A forged marker can take the lock and keep it.** Send five frames whose lines each send a perfect
   marker from their fifth byte, and flip one bit in each of the first two true markers. Four wrong
   lines come out, all trusted. It takes lines that are made to defeat the scrambler.
