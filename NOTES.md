# Notes

## Open questions
- **Should short lines be refused outright if the receiver slips whole words?** Lines of 7 bytes or
  less can't be given a reach of 64, but such a word can still pass for a smaller slip. With 2-byte
  lines and a reach of 39, sending bits 176 to 239 twice still gives `cc` twice. Those are the bits of
  a slip that has to be followed, so README.md gives it as a limit on slips beyond the reach.

## Rules that must always hold
Each holds in both polarities.

1. On a clean stream, every frame from lock onwards comes out exactly as sent, whatever the picture
   shows and wherever I tune in.
2. I get the same frames however I cut the input into chunks.
3. Frames come out in order, and never twice.
4. A frame that was coasted through or realigned is marked as doubtful.
5. A few damaged markers or a slipped bit don't cost me the lock, and too many misses do.
6. No signal, however bad or long, crashes the synchroniser, hangs it, or makes it hold more than a
   few frames.
7. If I follow either polarity and invert every bit of any stream, however damaged, I get the same
   frames, with only their polarity changed.
8. If I follow either polarity, a turn inside a line of an otherwise clean, locked stream spoils that
   line alone, and the marker after it makes it doubtful.
9. A slip that's found, however wide, makes the frames on both sides of it doubtful, and puts them in
   neighbouring rows.
10. A reach of 8 or less gives the frames that it gave before wider ones were allowed, as soon and as
    fast.
11. A frame whose line holds a perfect marker is never trusted if the marker after it is weak, with
    more than 6 wrong bits. That marker counts as missed. On just those frames, this outranks rules 5
    and 8 to 10, and the rules below on slips, turns and misses.
12. Rule 11 holds no frame back, and doesn't slow a clean stream.
13. `stet prove deps` passes in my own project, with nothing copied by hand.

## Other rules
- Either polarity is followed by default. An inverted marker has all 64 bits flipped, and the same
  tolerances. With upright only, it's no marker at all, and no frame is inverted or has a turn.
- Every search tries both polarities, whatever an earlier lock had. A marker has to recur in its own
  polarity, so a turn in the first frame puts off the lock by a frame.
- A marker only takes the lock if nothing in the frame after it is as good a match, in either
  polarity. So on a clean stream, lines that are forged to send a perfect marker put off the lock for
  as long as they last, and never give wrong frames. They don't disturb a lock that's already held.
- The lock begins at the first of its two markers, so verifying costs no frame.
- A lock doesn't move to a better marker, even if a forgery has taken it. Rule 11 only gives it misses.
- Rule 11 is applied to the one marker that's found, and no other place in reach is then tried. If the
  stream ends before any is found, it doesn't apply.
- A lone frame never comes out, since its marker can't be verified. The marker has to recur at exactly
  a frame's distance, so a slip in the first frame puts off the lock by a frame.
- Settings with a reach of half a frame or more, counting the marker, are refused as they're built.
- Each place in reach of an expected marker is tried in both polarities, with the same tolerance. A
  marker of the other polarity is a turn, and the lock takes its polarity. A missed marker leaves the
  polarity as it was.
- With a reach of 8 or less, the earlier of two matches counts, even if the later is the true marker.
- With a reach over 8, the match that's nearest to the expected place counts, or the earlier of two
  that are as near. So a wide slip is measured wrongly if something nearer passes for a marker.
- A stream that stops inside a perfect marker that's on time is clean. With a reach over 8, that holds
  even if its last line ends like a marker, so a slip that looks the same isn't reported.
- A frame is read in the lock's polarity at its own marker. If that's inverted, its whole line is
  flipped back. The part of a line that follows a turn isn't repaired.
- The frame before a slipped or missed marker is doubtful, and so is the one before a turn. A turn
  alone doesn't make the next frame doubtful.
- Lines have no checksum, so two slips that cancel, or two turns, leave a line trusted.
- A frame comes out with the last bit of the marker after it, even an early one, or once every place
  within `max_slip` has been tried. With a reach over 8, it waits for every place unless that marker
  is on time. A weak marker that counts as missed takes no longer than one that doesn't.
- `finish` gives out the frames that are still waiting, by the places that did arrive. With a reach
  over 8, there may be several. The last frame is left out if any of it is missing. It's trusted if it
  opened on time and the stream ends before the marker after it, but is doubtful if the stream goes on
  for a marker's length with no marker on time.
- Coasted frames come out even if the lock is then lost, so up to `max_misses` doubtful lines of noise
  follow the end of a signal. The search resumes after them.
- Any marker that's found, on time or slipped and in either polarity, resets the count of misses.
- Row 0 is the first frame that comes out. The frame after a slip that's found is in the next row. Other
  rows go by the distance in bits from the frame before, rounded to whole frames, so they're off if
  the receiver gains or loses over half a frame that the lock doesn't follow. With a reach over 8,
  a slip that was found is left out of that distance.
- Input that's pushed after `finish` is searched afresh, and its positions and rows carry on.
- If `emit` fails, its frame counts as given out and isn't offered again. The rest of the chunk is left
  unread, and `bits_read` says where to resume. If it fails in `finish`, the stream may not have ended
  yet, so call that again.
