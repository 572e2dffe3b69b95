# Notes

## Rules that must always hold
Each holds in both polarities.

1. On a clean stream, every frame from lock onwards comes out exactly as sent, whatever the picture
   shows and wherever I tune in.
2. I get the same frames however I cut the input into chunks.
3. Frames come out in order, and never twice.
4. A frame that was coasted through or realigned is marked as doubtful. A slip that's found, however
   wide, makes the frames on both sides of it doubtful, and puts them in neighbouring rows.
5. A few damaged markers or a slipped bit don't cost me the lock, and too many misses do.
6. No signal, however bad or long, crashes the synchroniser, hangs it, or makes it hold more than a
   few frames.
7. If I follow either polarity and invert every bit of any stream, however damaged, I get the same
   frames, with only their polarity changed.
8. If I follow either polarity, a turn inside a line of an otherwise clean, locked stream spoils that
   line alone, and the marker after it makes it doubtful.
9. A frame whose line holds a perfect marker is never trusted if the marker after it is weak, with
   more than 6 wrong bits. That marker is outshone, and counts as missed. On just those frames, this
   outranks what the other rules say of slips, turns and misses.
10. `stet prove deps` passes in my own project, with nothing copied by hand.

## Other rules
These are the ones that neither SPEC.md nor README.md gives.

- If either polarity is followed, every place is tried in both, with the same tolerance. That goes for
  each search, whatever an earlier lock had, and for each place in reach of an expected marker.
- The lock begins at the first of its two markers, so verifying costs no frame. A slip or a turn
  between them puts off the lock by a frame, and a lone frame never comes out.
- A marker only takes the lock if nothing in the frame after it is as good a match, in any polarity
  that's followed. So on a clean stream, lines that are forged to send a perfect marker put off the
  lock for as long as they last. They don't disturb a lock that's already held.
- A lock never moves to a better marker, even if a forgery has taken it. Rule 9 only gives it misses.
  That rule judges the one marker that's found, and no other place in reach is then tried. If the
  stream ends before any is found, it doesn't apply.
- Any marker that's found, on time or slipped and in either polarity, resets the count of misses.
- Coasted frames come out even if the lock is then lost, so up to `max_misses` doubtful lines of noise
  follow the end of a signal. The search resumes after them.
- With a reach of 8 or less, a frame comes out with the last bit of the marker after it, even an early
  one, or once every place in reach has been tried. With any reach, a marker that's outshone takes no
  longer than one that counts.
- `finish` closes the frames that are still waiting by the places that did arrive. The last frame is
  left out if any of it is missing. It's trusted if it opened on time and the stream ends before the
  marker after it, but is doubtful if the stream goes on for a marker's length with no marker on time.
- Input that's pushed after `finish` is searched afresh, and its positions and rows carry on.
- Row 0 is the first frame that comes out. Other rows go by the distance in bits from the frame before,
  rounded to whole frames, with a half rounded up. So they're off if the receiver gains or loses about
  half a frame or more that the lock doesn't follow. With a reach over 8, a slip that was found is left
  out of that distance, which only shows in a stream that follows `finish`.
