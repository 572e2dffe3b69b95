# Notes

## Open questions
- **Which frames are doubtful?** SPEC.md names those that were coasted through or realigned. But a
  slip tears the frame *before* the marker that reveals it, so that frame is doubtful here too, as
  is the one before a missed marker.
- **When does "from lock onwards" begin?** Here it's at the first of the two markers that made the
  lock, so verifying costs no frame.
- **Should a lock give way to a better marker?** Here it doesn't. If lines are forged to send a marker
  in one column, a single wrong bit in a true marker lets the forgery take the lock. Sheared lines
  then come out as trusted for as long as it lasts. The alternative is to keep searching while
  locked, and doubt a frame that has a rival in it, which is slower and also doubts good lines.
- **Should the last frame be trusted?** Here it is, if the stream ends before the marker after it, so
  a slip in it goes unnoticed. The alternative is to doubt it, even on a clean stream.
- **Should lines have a checksum?** Here they don't, so a line that's torn by two slips that cancel
  is trusted. A checksum would catch that, but would change the format and doubt speckled lines too.
- **Should a frame be offered again if `emit` fails on it?** Here it isn't, since frames come out
  "never twice". So a caller that wants to retry has to keep a copy.

## Rules that must always hold
1. On a clean stream, every frame from lock onwards comes out exactly as sent, whatever the picture
   shows and wherever I tune in.
2. I get the same frames however I cut the input into chunks.
3. Frames come out in order, and never twice.
4. A frame that was coasted through or realigned is marked as doubtful.
5. A few damaged markers or a slipped bit don't cost me the lock, and too many misses do.
6. No signal, however bad or long, crashes the synchroniser, hangs it, or makes it hold more than a
   few frames.

## Other rules
- A marker only takes the lock if nothing in the frame after it is as good a match. So on a clean
  stream, lines that are forged to send a perfect marker put off the lock for as long as they last,
  and never give wrong frames. They don't disturb a lock that's already held.
- A lone frame never comes out, since its marker can't be verified. The marker has to recur at exactly
  a frame's distance, so a slip in the first frame puts off the lock by a frame.
- A frame comes out with the last bit of the marker after it, even an early one, or once every place
  within `max_slip` has been tried. The last one needs `finish`, and is left out if any of it is
  missing. It's doubtful if the stream goes on for a marker's length with no marker on time.
- Coasted frames come out even if the lock is then lost, so up to `max_misses` doubtful lines of noise
  follow the end of a signal. The search resumes after them.
- Any marker that's found, on time or slipped, resets the count of misses.
- Row 0 is the first frame that comes out. Later rows go by the distance in bits from the frame
  before, rounded to whole frames, so they're off if the receiver gains or loses over half a frame.
- Input that's pushed after `finish` is searched afresh, and its positions and rows carry on.
- If `emit` fails, its frame counts as given out, and the rest of the chunk is left unread.
  `bits_read` says where to resume. If it fails in `finish`, the stream may not have ended yet, so
  call that again.
