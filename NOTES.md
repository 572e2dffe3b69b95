# Notes

## Open questions
- **Which frames are doubtful?** SPEC.md names those that were coasted through or realigned. But a
  slip tears the frame *before* the marker that reveals it, so that frame is doubtful here too, as
  is the one before a missed marker.
- **When does "from lock onwards" begin?** Here it's at the first of the two markers that made the
  lock, so verifying costs no frame.

## Rules that must always hold
1. On a clean stream, every frame from lock onwards comes out exactly as sent, whatever the picture
   shows and wherever I tune in.
2. I get the same frames however I cut the input into chunks.
3. Frames come out in order, and never twice.
4. A frame that was coasted through or realigned is marked as doubtful.
5. A few damaged markers or a slipped bit don't cost me the lock, and too many misses do.
6. No signal, however bad or long, crashes the synchroniser, hangs it, or makes it hold more than a
   few frames.
