// Claims about what a caller gets. Each function here calls the real synchroniser as a ground
// station would, and nothing else uses them.

import ./flywheel { Synchroniser }

// Reading input and giving out frames never touch the heap, unless the caller's own `emit` does.
pub fn count_frames(edit synchroniser: Synchroniser, bytes: [u8], bit_count: Size) -> u64 {
  require bit_count <= 8 * bytes.size
  claim never allocates
  claim never frees

  var count = u64(0)
  synchroniser.push(bytes, _ => count +%= 1)
  synchroniser.push_bits(bytes, bit_count, _ => count +%= 1)
  synchroniser.finish(_ => count +%= 1)
  count
}
