// Holds the latest stretch of a bit stream, in a buffer that never grows. A position counts bits
// from the start of the stream.

import ./bit_stream { bit_at, bit_of, bits_of, holds }
import ./stretch { Stretch, padding }
import ./wire
import ./prefetch

// It holds the bits from `start` up to `end`. Whatever follows them in `bytes` is junk.
pub type Window {
  bytes: List<u8>,
  pub readonly start: Size,
  pub readonly end: Size,
  pub readonly stream: ProofOnly<List<Bool>>,  // every bit before `end`
} where start <= end, end - start <= 8 * (bytes.size - padding)
  claim @stream.size == @end and holds(@bytes, @stream, @start)

pub fn Window.new(capacity: Int) -> Window {
  require 0 <= capacity <= 1 << 62

  Window { bytes: List.filled(capacity + padding, u8(0)), start: 0, end: 0, stream: proof_only([]) }
}

// How many bytes it can hold.
pub fn Window.capacity(self) -> Int { @bytes.size - padding }

// How many more whole bytes will fit.
pub fn Window.room(self) -> Size { (8 * @capacity() - (@end - @start)) / 8 }

// Adds the first `bit_count` bits of the chunk, which reach into its last byte.
pub fn Window.append(edit self, chunk: [u8], bit_count: Size) {
  require chunk.size == bit_count.ceil_div(8), chunk.size <= @room()
  claim @stream == old @stream + bits_of(chunk, bit_count)
  claim @end == old @end + bit_count
    and @start == old @start
    and @capacity() == (old self).capacity()

  held = @end - @start
  at = held / 8
  if held % 8 != 0 {
    splice(edit @bytes[at..at + chunk.size + 1], held % 8, chunk)
  } else if piece_size <= chunk.size <= max_packet_size {
    copy_packet(chunk, edit @bytes[at..at + chunk.size])
  } else {
    @bytes[at..at + chunk.size].copy_from(chunk)
  }

  prove every i in 0..held { bit_at(@bytes, i) == bit_at(old @bytes, i) }
  @end = position_after(@end, bit_count)
  @stream = proof_only(@stream + bits_of(chunk, bit_count))
}

pub fn position_after(position: Size, bit_count: Size) -> Size {
  Size.of(position + bit_count) else panic("the stream is longer than 2^56 bits")
}

// Drops what it holds, and takes as much of a stretch as will fit, from the byte that a position is
// in.
pub fn Window.move_to(edit self, bits: Stretch, position: Size) {
  proved require bits.start <= position <= bits.end
  claim never allocates
  claim @start == position - (position - bits.start) % 8 and @capacity() == (old self).capacity()
  claim @end == min(bits.end, @start + 8 * @capacity()) and @stream == bits.stream[..@end]

  at = (position - bits.start) / 8
  start = bits.start + 8 * at
  count = min(bits.end - start, 8 * @capacity())
  @bytes[..count.ceil_div(8)].copy_from(bits.bytes[at..at + count.ceil_div(8)])
  (@start, @end) = (start, start + count)
  @stream = proof_only(bits.stream[..@end])
}

// Makes room by dropping the whole bytes that come before a position.
pub fn Window.forget_before(edit self, position: Size) {
  proved require @start <= position <= @end

  dropped = (position - @start) / 8
  @bytes.copy_items(dropped, 0, (@end - @start).ceil_div(8) - dropped)
  @start += 8 * dropped
}

pub fn Window.stretch(self) -> Stretch { Stretch(@bytes, @start, @end, @stream) }

const piece_size = 32
const max_packet_size = 8 * piece_size

// An ordinary copy branches on the size, which the processor can't predict for packets. This always
// moves eight pieces, and the spare ones repeat the last.
simd fn copy_packet(packet: [u8], edit out: [u8]) {
  require piece_size <= packet.size <= max_packet_size, out.size == packet.size
  claim out == packet

  // Packets are often cut from one buffer, and then this is where later ones are.
  for at in 0..max_packet_size by 64 { packet.prefetch(at + prefetch.distance) }
  for piece in 0..8 {
    // The pieces leave no gap.
    invariant every i in 0..min(piece * piece_size, packet.size) { out[i] == packet[i] }

    at = min(piece * piece_size, packet.size - piece_size)
    out[at..at + piece_size].copy_from(packet[at..at + piece_size])
  }
}

// Writes the chunk after the first `kept` bits of `out`.
fn splice(edit out: [u8], kept: Int, chunk: [u8]) {
  require out.size == chunk.size + 1, 1 <= kept <= 7
  claim every i in 0..kept { bit_at(out, i) == bit_at(old out, i) }
  claim every i in 0..8 * chunk.size { bit_at(out, kept + i) == bit_at(chunk, i) }

  first = chunk.first() else return
  out[0] = (out[0] & ~(u8(0xff) >> kept)) | (first >> kept)
  copy_shifted(chunk, 8 - kept, edit out[1..chunk.size])
  out[chunk.size] = chunk[chunk.size - 1] <<% (8 - kept)

  prove every k in 0..kept {
    bit_of(out[chunk.size], k) == bit_of(chunk[chunk.size - 1], 8 - kept + k)
  }

  // The whole bytes in between are the chunk's bits, moved along by `kept`.
  prove every i in 8..8 * chunk.size { bit_at(out, i) == bit_at(chunk, i - kept) } by {
    bit_stream.shifted_byte_has_bits(chunk, i / 8 - 1, 8 - kept)
  }
}

// Fills `out` with the bits of `source`, leaving out the first `skipped` of them.
simd fn copy_shifted(source: [u8], skipped: Int, edit out: [u8]) {
  require source.size == out.size + 1, 0 <= skipped <= 7
  claim every i in 0..out.size { out[i] == wire.byte_at(source, i, skipped) }

  for i in 0..out.size { out[i] = wire.byte_at(source, i, skipped) }
}
