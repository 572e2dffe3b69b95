// Why the code's loads and shifts give the stream's own bits.

part of bit_stream

pub proof fn shifted_byte_has_bits(bytes: [u8], index: Size, skipped: Int) {
  require index + 1 < bytes.size <= 1 << 48, 0 <= skipped <= 7
  claim every k in 0..8 {
    bit_of(wire.byte_at(bytes, index, skipped), k) == bit_at(bytes, 8 * index + skipped + k)
  }
}

proof fn word_has_bits(bytes: [u8], offset: Size) {
  require offset / 8 + 8 < bytes.size <= 1 << 48
  claim every k in 0..64 {
    has_bit(search.word_at(bytes, offset), 63 - k) == bit_at(bytes, offset + k)
  }

  at = offset / 8
  prove every j in 0..64 {
    has_bit(bytes.load_be64(at), 63 - j) == bit_at(bytes, 8 * at + j)
  }

  prove every k in 0..64 {
    has_bit(search.word_at(bytes, offset), 63 - k)
      == if offset % 8 + k < 64 {
        has_bit(bytes.load_be64(at), 63 - (offset % 8 + k))
      } else {
        bit_of(bytes[at + 8], offset % 8 + k - 64)
      }
  }
}

proof fn top_ones_are_counted(word: u64, count: Int) {
  require 1 <= count <= 64
  claim (word >> (64 - count)).count_ones()
    == range_list(0, count).count(i => has_bit(word, 63 - i))

  top = word >> (64 - count)
  if count > 1 {
    top_ones_are_counted(word, count - 1)

    // Without its lowest bit, `top` is the bits that were just counted.
    prove top >> 1 == word >> (64 - (count - 1))
  }
}

pub proof fn errors_are_counted(bytes: [u8], stream: [Bool], start: Int, position: Int) {
  require holds(bytes, stream, start), start <= position <= stream.size - 64
  require (position - start) / 8 + 8 < bytes.size <= 1 << 48
  claim wrong_bits(search.word_at(bytes, position - start)) == errors_at(stream, position)

  word = search.word_at(bytes, position - start)
  word_has_bits(bytes, position - start)
  top_ones_are_counted(word ^ marker, 64)
  prove every i in 0..64 {
    has_bit(word ^ marker, 63 - i) == (stream[position + i] != has_bit(marker, 63 - i))
  } by {
    bits_differ(word, marker, 63 - i)
  }
}

proof fn bits_differ(a: u64, b: u64, k: Int) {
  claim has_bit(a ^ b, k) == (has_bit(a, k) != has_bit(b, k))
}

pub proof fn byte_is_its_bits(byte: u8, stream: [Bool], at: Int) {
  require 0 <= at <= stream.size - 8, every k in 0..8 { stream[at + k] == bit_of(byte, k) }
  claim byte_in(stream, at) == byte
}

pub proof fn mask_is_as_described(index: Size) {
  require index < 1 << 48
  claim wire.mask_byte(index) == mask(index + 1)

  n = index + 1
  wrapped = u32.wrap(n)

  // Wrapping after each product is the same as wrapping at the end. An importer needs these steps.
  square_wraps(n, n / (1 << 32), Int(wrapped))

  // The same goes for the product with the constant.
  product_wraps(n * n, wrapped *% wrapped)

  // Its top byte is the mask.
  unfold mask(n)
}

proof fn square_wraps(n: Int, high: Int, low: Int) {
  require 0 <= high, 0 <= low, n == high * (1 << 32) + low
  claim n * n % (1 << 32) == low * low % (1 << 32)

  // The rest of the square is a multiple of 2^32.
  prove n * n == low * low + (1 << 32) * (2 * high * low + (1 << 32) * high * high)
}

proof fn product_wraps(square: Int, wrapped: u32) {
  require 0 <= square, wrapped == square % (1 << 32)
  claim Int((wrapped *% 0x9e37_79b1) >> 24) == square * 0x9e37_79b1 % (1 << 32) / (1 << 24)

  // So is the rest of this product.
  prove square * 0x9e37_79b1
    == Int(wrapped) * 0x9e37_79b1 + (1 << 32) * (square / (1 << 32) * 0x9e37_79b1)
}

pub proof fn line_is_read(
  bytes: [u8],
  stream: [Bool],
  start: Int,
  position: Int,
  is_inverted: Bool,
  line: [u8],
) {
  require holds(bytes, stream, start), start <= position <= stream.size - 8 * line.size

  spec at = (position - start) / 8

  require at + line.size < bytes.size <= 1 << 48

  spec source = bytes[at..at + line.size + 1]

  require wire.is_restored(line, line.size, source, (position - start) % 8, is_inverted)

  claim line == line_at(stream, position, line.size, is_inverted)

  flips = wire.flipped_bits(is_inverted)
  prove every i in 0..line.size {
    line[i] == byte_in(stream, position + 8 * i) ^ flips ^ mask(i + 1)
  } by {
    shifted_byte_has_bits(source, i, (position - start) % 8)
    byte_is_its_bits(wire.byte_at(source, i, (position - start) % 8), stream, position + 8 * i)
    mask_is_as_described(i)
  }
}

// No two positions that are up to 16 bits apart can both pass for a marker of the same polarity, at
// any tolerance. For markers of opposite polarities, that only holds up to 10 bits.
pub proof fn nearby_markers_clash(stream: [Bool], position: Int, shift: Int) {
  require 0 <= position, 1 <= shift <= 16, position + shift + 64 <= stream.size

  spec sum = errors_at(stream, position) + errors_at(stream, position + shift)
  spec difference = errors_at(stream, position) - errors_at(stream, position + shift)
  claim 26 <= sum <= 128 - 26
  claim 64 - difference.abs() >= if shift <= 10 { 26 } else { 22 }

  clashes_are_errors(stream, position, shift, 64 - shift)
  marker_is_unlike_itself(shift)
}

// In how many of its first `count` bits the marker differs from itself, `shift` bits on.
spec fn clashes(shift: Int, count: Int) -> Int {
  range_list(0, count).count(i => has_bit(marker, 63 - i) != has_bit(marker, 63 - shift - i))
}

spec fn errors_in(stream: [Bool], position: Int, count: Int) -> Int {
  require 0 <= position, position + count <= stream.size

  range_list(0, count).count(i => stream[position + i] != has_bit(marker, 63 - i))
}

proof fn clashes_are_errors(stream: [Bool], position: Int, shift: Int, count: Int) {
  require 0 <= position, 0 <= shift, 0 <= count, position + shift + count <= stream.size

  spec first = errors_in(stream, position, shift + count)
  spec second = errors_in(stream, position + shift, count)
  claim clashes(shift, count) <= first + second <= shift + 2 * count - clashes(shift, count)
  claim -clashes(shift, count) <= first - second <= shift + clashes(shift, count)

  if count > 0 { clashes_are_errors(stream, position, shift, count - 1) }
}

proof fn marker_is_unlike_itself(shift: Int) {
  require 1 <= shift <= 16

  spec most = 64 - shift - if shift <= 10 { 26 } else { 22 }
  claim 26 <= clashes(shift, 64 - shift) <= most

  word = marker ^ (marker <<% shift)
  top_ones_are_counted(word, 64 - shift)
  prove 26 <= (word >> shift).count_ones() <= most
  prove every i in 0..64 - shift {
    has_bit(word, 63 - i) == (has_bit(marker, 63 - i) != has_bit(marker, 63 - shift - i))
  }
}

pub proof fn perfect_marker_has_its_bits(stream: [Bool], at: Int) {
  require 0 <= at <= stream.size - 64, errors_at(stream, at) == 0
  claim every i in 0..64 { stream[at + i] == has_bit(marker, 63 - i) }
}

proof fn frame_has_bits(line: [u8]) {
  claim every i in 0..64 { frame_for(line)[i] == has_bit(marker, 63 - i) }
  claim every i in 0..8 * line.size {
    frame_for(line)[64 + i] == bit_of(line[i / 8] ^ mask(i / 8 + 1), i % 8)
  }
}

pub proof fn frame_reads_back(stream: [Bool], at: Int, line: [u8]) {
  spec end = at + 64 + 8 * line.size

  require 0 <= at, end <= stream.size, stream[at..end] == frame_for(line)

  claim errors_at(stream, at) == 0 and line_at(stream, at + 64, line.size, false) == line

  prove every i in 0..64 { stream[at + i] == has_bit(marker, 63 - i) }
  prove every i in 0..line.size { byte_in(stream, at + 64 + 8 * i) ^ mask(i + 1) == line[i] } by {
    byte_is_its_bits(line[i] ^ mask(i + 1), stream, at + 64 + 8 * i)
  }
}

pub proof fn bytes_are_the_frame(frame: [u8], line: [u8]) {
  require frame.size == 8 + line.size <= 1 << 48, frame[..8] == marker.be_bytes()
  require every i in 0..line.size { frame[8 + i] == line[i] ^ wire.mask_byte(i) }
  claim bits_of(frame, 8 * frame.size) == frame_for(line)

  frame_has_bits(line)
  prove every i in 0..line.size { frame[8 + i] == line[i] ^ mask(i + 1) } by {
    mask_is_as_described(i)
  }

  prove every i in 0..64 { bit_at(frame, i) == has_bit(marker, 63 - i) }
}

pub proof fn flipping_keeps_line(
  stream: [Bool],
  other: [Bool],
  position: Int,
  size: Int,
  is_inverted: Bool,
) {
  require 0 <= position, 0 <= size, position + 8 * size <= stream.size, other.size == stream.size
  require every at in position..position + 8 * size { other[at] != stream[at] }
  claim line_at(other, position, size, not is_inverted)
    == line_at(stream, position, size, is_inverted)

  prove every i in 0..size {
    byte_in(other, position + 8 * i) == byte_in(stream, position + 8 * i) ^ 0xff
  }
}
