// Helpers that let tests and models treat a stream as a plain list of bits.

pub fn unpack(bytes: [u8]) -> List<Bool> {
  List.filled_by(8 * bytes.size, i => (bytes[i / 8] >> (7 - i % 8)) & 1 == 1)
}

// The last byte is padded with ones, which code that reads too far is likelier to show than zeros.
pub fn pack(bits: [Bool]) -> List<u8> {
  var bytes = List.filled(bits.size.ceil_div(8), u8(0xff))
  for i, bit in bits {
    if not bit { bytes[i / 8] ^= u8(0x80) >> (i % 8) }
  }

  bytes
}

pub fn invert(edit bits: [Bool]) {
  for edit bit in bits { bit = not bit }
}

expect unpack([0xa1]) == [true, false, true, false, false, false, false, true]
expect pack([false, true, false]) == [0x5f]
