import random
import ./bits { pack, unpack }
import ./wire { marker }

// Noise with a marker at an offset, some of whose bits are wrong.
fn noise_with_marker(edit rng: random.Rng, offset: Size, errors: Size) -> List<u8> {
  var bits = unpack(rng.bytes(80 + padding))
  bits[offset..offset + 64].copy_from(unpack(marker.be_bytes()))
  for i in rng.sample(List.filled_by(64, i => offset + i), errors) { bits[i] = not bits[i] }
  pack(bits)
}

test "a marker is found in every lane and phase, with just as many wrong bits as are allowed" {
  var rng = random.new(1)
  for offset in 0..520 {
    errors = offset % 13
    bytes = noise_with_marker(edit rng, offset, errors)
    expect find_marker(bytes, 0, 600, errors) == offset
    if errors > 0 { expect find_marker(bytes, 0, 600, errors - 1) is none }
  }
}

type Offset = Int where 0 <= it <= 560

test "only a marker in the range is found" (
  offset: Offset,
  from: Offset,
  to: Offset,
  errors: Tolerance,
) {
  var rng = random.new(offset)
  bytes = noise_with_marker(edit rng, offset, errors)
  expect find_marker(bytes, from, to, errors) == plain_find_marker(bytes, from, to, errors)
  expect find_marker(bytes, offset, offset + 1, errors) == offset
  expect find_marker(bytes, offset, offset, errors) is none
  expect find_marker(bytes, offset + 1, offset + 9, errors) is none
}
