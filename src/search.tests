import random
import ./bits { pack, unpack }
import ./wire { marker }

// Noise with a marker at an offset, some of whose bits are wrong.
fn noise_with_marker(
  edit rng: random.Rng,
  offset: Size,
  errors: Size,
  is_inverted: Bool,
) -> List<u8> {
  var bits = unpack(rng.bytes(80 + padding))
  bits[offset..offset + 64].copy_from(
    unpack((if is_inverted { ~marker } else { marker }).be_bytes())
  )
  for i in rng.sample(List.filled_by(64, i => offset + i), errors) { bits[i] = not bits[i] }
  pack(bits)
}

test "a marker is found in every lane and phase, with just as many wrong bits as are allowed" {
  (polarity, is_inverted) =
    each((Polarity.upright_only, false), (Polarity.either, false), (Polarity.either, true))
  var rng = random.new(1)
  for offset in 0..520 {
    errors = offset % 13
    bytes = noise_with_marker(edit rng, offset, errors, is_inverted)
    expect find_marker(bytes, 0, 600, errors, polarity) == offset
    if errors > 0 {
      expect find_marker(bytes, 0, 600, errors - 1, polarity) is none
    }
  }
}

test "an inverted marker isn't found if only upright ones count" {
  var rng = random.new(1)
  bytes = noise_with_marker(edit rng, 100, 0, true)
  expect find_marker(bytes, 0, 600, each(6, 12), :upright_only) is none
}

type Offset = Int where 0 <= it <= 560

test "only a marker in the range is found" (
  offset: Offset,
  from: Offset,
  to: Offset,
  errors: Tolerance,
  polarity: Polarity,
  is_inverted: Bool,
) {
  var rng = random.new(offset)
  bytes = noise_with_marker(edit rng, offset, errors, is_inverted and polarity is :either)
  expect find_marker(bytes, from, to, errors, polarity)
    == plain_find_marker(bytes, from, to, errors, polarity)
  expect find_marker(bytes, offset, offset + 1, errors, polarity) == offset
  expect find_marker(bytes, offset, offset, errors, polarity) is none
  expect find_marker(bytes, offset + 1, offset + 9, errors, polarity) is none
}
