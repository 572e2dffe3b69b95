import random

test "the format, worked by hand" {
  expect encode([0x00, 0xff, 0x8f])
    == [0x54, 0x4a, 0xc2, 0xef, 0xf8, 0x32, 0x9c, 0x6c, 0x9e, 0x87, 0x00]
}

test wrong_bits {
  marker                         => 0
  marker ^ 0x8000_0000_0100_0001 => 3
  ~marker                        => 64
}

expect fewest_wrong_bits(marker ^ 7, :either) == 3
expect fewest_wrong_bits(~marker ^ 7, :either) == 3
expect fewest_wrong_bits(marker ^ 7, :upright_only) == 3
expect fewest_wrong_bits(~marker ^ 7, :upright_only) == 61

test "the marker is unlike itself at every nearby offset" {
  for shift in 1..=16 {
    overlap = u64.max_value() >> shift
    expect ((marker ^ (marker >> shift)) & overlap).count_ones() >= 26
  }
}

test "an inverted marker is unlike an upright one that's up to 10 bits away" {
  for shift in 1..=10 {
    overlap = u64.max_value() >> shift
    expect ((~marker ^ (marker >> shift)) & overlap).count_ones() >= 26
  }
}

test "a line that's full of markers doesn't send any" {
  line = List.filled_by(1024, i => marker.be_bytes()[i % 8])
  expect encode(line).find_all_bytes(marker.be_bytes()) == [0]
}

test "a line is read as the plain version reads it, at any phase, length and polarity" {
  is_inverted = each(false, true)
  var rng = random.new(1)
  for size in [0, 1, 63, 64, 65, 200, 1024, listed_masks - 1, listed_masks, listed_masks + 100] {
    for skipped in 0..8 {
      source = rng.bytes(size + 1)
      var line = rng.bytes(size), expected = rng.bytes(size)
      read_line(source, skipped, is_inverted, edit line)
      plain_read_line(source, skipped, is_inverted, edit expected)
      expect line == expected
    }
  }
}

test "a line that arrives inverted is read as it was sent" {
  var rng = random.new(1)
  sent = rng.bytes(each(5, 200, listed_masks + 100))
  received = encode(sent)[marker_bytes..].map(byte => ~byte) + [0]
  var line = List.filled(sent.size, u8(0))
  read_line(received, 0, true, edit line)
  expect line == sent
}
