import ./bits { pack, unpack }

// A block with a marker in its first byte, which has a wrong bit in each nibble that `spoiled`
// names.
fn spoiled_block(phase: Phase, spoiled: u16) -> List<u8> {
  var bits = List.filled(8 * block_size, false)
  bits[phase..phase + 64].copy_from(unpack(marker.be_bytes()))
  for nibble in 0..sampled_nibbles {
    at = 8 + 4 * nibble + (nibble + phase) % 4
    if (spoiled >> nibble) & 1 == 1 { bits[at] = not bits[at] }
  }

  pack(bits)
}

test "by_nibbles keeps a marker with any six nibbles wrong, and none with seven" {
  (polarity, is_inverted) = each((Polarity.upright_only, false), (Polarity.either, true))
  for spoiled in 0..1 << sampled_nibbles {
    block = spoiled_block(spoiled % 8, u16(spoiled))
    is_kept =
      by_nibbles(if is_inverted { block.map(byte => ~byte) } else { block }, polarity) & 1 == 1
    expect is_kept == (spoiled.count_ones() <= max_wrong_nibbles)
  }
}

test "by_first_nibbles keeps a marker just if its first six nibbles are right" {
  (polarity, is_inverted) = each((Polarity.upright_only, false), (Polarity.either, true))
  phase = each(0..8)
  for spoiled in 0..256 {
    block = spoiled_block(phase, u16(spoiled)).map(byte => if is_inverted { ~byte } else { byte })
    expect (by_first_nibbles(block, polarity) & 1 == 1) == (spoiled % 64 == 0)
  }
}
