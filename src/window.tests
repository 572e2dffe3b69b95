import random
import ./bits { pack, unpack }

type Step = append(u8) | forget(u8)

test "a window agrees with a plain list of bits" (steps: List<Step>, seed: u32) {
  var rng = random.new(seed), window = Window.new(40), stream = List<Bool>()
  for step in steps {
    match step {
      :append(wanted) => {
        chunk = List.filled_by(min(Int(wanted), 8 * window.room()), _ => rng.chance(0.5))
        window.append(pack(chunk), chunk.size)
        stream.extend(chunk)
      }
      :forget(count) => {
        position = min(window.start + count, window.end)
        window.forget_before(position)
        expect position - 8 < window.start <= position
      }
    }

    expect window.end == stream.size
    position = rng.between(window.start, window.end)
    var rest = List.filled((window.end - position) / 8, u8(0))
    window.stretch().read_line(position, false, edit rest)
    wire.scramble(edit rest)
    expect unpack(rest) == stream[position..position + 8 * rest.size]
    if rest.size >= 8 {
      expect window.stretch().word_at(position) == rest.load_be64(0)
    }
  }
}

test "forgetting spent bytes makes room in a window" {
  var window = Window.new(3)
  window.append([1, 2, 3], 17)
  expect window.room() == 0
  window.forget_before(16)
  expect window.room() == 2
}

test "moving to a stretch takes as much as fits, from the byte that the position is in" {
  bytes = List.filled_by(6 + padding, i => u8(i))
  bits =
    Stretch(bytes, 1003, 1050, proof_only(range_list(0, 1003).map(_ => false) + bits_of(bytes, 47)))
  var window = Window.new(3)
  window.move_to(bits, 1020)
  expect (window.start, window.end) == (1019, 1043) and window.bytes[..3] == [2, 3, 4]
  window.move_to(bits, 1035)
  expect (window.start, window.end) == (1035, 1050) and window.bytes[..2] == [4, 5]
}

test "a chunk of any size is kept whole, whichever way it's copied" {
  var rng = random.new(1)
  for size in 0..max_packet_size + 10 {
    var window = Window.new(3 + size)
    sent = rng.bytes(3 + size)
    window.append(sent[..3], 24)
    window.append(sent[3..], 8 * size)
    expect window.bytes[..3 + size] == sent
  }
}
