// Draws received pictures side by side, as a BMP file. A strip beside each shows what became of
// each line: green if it's trusted, amber if it's doubtful and red if it's lost.

import flywheel { Frame }

const strip_width = 16
const header_size = 54

// A BMP's pixels are blue, green and red, in that order.
const green: [u8; 3] = [90, 160, 40]
const amber: [u8; 3] = [30, 190, 255]
const red: [u8; 3] = [50, 40, 210]

pub fn side_by_side(left: [Frame?], right: [Frame?], line_size: Size) -> List<u8> {
  require left.size == right.size

  var pixels = List<u8>()
  for row in reverse 0..left.size {  // A BMP starts at the bottom.
    draw_line(edit pixels, left[row], line_size)
    draw_line(edit pixels, right[row], line_size)
    pixels.grow_to(pixels.size.round_up(4), 0)
  }

  header(2 * (strip_width + line_size), left.size, pixels.size) + pixels
}

fn draw_line(edit pixels: List<u8>, received: Frame?, line_size: Size) {
  color = if received is some(frame) {
    if frame.is_doubtful() { amber } else { green }
  } else {
    red
  }

  for _ in 0..strip_width { pixels.extend(color) }
  if received is some(frame) {
    for gray in frame.line { pixels.extend([gray; 3]) }
  } else {
    pixels.grow_by(3 * line_size, 0)
  }
}

fn header(width: Int, height: Int, pixel_bytes: Int) -> List<u8> {
  var bytes = copy "BM".bytes
  info_size = 40
  for field in [header_size + pixel_bytes, 0, header_size, info_size, width, height] {
    bytes.put_le32(u32(field))
  }

  bytes.put_le16(1)   // planes
  bytes.put_le16(24)  // bits in a pixel
  bytes.grow_to(header_size, 0)
  bytes
}
