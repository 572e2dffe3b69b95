// What the satellite sees: a coast under scattered cloud, with a cyclone out at sea.

pub const width = 1024

// Returns one scan line, from 0 for black to 255 for white.
pub fn line(row: Size) -> List<u8> {
  List.filled_by(width, x => u8((255.0 * brightness(F64(x), F64(row))).to_int_clamped(0, 255)))
}

fn brightness(x: F64, y: F64) -> F64 {
  height = fractal(x / 260.0, y / 260.0) + 0.45 * (0.42 - x / F64(width))
  ground = if height > 0.5 { 0.32 + 0.7 * (height - 0.5) } else { 0.1 }
  ground + (0.97 - ground) * cloud_cover(x - 700.0, y - 380.0)
}

// The cyclone's eye is at the origin. Clouds are twisted around it, and are thicker near it.
fn cloud_cover(x: F64, y: F64) -> F64 {
  radius = (x * x + y * y).sqrt()
  nearness = (-radius / 150.0).exp()
  (sin, cos) = ((6.0 * nearness).sin(), (6.0 * nearness).cos())
  cloud = fractal((x * cos - y * sin) / 120.0 + 40.0, (x * sin + y * cos) / 120.0 + 40.0)
  (3.5 * (cloud - 0.54 + 0.45 * nearness)).clamp(0.0, 1.0) * min(radius / 22.0, 1.0).powi(3)
}

// Noise from 0 to 1, with detail at several scales.
fn fractal(x: F64, y: F64) -> F64 {
  var total = 0.0, scale = 1.0
  for _ in 0..6 {
    total += smooth_noise(x * scale, y * scale) / (2.0 * scale)
    scale *= 2.0
  }

  total
}

fn smooth_noise(x: F64, y: F64) -> F64 {
  (left, top) = (x.floor(), y.floor())
  upper = blend(corner(left, top), corner(left + 1.0, top), x - left)
  lower = blend(corner(left, top + 1.0), corner(left + 1.0, top + 1.0), x - left)
  blend(upper, lower, y - top)
}

fn blend(a: F64, b: F64, t: F64) -> F64 { a + (b - a) * t * t * (3.0 - 2.0 * t) }

// A random number from 0 to 1 that depends only on the point.
fn corner(x: F64, y: F64) -> F64 {
  mixed = (x.bits() ^ y.bits().rotate_left(32)) *% 0x9e37_79b9_7f4a_7c15
  F64(((mixed ^ (mixed >> 29)) *% 0xbf58_476d_1ce4_e5b9) >> 40) / F64(1 << 24)
}
