// Copies a window's pixels into rows of bytes.

import ./window { Window }

// Writes the window's top left pixel at the start of `target`, whose rows are `stride` bytes apart.
pub fn blit(source: Window, pixel_size: Size, edit target: [u8], stride: Size) {
  for y in 0..source.height {
    for x in 0..source.width {
      from = source.offset(x, y)
      to = y * stride + x * pixel_size
      target[to..to + pixel_size].copy_from(source.bytes[from..from + pixel_size])
    }
  }
}
