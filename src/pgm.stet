// Reads binary PGM (P5) pictures, with 8 or 16 bits for each pixel.

pub type Picture {
  pub readonly width: Int,
  pub readonly height: Int,
  pub readonly white: u16,  // the highest gray level
  is_wide: Bool,
  raster: [u8],
}

pub table Problem | message: Str {
  not_pgm         | "it isn't a binary PGM file"
  wrong_size      | "its width or height is wrong"
  wrong_length    | "it has too few pixels, or too many"
}

const whitespace = ascii_set(" \t\r\n")
const digits = ascii_set("0123456789")

// Reads a picture that has to have the given size.
pub fn parse(file: [u8], width: Int, height: Int) -> Picture {
  var rest = file.strip_prefix("P5") else fail Problem.not_pgm
  var header = [0; 3]
  for edit number in header {
    rest = skip_separator(rest)
    end = rest.skip(0, digits)
    number = rest[..end].to_int() else fail Problem.not_pgm
    rest = rest[end..]
  }

  [file_width, file_height, white] = header
  has_separator = rest.first() is some(byte) and whitespace.has(byte)
  if not has_separator or not (1 <= white <= 65_535) { fail Problem.not_pgm }
  if file_width != width or file_height != height { fail Problem.wrong_size }

  is_wide = white > 255
  raster = rest[1..]
  if raster.size != width * height * (if is_wide { 2 } else { 1 }) { fail Problem.wrong_length }
  Picture { width, height, white: u16(white), is_wide, raster }
}

// Skips whitespace and comments.
fn skip_separator(bytes: [u8]) -> [u8] {
  var at = bytes.skip(0, whitespace)
  while bytes.get(at) == '#' {
    at = bytes.skip(at + bytes[at..].find_or_end('\n'), whitespace)
  }

  bytes[at..]
}

pub fn Picture.pixel(self, x: Int, y: Int) -> u16 {
  at = y * @width + x
  if @is_wide { (u16(@raster[2 * at]) << 8) | u16(@raster[2 * at + 1]) } else { @raster[at] }
}

// Fills `pixels` with those from (x, y) to the right.
pub simd fn Picture.copy_pixels(self, x: Int, y: Int, edit pixels: [u16]) {
  start = y * @width + x
  if @is_wide {
    bytes = @raster[2 * start..2 * (start + pixels.size)]
    for at in 0..pixels.size {
      pixels[at] = (u16(bytes[2 * at]) << 8) | u16(bytes[2 * at + 1])
    }
  } else {
    bytes = @raster[start..start + pixels.size]
    for at in 0..pixels.size { pixels[at] = bytes[at] }
  }
}
