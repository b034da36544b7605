// Reads the kind of PNG that a canvas writes, so that a test can look at a saved picture.
import gzip
import ../../rules/color { Color }

const bytes_per_pixel = 4

// Each row of `bytes` is one byte that names a filter, and then the row's pixels.
pub type Bitmap { pub readonly width: Int, pub readonly height: Int, bytes: List<u8> }

pub fn Bitmap.color_at(self, x: Int, y: Int) -> Color {
  at = y * row_size(@width) + 1 + x * bytes_per_pixel
  Color(@bytes[at], @bytes[at + 1], @bytes[at + 2])
}

fn row_size(width: Int) -> Int { 1 + width * bytes_per_pixel }

pub fn decode(file: [u8]) -> Bitmap {
  // Eight bits for each of red, green, blue and alpha, and no interlacing.
  expect file[1..4] == "PNG".bytes and file[24..29] == [8, 6, 0, 0, 0]
  (width, height) = (number_at(file, 16), number_at(file, 20))
  var bytes = gzip.decompress(image_data(file), format: :zlib)
  expect bytes.size == height * row_size(width)
  for row in 0..height { unfilter(edit bytes, row, row_size(width)) }
  Bitmap { width, height, bytes }
}

fn number_at(file: [u8], at: Int) -> Int { file.be32(at) else panic("the file is cut short") }

// A chunk is a length, a name, its contents and a checksum.
fn image_data(file: [u8]) -> List<u8> {
  var joined = List<u8>(), at = 8
  while at < file.size {
    end = at + 8 + number_at(file, at)
    if file[at + 4..at + 8] == "IDAT".bytes { joined.extend(file[at + 8..end]) }
    at = end + 4
  }

  joined
}

// Each byte is stored as its difference from a guess, which is made from the pixels before it.
fn unfilter(edit bytes: [u8], row: Int, size: Int) {
  filter = bytes[row * size]
  for column in 1..size {
    at = row * size + column
    (has_left, has_above) = (column > bytes_per_pixel, row > 0)
    left = if has_left { Int(bytes[at - bytes_per_pixel]) } else { 0 }
    above = if has_above { Int(bytes[at - size]) } else { 0 }
    corner = if has_left and has_above { Int(bytes[at - size - bytes_per_pixel]) } else { 0 }
    guess = match filter {
      0 => 0
      1 => left
      2 => above
      3 => (left + above) / 2
      4 => paeth(left, above, corner)
      else => panic("no such filter")
    }

    bytes[at] = u8.wrap(guess + bytes[at])
  }
}

// Picks whichever of the three is nearest to where their slope leads.
fn paeth(left: Int, above: Int, corner: Int) -> Int {
  estimate = left + above - corner
  var nearest = left
  if (estimate - above).abs() < (estimate - nearest).abs() { nearest = above }
  if (estimate - corner).abs() < (estimate - nearest).abs() { nearest = corner }
  nearest
}
