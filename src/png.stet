// Writes a PNG file of 8-bit RGB pixels, a band of rows at a time, so that the whole picture is
// never in memory.
import crc
import io
import parallel
import ./zlib

pub const signature: [u8; 8] = [0x89, 'P', 'N', 'G', '\r', '\n', 0x1a, '\n']
const bytes_per_pixel = 3
const subtract_left: u8 = 1  // The number of PNG's Sub filter.
const band_height = 32
const bands_per_batch = 64

// Common PNG readers, such as libpng, refuse a picture that's wider or taller than this.
pub const longest_side = 1_000_000

// `paint(top, count)` returns the pixels of that many rows. It's called on all cores.
pub fn write(
  width: Int,
  height: Int,
  paint: pure fn(Int, Int) -> List<u8>,
  add: fn([u8]) fails io.Error,
) {
  require 0 < width < 1 << 31, 0 < height < 1 << 31
  proved require width <= longest_side and height <= longest_side

  add(signature)
  add(chunk("IHDR", header(width, height)))
  add(chunk("IDAT", zlib.header))
  var checksum = zlib.Checksum.new()
  band_count = height.ceil_div(band_height)
  for first in 0..band_count by bands_per_batch {
    pieces = parallel.filled_by(min(bands_per_batch, band_count - first), band => {
      top = (first + band) * band_height
      zlib.compress(filter(paint(top, min(band_height, height - top)), width))
    })

    for piece in pieces {
      add(chunk("IDAT", piece.bytes))
      checksum.append(piece.checksum)
    }
  }

  add(chunk("IDAT", zlib.trailer(checksum)))
  add(chunk("IEND", []))
}

fn header(width: Int, height: Int) -> List<u8> {
  var bytes = List<u8>()
  bytes.put_be32(u32(width))
  bytes.put_be32(u32(height))
  bytes + [8, 2, 0, 0, 0]  // 8 bits, RGB, the standard compression and filters, and no interlacing.
}

fn chunk(kind: Str, body: [u8]) -> List<u8> {
  var bytes = List<u8>()
  bytes.put_be32(u32(body.size))
  bytes.extend(kind)
  bytes.extend(body)
  bytes.put_be32(crc.crc32(0, bytes[4..]))
  bytes
}

// Subtracts from each pixel the one to its left, which turns any flat color into zeros.
fn filter(pixels: [u8], width: Int) -> List<u8> {
  stride = width * bytes_per_pixel
  rows = pixels.size / stride
  var filtered = List.filled(rows * (stride + 1), subtract_left)
  for row in 0..rows {
    start = row * (stride + 1) + 1
    filter_row(pixels[row * stride..(row + 1) * stride], edit filtered[start..start + stride])
  }

  filtered
}

simd fn filter_row(row: [u8], edit filtered: [u8]) {
  require filtered.size == row.size, row.size >= bytes_per_pixel

  filtered[..bytes_per_pixel].copy_from(row[..bytes_per_pixel])
  for at in bytes_per_pixel..row.size { filtered[at] = row[at] -% row[at - bytes_per_pixel] }
}
