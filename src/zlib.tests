// These two tables are from RFC 1951, section 3.2.5.
const length_bases = [
  3, 4, 5, 6, 7, 8, 9, 10, 11, 13, 15, 17, 19, 23, 27, 31, 35, 43, 51, 59, 67, 83, 99, 115, 131,
  163, 195, 227, 258,
]

const length_extras = [
  0, 0, 0, 0, 0, 0, 0, 0, 1, 1, 1, 1, 2, 2, 2, 2, 3, 3, 3, 3, 4, 4, 4, 4, 5, 5, 5, 5, 0,
]

fn read_symbol(edit reader: low_bits.Reader) -> Int {
  var code = 0
  for _ in 0..7 { code = 2 * code + reader.unsigned(1) }
  if code < 24 { return 256 + code }
  code = 2 * code + reader.unsigned(1)
  if code < 192 { return code - 48 }
  if code < 200 { return 280 + code - 192 }
  144 + 2 * code + reader.unsigned(1) - 400
}

// Reads the fixed and empty stored blocks of a stream, a bit at a time, and checks its checksum.
fn plain_inflate(stream: [u8]) -> List<u8> {
  var reader = low_bits.reader(stream[2..]), output = List<u8>(), is_last = false
  while not is_last {
    is_last = reader.unsigned(1) == 1
    if reader.unsigned(2) == 0 {
      _ = reader.align()
      expect reader.unsigned(32) == 0xffff_0000
      continue
    }

    loop {
      symbol = read_symbol(edit reader)
      if symbol == 256 { break }
      if symbol < 256 {
        output.push(u8(symbol))
      } else {
        length = length_bases[symbol - 257] + reader.unsigned(length_extras[symbol - 257])
        expect reader.unsigned(5) == 0
        output.grow_by(length, output[output.size - 1])
      }
    }
  }

  expect stream[2 + reader.bytes_read().size..] == plain_adler(output).be_bytes()
  output
}

fn plain_adler(bytes: [u8]) -> u32 {
  var a = 1, b = 0
  for byte in bytes {
    a = (a + byte) % 65_521
    b = (b + a) % 65_521
  }

  u32(b * 65_536 + a)
}

fn stream_of(parts: [List<u8>]) -> List<u8> {
  var stream = copy header[..], checksum = Checksum.new()
  for part in parts {
    piece = compress(part)
    stream.extend(piece.bytes)
    checksum.append(piece.checksum)
  }

  stream + trailer(checksum)
}

test "pieces join into one stream" (first: List<u8>, second: List<u8>) {
  expect plain_inflate(stream_of([first, second, first])) == first + second + first
}

test "a run of every length and every byte" {
  parts = List.filled_by(600, size => List.filled(size, u8.wrap(size)))
  expect plain_inflate(stream_of(parts)) == parts.flat_map(part => part)
}

test "a long run is small, and its checksum is reduced on the way" {
  input = List.filled(300_000, u8(255))
  stream = stream_of([input])
  expect stream.size < 2000
  expect plain_inflate(stream) == input
}
