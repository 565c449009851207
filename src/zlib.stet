// Writes a zlib stream (RFC 1950 and 1951), as `header`, any number of pieces and a `trailer`.
//
// A filtered picture is mostly runs of one byte, so runs are all that's looked for, and they're
// written in the fixed Huffman code. No piece refers to another, so they can be made in parallel.
import cursor/low_bits

pub const header: [u8; 2] = [0x78, 0x01]

const shortest_run = 3
const longest_run = 258
const end_of_block = 256
const adler_modulus = 65_521

pub data Piece { bytes: List<u8>, checksum: Checksum }

pub fn compress(input: [u8]) -> Piece {
  var writer = low_bits.Writer.new(), checksum = Checksum.new(), at = 0
  writer.put(0b010, 3)  // This block uses the fixed code, and isn't the last.
  while at < input.size {
    repeats = if at > 0 { run_length(input[at..], input[at - 1]) } else { 0 }
    is_run = repeats >= shortest_run
    code = if is_run { run_codes[repeats - shortest_run] } else { symbol_codes[input[at]] }
    count = if is_run { repeats } else { 1 }
    writer.put(code.bits, code.width)
    checksum.add_run(input[at], count)
    at += count
  }

  writer.put(symbol_codes[end_of_block].bits, symbol_codes[end_of_block].width)

  // An empty stored block brings the piece to a whole number of bytes.
  writer.put(0, 3)
  Piece { bytes: writer.finish() + [0, 0, 0xff, 0xff], checksum }
}

// Returns an empty last block, and the checksum of all the input.
pub fn trailer(checksum: Checksum) -> List<u8> {
  var bytes: List<u8> = [0b011, 0]
  bytes.put_be16(u16((checksum.weighted + checksum.size) % adler_modulus))
  bytes.put_be16(u16((checksum.sum + 1) % adler_modulus))
  bytes
}

// Counts the copies of `byte` at the start of `input`, up to the longest run that has a code.
fn run_length(input: [u8], byte: u8) -> Int {
  limit = min(input.size, longest_run)
  eight_copies = u64(byte) * 0x0101_0101_0101_0101
  var length = 0
  while length + 8 <= limit and input.load_le64(length) == eight_copies { length += 8 }
  while length < limit and input[length] == byte { length += 1 }
  length
}

// Bits as they're written, lowest first.
type Code { bits: Int, width: Int }

const symbol_codes: List<Code> = List.filled_by(end_of_block + 1, symbol => symbol_code(symbol))

const run_codes: List<Code> =
  List.filled_by(longest_run - shortest_run + 1, excess => run_code(excess))

fn symbol_code(symbol: Int) -> Code {
  (value, width) = match symbol {
    0..=143 => (0x30 + symbol, 8)
    144..=255 => (0x190 + symbol - 144, 9)
    256..=279 => (symbol - 256, 7)
    else => (0xc0 + symbol - 280, 8)
  }

  // A Huffman code is sent from its highest bit.
  var bits = 0
  for bit in 0..width { bits = (bits << 1) | ((value >> bit) & 1) }
  Code { bits, width }
}

// Returns the symbol, extra bits and distance of a run that's `excess` longer than the shortest.
fn run_code(excess: Int) -> Code {
  is_longest = excess == longest_run - shortest_run
  extra_width = if is_longest { 0 } else { max(u64(excess).bit_width() - 3, 0) }
  symbol =
    symbol_code(if is_longest { 285 } else { 257 + 4 * extra_width + (excess >> extra_width) })
  extra = excess % (1 << extra_width)

  // A distance of 1 is five zero bits.
  Code { bits: symbol.bits | (extra << symbol.width), width: symbol.width + extra_width + 5 }
}

// Adler-32's two sums. They leave out its starting 1, so that pieces are easy to join.
pub type Checksum { sum: Int, weighted: Int, size: Int }

pub fn Checksum.new() -> Checksum { Checksum { sum: 0, weighted: 0, size: 0 } }

fn Checksum.add_run(edit self, byte: u8, count: Int) {
  @weighted += count * @sum + count * (count + 1) / 2 * byte
  @sum += count * byte
  @size += count

  // Reducing is slow, so it waits until the sums are large.
  if @weighted >= 1 << 40 {
    @sum %= adler_modulus
    @weighted %= adler_modulus
  }
}

pub fn Checksum.append(edit self, next: Checksum) {
  @weighted = (@weighted + (next.size % adler_modulus) * @sum + next.weighted) % adler_modulus
  @sum = (@sum + next.sum) % adler_modulus
  @size += next.size
}
