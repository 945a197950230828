// Reads back a PNG file whose data is one block in DEFLATE's fixed code. It's written from the
// RFCs, and shares nothing with the encoder.
import crc
import cursor/low_bits

const length_bases = [
  3, 4, 5, 6, 7, 8, 9, 10, 11, 13, 15, 17, 19, 23, 27, 31, 35, 43, 51, 59, 67, 83, 99, 115, 131,
  163, 195, 227, 258,
]

const length_bits = [
  0, 0, 0, 0, 0, 0, 0, 0, 1, 1, 1, 1, 2, 2, 2, 2, 3, 3, 3, 3, 4, 4, 4, 4, 5, 5, 5, 5, 0,
]

// Returns the rows of 0xRRGGBB colors.
pub fn decode(file: [u8]) -> List<List<u32>> {
  var compressed = List<u8>(), at = 8
  while at < file.size {
    end = at + 8 + Int(file.load_be32(at))
    if file.load_be32(end) != crc.crc32(0, file[at + 4..end]) { panic("a chunk's CRC is wrong") }
    if file[at + 4..].starts_with("IDAT") { compressed.extend(file[at + 8..end]) }
    at = end + 4
  }

  (width, height) = (Int(file.load_be32(16)), Int(file.load_be32(20)))
  bytes = inflate(compressed)
  if bytes.size != height * (1 + 3 * width) { panic("the size is wrong") }
  bytes.chunks(1 + 3 * width).map(row => {
    if row[0] != 0 { panic("a row has a filter") }
    row[1..].chunks(3).map(rgb => (u32(rgb[0]) << 16) | (u32(rgb[1]) << 8) | u32(rgb[2]))
  })
}

fn inflate(stream: [u8]) -> List<u8> {
  var bits = low_bits.reader(stream[2..]), bytes = List<u8>()
  if bits.unsigned(3) != 0b011 { panic("expected one block in the fixed code") }
  loop {
    symbol = read_symbol(edit bits)
    if symbol == 256 { break }
    if symbol < 256 {
      bytes.push(u8(symbol))
      continue
    }

    length = length_bases[symbol - 257] + bits.unsigned(length_bits[symbol - 257])
    distance = read_code(edit bits, 0, 5) + 1
    if distance > 4 { panic("longer distances aren't supported") }
    for _ in 0..length { bytes.push(bytes[bytes.size - distance]) }
  }

  var low = 1, high = 0
  for byte in bytes {
    low = (low + byte) % 65_521
    high = (high + low) % 65_521
  }

  if stream.load_be32(stream.size - 4) != high * 65_536 + low { panic("the checksum is wrong") }
  bytes
}

fn read_symbol(edit bits: low_bits.Reader) -> Int {
  seven = read_code(edit bits, 0, 7)
  if seven <= 0b0010111 { return 256 + seven }
  eight = read_code(edit bits, seven, 1)
  if eight <= 0b10111111 { return eight - 0b00110000 }
  if eight <= 0b11000111 { return 280 + eight - 0b11000000 }
  144 + read_code(edit bits, eight, 1) - 0b110010000
}

fn read_code(edit bits: low_bits.Reader, so_far: Int, count: Int) -> Int {
  var code = so_far
  for _ in 0..count { code = 2 * code + bits.unsigned(1) }
  code
}
