// Writes a PNG picture with 8 bits each of red, green and blue.
//
// A map is mostly runs of one color, so the only compression is "repeat the last pixel", written in
// DEFLATE's fixed code (RFC 1951).
import crc
import cursor/low_bits

// A color is written as 0xRRGGBB.
pub type Color = u32

const signature: List<u8> = [0x89, 'P', 'N', 'G', '\r', '\n', 0x1a, '\n']
const chunk_size = 1 << 20
const end_of_block = 256

// One match repeats at most 258 bytes.
const max_repeat = 258 / 3

// `paint` is called for each row from the top, and fills in its colors.
pub fn encode(width: u32, height: u32, paint: fn(Int, edit [Color])) -> List<u8> {
  require width > 0, height > 0

  var stream = Stream.new(), colors = List.filled(width, Color(0))
  for row in 0..Int(height) {
    paint(row, edit colors)
    stream.add_row(colors)
  }

  var file = copy signature
  rgb_format: List<u8> = [8, 2, 0, 0, 0]
  add_chunk(edit file, "IHDR", concat([width.be_bytes(), height.be_bytes(), rgb_format]))
  for piece in stream.finish().chunks(chunk_size) { add_chunk(edit file, "IDAT", piece) }
  add_chunk(edit file, "IEND", [])
  file
}

fn add_chunk(edit file: List<u8>, kind: Str, contents: [u8]) {
  file.put_be32(u32(contents.size))
  file.extend(kind)
  file.extend(contents)
  file.put_be32(crc.crc32(crc.crc32(0, kind), contents))
}

// A zlib stream (RFC 1950) of one block. The two sums are its Adler-32 checksum.
type Stream { bits: low_bits.Writer, sum: Int = 1, sum_of_sums: Int = 0 }

fn Stream.new() -> Stream {
  var bits = low_bits.Writer.append_to([0x78, 0x01])
  bits.put(0b011, 3)  // This is the last block, and it uses the fixed code.
  Stream { bits }
}

fn Stream.add_row(edit self, colors: [Color]) {
  @put_symbol(0)  // The row has no filter.
  @add_to_checksum(0)
  var at = 0
  while at < colors.size {
    color = colors[at]
    var repeats = 0
    at += 1
    while at < colors.size and colors[at] == color {
      repeats += 1
      at += 1
    }

    @add_run(color, repeats)
  }
}

fn Stream.add_run(edit self, color: Color, repeats: Size) {
  [_, red, green, blue] = color.be_bytes()
  for byte in [red, green, blue] { @put_symbol(byte) }
  for done in 0..repeats by max_repeat { @put_repeat(min(repeats - done, max_repeat)) }
  for _ in 0..=repeats {
    for byte in [red, green, blue] { @add_to_checksum(byte) }
  }
}

// Writes a match that starts one pixel back.
fn Stream.put_repeat(edit self, pixels: Int) {
  require 1 <= pixels <= max_repeat

  // Past the first eight lengths, there are four symbols for each power of two.
  excess = u32(3 * pixels - 3)
  extra_bits = max(excess.bit_width() - 3, 0)
  if pixels == max_repeat {
    @put_symbol(285)
  } else {
    @put_symbol(257 + 4 * extra_bits + Int(excess >> extra_bits))
    @bits.put(Int(excess) % (1 << extra_bits), extra_bits)
  }

  @put_code(2, 5)  // This is the code for a distance of three bytes.
}

fn Stream.put_symbol(edit self, symbol: Int) {
  match symbol {
    0..=143 => @put_code(0x30 + symbol, 8)
    144..=255 => @put_code(0x190 + symbol - 144, 9)
    256..=279 => @put_code(symbol - 256, 7)
    else => @put_code(0xc0 + symbol - 280, 8)
  }
}

// Unlike other fields, a Huffman code is written from its highest bit.
fn Stream.put_code(edit self, code: Int, size: Int) {
  require 1 <= size <= 9

  @bits.put(Int(u32(code).reverse_bits() >> (32 - size)), size)
}

inline fn Stream.add_to_checksum(edit self, byte: u8) {
  @sum += byte
  @sum_of_sums += @sum

  // Dividing is slow, so it's put off until the sums are large.
  if @sum_of_sums > 1 << 60 { @reduce_checksum() }
}

fn Stream.reduce_checksum(edit self) {
  @sum %= 65_521
  @sum_of_sums %= 65_521
}

fn Stream.finish(take self) -> List<u8> {
  @put_symbol(end_of_block)
  @reduce_checksum()
  var bytes = (take @bits).finish()
  bytes.put_be16(u16(@sum_of_sums))
  bytes.put_be16(u16(@sum))
  bytes
}
