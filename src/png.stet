// Writes a PNG with a palette. It only compresses runs, which are most of a fault map.
import crc
import cursor/low_bits

pub type Color = [u8; 3]

// Each row has a palette index for each pixel, and all of them are the same size.
pub fn encode(palette: [Color], rows: [List<u8>]) -> List<u8> {
  require 1 <= palette.size <= 256, rows.size > 0

  var header = List<u8>()
  header.put_be32(u32(rows[0].size))
  header.put_be32(u32(rows.size))
  header.extend([8, 3, 0, 0, 0])  // 8 bits for each pixel, a palette, and no interlacing

  var file: List<u8> = [0x89, 'P', 'N', 'G', '\r', '\n', 0x1a, '\n']
  add_chunk(edit file, "IHDR", header)
  add_chunk(edit file, "PLTE", palette.flat_map(color => copy color[..]))
  add_chunk(edit file, "IDAT", compress(rows))
  add_chunk(edit file, "IEND", [])
  file
}

fn add_chunk(edit file: List<u8>, kind: [u8], body: [u8]) {
  file.put_be32(u32(body.size))
  file.extend(kind)
  file.extend(body)
  file.put_be32(crc.crc32(crc.crc32(0, kind), body))
}

// A zlib stream (RFC 1950) of one block with the fixed codes (RFC 1951).
fn compress(rows: [List<u8>]) -> List<u8> {
  var bits = low_bits.Writer.append_to([0x78, 0x01]), checksum = Adler {}
  bits.put(0b011, 3)  // the last block, with fixed codes
  for row in rows {
    line = concat([[0], row])  // The 0 says that the row isn't filtered.
    checksum.add(line)
    for run in line.chunks_by(byte => byte) { put_run(edit bits, run[0], run.size) }
  }

  put_symbol(edit bits, end_of_block)
  var stream = bits.finish()
  stream.put_be32(u32(checksum.high * 65_536 + checksum.low))
  stream
}

data Adler { low: Int = 1, high: Int = 0 }

fn Adler.add(edit self, line: [u8]) {
  for piece in line.chunks(4096) {
    for byte in piece {
      @low += byte
      @high += @low
    }

    @low %= 65_521
    @high %= 65_521
  }
}

const end_of_block = 256
const shortest_copy = 3
const longest_copy = 258

// After the first eight, each four symbols stand for twice as many lengths as the four before.
fn put_length(edit bits: low_bits.Writer, length: Int) {
  if length == longest_copy { return put_symbol(edit bits, 285) }
  excess = length - shortest_copy
  extra_bits = max(excess.bit_width() - 3, 0)
  put_symbol(edit bits, 257 + 4 * extra_bits + (excess >> extra_bits))
  bits.put(excess, extra_bits)
}

// Writes the byte once, and then copies of what's one byte back.
fn put_run(edit bits: low_bits.Writer, byte: u8, size: Int) {
  put_symbol(edit bits, byte)
  var left = size - 1
  while left >= shortest_copy {
    length = min(left, longest_copy)
    put_length(edit bits, length)
    bits.put(0, 5)  // the code for a distance of 1
    left -= length
  }

  for _ in 0..left { put_symbol(edit bits, byte) }
}

fn put_symbol(edit bits: low_bits.Writer, symbol: Int) {
  (code, width) = match symbol {
    0..=143 => (0x30 + symbol, 8)
    144..=255 => (0x190 + symbol - 144, 9)
    256..=279 => (symbol - 256, 7)
    else => (0xc0 + symbol - 280, 8)
  }

  // Unlike other fields, a code goes out highest bit first.
  bits.put(u16(code).reverse_bits() >> (16 - width), width)
}
