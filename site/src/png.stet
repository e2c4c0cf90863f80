// Writes a picture as a PNG file, with no compression.
import crc

// A row has to fit in one of DEFLATE's stored blocks.
type Width = Int where 1 <= it <= 20_000

// `pixels` has the red, green and blue of each in turn, in rows from the top left.
pub fn encode(pixels: [u8], width: Width) -> List<u8> {
  height = pixels.size / (3 * width)
  var header = List<u8>()
  header.put_be32(u32(width))
  header.put_be32(u32(height))

  // Eight bits to a channel, in RGB, with no interlacing.
  header.extend([8, 2, 0, 0, 0])
  rows = List.filled_by(height, y => concat([[0], pixels[3 * width * y..3 * width * (y + 1)]]))
  concat([
    [0x89],
    "PNG\r\n",
    [0x1a, '\n'],
    chunk("IHDR", header),
    chunk("IDAT", zlib_stream(rows)),
    chunk("IEND", []),
  ])
}

fn chunk(name: Str, body: [u8]) -> List<u8> {
  var bytes = List<u8>()
  bytes.put_be32(u32(body.size))
  bytes.extend(name)
  bytes.extend(body)
  bytes.put_be32(crc.crc32(0, bytes[4..]))
  bytes
}

// Each row is a stored block, and the stream ends with the Adler-32 sum of them all.
fn zlib_stream(rows: [List<u8>]) -> List<u8> {
  var stream: List<u8> = [0x78, 0x01], sum = 1, sum_of_sums = 0
  for y, row in rows {
    stream.push(if y == rows.size - 1 { 1 } else { 0 })
    stream.put_le16(u16(row.size))
    stream.put_le16(~u16(row.size))
    stream.extend(row)
    for byte in row {
      sum = (sum + byte) % 65_521
      sum_of_sums = (sum_of_sums + sum) % 65_521
    }
  }

  stream.put_be16(u16(sum_of_sums))
  stream.put_be16(u16(sum))
  stream
}
