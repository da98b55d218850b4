// A finished crosswalk, as bytes that are saved whole and queried where they lie.
//
//   5 bytes   "XWLK" and the format's version
//   contents  as format1/contents.stet describes
//   4 bytes   the CRC-32C of all the rest, little-endian

import crc
import cursor
import ./damage { Damaged }
import ./format1/contents as format1
import ./statement { Amount, Unknown }

const magic = "XWLK"
const version: u8 = 1
const header_size = 5
const checksum_size = 4

// Returns an image of what a function appends.
pub fn encode(write_contents: fn(edit List<u8>)) -> List<u8> {
  var bytes = concat([magic, [version]])
  write_contents(edit bytes)
  bytes.put_le32(crc.crc32c(0, bytes))
  bytes
}

// An open image, which borrows its bytes. Only the companies' names and the distinct pack sizes are
// decoded, so it keeps nothing for each code.
pub type Image { contents: format1.Contents }

// Checks every part of an image, which takes time in proportion to its size. So open it once.
pub fn Image.open(bytes: [u8]) -> Image fails Damaged {
  read_parts(unsealed(bytes)) catch cursor.Error(_) { fail :malformed("a part runs past the end") }
}

// Checks the header and the checksum, and returns all that comes before the checksum.
fn unsealed(bytes: [u8]) -> [u8] fails Damaged {
  if bytes.size < header_size + checksum_size or not bytes.starts_with(magic) { fail :not_an_image }
  if bytes[magic.size] != version { fail :unknown_version(bytes[magic.size]) }
  body = bytes[..bytes.size - checksum_size]
  if crc.crc32c(0, body) != bytes.load_le32(body.size) { fail :wrong_checksum }
  body
}

fn read_parts(body: [u8]) -> Image {
  var input = cursor.new(body)
  _ = input.bytes(header_size)
  contents = format1.Contents.read(edit input)
  if not input.is_at_end() { fail Damaged.malformed("there's more after the last part") }
  Image { contents }
}

pub fn Image.code_count(self) -> Size { @contents.code_count() }

// Returns the same goods in another company's terms, or none if it has no code for the item.
pub fn Image.translate(self, amount: Amount, to: Str) -> Amount? fails Unknown {
  @contents.translate(amount, to)
}
