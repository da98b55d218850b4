// What an image and a saved builder both have around their contents.
//
//   4 bytes   a magic word, which says what the bytes are
//   1 byte    the format's version, counted from 1
//   contents
//   4 bytes   the CRC-32C of all the rest, little-endian

import crc

const version_at = 4
const header_size = 5
const checksum_size = 4

pub type Flaw = wrong_magic | unknown_version(u8) | wrong_checksum

// Returns a header, for the caller to add contents to and then seal.
pub fn header(magic: Str, version: u8) -> List<u8> {
  require magic.size == version_at

  concat([magic, [version]])
}

pub fn seal(edit bytes: List<u8>) { bytes.put_le32(crc.crc32c(0, bytes)) }

// Checks the header and the checksum. Returns the version, and the contents.
pub fn unseal(bytes: [u8], magic: Str, latest_version: u8) -> (u8, [u8]) fails Flaw {
  claim never panics
  claim terminates

  if bytes.size < header_size + checksum_size or not bytes.starts_with(magic) { fail :wrong_magic }
  version = bytes[version_at]
  if not 1 <= version <= latest_version { fail :unknown_version(version) }
  end = bytes.size - checksum_size
  if crc.crc32c(0, bytes[..end]) != bytes.load_le32(end) { fail :wrong_checksum }
  (version, bytes[header_size..end])
}
