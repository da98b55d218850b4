// Puts checksums right for the tests that forge an image or a saved builder. It shares nothing with
// the package's own code, so a slip there can't change both.

import crc

// Returns some bytes with their checksum after them.
pub fn sealed(body: [u8]) -> List<u8> { concat([body, crc.crc32c(0, body).le_bytes()]) }

// Returns all that comes before the checksum.
pub fn body_of(bytes: [u8]) -> [u8] { bytes[..bytes.size - 4] }
