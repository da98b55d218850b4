// Why some bytes can't be opened as an image.

// An image that's `malformed` has the right checksum, so it's the work of a faulty or hostile
// writer.
pub type Damaged = not_an_image | unknown_version(u8) | wrong_checksum | malformed(Text)

pub Damaged is Shown {
  fn text(self) -> Text {
    match self {
      :not_an_image => "this isn't a crosswalk image"
      :unknown_version(version) => "the image has format {version}, which this package can't read"
      :wrong_checksum => "the image has been changed or cut short"
      :malformed(fault) => "the image is malformed: {fault}"
    }
  }
}
