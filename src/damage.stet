// Why some bytes can't be opened as an image, or restored as a builder.

import ./envelope { Flaw }
import ./statement { Rejection }

// An image that's `malformed` has the right checksum, so it's the work of a faulty or hostile
// writer.
pub type Damaged = not_an_image | unknown_version(u8) | wrong_checksum | malformed(Text)

internal fn Damaged.of(flaw: Flaw) -> Damaged {
  match flaw {
    :wrong_magic => :not_an_image
    :unknown_version(version) => :unknown_version(version)
    :wrong_checksum => :wrong_checksum
  }
}

pub Damaged is Shown {
  fn text(self) -> Text {
    match self {
      :not_an_image => "this isn't a crosswalk image"
      :unknown_version(version) => "the image has format {version}, which this package can't read"
      :wrong_checksum => "the image has been changed or cut short"
      :malformed(fault) => "the image is malformed: {fault}"
    }
  }
}

// As with an image, bytes that are `malformed` or have a `conflict` have the right checksum.
pub type Unrestorable =
  | not_a_saved_builder
  | unknown_version(u8)
  | wrong_checksum
  | malformed(Text)
  | conflict(Rejection)

internal fn Unrestorable.of(flaw: Flaw) -> Unrestorable {
  match flaw {
    :wrong_magic => :not_a_saved_builder
    :unknown_version(version) => :unknown_version(version)
    :wrong_checksum => :wrong_checksum
  }
}

pub Unrestorable is Shown {
  fn text(self) -> Text {
    match self {
      :not_a_saved_builder => "this isn't a saved crosswalk builder"
      :unknown_version(version) =>
        "the saved builder has format {version}, which this package can't read"
      :wrong_checksum => "the saved builder has been changed or cut short"
      :malformed(fault) => "the saved builder is malformed: {fault}"
      :conflict(rejection) => "a statement in the saved builder is rejected: {rejection}"
    }
  }
}
