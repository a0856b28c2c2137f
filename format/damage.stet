// Why some bytes couldn't be read as a tile. A tile is malformed if its checksum is right, but it
// describes something impossible.
pub type Damaged = bad_checksum | unknown_version(u8) | malformed

Damaged is Shown {
  fn text(self) -> Text {
    match self {
      :bad_checksum => "the tile is damaged or incomplete, since its checksum is wrong"
      :unknown_version(version) =>
        "the tile is in version {version} of the format, which is unknown"
      :malformed => "the tile's contents don't follow the format"
    }
  }
}
