// Turns the bytes of an input file into text.

// Decodes UTF-8, or UTF-16 with a byte-order mark, and turns line endings into LF as XML requires.
// Returns none rather than replace a character.
pub fn decode(bytes: [u8]) -> Text? {
  text: Text = match bytes {
    [0xff, 0xfe, ..] => try from_utf16(bytes, pair => pair.le16(0))
    [0xfe, 0xff, ..] => try from_utf16(bytes, pair => pair.be16(0))
    else => try bytes.utf8()
  }

  text.trim_prefix("\u{feff}").replace("\r\n", "\n").replace("\r", "\n")
}

fn from_utf16(bytes: [u8], unit_of: fn([u8]) -> u16?) -> Text? {
  var units = List<u16>()
  for pair in bytes.chunks(2) { units.push(try unit_of(pair)) }
  text = Text.from_utf16(units)
  if text.to_utf16() == units { text } else { none }
}
