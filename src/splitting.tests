// Helpers for the tests of where sentences end. Each rule is tried through the whole of that
// search.
import random { Rng }
import unicode
import ./abbreviations { Abbreviations }
import ./notation { segment_of, shown }
import ./segment { Piece }
import ./sentences

pub const usual_list = """
  // Titles
  Dr.
  approx
  e.g.
  z. B.
  No. #
  #. März
  """

pub fn pieces_of(text: Str, list_text: Str) -> List<Piece> {
  var abbreviations = Abbreviations.new()
  abbreviations.add_list(list_text)
  whole = segment_of(text)
  whole.cut(sentences.find_boundaries(whole.tokens, abbreviations).cuts)
}

// Shows the sentences with a | between them.
pub fn split(text: Str, list_text: Str = usual_list) -> Text {
  pieces_of(text, list_text).map(piece => shown(piece.body.tokens)).join("|")
}

// Expects the text to be cut at each |, when that's a space.
pub fn check(expected: Str) { expect split(expected.replace("|", " ")) == expected }

pub fn last_sentence(text: Str) -> Text {
  pieces = pieces_of(text, "")
  shown(pieces[pieces.size - 1].body.tokens)
}

pub fn chars_with(property: Str) -> List<Char> {
  ranges = unicode.property_ranges(property) else panic("Unicode has this property")
  var chars = List<Char>()
  for range in ranges.chunks(2) {
    for code in range[0]..=range[1] {
      chars.push(Char.of(u32(code)) else panic("it's a character"))
    }
  }

  chars
}

pub fn pick(edit rng: Rng, choices: [Str]) -> Text { choices[rng.below(choices.size)] }
