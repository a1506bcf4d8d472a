import random { Rng }
import ./notation { shown, tokens_of }
import ./segment { plain_text }
import ./splitting { check, pick, pieces_of, split }

test "the period of a capital that's no initial is like any other" {
  check("Use 230 V. or less.|Open A/B.txt now.|Press Ctrl+S.<1/>|Go.")
  expect split("Use 230 V. Press Ctrl+S. Go.", list_text: "V.\ns.")
    == "Use 230 V. Press Ctrl+S. Go."
}

test "an initial's accent may be a character of its own" { check("Read E\u{301}. Zola.|Go.") }

test "the rule for initials has its limits" {
  check("See Annex A. It helps.")
  check("In 1950 A.|Turing wrote.")
  check("Ask Hans-J.|Meier.")
  check("It is {each("230 V", "4K", "USB-C")}. J. Smith says so.")
  check("It is 20 °C.|J. Smith says so.")
  check("See page 5<1/>A. Smith wrote it.")
}

fn draw_capital(edit rng: Rng) -> Text { pick(edit rng, ["A", "V", "É", "Ω", "Ж"]) }

fn draw_space(edit rng: Rng) -> Text { pick(edit rng, [" ", "  ", "\n", "\u{a0}", "\u{202f}"]) }

fn draw_space_or_none(edit rng: Rng) -> Text {
  if rng.below(3) == 0 { "" } else { draw_space(edit rng) }
}

fn draw_joiner(edit rng: Rng) -> Text { pick(edit rng, ["+", "-", "&", "/"]) }

// Draws text after which a capital is no initial.
fn draw_number_or_stem(edit rng: Rng) -> Text {
  if rng.below(2) == 0 {
    pick(edit rng, ["2", "230", "1.5", "1,200", "٢٣٠", "¼", "1⅛"]) + draw_space_or_none(edit rng)
  } else {
    pick(edit rng, ["Ctrl", "R", "Größe", "3", "Ctrl+Alt", "键"]) + draw_joiner(edit rng)
  }
}

// Draws text after which a capital is an initial, if only just.
fn draw_before_initial(edit rng: Rng) -> Text {
  joiner = draw_joiner(edit rng)
  space = draw_space(edit rng)
  pick(edit rng, [
    "",
    "John{space}",
    "1950,{space}",
    "1950 (",
    "Shown¹{space}",
    "J.{joiner}",
    "Lee{joiner}{space}",
    "Lee{space}{joiner}",
    "1950{space}{joiner}",
    "Lee{joiner}{joiner}",
    "Lee—",
  ])
}

fn draw_name(edit rng: Rng) -> Text {
  before = if rng.below(2) == 0 {
    draw_before_initial(edit rng)
  } else {
    "{draw_number_or_stem(edit rng)}{draw_capital(edit rng)}.{draw_space_or_none(edit rng)}"
  }

  "{before}{draw_capital(edit rng)}. Smith"
}

// Draws a sentence that has a name with initials in it, and ends in a capital that's no initial.
// Some of the openings look a little like a second initial.
fn draw_sentence(edit rng: Rng) -> Text {
  opening =
    pick(edit rng, ["Then", "A cable", "A .NET tool", "I, too,", "X-ray", "AB.C", "60 more"])
  name = draw_name(edit rng)
  ending = draw_number_or_stem(edit rng) + draw_capital(edit rng)
  "{opening} for {name} has {ending}{pick(edit rng, [".", "...", ".)", ".”"])}"
}

// Puts tags, which may overlap or be empty, anywhere in the text.
fn with_tags(edit rng: Rng, text: Str) -> Text {
  var tokens = tokens_of(text)
  for tag in 0..rng.below(20) {
    start = rng.below(tokens.size + 1)
    tokens.insert(start, :open(tag))
    tokens.insert(start + 1 + rng.below(tokens.size - start), :close(tag))
  }

  shown(tokens)
}

test "a capital hides a sentence's end only if it's an initial, whatever the tags" (seed: u64) {
  var rng = random.new(seed)
  expected = List.filled_by(8, _ => draw_sentence(edit rng))
  space = draw_space(edit rng)
  paragraph = expected.join(space)
  expect split(paragraph, list_text: "") == expected.join("|")

  // An empty tag can pull whitespace into a piece's body, so this looks at the whole piece.
  pieces = pieces_of(with_tags(edit rng, paragraph), list_text: "")
  texts = pieces.map(piece => plain_text(piece.before + piece.body.tokens + piece.after))
  expect texts.join("|") == expected.join("|{space}")
}
