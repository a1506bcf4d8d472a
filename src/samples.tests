// Builds small archives for tests.

pub const br = `<ph type="lb">&lt;br/&gt;</ph>`
pub const nbsp = "<ph>&amp;nbsp;</ph>"

// Text in a pair of tags that has this number.
pub fn tagged(number: Int, code: Str, text: Str) -> Text {
  begin = "<bpt i=\"{number}\" x=\"{number}\">&lt;{code}&gt;</bpt>"
  "{begin}{text}<ept i=\"{number}\">&lt;/{code}&gt;</ept>"
}

pub fn prop(kind: Str, value: Str) -> Text { "<prop type=\"{kind}\">{value}</prop>" }

pub fn client(name: Str) -> Text { prop("x-client", name) }

pub const acme: Text = client("Acme")
pub const blank_client: Text = client("")

// A <tu> with an English text and its translation. `in_source` and `in_target` stand before the
// <seg> in their <tuv>s.
pub fn unit(
  texts: (Str, Str),
  properties: Str = acme,
  in_source: Str = "",
  in_target: Str = "",
  source_language: Str = "en",
  target_language: Str = "de",
  attributes: Str = "",
) -> Text {
  source = side(source_language, texts.0, in_source)
  target = side(target_language, texts.1, in_target)
  "<tu {attributes}>{properties}{source}{target}</tu>\n"
}

pub fn units_of(paragraphs: [(Str, Str)]) -> List<Text> { paragraphs.map(texts => unit(texts)) }

pub fn side(language: Str, text: Str, properties: Str = "") -> Text {
  "<tuv xml:lang=\"{language}\">{properties}<seg>{text}</seg></tuv>"
}

// The first unit is on line 2.
pub fn archive_of(units: [Text], header: Str = "", body_attributes: Str = "") -> Text {
  body = "<body {body_attributes}>\n{units.join("")}</body>"
  "<tmx><header srclang='en'>{header}</header>{body}</tmx>\n"
}

// Paragraphs that several tests use. The first three align, and the rest stay whole.
pub const yes = ("Yes.", "Ja.")
pub const manual = ("Keep this manual.", "Anleitung aufbewahren.")
pub const lid = ("Open the lid. Fill the tank.", "Öffnen Sie den Deckel. Füllen Sie den Tank.")
pub const terms = ("GTC", "Allgemeine Geschäftsbedingungen")

pub const cable = (
  "The cable is 6 ft long. Do not extend it.",
  "Das Kabel ist 1,8 m lang. Verlängern Sie es nicht.",
)
