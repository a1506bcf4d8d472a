// The list of paragraphs that stayed whole, or of all of them, as CSV for a spreadsheet.
import csv
import ./archive { Paragraph }
import ./cells
import ./inline { Formatted }
import ./segment { Piece, Token, plain_text }
import ./split { Split }

pub data Row {
  file: Text,
  line: Int,
  paragraph: Int,
  id: Text?,
  client: Text?,
  reason: Text?,      // why it stayed whole, if it did
  texts: List<Text>,  // for each language
}

pub type Report { pub readonly rows: List<Row> }

pub fn Report.new() -> Report { Report { rows: [] } }

// Whether the row says where the paragraph is, and whose it is.
pub spec fn Row.locates(self, file: Str, paragraph: Paragraph) -> Bool {
  (@file, @line, @paragraph) == (file, paragraph.line, paragraph.number)
    and (@id, @client) == (paragraph.id, paragraph.client)
}

// Whether the row says where the paragraph is, whose it is and what it says.
pub spec fn Row.is_about(self, file: Str, paragraph: Paragraph) -> Bool {
  @locates(file, paragraph)
    and @texts.size == paragraph.sides.size
    and every at, side in paragraph.sides { @texts[at].bytes == shown(side.text, side.text.segment.tokens) }
}

// Whether there's a placeholder after the last character, and that character isn't whitespace.
spec fn ends_in_placeholder(text: Formatted, tokens: [Token]) -> Bool {
  at = tokens.find_last_where(token => token is :char(_)) else return false
  not tokens[at].is_space() and tokens[at + 1..].any(token => text.is_placeholder(token))
}

// The characters, with one space where placeholders stand between two that aren't whitespace.
spec fn shown(text: Formatted, tokens: [Token]) -> [u8] {
  last = tokens.last() else return []
  earlier = tokens[..tokens.size - 1]
  :char(c) = last else return shown(text, earlier)
  is_parted = ends_in_placeholder(text, earlier) and not c.is_space()
  shown(text, earlier) + if is_parted { " {c}".bytes } else { "{c}".bytes }
}

fn Row.of(file: Str, paragraph: Paragraph, take reason: Text?, take texts: List<Text>) -> Row {
  Row {
    file,
    line: paragraph.line,
    paragraph: paragraph.number,
    id: paragraph.id,
    client: paragraph.client,
    reason,
    texts,
  }
}

// Lists a paragraph that stayed whole.
pub fn Report.add(edit self, file: Str, paragraph: Paragraph, reason: Str) {
  claim @rows.last() is some(row)
    and @rows == old @rows + [row]
    and row.is_about(file, paragraph)
    and row.reason == reason

  texts = paragraph.sides.map(side => plain_text(side.text.segment.tokens))
  @rows.push(Row.of(file, paragraph, reason, texts))
}

// Lists a paragraph that became pairs.
pub fn Report.add_pairs(edit self, file: Str, paragraph: Paragraph, pairs: Split) {
  claim @rows.last() is some(row)
    and @rows == old @rows + [row]
    and row.locates(file, paragraph)
    and row.reason is none

  @rows.push(Row.of(file, paragraph, none, [with_marks(pairs.source), with_marks(pairs.target)]))
}

fn with_marks(pieces: [Piece]) -> Text {
  var text = ""
  for at, piece in pieces {
    text.add(plain_text(piece.before))
    if at > 0 { text.add(cells.mark) }
    text.add(plain_text(piece.body.tokens))
    text.add(plain_text(piece.after))
  }

  text
}

// The byte-order mark tells Excel that it's UTF-8.
pub fn Report.text(self) -> Text {
  var writer = csv.Writer.for_people(',')
  writer.write_row([
    "file", "line", "paragraph", "id", "client", "reason", "source", "target", "decision",
  ])
  for row in @rows {
    writer.write_row([
      row.file,
      "{row.line}",
      "{row.paragraph}",
      row.id else "",
      row.client else "",
      row.reason else "",
      row.texts[0],
      row.texts[1..].join("\n"),
      "",
    ])
  }

  "\u{feff}{writer.take_text()}"
}
