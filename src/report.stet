// The list of paragraphs that stayed whole, or of all of them, as CSV for a spreadsheet.
import csv
import ./archive { Paragraph }
import ./cells
import ./inline { Formatted }
import ./segment { Piece, Token }
import ./split { Split }

pub data Row {
  file: Text,
  line: Int,
  paragraph: Int,
  id: Text?,
  client: Text?,
  reason: Text?,      // why it stayed whole, if it did
  texts: List<Text>,  // for each language
}

pub type Report { pub readonly rows: List<Row> }

pub fn Report.new() -> Report { Report { rows: [] } }

// Whether the row says where the paragraph is, and whose it is.
pub spec fn Row.locates(self, file: Str, paragraph: Paragraph) -> Bool {
  (@file, @line, @paragraph) == (file, paragraph.line, paragraph.number)
    and (@id, @client) == (paragraph.id, paragraph.client)
}

// Whether the row says where the paragraph is, whose it is and what it says.
pub spec fn Row.is_about(self, file: Str, paragraph: Paragraph) -> Bool {
  @locates(file, paragraph)
    and @texts.size == paragraph.sides.size
    and every at, side in paragraph.sides {
      @texts[at].bytes == shown(side.text, side.text.segment.tokens)
    }
}

// Whether there's a placeholder after the last character, and that character isn't whitespace.
spec fn ends_in_placeholder(text: Formatted, tokens: [Token]) -> Bool {
  at = tokens.find_last_where(token => token is :char(_)) else return false
  not tokens[at].is_space() and tokens[at + 1..].any(token => text.is_placeholder(token))
}

// The characters, with one space where placeholders stand between two that aren't whitespace.
spec fn shown(text: Formatted, tokens: [Token]) -> [u8] {
  last = tokens.last() else return []
  earlier = tokens[..tokens.size - 1]
  :char(c) = last else return shown(text, earlier)
  is_parted = ends_in_placeholder(text, earlier) and not c.is_space()
  shown(text, earlier) + if is_parted { " {c}".bytes } else { "{c}".bytes }
}

fn Row.of(file: Str, paragraph: Paragraph, take reason: Text?, take texts: List<Text>) -> Row {
  Row {
    file,
    line: paragraph.line,
    paragraph: paragraph.number,
    id: paragraph.id,
    client: paragraph.client,
    reason,
    texts,
  }
}

// Lists a paragraph that stayed whole.
pub fn Report.add_whole(edit self, file: Str, paragraph: Paragraph, reason: Str) {
  claim @rows.last() is some(row)
    and @rows == old @rows + [row]
    and row.is_about(file, paragraph)
    and row.reason == reason

  texts = paragraph.sides.map(side => without_marks(side.text))
  @rows.push(Row.of(file, paragraph, reason, texts))
}

// Lists a paragraph that became pairs.
pub fn Report.add_pairs(edit self, file: Str, paragraph: Paragraph, pairs: Split) {
  claim @rows.last() is some(row)
    and @rows == old @rows + [row]
    and row.locates(file, paragraph)
    and row.reason is none

  source = with_marks(paragraph.sides[0].text, pairs.source)
  target = with_marks(paragraph.sides[1].text, pairs.target)
  @rows.push(Row.of(file, paragraph, none, [source, target]))
}

// A cell's text so far. `owes_space` means that a placeholder has come after its last word.
type CellWriter { text: Text = "", ends_in_word: Bool = false, owes_space: Bool = false }

fn CellWriter.add(edit self, text: Formatted, token: Token) {
  if token is :char(c) {
    if @owes_space and not c.is_space() { @text.push(' ') }
    @text.push_char(c)
    @ends_in_word = not c.is_space()
    @owes_space = false
  } else if text.is_placeholder(token) {
    @owes_space = @ends_in_word
  }
}

// With no whitespace at a cut, placeholders end the earlier piece, so their space is known by now.
fn CellWriter.add_mark(edit self) {
  if @owes_space { @text.push(' ') }
  @text.add(cells.mark)
  @ends_in_word = false
  @owes_space = false
}

fn without_marks(text: Formatted) -> Text {
  claim result.bytes == shown(text, text.segment.tokens)

  var cell = CellWriter {}
  for at, token in text.segment.tokens {
    // The cell shows the tokens so far, and knows how they end.
    invariant cell.text.bytes == shown(text, text.segment.tokens[..at])
    invariant cell.owes_space == ends_in_placeholder(text, text.segment.tokens[..at])
    invariant cell.ends_in_word
      == (text.segment.tokens[..at].find_last_where(other => other is :char(_)) is some(last)
        and not text.segment.tokens[last].is_space())

    cell.add(text, token)
  }

  cell.text
}

fn with_marks(text: Formatted, pieces: [Piece]) -> Text {
  var cell = CellWriter {}
  for at, piece in pieces {
    for token in piece.before { cell.add(text, token) }
    if at > 0 { cell.add_mark() }
    for token in piece.body.tokens + piece.after { cell.add(text, token) }
  }

  cell.text
}

// The byte-order mark tells Excel that it's UTF-8.
pub fn Report.text(self) -> Text {
  var writer = csv.Writer.for_people(',')
  writer.write_row([
    "file", "line", "paragraph", "id", "client", "reason", "source", "target", "decision",
  ])
  for row in @rows {
    writer.write_row([
      row.file,
      "{row.line}",
      "{row.paragraph}",
      row.id else "",
      row.client else "",
      row.reason else "",
      row.texts[0],
      row.texts[1..].join("\n"),
      "",
    ])
  }

  "\u{feff}{writer.take_text()}"
}
