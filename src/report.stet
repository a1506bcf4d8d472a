// The list of paragraphs that stayed whole, as CSV for a spreadsheet.
import csv
import ./archive { Paragraph }
import ./segment { plain_text, text_in }

pub data Row {
  file: Text,
  line: Int,
  paragraph: Int,
  id: Text?,
  client: Text?,
  reason: Text,
  texts: List<Text>,  // for each language
}

pub type Report { pub readonly rows: List<Row> }

pub fn Report.new() -> Report { Report { rows: [] } }

// Whether the row says where the paragraph is, whose it is and what it says.
pub spec fn Row.is_about(self, file: Str, paragraph: Paragraph) -> Bool {
  (@file, @line, @paragraph) == (file, paragraph.line, paragraph.number)
    and (@id, @client) == (paragraph.id, paragraph.client)
    and @texts.size == paragraph.sides.size
    and every at, side in paragraph.sides { @texts[at].bytes == text_in(side.text.segment.tokens) }
}

pub fn Report.add(edit self, file: Str, paragraph: Paragraph, reason: Str) {
  claim @rows.last() is some(row)
    and @rows == old @rows + [row]
    and row.is_about(file, paragraph)
    and row.reason == reason

  @rows.push(Row {
    file,
    line: paragraph.line,
    paragraph: paragraph.number,
    id: paragraph.id,
    client: paragraph.client,
    reason,
    texts: paragraph.sides.map(side => plain_text(side.text.segment.tokens)),
  })
}

// The byte-order mark tells Excel that it's UTF-8.
pub fn Report.text(self) -> Text {
  var writer = csv.Writer.for_people(',')
  writer.write_row(["file", "line", "paragraph", "id", "client", "reason", "source", "target"])
  for row in @rows {
    writer.write_row([
      row.file,
      "{row.line}",
      "{row.paragraph}",
      row.id else "",
      row.client else "",
      row.reason,
      row.texts[0],
      row.texts[1..].join("\n"),
    ])
  }

  "\u{feff}{writer.take_text()}"
}
