// The list of paragraphs that stayed whole, as CSV for a spreadsheet.
import csv
import ./archive { Paragraph }
import ./segment { plain_text }

pub type Report { writer: csv.Writer, pub readonly rows: Size }

pub fn Report.new() -> Report {
  var writer = csv.Writer.for_people(',')
  writer.write_row(["file", "line", "paragraph", "id", "client", "reason", "source", "target"])
  Report { writer, rows: 0 }
}

pub fn Report.add(edit self, file: Str, paragraph: Paragraph, reason: Str) {
  texts = paragraph.sides.map(side => plain_text(side.text.segment.tokens))
  @writer.write_row([
    file,
    "{paragraph.line}",
    "{paragraph.number}",
    paragraph.id else "",
    paragraph.client else "",
    reason,
    texts[0],
    texts[1..].join("\n"),
  ])
  @rows += 1
}

// The byte-order mark tells Excel that it's UTF-8.
pub fn Report.text(self) -> Text {
  var writer = copy @writer
  "\u{feff}{writer.take_text()}"
}
