// Reads the user's edited copy of the report, in which a row may decide how a paragraph is cut.
import csv
import unicode
import ./archive { Paragraph, Side }
import ./cells { Mark }
import ./segment { plain_text }
import ./split

// Each source mark has a partner in the target.
pub data Cuts { source: List<Mark>, target: List<Mark> } where source.size == target.size

pub type Decision = whole | cut(Cuts)

// What a row and the paragraphs that it decides have in common.
pub data Wording { source: Text, target: Text }

// `rows` has the number of each row that made the decision.
pub data Decided { decision: Decision, rows: List<Size> }

pub type Decisions { pub readonly by_wording: Map<Wording, Decided> }

// Rows are numbered as in a spreadsheet, so the header is row 1.
pub data BadRow { row: Size, problem: Text }

// The position of each column that's read.
type Columns { source: Size, target: Size, decision: Size, count: Size }

const column_names: List<Text> = ["source", "target", "decision"]

fn Wording.of(source: Side, target: Side) -> Wording {
  Wording {
    source: cells.wording_of(plain_text(source.text.segment.tokens)),
    target: cells.wording_of(plain_text(target.text.segment.tokens)),
  }
}

pub fn Decisions.new() -> Decisions { Decisions { by_wording: Map() } }

// Returns the paragraph's wording if a row decides it. None can if it can't be aligned at all.
pub fn Decisions.wording_for(self, paragraph: Paragraph) -> Wording? {
  claim result
    == if paragraph.sides is [source, target]
        and split.obstacle_in(source.text, target.text) is none
        and @by_wording.has(Wording.of(source, target)) {
          some(Wording.of(source, target))
        } else {
          none
        }

  if @by_wording.is_empty() { return none }
  [source, target] = paragraph.sides else return none
  if split.obstacle_in(source.text, target.text) is not none { return none }
  wording = Wording.of(source, target)
  if @by_wording.has(wording) { wording } else { none }
}

// The numbers of the rows that have none of these wordings, in order.
pub fn Decisions.rows_without(self, used: Set<Wording>) -> List<Size> {
  claim every row: Size {
    result.has(row)
      == any wording, decided in @by_wording { decided.rows.has(row) and not used.has(wording) }
  }

  var rows = List<Size>()
  for wording, decided in @by_wording {
    if not used.has(wording) { rows.extend(decided.rows) }
  }

  rows.sorted()
}

pub fn read(text: Str) -> Decisions {
  var reader = csv.reader(text, separator_of(text)), decisions = Decisions.new()
  if not next_row(edit reader) { fail BadRow { row: 1, problem: "there's no header" } }
  columns = columns_in(reader.row, reader.row_number)
  while next_row(edit reader) { decisions.add_row(reader.row_number, reader.row, columns) }
  decisions
}

fn next_row(edit reader: csv.Reader) -> Bool {
  reader.next() catch e {
    fail BadRow { row: reader.row_number, problem: "{e.kind.message()}" }
  }
}

// Only the header can tell, since the paragraphs are full of both.
fn separator_of(text: Str) -> csv.Separator {
  if columns_found(text, ';') > columns_found(text, ',') { ';' } else { ',' }
}

fn columns_found(text: Str, separator: csv.Separator) -> Size {
  var reader = csv.reader(text, separator)
  _ = reader.next() catch _ { return 0 }
  column_names.count(name => reader.row.any(cell => says(cell, name)))
}

fn says(cell: Str, word: Str) -> Bool { unicode.equals_no_case(unicode.trim(cell), word) }

fn columns_in(header: [Text], row: Size) -> Columns {
  Columns {
    source: column("source", header, row),
    target: column("target", header, row),
    decision: column("decision", header, row),
    count: header.size,
  }
}

fn column(name: Str, header: [Text], row: Size) -> Size {
  if header.count(cell => says(cell, name)) > 1 {
    fail BadRow { row, problem: "there's more than one {name} column" }
  }

  header.find_where(cell => says(cell, name))
    else fail BadRow { row, problem: "there's no {name} column" }
}

fn Decisions.add_row(edit self, row: Size, values: [Text], columns: Columns) {
  // A row with a decision is refused, or else it's kept under its wording, with that very decision.
  claim if succeeds
      and values.get(columns.decision) is some(word)
      and not unicode.trim(word).is_empty() {
    source = cells.read(values[columns.source])
    target = cells.read(values[columns.target])
    @by_wording.get(Wording { source: source.wording, target: target.wording }) is some(kept)
      and kept.rows.has(row)
      and decision_in(row, unicode.trim(word), source, target) returns made
      and kept.decision == made
  }

  // No later row changes a decision, or takes the place of its rows.
  claim every wording, earlier in old @by_wording {
    @by_wording.get(wording) is some(now)
      and now.decision == earlier.decision
      and earlier.rows.all(number => now.rows.has(number))
  }

  if values.all(value => unicode.trim(value).is_empty()) { return }

  // Otherwise a decision could slide into a column that's ignored.
  if values.size != columns.count {
    fail BadRow {
      row,
      problem: "it has {values.size.with_noun("cell", "cells")}, and the header has {columns.count}",
    }
  }

  word = unicode.trim(values[columns.decision])
  if word.is_empty() { return }

  (source, target) = (cells.read(values[columns.source]), cells.read(values[columns.target]))
  decision = decision_in(row, word, source, target)
  wording = Wording { source: source.wording, target: target.wording }
  edit decided = @by_wording.get_or_insert(wording, Decided { decision, rows: [] })
  if decided.decision != decision {
    fail BadRow {
      row,
      problem: "an earlier row decides the same wording differently (row {decided.rows[0]})",
    }
  }

  decided.rows.push(row)
}

fn decision_in(row: Size, word: Str, source: cells.Cell, target: cells.Cell) -> Decision {
  claim if succeeds {
    match result {
      :whole => says(word, "whole")
      :cut(cuts) => says(word, "cut") and (cuts.source, cuts.target) == (source.marks, target.marks)
    }
  }

  if says(word, "whole") { return :whole }
  if not says(word, "cut") {
    fail BadRow { row, problem: "the decision has to be cut, whole or empty, and not \"{word}\"" }
  }

  if source.marks.size != target.marks.size {
    fail BadRow {
      row,
      problem: "the source has {source.marks.size.with_noun("mark", "marks")}, and the target has {target.marks.size}",
    }
  }

  if source.has_blank_piece or target.has_blank_piece {
    fail BadRow { row, problem: "a piece is blank" }
  }

  :cut(Cuts { source: source.marks, target: target.marks })
}
