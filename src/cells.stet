// Reads a paragraph's text as it stands in a spreadsheet's cell, with the mark || at each cut, and
// finds the same places in the paragraph itself.
import csv
import ./segment { Token, is_invisible, part_start }

pub const mark = "||"

// Where a mark stands: after so many characters since the mark before it, and then so many
// apostrophes. Those are counted apart, since the report may have added some.
pub data Mark { characters: Size, apostrophes: Size }

pub data Cell { wording: Text, marks: List<Mark>, has_blank_piece: Bool }

fn is_counted(token: Token) -> Bool { token is :char(c) and not c.is_space() and c != '\'' }

fn starts_formula(c: Char) -> Bool { c is '=' | '+' | '-' | '@' | '＝' | '＋' | '－' | '＠' }

// What a cell and a paragraph are compared by. The report only adds a ' in some places, but once
// marks and whitespace are edited those can't be told from others. So none counts before a formula.
pub fn wording_of(text: Str) -> Text {
  var wording = "", apostrophes: Size = 0
  for c in text.chars {
    if c == '\'' {
      apostrophes += 1
    } else if not c.is_space() {
      if apostrophes > 0 and not starts_formula(c) { wording.add("'".repeat(apostrophes)) }
      apostrophes = 0
      wording.push_char(c)
    }
  }

  wording.add("'".repeat(apostrophes))
  wording
}

pub fn read(cell: Str) -> Cell {
  // The report also puts a ' before a first tab or line break, and doubles the one in "'90s". Where
  // that one is single, it's the text's own.
  is_own = cell.bytes is ['\'', next, ..] and next is not '\'' | '\t' | '\n' | '\r'
  text: Text = if is_own { cell } else { csv.unescape_formula(cell) }
  pieces = text.split_text(mark)
  Cell {
    wording: wording_of(pieces.join("")),
    marks: pieces[..pieces.size - 1].map(piece => mark_after(piece)),
    has_blank_piece: pieces.any(piece => piece.chars.all(c => c == '\'' or is_invisible(c))),
  }
}

fn mark_after(piece: Str) -> Mark {
  var characters: Size = 0, apostrophes: Size = 0
  for c in piece.chars {
    if c == '\'' { apostrophes += 1 }
    if is_counted(:char(c)) {
      characters += 1
      apostrophes = 0
    }
  }

  Mark { characters, apostrophes }
}

pub spec fn characters_in(tokens: [Token]) -> Int { tokens.count(token => is_counted(token)) }

// Returns each mark's position among the tokens. They have to have the wording of the marks' cell.
pub fn cuts_at(marks: [Mark], tokens: [Token]) -> List<Size> {
  claim result.size == marks.size and every n, cut in result {
    part_start(tokens, result, n) <= cut <= tokens.size
      and characters_in(tokens[part_start(tokens, result, n)..cut]) == marks[n].characters
  }

  var cuts = List<Size>(), start: Size = 0
  for at, next in marks {
    invariant cuts.size == at and start == part_start(tokens, cuts, at) and start <= tokens.size

    start += cut_at(next, tokens[start..])
    cuts.push(start)
  }

  cuts
}

fn cut_at(first: Mark, tokens: [Token]) -> Size {
  claim result <= tokens.size
  claim characters_in(tokens[..result]) == first.characters

  var at: Size = 0, characters: Size = 0
  while characters < first.characters {
    if is_counted(tokens[at]) { characters += 1 }
    at += 1
  }

  rest = tokens[at..]
  at + cut_in(rest[..rest.find_where(token => is_counted(token)) else rest.size], first.apostrophes)
}

// Where to cut in the gap between two counted characters, after up to so many apostrophes. As at a
// sentence's end, that's at the first whitespace, or else after any placeholders.
fn cut_in(gap: [Token], apostrophes: Size) -> Size {
  claim result <= gap.size

  var cut: Size = 0, passed: Size = 0, is_in_space = false
  for at, token in gap {
    match token {
      :char('\'') => {
        if passed == apostrophes { break }
        passed += 1
        cut = at + 1
        is_in_space = false
      }
      :char(_) if not is_in_space => {
        cut = at
        is_in_space = true
      }
      :standalone(_) if not is_in_space => cut = at + 1
      else => {}
    }
  }

  cut
}
