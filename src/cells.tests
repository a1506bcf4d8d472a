import ./abbreviations { Abbreviations }
import ./notation { segment_of, shown }
import ./segment { plain_text }
import ./sentences

// Cuts the paragraph as the cell says, and shows its pieces with a / between them.
fn cut(paragraph: Str, cell: Str) -> Text {
  (whole, found) = (segment_of(paragraph), read(cell))
  expect found.wording == wording_of(plain_text(whole.tokens)) and not found.has_blank_piece
  whole.cut(cuts_at(found.marks, whole.tokens)).map(piece => shown(piece.body.tokens)).join("/")
}

fn as_reported(text: Str) -> Text {
  var writer = csv.Writer.for_people(',')
  writer.write_row(["", text])
  csv.rows(writer.take_text(), ',')[0][1]
}

test "a mark cuts wherever it stands, whatever the whitespace" {
  expect cut("Nuts, etc.\n  Go.", each("Nuts,etc.||Go.", " Nuts, etc. || G\u{a0}o.\n"))
    == "Nuts, etc./Go."
  expect cut("Größe 😀. Go.", "Grö||ße 😀||. Go.") == "Grö/ße 😀/. Go."
  expect cut("<1>Hot; sharp</1>", "Hot; ||sharp") == "<1>Hot;</1>/<1>sharp</1>"
  expect cut("Home | About", "Home | ||About") == "Home |/About"
  expect cut("Home | About", "Home|||About") == "Home/| About"
}

test "the report's ' makes no difference, on either side of a mark" {
  cell = each("\n||'- b", "\n'||- b", "||'- b", " '|| - b", "\n||- b")
  expect cut("- a\n- b", "'- a{cell}") == "- a/- b"
  expect cut("\n  Go.", each("'\n  Go.", "Go.")) == "Go."
  expect cut("'90s hits", each("''90s ||hits", "'90s ||hits")) == "'90s/hits"
}

test "the text's own ' stays on its side of a mark" {
  expect cut("Say 'no.'\n- Go", each("Say 'no.'\n||'- Go", "Say 'no.'\n'||- Go"))
    == "Say 'no.'/- Go"
  expect cut("Go.\n'+' zooms", each("Go.\n||''+' zooms", "Go. ||'+' zooms")) == "Go./'+' zooms"
  expect cut("'a''b'", "'a'||'b'") == "'a'/'b'"
  expect cut("a 'b", "a '||b") == "a '/b"
}

test "anything else makes a difference" {
  expect read(each("Its", "it's", "'It's", "It's'", "It’s", "It\u{ad}'s", "It|'s")).wording
    != wording_of("It's")
  expect read("a || b").wording != wording_of("a || b")
}

test "a piece needs something that can be seen" {
  expect read(each("", " ", "||a", "a|| ", "a||||b", "a||\u{200b}||b", "'||- a")).has_blank_piece
}

test "the report's cell has the wording of its paragraph, whatever character that has" {
  for code in u32(1)..0x10000 {
    c = Char.of(code) else continue
    text = "{c}a\n{c}a"
    expect read(as_reported(text)).wording == wording_of(text)
  }
}

const awkward: List<Text> = ["'", "'", "\"", "=", "-", "5", "a", ",", ";", " ", "\n", "\t"]

test "a mark in the report is read back in the same place" (left: List<u8>, right: List<u8>) {
  [first, second] = [left, right].map(
    picks => picks.map(pick => awkward[pick % awkward.size]).join("")
  ) else panic("there are two")
  cell = as_reported("{first}||{second}")
  expect read(cell).wording == wording_of(first + second)
  if not read(cell).has_blank_piece {
    expect cut(first + second, cell) == "{first.trim()}/{second.trim()}"
  }
}

const in_gaps: List<Text> = [" ", "\n", "<2/>", "<3></3>", "<4> </4>", "<5><6/></5>"]

test "whitespace, tags and placeholders go at a mark as they do at a sentence's end" (
  picks: List<u8>,
) {
  gap = picks.map(pick => in_gaps[pick % in_gaps.size]).join("")
  tokens = segment_of("<1>好。{gap}</1>好。").tokens
  expect cuts_at(read("好。||好。").marks, tokens)
    == sentences.find_boundaries(tokens, Abbreviations.new()).cuts
}
