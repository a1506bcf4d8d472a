const header = "source,target,decision\n"

fn listed(text: Str) -> List<Text> {
  read(text).by_wording.map((wording, decided) => {
    what = match decided.decision {
      :whole => "whole"
      :cut(cuts) => "{cuts.source.map(at => at.characters)}{cuts.target.map(at => at.characters)}"
    }

    "{wording.source}={wording.target} {what} {decided.rows}"
  })
}

fn problem(text: Str) -> Text {
  _ = read(text) catch e { return "{e.row}: {e.problem}" }
  "none"
}

test "the header shows the separator and the columns" {
  expect listed(
    each(
      "source,target,decision\n\"a,||b\",c;d||e,cut\n",
      "decision;target;source\ncut;\"c;d||e\";a,||b",
      "\"Target\";x, y, z, w;; SOURCE ;;\"decision\"\n\"c;d||e\";;;a,||b;;cut\n",
      "note,note,source,target,decision,a;b;c;d;e;f;g\n,,\"a,||b\",c;d||e,cut,\n",
    )
  ) == ["a,b=c;de [2][3] [2]"]
}

test "a decision is read in any case and trimmed, and a row without one is ignored" {
  expect listed("{header}a,b, Cut\u{a0}\n||c,d||||,WHOLE\na||,b,\u{a0}\n,,\n \n")
    == ["a=b [][] [2]", "c=d whole [3]"]
}

test "rows may repeat a decision" {
  expect listed("{header}- a||b,c||d,cut\n'-a || b,c ||d,cut\ne||f,g,whole\nef,g,whole\n")
    == ["-ab=cd [2][1] [2, 3]", "ef=g whole [4, 5]"]
}

test "they may not contradict one" {
  expect problem(
    "{header}a||bc,d||ef,cut\n{each("ab||c,d||ef,cut", "a||bc,de||f,cut", "abc,def,cut", "a||bc,d||ef,whole")}"
  ) == "3: an earlier row decides the same wording differently (row 2)"
  expect problem("{header}a,bc,cut\nab,c,whole\nbc,a,whole") == "none"
}

test "a bad header is row 1" {
  expect problem("") == "1: there's no header"
  expect problem(each("source,target\n", "source;target\n")) == "1: there's no decision column"
  expect problem("source\ttarget\tdecision\n") == "1: there's no source column"
  expect problem("source,target,decision,Decision\n") == "1: there's more than one decision column"
  expect problem("source,target,\"decision\n") == "1: a quote isn't closed"
}

test "a bad row is named as a spreadsheet numbers it" {
  start = "{header}\"two\nlines\",b,whole\n\n"
  for (row, message) in [
    ("\"a,b,cut\nc,d,cut", "a quote isn't closed"),
    ("\"a\"b,c,", "there's text after a cell's closing quote"),
    ("a,cut", "it has 2 cells, and the header has 3"),
    ("a,b,,cut", "it has 4 cells, and the header has 3"),
    ("a,b,split", "the decision has to be cut, whole or empty, and not \"split\""),
    ("a||b,c,cut", "the source has 1 mark, and the target has 0"),
    ("a||b,c|| ,cut", "a piece is blank"),
    (",b,cut", "a piece is blank"),
  ] {
    expect problem("{start}{row}\n") == "4: {message}"
  }
}
