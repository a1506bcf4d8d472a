import ./notation { shown }

fn parse(content: Str) -> Formatted {
  var reader = xml.Reader.new("<seg>{content}</seg>")
  start = reader.read_root()
  read_segment(reader.finish(start))
}

fn rewritten(contents: [Text]) -> List<Text> {
  var writer = PairWriter.new()
  contents.map(content => {
    parsed = parse(content)
    writer.write(parsed.segment, parsed.tags)
  })
}

test "each kind of inline element is read and written back" {
  content = `<bpt i="1" x="1">&lt;b&gt;</bpt>a &amp; <hi type="term">b<ept i="1">&lt;/b&gt;</ept></hi><ph>*</ph>`
  expect shown(parse(content).segment.tokens) == "<0>a & <1>b</0></1><2/>"
  expect not parse(content).has_unpaired_tag()
  expect rewritten([content]) == [content]
}

test "a tag with no partner becomes an isolated one" {
  content = `<ept i="1">)</ept>a<bpt i="1">(</bpt>`
  expect rewritten([content]) == [`<it pos="end">)</it>a<it pos="begin">(</it>`]
  expect parse(each(content, `<it pos="end">)</it>`, "<ut>(</ut>")).has_unpaired_tag()
}

test "tags are numbered from 1, and stay linked across the languages" {
  expect rewritten([
    `<bpt i="7" x="5"/><ept i="7"/><ph x="9"/>`,
    `<ph x="9"/><bpt i="3" x="5"/><ept i="3"/>`,
  ])
    == [
      `<bpt i="1" x="1"></bpt><ept i="1"></ept><ph x="2"></ph>`,
      `<ph x="2"></ph><bpt i="1" x="1"></bpt><ept i="1"></ept>`,
    ]
}

test "tags inside a footnote get numbers of their own" {
  expect rewritten([
    `<ph><sub><bpt i="1"/>a<ept i="1"/></sub></ph><bpt i="2"/><ept i="2"/><bpt i="2"/><ept i="2"/>`,
  ])[0]
    == `<ph><sub><bpt i="1"></bpt>a<ept i="1"></ept></sub></ph>`
      + `<bpt i="2"></bpt><ept i="2"></ept><bpt i="3"></bpt><ept i="3"></ept>`
}

test "a tag in a footnote needs its partner in the same footnote" {
  content = `<ph><sub><bpt i="1">(</bpt></sub></ph><ph><sub><hi><ept i="1">)</ept></hi></sub></ph>`
  expect rewritten([content])[0]
    == `<ph><sub><it pos="begin">(</it></sub></ph><ph><sub><hi><it pos="end">)</it></hi></sub></ph>`
  expect parse(content).has_unpaired_tag()

  stray = each(`<bpt i="2"/>`, `<ept i="2"/>`, `<it pos="end"/>`, "<ut/>")
  (in_begin, in_end) = each((stray, ""), ("", stray))
  link = `<bpt i="1"><sub>` + in_begin + `</sub></bpt>a<ept i="1"><sub>` + in_end + "</sub></ept>"
  expect parse(link).has_unpaired_tag()
  expect rewritten([link])[0].count("<bpt") == 1 and rewritten([link])[0].count("<ept") == 1

  expect not parse(`<ph><sub><bpt i="1"/><hi>a<ept i="1"/></hi></sub></ph>`).has_unpaired_tag()
}

test "tags are known by their x, or else by their code" {
  keys = parse(`<ph x="1">a</ph><ph x="1">b</ph><ph>a</ph><ph>a</ph><ph>b</ph>`).tags
    .map(tag => tag.key())
  expect keys[0] == keys[1] and keys[2] == keys[3] and Set.of(keys).size == 3
}

table Part  | source: Str {
  letter    | "a"
  begin_1   | `<bpt i="1"/>`
  end_1     | `<ept i="1"/>`
  begin_2   | `<bpt i="2"/>`
  end_2     | `<ept i="2"/>`
  end_in_hi | `<hi>b<ept i="1"/></hi>`
}

test "tags in any order are written so that they read back the same" (parts: List<Part>) {
  content = parts.map(part => part.source).join("")
  expect parse(rewritten([content])[0]).segment.tokens == parse(content).segment.tokens
}
