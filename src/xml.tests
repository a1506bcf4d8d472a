fn parse(text: Str) -> Element {
  var reader = Reader.new(text)
  start = reader.read_root()
  root = reader.finish(start)
  reader.expect_end()
  root
}

fn problem(text: Str) -> Text {
  _ = parse(text) catch scan.ParseError(e) { return "{e.line}: {e.message}" }
  "none"
}

test "a document with every part of the syntax" {
  document = """
    <?xml version="1.0"?>
    <!DOCTYPE a SYSTEM "a.dtd" [ <!ENTITY e "x"> ]>
    <!-- first -->
    <a b = 'it"s' c="1&#9;2
    3">&lt;&#xe9;&#233;<!-- gone --><![CDATA[<&>]]><d/> &amp;&apos;&quot;</a >
    """
  expect parse(document).source()
    == `<a b="it&#34;s" c="1&#9;2 3">&lt;éé&lt;&amp;&gt;<d></d> &amp;'"</a>`
}

test "a document type may have ] or > in a comment or in quotes" {
  doctype = each(`[ <!-- see [1] --> <!ENTITY e "]"> ]`, `SYSTEM "a>b.dtd"`)
  expect problem("<!DOCTYPE a {doctype}><a/>") == "none"
}

test "a document type may declare a prefix, as an attribute's default" {
  document = """
    <!DOCTYPE a [
      <!ATTLIST a xmlns:i CDATA #IMPLIED size (s | m) "s" title CDATA '&own; > xmlns:i "no"'
                  xmlns:m CDATA #FIXED "urn:m" xmlns:n CDATA 'urn:unused'>
      <!ATTLIST a xmlns:m CDATA "urn:late">
      <!ATTLIST c xmlns:m CDATA "urn:c">
    ]>
    <a xmlns:n="urn:n"><m:b n:x="1"/><c m:x="1"/></a>
    """
  expect parse(document).source()
    == `<a xmlns:n="urn:n" xmlns:m="urn:m"><m:b n:x="1" xmlns:n="urn:n" xmlns:m="urn:m"></m:b>`
      + `<c m:x="1" xmlns:m="urn:c"></c></a>`
}

test "XML 1.1 can take a declaration back, which the XML 1.0 that's written can't" {
  expect parse(`<?xml version="1.1"?><a xmlns:m="urn:m"><b xmlns:m=""/></a>`).source()
    == `<a xmlns:m="urn:m"><b></b></a>`
}

test "a no-break space isn't part of a name" {
  expect problem("<a \u{a0}b='1'/>") == "1: expected a name"
}

test "damage is reported with its line" {
  expect problem("") == "1: expected an element"
  expect problem("<a>\n<b>") == "2: <b> is never closed"
  expect problem("<a>\n</b>") == "2: expected </a>"
  expect problem("<a/><a/>") == "1: expected the end of the file"
  expect problem("<a>1 < 2</a>") == "1: expected a name"
  expect problem("<a b=1/>") == "1: expected a value in quotes"
  expect problem("<a b='1/>") == "1: expected a closing quote"
  expect problem("<a b='' b=''/>") == "1: the attribute b is given twice"
  expect problem("<a><!-- </a>") == "1: expected -->"
  expect problem("<a>\n\u{1e}</a>") == "2: XML doesn't allow this character"
  expect problem("<a>{each("&nbsp;", "& ", "&lt", "&#0;", "&#xd800;", "&#99999999999;")}</a>")
    == "1: expected an entity or a character that XML allows"
  expect parse("<a>".repeat(300)) fails TooDeep {}
}

test "what's written reads back the same" (chars: List<Char>) {
  text = Text.from_chars(chars.filter(c => is_allowed(c))) + "\r\n\t\"']]>"
  read_back = parse(Element.with_text("a", Map.of_pairs([("b", text)]), text).source())
  expect read_back.text() == text and read_back.attributes.get("b") == text
}
