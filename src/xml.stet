// As much of XML as a translation memory needs. Only prefixes are read from a document type, so no
// entity that it declares is ever expanded or fetched.
import scan
import ./namespaces { Scope }

pub type Attributes = Map<Text, Text>

// `offset` is where it starts in the text that it was read from. One that was read declares the
// prefixes that it uses, even if the text declared them further out.
pub data Element { name: Text, attributes: Attributes, children: List<Node> = [], offset: Size = 0 }

pub type Node = text(Text) | element(Element)

// An element whose children are still to be read. `is_empty` means that it was written as <a/>.
pub data Start { element: Element, is_empty: Bool, scope: Scope }

// Reads the outer elements a child at a time, so that a large file never becomes one tree.
pub type Reader {
  input: scan.Scanner,
  default_prefixes: Map<Text, Attributes> = Map(),  // from the document type, by element
}

const spaces = ascii_set(" \t\n")
const name_ends = ascii_set(" \t\n<>/=&\"'!?;,()[]")
const keyword_ends = ascii_set(" \t\n\"'<>[]")
const text_ends = ascii_set("<&")
const value_ends = ascii_set("<&\"'\t\n")

fn is_allowed(c: Char) -> Bool {
  (c >= ' ' or c is '\t' | '\n' | '\r') and c is not '\u{fffe}' | '\u{ffff}'
}

// The text has to have LF for its line endings.
pub fn Reader.new(text: Str) -> Reader {
  input = scan.new(text)
  var offset: Size = 0
  for c in text.chars {
    if not is_allowed(c) {
      fail input.error_at(offset, "XML doesn't allow this character")
    }

    offset += c.utf8_size()
  }

  Reader { input }
}

pub fn Reader.error_at(self, element: Element, message: Str) -> scan.ParseError {
  @input.error_at(element.offset, message)
}

pub fn Reader.read_root(edit self) -> Start {
  @skip_blank()
  if @input.eat("<!DOCTYPE") { @read_doctype() }
  @skip_blank()
  @read_start(Frozen.of(Map()))
}

// Its declarations are between [ and ]. Comments and quotes may hold any character.
fn Reader.read_doctype(edit self) {
  var is_in_brackets = false
  loop {
    if @skip_comment() { continue }
    if @input.eat("<!ATTLIST") { @read_attribute_list() }
    match @input.next() {
      none => fail @input.error("expected >")
      some(quote) if quote is '"' | '\'' => _ = @read_through("{quote}")
      some('[') => is_in_brackets = true
      some(']') => is_in_brackets = false
      some('>') if not is_in_brackets => return
      else => {}
    }
  }
}

// Reads up to the end of an <!ATTLIST …>, and keeps the default values of xmlns:… attributes.
fn Reader.read_attribute_list(edit self) {
  element = @read_keyword()
  var declaration: Text? = none
  loop {
    word = @read_keyword()
    if word.starts_with("xmlns:") { declaration = word }
    if word is "#IMPLIED" | "#REQUIRED" { declaration = none }
    if not word.is_empty() { continue }

    if @input.peek_byte() is not some('"' | '\'') { return }
    if declaration.take() is some(name) {
      value = @read_value()
      _ = @default_prefixes.get_or_insert(element, Map()).get_or_insert(name, value)
    } else if @input.next() is some(quote) {
      _ = @read_through("{quote}")
    }
  }
}

fn Reader.read_keyword(edit self) -> Text {
  @input.skip_while(spaces)
  @input.eat_until_one_of(keyword_ends)
}

pub fn Reader.expect_end(edit self) {
  @skip_blank()
  if not @input.is_at_end() { fail @input.error("expected the end of the file") }
}

// For an element that holds only other elements. Returns none at its end.
pub fn Reader.next_child(edit self, parent: Start) -> Start? {
  if parent.is_empty { return none }
  @skip_blank()
  if @read_end(parent.element) { none } else { @read_start(parent.scope) }
}

// Reads the rest of an element.
pub fn Reader.finish(edit self, take start: Start) -> Element {
  max_depth 200

  var element = take start.element, text = ""
  if start.is_empty { return element }
  while not @read_end(element) {
    if @input.eat("<![CDATA[") {
      text.add(@read_through("]]>"))
    } else if @input.eat("&") {
      text.push_char(@read_reference())
    } else if @input.peek_byte() != '<' {
      text.add(@input.eat_until_one_of(text_ends))
    } else if not @skip_comment() {
      if not text.is_empty() { element.children.push(:text(replace(edit text, ""))) }
      child = @read_start(start.scope)
      element.children.push(:element(@finish(child)))
    }
  }

  if not text.is_empty() { element.children.push(:text(text)) }
  element
}

fn Reader.read_through(edit self, end: Str) -> Text {
  text = @input.eat_until_text(end)
  if not @input.eat(end) { fail @input.error("expected {end}") }
  text
}

// Also skips a processing instruction, such as the XML declaration.
fn Reader.skip_comment(edit self) -> Bool {
  end = if @input.eat("<!--") { "-->" } else if @input.eat("<?") { "?>" } else { return false }
  _ = @read_through(end)
  true
}

fn Reader.skip_blank(edit self) {
  @input.skip_while(spaces)
  while @skip_comment() { @input.skip_while(spaces) }
}

fn Reader.read_name(edit self) -> Text {
  name = @input.eat_until_one_of(name_ends)
  if not is_name(name) { fail @input.error("expected a name") }
  name
}

fn is_name(name: Str) -> Bool {
  var rest = name
  first = rest.next_char() else return false
  for c in rest.chars {
    if not (can_start_name(c) or can_follow_in_name(c)) { return false }
  }

  can_start_name(first)
}

// These two are from section 2.3 of XML 1.0.
fn can_start_name(c: Char) -> Bool {
  c is 'a'..='z' | 'A'..='Z' | '_' | ':' | '\u{c0}'..='\u{d6}' | '\u{d8}'..='\u{f6}'
    | '\u{f8}'..='\u{2ff}' | '\u{370}'..='\u{37d}' | '\u{37f}'..='\u{1fff}' | '\u{200c}'
    | '\u{200d}' | '\u{2070}'..='\u{218f}' | '\u{2c00}'..='\u{2fef}' | '\u{3001}'..='\u{d7ff}'
    | '\u{f900}'..='\u{fdcf}' | '\u{fdf0}'..='\u{fffd}' | '\u{10000}'..='\u{effff}'
}

fn can_follow_in_name(c: Char) -> Bool {
  c is '0'..='9' | '-' | '.' | '\u{b7}' | '\u{300}'..='\u{36f}' | '\u{203f}' | '\u{2040}'
}

fn Reader.read_start(edit self, outer: Scope) -> Start {
  offset = @input.offset()
  if not @input.eat("<") { fail @input.error("expected an element") }
  var element = Element { name: @read_name(), attributes: Map(), offset }
  loop {
    is_empty = @input.eat_token("/>")
    if is_empty or @input.eat_token(">") {
      if @default_prefixes.get(element.name) is some(defaults) {
        for name, value in defaults { _ = element.attributes.get_or_insert(name, value) }
      }

      scope = namespaces.declare_prefixes(edit element, outer)
      return Start { element, is_empty, scope }
    }

    name = @read_name()
    if element.attributes.has(name) { fail @input.error("the attribute {name} is given twice") }
    @input.expect_token("=")
    @input.skip_while(spaces)
    element.attributes[name] = @read_value()
  }
}

// Reads the element's end tag, if an end tag comes next.
fn Reader.read_end(edit self, element: Element) -> Bool {
  if @input.is_at_end() { fail @error_at(element, "<{element.name}> is never closed") }
  offset = @input.offset()
  if not @input.eat("</") { return false }
  if @read_name() != element.name { fail @input.error_at(offset, "expected </{element.name}>") }
  @input.expect_token(">")
  true
}

fn Reader.read_value(edit self) -> Text {
  quote = @input.next()
  if quote is not some('"' | '\'') { fail @input.error("expected a value in quotes") }
  var value = ""
  loop {
    value.add(@input.eat_until_one_of(value_ends))
    match @input.next() {
      none | some('<') => fail @input.error("expected a closing quote")
      some(c) if c == quote => return value
      some('&') => value.push_char(@read_reference())
      some('\t' | '\n') => value.push(' ')
      some(c) => value.push_char(c)
    }
  }
}

// Reads what follows an &.
fn Reader.read_reference(edit self) -> Char {
  offset = @input.offset()
  found = referenced(@input.eat_until_one_of(name_ends))
  if found is some(c) and is_allowed(c) and @input.eat(";") { return c }
  fail @input.error_at(offset, "expected an entity or a character that XML allows")
}

fn referenced(name: Str) -> Char? {
  match name {
    "lt" => '<'
    "gt" => '>'
    "amp" => '&'
    "quot" => '"'
    "apos" => '\''
    else => {
      digits = try name.strip_prefix("#")
      code = if digits.strip_prefix("x") is some(hex) {
        hex.parse_digits(16)
      } else {
        digits.parse_digits(10)
      }

      Char.of(try u32.of(try code))
    }
  }
}

pub fn Element.with_text(name: Str, take attributes: Attributes, text: Str) -> Element {
  Element { name, attributes, children: [:text(text)] }
}

// The text that's directly inside it.
pub fn Element.text(self) -> Text {
  var all = ""
  for child in @children {
    if child is :text(text) { all.add(text) }
  }

  all
}

// The elements inside it at any depth, in the order that they start.
pub fn Element.descendants(self) -> List<read Element> {
  var all = List<read Element>()
  for child in @children {
    :element(inner) = child else continue
    all.push(inner)
    all.append(inner.descendants())
  }

  all
}

pub fn Element.source(self) -> Text {
  var out = ""
  add_element(edit out, @name, @attributes, @children)
  out
}

pub fn Element.start_tag(self) -> Text {
  var out = ""
  add_start(edit out, @name, @attributes)
  out
}

pub fn add_element(edit out: Text, name: Str, attributes: Attributes, children: [Node]) {
  add_start(edit out, name, attributes)
  for child in children {
    match child {
      :text(text) => for c in text.chars { add_char(edit out, c) }
      :element(inner) => add_element(edit out, inner.name, inner.attributes, inner.children)
    }
  }

  out.add("</{name}>")
}

pub fn add_start(edit out: Text, name: Str, attributes: Attributes) {
  out.add("<{name}")
  for key, value in attributes {
    out.add(" {key}=\"")
    for c in value.chars {
      if c is '"' | '\t' | '\n' { out.add("&#{Int(c)};") } else { add_char(edit out, c) }
    }

    out.push('"')
  }

  out.push('>')
}

// How a character is written as text.
pub spec fn escaped(c: Char) -> [u8] {
  match c {
    '<' => "&lt;".bytes
    '>' => "&gt;".bytes
    '&' => "&amp;".bytes
    '\r' => "&#13;".bytes
    else => if is_allowed(c) { "{c}".bytes } else { "\u{fffd}".bytes }
  }
}

// Only a name from the command line can have a character that XML doesn't allow.
pub fn add_char(edit out: Text, c: Char) {
  claim out.bytes == (old out).bytes + escaped(c)

  match c {
    '<' => out.add("&lt;")
    '>' => out.add("&gt;")
    '&' => out.add("&amp;")
    '\r' => out.add("&#13;")  // A reader would turn a bare one into LF.
    else => out.push_char(if is_allowed(c) { c } else { '\u{fffd}' })
  }
}
