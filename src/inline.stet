// Converts between the inline elements of a TMX <seg> and a segment's tags.
part writing

import ./segment { Piece, Segment, Token, text_in }
import ./xml { Element, Node }

pub type Partners { begin: Element, end: Element }
  claim @begin.name == "bpt" and @end.name == "ept" and id_of(@begin) == id_of(@end)

pub type Tag =
  | paired(Partners)
  | around(Element)      // <hi>, without its children
  | standalone(Element)  // <ph>, <it> and <ut>

// The segment's tokens refer to `tags` by position.
pub data Formatted { segment: Segment, tags: List<Tag> }

// A <bpt> that hasn't met its <ept>, and where its token is.
type Waiting { begin: Element, tag: Size, at: Size }

type Builder {
  tokens: List<Token> = [],
  tags: List<Tag> = [],
  waiting: Map<Text, List<Waiting>> = Map(),  // by id
}
  claim every id, all in @waiting {
    every each in all {
      each.begin.name == "bpt"
        and id_of(each.begin) == id
        and @tokens.get(each.at) is some(:standalone(_) | :open(_))
    }
  }

fn id_of(element: Element) -> Text { element.attributes.get("i") else "" }

// The text of a <seg>, without the code that's inside its tags.
spec fn text_among(nodes: [Node]) -> [u8] {
  nodes.flat_map(node => match node {
    :text(text) => text.bytes
    :element(element) => if element.name is "bpt" | "ept" | "ph" | "it" | "ut" {
      []
    } else {
      text_among(element.children)
    }
  })
}

pub fn read_segment(seg: Element) -> Formatted {
  claim text_in(result.segment.tokens) == text_among(seg.children)

  var builder = Builder {}
  builder.add_nodes(seg.children)
  segment = Segment.of(take builder.tokens) else panic("only tags with a partner open and close")
  Formatted { segment, tags: take builder.tags }
}

fn Builder.add_nodes(edit self, nodes: [Node]) {
  claim text_in(@tokens) == text_in(old @tokens) + text_among(nodes)

  for at, node in nodes {
    invariant text_in(@tokens) == text_in(old @tokens) + text_among(nodes[..at])

    match node {
      :text(text) => @add_text(text)
      :element(element) => @add_element(element)
    }
  }
}

fn Builder.add_text(edit self, text: Str) {
  claim text_in(@tokens) == text_in(old @tokens) + text.bytes

  @tokens.reserve(text.size)
  for c in text.chars {
    invariant text_in(@tokens) + _rest.bytes == text_in(old @tokens) + text.bytes

    @tokens.push(:char(c))
  }
}

fn Builder.add_element(edit self, element: Element) {
  claim text_in(@tokens) == text_in(old @tokens) + text_among([:element(element)])

  // A <hi> is formatting even when it's empty. Any other empty element may stand for something.
  is_empty_code = element.children.is_empty() and element.name != "hi"
  if element.name is "bpt" | "ept" | "ph" | "it" | "ut" or is_empty_code {
    return @add_code(with_strays_isolated(element))
  }

  tag = @tags.size
  @tags.push(:around(Element { name: element.name, attributes: element.attributes }))
  @tokens.push(:open(tag))
  @add_nodes(element.children)
  @tokens.push(:close(tag))
}

// Adds an element that holds none of the segment's text.
fn Builder.add_code(edit self, take element: Element) {
  claim text_in(@tokens) == text_in(old @tokens)

  if element.name == "bpt" {
    // It counts as isolated until its partner turns up.
    waiting = Waiting { begin: element, tag: @tags.size, at: @tokens.size }
    @add_standalone(isolated(element))
    @waiting.get_or_insert(id_of(waiting.begin), []).push(waiting)
  } else if element.name == "ept" {
    @add_end(element)
  } else {
    @add_standalone(element)
  }
}

fn Builder.add_end(edit self, end: Element) {
  proved require end.name == "ept"
  claim text_in(@tokens) == text_in(old @tokens)

  partner = @waiting.get_or_insert(id_of(end), []).pop() else return @add_standalone(isolated(end))
  @tags[partner.tag] = :paired(Partners { begin: partner.begin, end })
  @tokens[partner.at] = :open(partner.tag)
  @tokens.push(:close(partner.tag))
}

fn Builder.add_standalone(edit self, take element: Element) {
  @tokens.push(:standalone(@tags.size))
  @tags.push(:standalone(element))
}

// The <it> that stands for a <bpt> or an <ept> with no partner.
fn isolated(take element: Element) -> Element {
  var attributes = element.attributes.filter((name, _) => name != "i")
  attributes["pos"] = if element.name == "bpt" { "begin" } else { "end" }
  Element { name: "it", attributes, children: take element.children }
}

// A tag's code may hold a <sub>, such as a footnote. The tags in there need their partners there.
fn with_strays_isolated(take element: Element) -> Element {
  var strays = Set<Size>(), waiting = Map<Text, List<Size>>()  // Elements are known by offset.
  for inner in element.descendants() {
    if inner.name is not "bpt" | "ept" { continue }
    edit begins = waiting.get_or_insert(id_of(inner), [])
    if inner.name == "bpt" {
      begins.push(inner.offset)
    } else if begins.pop() is none {
      strays.add(inner.offset)
    }
  }

  for _, begins in waiting { strays.extend(begins) }
  isolate(edit element, strays)
  element
}

fn isolate(edit element: Element, offsets: Set<Size>) {
  for edit child in element.children {
    :element(inner) = edit child else continue
    isolate(edit inner, offsets)
    if offsets.has(inner.offset) { inner = isolated(inner) }
  }
}

// Whether some formatting starts or ends with no known partner, so that it can't be carried.
pub fn Formatted.has_unpaired_tag(self) -> Bool {
  @tags.any(tag => match tag {
    :paired(both) => has_unpaired(both.begin) or has_unpaired(both.end)
    :around(_) => false
    :standalone(element) => has_unpaired(element)
  })
}

fn has_unpaired(element: Element) -> Bool {
  element.name is "it" | "ut" or element.descendants().any(inner => inner.name is "it" | "ut")
}

// A placeholder stands for something, such as a line break. An <it> or a <ut> stands alone too, but
// it's formatting.
pub fn Formatted.is_placeholder(self, token: Token) -> Bool {
  token is :standalone(tag)
    and not (@tags.get(tag) is some(:standalone(element)) and element.name is "it" | "ut")
}

// Cuts the text before each of these tokens.
pub fn Formatted.cut(self, cuts: [Size]) -> List<Piece> { @segment.cut(cuts, @bare_footnotes()) }

// The pairs of tags that cover nothing but whitespace, and have text such as a footnote in their
// code.
fn Formatted.bare_footnotes(self) -> Set<Size> {
  if not @tags.any(tag => tag.has_text()) { return Set() }

  var found = Set<Size>(), just_opened = Set<Size>()
  for token in @segment.tokens {
    match token {
      :open(tag) => if @tags[tag].has_text() { just_opened.add(tag) }
      :close(tag) => if just_opened.has(tag) { found.add(tag) }
      else => if not token.is_space() { just_opened.clear() }
    }
  }

  found
}

fn Tag.has_text(self) -> Bool {
  self is :paired(both) and (has_sub(both.begin) or has_sub(both.end))
}

fn has_sub(element: Element) -> Bool { element.descendants().any(inner => inner.name == "sub") }

// What a tag shares with its counterpart in the other language: TMX's x, or else its code.
pub fn Tag.key(self) -> Text {
  match self {
    :paired(Partners { begin: element, .. }) | :around(element) | :standalone(element) => {
      if element.attributes.get("x") is some(link) { return "x {link}" }
      "{element.name} {element.attributes.get("type") else ""} {element.text()}"
    }
  }
}
