// Writes a segment's tags back as the inline elements of a TMX <seg>.
part of inline

// The i that's written, by the tag and the i that the archive has in that tag's code.
type Ids = Map<(Size, Text), Int>

// Numbers the tags of one pair from 1, so that a pair is the same wherever in a paragraph it stood.
// An i joins a <bpt> to its <ept> within a language, and an x joins tags across languages.
pub type PairWriter {
  ids: Ids = Map(),
  links: Map<Text, Int> = Map(),
  parts: ProofOnly<List<List<u8>>> = proof_only([]),  // the last content, token by token
}
  // No two tags get the same i.
  claim every at, entry in @ids.entry_list() { entry.value == at + 1 }

pub fn PairWriter.new() -> PairWriter { PairWriter {} }

// Whether two elements have the same name, code and attributes, apart from i and x.
spec fn is_alike(written: Element, original: Element) -> Bool {
  written.name == original.name
    and every name: Text {
      name is "i" | "x" or written.attributes.get(name) == original.attributes.get(name)
    }
    and written.children.size == original.children.size
    and every at, child in original.children {
      match child {
        :text(text) => written.children[at] is :text(same) and same == text
        :element(inner) => written.children[at] is :element(other) and is_alike(other, inner)
      }
    }
}

// Whether the part is the whole element, with this i if one is given.
spec fn is_element(part: [u8], original: Element, id: Int?) -> Bool {
  any written: Element {
    is_alike(written, original)
      and written.source() returns _
      and part == written.source().bytes
      and if id is some(number) { written.attributes.get("i") == "{number}" }
  }
}

spec fn is_start_tag(part: [u8], original: Element) -> Bool {
  any written: Element {
    is_alike(written, original)
      and written.start_tag() returns _
      and part == written.start_tag().bytes
  }
}

spec fn is_opening(part: [u8], tag: Size, tags: [Tag], ids: Ids) -> Bool {
  found = tags.get(tag) else return false
  match found {
    :paired(both) =>
      ids.get((tag, id_of(both.begin))) is some(id) and is_element(part, both.begin, id)
    :around(element) => is_start_tag(part, element)
    :standalone(element) => is_element(part, element, none)
  }
}

// An <ept> has the same i as its <bpt>.
spec fn is_closing(part: [u8], tag: Size, tags: [Tag], ids: Ids) -> Bool {
  found = tags.get(tag) else return false
  match found {
    :paired(both) =>
      ids.get((tag, id_of(both.begin))) is some(id) and is_element(part, both.end, id)
    :around(element) => part == "</{element.name}>".bytes
    :standalone(_) => false
  }
}

spec fn PairWriter.wrote(self, content: Text, tokens: [Token], tags: [Tag]) -> Bool {
  content.bytes == @parts.flat_map(part => part)
    and @parts.size == tokens.size
    and every at, token in tokens {
      match token {
        :char(c) => @parts[at] == xml.escaped(c)
        :open(tag) | :standalone(tag) => is_opening(@parts[at], tag, tags, @ids)
        :close(tag) => is_closing(@parts[at], tag, tags, @ids)
      }
    }
}

// Whether all that has changed since `earlier` is that more tags have numbers.
spec fn PairWriter.follows(self, earlier: PairWriter) -> Bool {
  identical(@parts, earlier.parts) and every key, id in earlier.ids { @ids.get(key) == id }
}

// Whether the content has each of the segment's characters and tags once, in order, and no more.
pub spec fn spells(content: Text, segment: Segment, tags: [Tag]) -> Bool {
  opaque
  any writer: PairWriter { writer.wrote(content, segment.tokens, tags) }
}

// Returns what goes inside one language's <seg>.
pub fn PairWriter.write(edit self, segment: Segment, tags: [Tag]) -> Text {
  claim spells(result, segment, tags)

  @ids.clear()
  @parts = proof_only([])
  var out = ""
  for at, token in segment.tokens {
    invariant @wrote(out, segment.tokens[..at], tags)

    spec start = out.size
    match token {
      :char(c) => xml.add_char(edit out, c)
      :open(tag) | :standalone(tag) => out.add(@opening(tag, tags))
      :close(tag) => out.add(@closing(tag, tags))
    }

    @parts = proof_only(@parts + [out.bytes[start..]])
  }

  prove @wrote(out, segment.tokens, tags)
  out
}

fn PairWriter.opening(edit self, tag: Size, tags: [Tag]) -> Text {
  claim is_opening(result.bytes, tag, tags, @ids) and @follows(old self)

  match tags[tag] {
    :paired(both) => @renumbered(both.begin, tag).source()
    :around(element) => @renumbered(element, tag).start_tag()
    :standalone(element) => @renumbered(element, tag).source()
  }
}

fn PairWriter.closing(edit self, tag: Size, tags: [Tag]) -> Text {
  claim is_closing(result.bytes, tag, tags, @ids) and @follows(old self)

  match tags[tag] {
    :paired(both) => @renumbered(both.end, tag).source()
    :around(element) => "</{element.name}>"
    :standalone(_) => panic("a standalone element is never closed")
  }
}

// A tag's code may hold a <sub> with tags of its own, which share the segment's numbers.
fn PairWriter.renumbered(edit self, take element: Element, tag: Size) -> Element {
  claim is_alike(result, old element)
  claim if (old element).name is "bpt" | "ept" {
    @ids.get((tag, id_of(old element))) is some(id) and result.attributes.get("i") == "{id}"
  }

  claim @follows(old self)

  if element.name is "bpt" | "ept" {
    next = @ids.size + 1
    id = @ids.get_or_insert((tag, id_of(element)), next)
    element.attributes["i"] = "{id}"
  }

  if edit element.attributes.get("x") is some(link) {
    next = @links.size + 1
    link = "{@links.get_or_insert(link, next)}"
  }

  for edit child in element.children {
    if edit child is :element(inner) { inner = @renumbered(inner, tag) }
  }

  element
}
