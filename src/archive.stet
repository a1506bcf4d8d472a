// Reads an archive, which is a TMX file that has a paragraph in each <tu>.
import scan
import unicode
import ./inline { Formatted }
import ./namespaces
import ./properties { has_type, has_value, is_kept, is_property }
import ./renamings { Renamings }
import ./xml { Attributes, Element, Node }

// What the archive says about a paragraph or one of its languages, to be passed on to the pieces.
// `details` holds its <prop> and <note> elements, as XML.
pub data Metadata { attributes: Attributes, details: List<Text> }

// One language of a paragraph. `language` is in lower case.
pub data Side { language: Text, text: Formatted, metadata: Metadata }

// The source comes first.
pub type Sides = List<Side> where it.size > 0

pub data Paragraph {
  number: Int,  // counted from 1 in its file
  line: Int,
  id: Text?,
  client: Text?,
  original_client: Text?,  // before any renaming
  metadata: Metadata,
  sides: Sides,
}

pub fn Paragraph.is_renamed(self) -> Bool { @client != @original_client }

// The types of <prop> that always name a client.
const usual_types: List<Text> = [properties.client_type, "client"]

// How to tell whose a paragraph is. `preferred` has the types that outrank the usual ones.
pub data ClientRule {
  preferred: List<Text> = [],
  fallback: Text? = none,
  renamings: Renamings = Renamings.new(),
}

// What a paragraph takes from its file unless it says otherwise.
type Defaults { source_language: Text?, client: Text?, attributes: Attributes }

pub fn each_paragraph<E>(text: Str, rule: ClientRule, visit: fn(Paragraph) fails E) {
  var reader = xml.Reader.new(text)
  root = reader.read_root()
  if root.element.name != "tmx" { fail reader.error_at(root.element, "expected <tmx>") }
  lines = scan.LineIndex.new(text)
  var header = Element { name: "header", attributes: Map() }, number = 0
  while reader.next_child(root) is some(section) {
    if section.element.name == "header" {
      header = reader.finish(section)
      continue
    }

    if section.element.name != "body" { fail reader.error_at(section.element, "expected <body>") }
    defaults = defaults_of(section, header, rule)
    while reader.next_child(section) is some(start) {
      number += 1
      unit = reader.finish(start)
      paragraph = read_paragraph(reader, unit, defaults, rule, number, lines.line_at(unit.offset))
      namespaces.check_prefixes(
        reader,
        unit,
        child => rule.is_rewritten(child, paragraph.original_client),
      )
      visit(paragraph)
    }
  }

  reader.expect_end()
}

fn defaults_of(body: xml.Start, header: Element, rule: ClientRule) -> Defaults {
  claim result.client == rule.client_of(header, rule.fallback)

  var attributes = copy body.scope.value
  if header.attributes.get("datatype") is some(datatype) { attributes["datatype"] = datatype }
  client = rule.client_of(header, rule.fallback)
  Defaults { source_language: header.attributes.get("srclang"), client, attributes }
}

fn read_paragraph(
  reader: xml.Reader,
  unit: Element,
  defaults: Defaults,
  rule: ClientRule,
  number: Int,
  line: Int,
) -> Paragraph {
  claim if succeeds {
    result.original_client == rule.client_of(unit, defaults.client)
  }

  // An old name becomes its new one. Other work keeps its client, or still has none.
  claim if succeeds {
    if result.original_client is some(name) and rule.renamings.new_names.has(name) {
      result.client == rule.renamings.new_names[name] and result.is_renamed()
    } else {
      result.client == result.original_client and not result.is_renamed()
    }
  }

  // Nothing is left under an old name.
  claim if succeeds and result.client is some(name) { not rule.renamings.new_names.has(name) }

  // Work that names its own client is only filed under one that it names, or that one's new name.
  claim if succeeds {
    every name: Text {
      if rule.is_named(unit, name) and result.client is some(client) {
        result.original_client is some(own)
          and rule.is_named(unit, own)
          and (client == own or rule.renamings.new_names.get(own) == client)
      }
    }
  }

  // No language is left out, and nor is a note or a property that the output doesn't rewrite.
  spec elements = elements_among(unit.children)
  claim if succeeds {
    result.sides.size == elements.count(child => child.name == "tuv")
  }

  claim if succeeds {
    every child in elements {
      child.name == "tuv"
        or rule.is_rewritten(child, result.original_client)
        or result.metadata.details.has(
          detail(child, rule.former_clients(unit, result.original_client))
        )
    }
  }

  // No client's name is lost, in the <tu> or in a <tuv>.
  claim if succeeds {
    every child in elements {
      if rule.name_in(child) is some(name) {
        result.client == name
          or is_kept(child, result.metadata.details)
          or (result.original_client == name and result.metadata.details.has(as_former(name)))
      }
    }
  }

  claim if succeeds {
    every child in elements {
      if child.name == "tuv" {
        any side in result.sides { keeps_properties(child, side) }
      }
    }
  }

  if unit.name != "tu" { fail reader.error_at(unit, "expected <tu>") }

  original_client = rule.client_of(unit, defaults.client)
  client = rule.renamings.name_for(original_client)
  former_clients = rule.former_clients(unit, original_client)
  var sides = List<Side>(), details = List<Text>()
  if original_client is some(name) and client != name and rule.names(unit, name) {
    details.push(as_former(name))
  }

  for at, child in elements_in(reader, unit) {
    invariant sides.size == elements[..at].count(done => done.name == "tuv")
    invariant if original_client is some(name) and client != name and rule.names(unit, name) {
      details.has(as_former(name))
    }

    invariant every done in elements[..at] {
      if rule.name_in(done) is some(name) {
        client == name
          or is_kept(done, details)
          or (original_client == name and details.has(as_former(name)))
      }
    }

    proof names_are_found(rule, unit, child)

    if child.name == "tuv" {
      sides.push(read_side(reader, child, former_clients))
    } else if not rule.is_rewritten(child, original_client) {
      details.push(detail(child, former_clients))
    }
  }

  if sides.is_empty() { fail reader.error_at(unit, "a <tu> needs a <tuv>") }
  if (unit.attributes.get("srclang") else defaults.source_language) is some(language) {
    sides.swap(0, source_among(sides, language_key(language)))
  }

  var attributes = copy defaults.attributes
  for name, value in unit.attributes {
    if name is not "tuid" | "segtype" | "srclang" { attributes[name] = value }
  }

  id: Text? = unit.attributes.get("tuid")
  metadata = Metadata { attributes, details }
  Paragraph { number, line, id, client, original_client, metadata, sides }
}

fn read_side(reader: xml.Reader, variant: Element, former_clients: Set<Text>) -> Side {
  claim if succeeds { keeps_properties(variant, result) }

  // TMX 1.1 has lang.
  language = (variant.attributes.get("xml:lang") else variant.attributes.get("lang"))
    else fail reader.error_at(variant, "a <tuv> needs an xml:lang")
  var attributes = variant.attributes.filter((name, _) => name != "lang")
  attributes["xml:lang"] = language

  children = elements_in(reader, variant)
  [seg] = children.filter(child => child.name == "seg")
    else fail reader.error_at(variant, "a <tuv> needs one <seg>")
  details =
    children.filter(child => child.name != "seg").map(child => detail(child, former_clients))
  Side {
    language: language_key(language),
    text: inline.read_segment(seg),
    metadata: Metadata { attributes, details },
  }
}

spec fn elements_among(nodes: [Node]) -> [Element] {
  nodes.flat_map(node => if node is :element(element) { [element] } else { [] })
}

// Text between the elements would be lost, so it's refused.
fn elements_in(reader: xml.Reader, parent: Element) -> List<read Element> {
  claim if succeeds { identical(result, elements_among(parent.children)) }

  var elements = List<read Element>()
  for child in parent.children {
    match child {
      :element(element) => elements.push(element)
      :text(text) => if not text.is_blank() {
        fail reader.error_at(parent, "<{parent.name}> has text outside a <seg>")
      }
    }
  }

  elements
}

pub fn language_key(language: Str) -> Text { language.lower_ascii().replace("_", "-") }

// Gives "de" for "de-ch".
pub fn without_region(language: Str) -> Str { language.cut('-').0 }

fn source_among(sides: [Side], language: Str) -> Size {
  sides.find_where(side => side.language == language)
    else sides.find_where(side => without_region(side.language) == without_region(language))
    else 0
}

// Whether the output says this in its own way, so that a copy would repeat or contradict it.
fn ClientRule.is_rewritten(self, element: Element, original_client: Text?) -> Bool {
  if is_property(element, properties.occurrence_type) { return true }
  if not (has_type(element, @preferred) or has_type(element, usual_types)) { return false }

  text = element.text()
  name = unicode.trim(text)
  original_client is not none
    and (name.is_empty() or name == original_client or name == @renamings.name_for(original_client))
}

// The names in the paragraph's x-client properties that a preferred type or a renaming overrules.
fn ClientRule.former_clients(self, unit: Element, original_client: Text?) -> Set<Text> {
  client = @renamings.name_for(original_client)
  is_overruled = not properties.values_in(unit, @preferred).is_empty()
    and not @preferred.any(kind => unicode.equals_no_case(kind, properties.client_type))
  if is_overruled or client != original_client {
    properties.values_in(unit, [properties.client_type]).filter(name => name != client)
  } else {
    Set()
  }
}

// Whether the paragraph gives this name itself, and doesn't just inherit it.
fn ClientRule.names(self, unit: Element, name: Str) -> Bool {
  claim result == @is_named(unit, name)

  properties.values_in(unit, @preferred).has(name)
    or properties.values_in(unit, usual_types).has(name)
}

fn as_former(name: Str) -> Text { properties.new(properties.former_client_type, name).source() }

// A note or a property as it's passed on.
fn detail(element: Element, former_clients: Set<Text>) -> Text {
  claim if element.name == "prop" { is_kept(element, [result]) }
  claim result == element.source()
    or (is_property(element, "x-client") and former_clients.has(unicode.trim(element.text())))

  if not is_property(element, properties.client_type) { return element.source() }
  var property = copy element
  if former_clients.has(unicode.trim(element.text())) {
    property.attributes["type"] = properties.former_client_type
  }

  property.source()
}

// Whether the name is given in any of the ways that the user can name a client.
spec fn ClientRule.is_named(self, parent: Element, name: Text) -> Bool {
  has_value(parent, @preferred, name) or has_value(parent, ["x-client", "client"], name)
}

// The client that a property names. An x-occurrence names none, even for --client-property.
spec fn ClientRule.name_in(self, element: Element) -> Str? {
  name = unicode.trim(element.text())
  is_client = has_type(element, @preferred) or has_type(element, ["x-client", "client"])
  if is_client and not is_property(element, "x-occurrence") and name != "" { name } else { none }
}

proof fn names_are_found(rule: ClientRule, parent: Element, child: Element) {
  require any found in elements_among(parent.children) { identical(found, child) }

  claim if rule.name_in(child) is some(name) { rule.is_named(parent, name) }
}

spec fn keeps_properties(variant: Element, side: Side) -> Bool {
  every child in elements_among(variant.children) {
    if child.name == "prop" { is_kept(child, side.metadata.details) }
  }
}

// The client of a paragraph or a header.
fn ClientRule.client_of(self, parent: Element, inherited: Text?) -> Text? {
  claim if any name: Text { has_value(parent, @preferred, name) } {
    result == client_by(@preferred, parent, none)
  } else {
    result == client_by(["x-client", "client"], parent, inherited)
  }

  client_by(@preferred, parent, client_by(usual_types, parent, inherited))
}

// Goes by these types of property. Work that names several clients doesn't belong to any of them.
fn client_by(kinds: [Text], parent: Element, inherited: Text?) -> Text? {
  claim if every name: Text { not has_value(parent, kinds, name) } { result == inherited }
  claim every name: Text {
    if every other: Text { has_value(parent, kinds, other) == (other == name) } { result == name }
  }

  // Work that names a client is never taken for another's, so with two names it has no client.
  claim every name: Text {
    if has_value(parent, kinds, name) and result is some(client) { client == name }
  }

  names = properties.values_in(parent, kinds).keys()
  if names.is_empty() { inherited } else if names.size == 1 { names[0] } else { none }
}
