// Reads an archive, which is a TMX file that has a paragraph in each <tu>.
import scan
import ./clients { Attribution, ClientRule }
import ./inline { Formatted }
import ./namespaces
import ./properties
import ./xml { Attributes, Element, Node }

// What the archive says about a paragraph or one of its languages, to be passed on to the pieces.
// `details` holds its <prop> and <note> elements, as XML.
pub data Metadata { attributes: Attributes, details: List<Text> }

// One language of a paragraph. `language` is in lower case.
pub data Side { language: Text, text: Formatted, metadata: Metadata }

// The source comes first.
pub type Sides = List<Side> where it.size > 0

pub data Paragraph {
  number: Int,  // counted from 1 in its file
  line: Int,
  id: Text?,
  client: Text?,
  is_renamed: Bool,  // whether its client is the new name of the one that it had
  metadata: Metadata,
  sides: Sides,
}

// What a paragraph takes from its file unless it says otherwise.
type Defaults { source_language: Text?, client: Text?, attributes: Attributes }

pub fn each_paragraph<E>(text: Str, rule: ClientRule, visit: fn(Paragraph) fails E) {
  var reader = xml.Reader.new(text)
  root = reader.read_root()
  if root.element.name != "tmx" { fail reader.error_at(root.element, "expected <tmx>") }
  lines = scan.LineIndex.new(text)
  var header = Element { name: "header", attributes: Map() }, number = 0
  while reader.next_child(root) is some(section) {
    if section.element.name == "header" {
      header = reader.finish(section)
      continue
    }

    if section.element.name != "body" { fail reader.error_at(section.element, "expected <body>") }
    defaults = defaults_of(section, header, rule)
    while reader.next_child(section) is some(start) {
      number += 1
      unit = reader.finish(start)
      visit(read_paragraph(reader, unit, defaults, rule, number, lines.line_at(unit.offset)))
    }
  }

  reader.expect_end()
}

fn defaults_of(body: xml.Start, header: Element, rule: ClientRule) -> Defaults {
  claim result.client == rule.client_of(header, rule.fallback)

  var attributes = copy body.scope.value
  if header.attributes.get("datatype") is some(datatype) { attributes["datatype"] = datatype }
  client = rule.client_of(header, rule.fallback)
  Defaults { source_language: header.attributes.get("srclang"), client, attributes }
}

fn read_paragraph(
  reader: xml.Reader,
  unit: Element,
  defaults: Defaults,
  rule: ClientRule,
  number: Int,
  line: Int,
) -> Paragraph {
  spec whose = rule.attribute(unit, defaults.client)
  claim if succeeds {
    result.client == whose.client and result.is_renamed == whose.is_renamed()
  }

  // No language is left out, and nor is a note or a property that the output doesn't rewrite.
  spec elements = elements_among(unit.children)
  claim if succeeds {
    result.sides.size == elements.count(child => child.name == "tuv")
  }

  claim if succeeds {
    every child in elements { whose.keeps_detail(child, result.metadata.details) }
  }

  // No client's name is lost, in the <tu> or in a <tuv>.
  claim if succeeds {
    every child in elements {
      if rule.client_in_property(child) is some(name) {
        whose.keeps_client(child, name, result.metadata.details)
      }
    }
  }

  claim if succeeds {
    every child in elements {
      if child.name == "tuv" {
        any side in result.sides { keeps_properties(child, side) }
      }
    }
  }

  if unit.name != "tu" { fail reader.error_at(unit, "expected <tu>") }
  attribution = rule.attribute(unit, defaults.client)
  var sides = elements_in(reader, unit)
    .filter(child => child.name == "tuv")
    .map(variant => read_side(reader, variant, attribution))
  if sides.is_empty() { fail reader.error_at(unit, "a <tu> needs a <tuv>") }
  if (unit.attributes.get("srclang") else defaults.source_language) is some(language) {
    sides.swap(0, source_among(sides, language_key(language)))
  }

  namespaces.check_prefixes(reader, unit, child => attribution.is_rewritten(child))
  Paragraph {
    number,
    line,
    id: unit.attributes.get("tuid"),
    client: attribution.client,
    is_renamed: attribution.is_renamed(),
    metadata: Metadata {
      attributes: attributes_of(unit, defaults),
      details: attribution.details(),
    },
    sides,
  }
}

// A pair gets its own segtype and srclang, and the tuid goes into its x-occurrence.
fn attributes_of(unit: Element, defaults: Defaults) -> Attributes {
  var attributes = copy defaults.attributes
  for name, value in unit.attributes {
    if name is not "tuid" | "segtype" | "srclang" { attributes[name] = value }
  }

  attributes
}

spec fn keeps_properties(variant: Element, side: Side) -> Bool {
  every child in elements_among(variant.children) {
    if child.name == "prop" { properties.is_kept(child, side.metadata.details) }
  }
}

fn read_side(reader: xml.Reader, variant: Element, attribution: Attribution) -> Side {
  claim if succeeds { keeps_properties(variant, result) }

  // TMX 1.1 has lang.
  language = (variant.attributes.get("xml:lang") else variant.attributes.get("lang"))
    else fail reader.error_at(variant, "a <tuv> needs an xml:lang")
  var attributes = variant.attributes.filter((name, _) => name != "lang")
  attributes["xml:lang"] = language

  children = elements_in(reader, variant)
  [seg] = children.filter(child => child.name == "seg")
    else fail reader.error_at(variant, "a <tuv> needs one <seg>")
  details = children.filter(child => child.name != "seg").map(child => attribution.passed_on(child))
  Side {
    language: language_key(language),
    text: inline.read_segment(seg),
    metadata: Metadata { attributes, details },
  }
}

spec fn elements_among(nodes: [Node]) -> [Element] {
  nodes.flat_map(node => if node is :element(element) { [element] } else { [] })
}

// Text between the elements would be lost, so it's refused.
fn elements_in(reader: xml.Reader, parent: Element) -> List<read Element> {
  claim if succeeds { identical(result, elements_among(parent.children)) }

  var elements = List<read Element>()
  for child in parent.children {
    match child {
      :element(element) => elements.push(element)
      :text(text) => if not text.is_blank() {
        fail reader.error_at(parent, "<{parent.name}> has text outside a <seg>")
      }
    }
  }

  elements
}

pub fn language_key(language: Str) -> Text { language.lower_ascii().replace("_", "-") }

// Gives "de" for "de-ch".
pub fn without_region(language: Str) -> Str { language.cut('-').0 }

fn source_among(sides: [Side], language: Str) -> Size {
  sides.find_where(side => side.language == language)
    else sides.find_where(side => without_region(side.language) == without_region(language))
    else 0
}
