// Writes the memory as TMX 1.4.
import json
import ./archive { Metadata }
import ./memory { Key, Memory, Occurrence }
import ./xml { Attributes, Element }

pub fn write_tmx<E>(memory: Memory, add: fn([u8]) fails E) {
  header: Attributes = Map.of_pairs([
    ("creationtool", "resegment"),
    ("creationtoolversion", "1"),
    ("segtype", "sentence"),
    ("o-tmf", "TMX"),
    ("adminlang", "en"),
    ("srclang", common_source_language(memory)),
    ("datatype", "unknown"),
  ])
  add("<?xml version=\"1.0\" encoding=\"UTF-8\"?>\n<tmx version=\"1.4\">\n")
  add("{Element { name: "header", attributes: header }.source()}\n<body>\n")
  for key, occurrences in memory.entries { add(unit(key, occurrences)) }
  add("</body>\n</tmx>\n")
}

// As the archive spelled it.
fn source_language(occurrences: [Occurrence]) -> Text {
  occurrences[0].origin.sides[0].attributes["xml:lang"]
}

fn common_source_language(memory: Memory) -> Text {
  var languages = Map<Text, Text>()
  for key, occurrences in memory.entries {
    _ = languages.get_or_insert(key.pair.halves[0].language, source_language(occurrences))
  }

  if languages.size == 1 { languages.values()[0] } else { "*all*" }
}

fn unit(key: Key, occurrences: [Occurrence]) -> Text {
  var out = "", about = merged(occurrences.map(each => each.origin.metadata))
  about.attributes["segtype"] = if key.pair.is_whole { "paragraph" } else { "sentence" }
  about.attributes["srclang"] = source_language(occurrences)
  xml.add_start(edit out, "tu", about.attributes)
  out.push('\n')
  if key.owner is :client(name) { out.add(property(archive.client_property, name)) }
  for detail in about.details { out.add("  {detail}\n") }
  for occurrence in occurrences {
    out.add(property(archive.occurrence_property, json.encode(occurrence.place)))
  }

  for at, half in key.pair.halves {
    side = merged(occurrences.map(each => each.origin.sides[at]))
    out.add("  ")
    xml.add_start(edit out, "tuv", side.attributes)
    out.add("{side.details.join("")}<seg>{half.content}</seg></tuv>\n")
  }

  out + "</tu>\n"
}

fn property(kind: Str, value: Str) -> Text {
  "  {Element.with_text("prop", Map.of_pairs([("type", kind)]), value).source()}\n"
}

// Keeps each different note and property, and the first value of each attribute.
fn merged(all: [Metadata]) -> Metadata {
  var attributes: Attributes = Map(), details = Set<Text>()
  for metadata in all {
    for name, value in metadata.attributes { _ = attributes.get_or_insert(name, value) }
    details.extend(metadata.details)
  }

  Metadata { attributes, details: details.keys() }
}
