// Writes the memory as TMX 1.4.
import json
import ./archive { Metadata }
import ./memory { Half, Key, Memory, Occurrence }
import ./namespaces
import ./properties
import ./xml { Attributes, Element }

pub fn write_tmx<E>(memory: Memory, add: fn([u8]) fails E) {
  // Each entry is written once, in order.
  spec entries = memory.entries.entry_list()
  claim before add_unit(text, _) {
    entries.get(add_unit.calls.size) is some(entry) and text == unit(entry.key, entry.value)
  }

  claim if succeeds { add_unit.calls.size == entries.size }

  header: Attributes = Map.of_pairs([
    ("creationtool", "resegment"),
    ("creationtoolversion", "1"),
    ("segtype", "sentence"),
    ("o-tmf", "TMX"),
    ("adminlang", "en"),
    ("srclang", common_source_language(memory)),
    ("datatype", "unknown"),
  ])
  add("<?xml version=\"1.0\" encoding=\"UTF-8\"?>\n<tmx version=\"1.4\">\n")
  add("{Element { name: "header", attributes: header }.source()}\n<body>\n")
  for key, occurrences in memory.entries { add_unit(unit(key, occurrences), add) }
  add("</body>\n</tmx>\n")
}

// A claim can't name the calls of `add` itself.
fn add_unit<E>(text: Str, add: fn([u8]) fails E) { add(text) }

// As the archive spelled it.
fn source_language(occurrences: [Occurrence]) -> Text {
  occurrences[0].origin.sides[0].attributes["xml:lang"]
}

fn common_source_language(memory: Memory) -> Text {
  var languages = Map<Text, Text>()
  for key, occurrences in memory.entries {
    _ = languages.get_or_insert(key.pair.halves[0].language, source_language(occurrences))
  }

  if languages.size == 1 { languages.values()[0] } else { "*all*" }
}

fn unit(key: Key, occurrences: [Occurrence]) -> Text {
  claim result.ends_with(children(key, occurrences).join("") + "</tu>\n")

  var start = "", attributes = merged_attributes(occurrences.map(each => each.origin.metadata))
  attributes["segtype"] = if key.pair.is_whole { "paragraph" } else { "sentence" }
  attributes["srclang"] = source_language(occurrences)
  xml.add_start(edit start, "tu", attributes)
  "{start}\n{children(key, occurrences).join("")}</tu>\n"
}

// The elements inside a <tu>, each on its line.
fn children(key: Key, occurrences: [Occurrence]) -> List<Text> {
  claim if key.owner is :client(name) { result[0] == property(properties.client_type, name) }
  claim every occurrence in occurrences { result.has(place_property(occurrence)) }
  claim every occurrence in occurrences {
    every detail in occurrence.origin.metadata.details { result.has(line(detail)) }
  }

  // The languages come last, in order.
  claim every at, half in key.pair.halves {
    result[result.size - key.pair.halves.size + at].ends_with("<seg>{half.content}</seg></tuv>\n")
  }

  var lines = List<Text>()
  if key.owner is :client(name) { lines.push(property(properties.client_type, name)) }
  details = merged_details(occurrences.map(each => each.origin.metadata))
  prove every occurrence in occurrences {
    every detail in occurrence.origin.metadata.details { details.has(detail) }
  }

  lines.append(details.map(detail => line(detail)))
  lines.append(occurrences.map(occurrence => place_property(occurrence)))
  for at, half in key.pair.halves {
    invariant every detail in details { lines.has(line(detail)) }

    lines.push(variant(half, occurrences.map(each => each.origin.sides[at])))
  }

  lines
}

fn variant(half: Half, about: [Metadata]) -> Text {
  claim result.ends_with("<seg>{half.content}</seg></tuv>\n")

  var start = "  "
  xml.add_start(edit start, "tuv", merged_attributes(about))
  "{start}{merged_details(about).join("")}<seg>{half.content}</seg></tuv>\n"
}

fn line(element: Str) -> Text { "  {element}\n" }

fn place_property(occurrence: Occurrence) -> Text {
  property(properties.occurrence_type, json.encode(occurrence.place))
}

fn property(kind: Str, value: Str) -> Text { line(properties.new(kind, value).source()) }

// Keeps each different note and property.
fn merged_details(all: [Metadata]) -> List<Text> {
  claim every detail: Text {
    result.has(detail) == all.any(metadata => metadata.details.has(detail))
  }

  var details = Set<Text>()
  for metadata in all { details.extend(metadata.details) }
  details.keys()
}

fn merged_attributes(all: [Metadata]) -> Attributes {
  namespaces.merged_attributes(all.map(metadata => metadata.attributes))
}
