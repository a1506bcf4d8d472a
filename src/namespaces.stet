// Keeps the meaning of a prefix, such as the m in m:status, when an element is moved or merged.
import ./xml { Attributes, Element }

// The xmlns:… attributes that are in force at some place in a document.
pub type Scope = Frozen<Attributes>

// A name such as m:status, with the namespace that its prefix stands for.
type Qualified { prefix: Text, local: Text, namespace: Text }

// Returns none unless the name has a prefix that's declared. The prefix xml needs no declaration.
fn qualified(name: Str, declarations: Attributes) -> Qualified? {
  (prefix, some(local)) = name.cut(':') else return none
  if prefix is "xml" | "xmlns" { return none }
  Qualified { prefix, local, namespace: try declarations.get("xmlns:{prefix}") }
}

// Makes the element declare each prefix in its own name and its attributes' names, so that it means
// the same wherever it's put. Returns the scope inside it.
pub fn declare_prefixes(edit element: Element, outer: Scope) -> Scope {
  // Only XML 1.1 can take a declaration back, and then nothing inside uses it.
  element.attributes.retain((name, value) => not (name.starts_with("xmlns:") and value.is_empty()))

  var scope = outer
  for name, value in element.attributes {
    if name.starts_with("xmlns:") { scope.edit_value(declarations => declarations[name] = value) }
  }

  if scope.is_empty() { return scope }
  for name in element.attributes.keys() + [element.name] {
    if qualified(name, scope) is some(used) {
      element.attributes["xmlns:{used.prefix}"] = used.namespace
    }
  }

  scope
}

// Refuses a <tu> that would pass on a prefix with no declaration, since the pairs couldn't be read.
// The output has its own <seg>, and its own version of the children that it rewrites.
pub fn check_prefixes(reader: xml.Reader, unit: Element, is_rewritten: fn(Element) -> Bool) {
  check_element(reader, unit)
  for node in unit.children {
    :element(child) = node else continue
    if is_rewritten(child) { continue }
    check_element(reader, child)
    for part in child.children {
      :element(element) = part else continue
      if not (child.name == "tuv" and element.name == "seg") { check_element(reader, element) }
      for inner in element.descendants() { check_element(reader, inner) }
    }
  }
}

fn check_element(reader: xml.Reader, element: Element) {
  for name, _ in element.attributes { check_name(reader, element, name) }
  check_name(reader, element, element.name)
}

fn check_name(reader: xml.Reader, element: Element, name: Str) {
  (prefix, some(_)) = name.cut(':') else return
  if prefix is "xml" | "xmlns" or element.attributes.has("xmlns:{prefix}") { return }
  fail reader.error_at(element, "the prefix {prefix} isn't declared")
}

// Keeps the first value of each attribute, whatever prefix it has. Each element has to declare its
// own prefixes. One that's taken for another namespace gets a number.
pub fn merged_attributes(elements: [read Attributes]) -> Attributes {
  var merged: Attributes = Map(), seen = Set<(Text, Text)>()
  for attributes in elements {
    for name, value in attributes {
      Qualified { prefix: own_prefix, local, namespace } = qualified(name, attributes) else {
        _ = merged.get_or_insert(name, value)
        continue
      }

      if seen.has((namespace, local)) { continue }
      seen.add((namespace, local))
      var prefix: Text = own_prefix
      while merged.get_or_insert("xmlns:{prefix}", namespace) != namespace {
        prefix = "{prefix}{merged.size}"
      }

      merged["{prefix}:{local}"] = value
    }
  }

  merged
}
