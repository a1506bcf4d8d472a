// Keeps the meaning of a prefix, such as the m in m:status, when an element is moved or merged.
import ./xml { Attributes, Element }

// The xmlns:… attributes that are in force at some place in a document.
pub type Scope = Frozen<Attributes>

// A name such as m:status, with the namespace that its prefix stands for.
type Qualified { prefix: Text, local: Text, namespace: Text }

// Returns none unless the name has a prefix that's declared. The prefix xml needs no declaration.
fn qualified(name: Str, declarations: Attributes) -> Qualified? {
  (prefix, some(local)) = name.cut(':') else return none
  if prefix is "xml" | "xmlns" { return none }
  Qualified { prefix, local, namespace: try declarations.get("xmlns:{prefix}") }
}

// Makes the element declare each prefix in its own name and its attributes' names, so that it means
// the same wherever it's put. Returns the scope inside it.
pub fn declare_prefixes(edit element: Element, outer: Scope) -> Scope {
  // Only XML 1.1 can take a declaration back, and then nothing inside uses it.
  element.attributes.retain((name, value) => not (name.starts_with("xmlns:") and value.is_empty()))

  var scope = outer
  for name, value in element.attributes {
    if name.starts_with("xmlns:") { scope.edit_value(declarations => declarations[name] = value) }
  }

  if scope.is_empty() { return scope }
  for name in element.attributes.keys() + [element.name] {
    if qualified(name, scope) is some(used) {
      element.attributes["xmlns:{used.prefix}"] = used.namespace
    }
  }

  scope
}

// A prefix in the element's own name or its attributes' names that it doesn't declare.
pub fn undeclared_prefix(element: Element) -> Str? {
  for name, _ in element.attributes {
    if undeclared_in(name, element.attributes) is some(prefix) { return prefix }
  }

  undeclared_in(element.name, element.attributes)
}

fn undeclared_in(name: Str, declarations: Attributes) -> Str? {
  (prefix, some(_)) = name.cut(':') else return none
  if prefix is "xml" | "xmlns" or declarations.has("xmlns:{prefix}") { none } else { prefix }
}

// Keeps the first value of each attribute, whatever prefix it has. Each element has to declare its
// own prefixes. One that's taken for another namespace gets a number.
pub fn merged_attributes(elements: [read Attributes]) -> Attributes {
  var merged: Attributes = Map(), seen = Set<(Text, Text)>()
  for attributes in elements {
    for name, value in attributes {
      Qualified { prefix: own_prefix, local, namespace } = qualified(name, attributes) else {
        _ = merged.get_or_insert(name, value)
        continue
      }

      if seen.has((namespace, local)) { continue }
      seen.add((namespace, local))
      var prefix: Text = own_prefix
      while merged.get_or_insert("xmlns:{prefix}", namespace) != namespace {
        prefix = "{prefix}{merged.size}"
      }

      merged["{prefix}:{local}"] = value
    }
  }

  merged
}
