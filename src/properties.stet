// Reads and makes the <prop> elements of TMX, each of which has a type and a value.
import unicode
import ./xml { Element, Node }

// The types that say whose a pair is, and where it came from.
pub const client_type = "x-client"
pub const former_client_type = "x-former-client"
pub const occurrence_type = "x-occurrence"

pub fn new(kind: Str, value: Str) -> Element {
  Element.with_text("prop", Map.of_pairs([("type", kind)]), value)
}

pub fn is_property(element: Element, kind: Str) -> Bool {
  element.name == "prop"
    and element.attributes.get("type") is some(found)
    and unicode.equals_no_case(found, kind)
}

pub fn has_type(element: Element, kinds: [Text]) -> Bool {
  kinds.any(kind => is_property(element, kind))
}

// Whether a property of one of these types has this value, wherever TMX allows one: directly in the
// element, or in a <tuv> of it. A blank value doesn't count.
pub spec fn has_value(parent: Element, kinds: [Text], value: Text) -> Bool {
  has_value_directly(parent, kinds, value) or has_value_in_a_side(parent.children, kinds, value)
}

spec fn has_value_directly(parent: Element, kinds: [Text], value: Text) -> Bool {
  not value.is_empty() and any child in parent.children {
    child is :element(element)
      and has_type(element, kinds)
      and unicode.trim(element.text()) == value
  }
}

spec fn has_value_in_a_side(nodes: [Node], kinds: [Text], value: Text) -> Bool {
  any node in nodes {
    node is :element(side) and side.name == "tuv" and has_value_directly(side, kinds, value)
  }
}

// The trimmed values of the properties with these types, in the element and its <tuv>s.
pub fn values_in(parent: Element, kinds: [Text]) -> Set<Text> {
  claim every value: Text { result.has(value) == has_value(parent, kinds, value) }

  var values = values_directly_in(parent, kinds)
  for at, child in parent.children {
    invariant every value: Text {
      values.has(value)
        == (has_value_directly(parent, kinds, value)
          or has_value_in_a_side(parent.children[..at], kinds, value))
    }

    if child is :element(side) and side.name == "tuv" {
      values.add_all(values_directly_in(side, kinds))
    }
  }

  values
}

fn values_directly_in(parent: Element, kinds: [Text]) -> Set<Text> {
  claim every value: Text {
    result.has(value) == has_value_directly(parent, kinds, value)
  }

  var values = Set<Text>()
  for child in parent.children {
    if child is :element(element) and has_type(element, kinds) {
      text = element.text()
      if not unicode.trim(text).is_empty() { values.add(unicode.trim(text)) }
    }
  }

  values
}

// Whether one of the details is a property with the same content, of whatever type.
pub spec fn is_kept(property: Element, details: [Text]) -> Bool {
  any kept: Element {
    kept.name == "prop"
      and identical(kept.children, property.children)
      and kept.source() returns _
      and details.has(kept.source())
  }
}
