// Decides whose a paragraph is, and what becomes of the properties that name its clients.
import unicode
import ./properties { has_type, has_value, is_kept, is_property }
import ./renamings { Renamings }
import ./xml { Element }

// The types of <prop> that always name a client.
const usual_types: List<Text> = [properties.client_type, "client"]

// How to tell whose a paragraph is. `preferred` has the types that outrank the usual ones.
pub data ClientRule {
  preferred: List<Text> = [],
  fallback: Text? = none,
  renamings: Renamings = Renamings.new(),
}

// What the rule makes of one paragraph.
pub type Attribution {
  pub readonly client: Text?,
  pub readonly original_client: Text?,  // before any renaming
  own_old_name: Text?,  // the original client, if it was renamed and wasn't just inherited
  overrules_others: Bool,  // whether an x-client that names somebody else becomes a former client
  rule: read ClientRule,
  unit: read Element,
}
  // An old name is remembered just if the paragraph gave it.
  claim every name: Text {
    (@own_old_name == name)
      == (@client != name and @original_client == name and @rule.is_own_client(@unit, name))
  }

pub fn Attribution.is_renamed(self) -> Bool { @client != @original_client }

// Whether the paragraph names this client itself, in any of the ways that the user can.
spec fn ClientRule.is_own_client(self, unit: Element, name: Text) -> Bool {
  has_value(unit, @preferred, name) or has_value(unit, ["x-client", "client"], name)
}

pub fn ClientRule.attribute(self, unit: Element, inherited: Text?) -> Attribution {
  claim identical(result.rule, self) and identical(result.unit, unit)
  claim result.original_client == @client_of(unit, inherited)

  // An old name becomes its new one. Other work keeps its client, or still has none.
  claim if result.original_client is some(name) and @renamings.new_names.has(name) {
    result.client == @renamings.new_names[name] and result.is_renamed()
  } else {
    result.client == result.original_client and not result.is_renamed()
  }

  // Nothing is left under an old name.
  claim if result.client is some(name) { not @renamings.new_names.has(name) }

  // Work that names its own client is only filed under one that it names, or that one's new name.
  claim every name: Text {
    if @is_own_client(unit, name) and result.client is some(client) {
      result.original_client is some(own)
        and @is_own_client(unit, own)
        and (client == own or @renamings.new_names.get(own) == client)
    }
  }

  original_client = @client_of(unit, inherited)
  client = @renamings.name_for(original_client)
  is_renamed = client != original_client
  Attribution {
    client,
    original_client,
    own_old_name: if is_renamed { @client_of(unit, none) } else { none },
    overrules_others: is_renamed or @outranks_x_client(unit),
    rule: self,
    unit,
  }
}

// Whether the paragraph's client is decided by a preferred type that isn't x-client itself.
fn ClientRule.outranks_x_client(self, unit: Element) -> Bool {
  not properties.values_in(unit, @preferred).is_empty()
    and not @preferred.any(kind => unicode.equals_no_case(kind, properties.client_type))
}

// The client of a paragraph or a header.
pub fn ClientRule.client_of(self, parent: Element, inherited: Text?) -> Text? {
  claim if any name: Text { has_value(parent, @preferred, name) } {
    result == client_by(@preferred, parent, none)
  } else {
    result == client_by(["x-client", "client"], parent, inherited)
  }

  client_by(@preferred, parent, client_by(usual_types, parent, inherited))
}

// Goes by these types of property. Work that names several clients doesn't belong to any of them.
fn client_by(kinds: [Text], parent: Element, inherited: Text?) -> Text? {
  claim if every name: Text { not has_value(parent, kinds, name) } { result == inherited }
  claim every name: Text {
    if every other: Text { has_value(parent, kinds, other) == (other == name) } { result == name }
  }

  // Work that names a client is never taken for another's, so with two names it has no client.
  claim every name: Text {
    if has_value(parent, kinds, name) and result is some(client) { client == name }
  }

  names = properties.values_in(parent, kinds).keys()
  if names.is_empty() { inherited } else if names.size == 1 { names[0] } else { none }
}

// The client that a property names. An x-occurrence names none, even for --client-property.
pub spec fn ClientRule.client_in_property(self, element: Element) -> Str? {
  name = unicode.trim(element.text())
  is_client = has_type(element, @preferred) or has_type(element, ["x-client", "client"])
  if is_client and not is_property(element, "x-occurrence") and name != "" { name } else { none }
}

spec fn has_former_client(details: [Text], name: Str) -> Bool {
  property = properties.new("x-client", name)
  as_former(property) returns _ and details.has(as_former(property))
}

// Whether the details have this child of the <tu>, unless it's a <tuv> or the output rewrites it.
pub spec fn Attribution.keeps_detail(self, child: Element, details: [Text]) -> Bool {
  child.name == "tuv" or @is_rewritten(child) or details.has(@passed_on(child))
}

// Whether the name that this child of the <tu> gives is its client's, or is among the details.
pub spec fn Attribution.keeps_client(self, child: Element, name: Str, details: [Text]) -> Bool {
  @client == name
    or is_kept(child, details)
    or (@original_client == name and has_former_client(details, name))
}

// The notes and properties of the <tu> that are passed on, as XML.
pub fn Attribution.details(self) -> List<Text> {
  claim every node in @unit.children {
    if node is :element(child) { @keeps_detail(child, result) }
  }

  claim every node in @unit.children {
    if node is :element(child) and @rule.client_in_property(child) is some(name) {
      @keeps_client(child, name, result)
    }
  }

  var details = List<Text>()

  // One property stands for all that gave the old name, since those are rewritten.
  if @own_old_name is some(name) {
    details.push(as_former(properties.new(properties.client_type, name)))
  }

  for at, node in @unit.children {
    invariant if @own_old_name is some(name) { has_former_client(details, name) }
    invariant every done in @unit.children[..at] {
      if done is :element(child) and @rule.client_in_property(child) is some(name) {
        @keeps_client(child, name, details)
      }
    }

    :element(child) = node else continue
    prove if @rule.client_in_property(child) is some(name) { @rule.is_own_client(@unit, name) }
    if child.name != "tuv" and not @is_rewritten(child) { details.push(@passed_on(child)) }
  }

  details
}

// Whether the output says this in its own way, so that a copy would repeat or contradict it.
pub fn Attribution.is_rewritten(self, element: Element) -> Bool {
  if is_property(element, properties.occurrence_type) { return true }
  if not (has_type(element, @rule.preferred) or has_type(element, usual_types)) { return false }
  text = element.text()
  name = unicode.trim(text)
  @client is not none and (name.is_empty() or name == @client or name == @original_client)
}

// A note or a property as it's passed on.
pub fn Attribution.passed_on(self, element: Element) -> Text {
  claim if element.name == "prop" { is_kept(element, [result]) }

  // Nothing changes but an x-client that names somebody else, and has been overruled.
  spec name = unicode.trim(element.text())
  claim result == element.source()
    or (is_property(element, "x-client") and @overrules_others and name != "" and name != @client)

  if @is_overruled(element) { as_former(element) } else { element.source() }
}

fn Attribution.is_overruled(self, element: Element) -> Bool {
  if not (@overrules_others and is_property(element, properties.client_type)) { return false }
  text = element.text()
  name = unicode.trim(text)
  not name.is_empty() and name != @client
}

// Writes an x-client property as an x-former-client.
fn as_former(take property: Element) -> Text {
  property.attributes["type"] = properties.former_client_type
  property.source()
}
