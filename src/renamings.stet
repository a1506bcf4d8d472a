// The new names that the user gives to clients, each written as OLD=NEW.
import unicode

pub type Renamings { pub readonly new_names: Map<Text, Text> }
  // No name is both an old and a new one, so the order of the renamings can't matter.
  claim every _, new_name in @new_names { not @new_names.has(new_name) }

pub data BadRenaming { problem: Text }

pub fn Renamings.new() -> Renamings { Renamings { new_names: Map() } }

pub fn Renamings.name_for(self, client: Text?) -> Text? {
  name = try client
  @new_names.get(name) else name
}

pub fn read(values: [Text]) -> Renamings {
  // It has each renaming that was asked for, and no other.
  claim if succeeds {
    every value in values {
      names_in(value) returns names and result.new_names.get(names.0) == names.1
    }
  }

  claim if succeeds {
    every old_name, new_name in result.new_names {
      any value in values {
        names_in(value) returns names and names == (old_name, new_name)
      }
    }
  }

  var new_names = Map<Text, Text>()
  for value in values {
    (old_name, new_name) = names_in(value)
    if new_names.get(old_name) is some(earlier) and earlier != new_name {
      fail BadRenaming { problem: "\"{old_name}\" can't be both \"{earlier}\" and \"{new_name}\"" }
    }

    new_names[old_name] = new_name
  }

  for _, name in new_names {
    if new_names.has(name) {
      fail BadRenaming { problem: "\"{name}\" is both an OLD and a NEW" }
    }
  }

  Renamings { new_names }
}

fn names_in(value: Str) -> (Text, Text) {
  (before, some(after)) = value.cut('=') else fail BadRenaming { problem: "\"{value}\" has no =" }
  (old_name, new_name) = (unicode.trim(before), unicode.trim(after))
  if old_name.is_empty() or new_name.is_empty() {
    fail BadRenaming { problem: "\"{value}\" has a blank name" }
  }

  (old_name, new_name)
}
