import ./notation { tokens_of }
import ./words { words_of }

pub fn anchors(text: Str) -> Set<Anchor> {
  tokens = tokens_of(text)
  Sentence.of(tokens, words_of(tokens), tag => "t{tag}").anchors
}

test "a name is the same whatever its accents" {
  expect anchors("In Zürich, the EU") == Set.of([Anchor.name("zurich"), :name("eu")])
}

test "a name is the same whatever script without capitals touches it" {
  name = each("Anna", "iPhone", "EU", "Zu\u{308}rich", "Москва", "Hawaiʻi")
  neighbor = each("今日", "人々", "に", "サーバー", "에게", "ที่", "و", "ל", "को")
  expect anchors(name).size == 1
  expect anchors(each("{neighbor}{name}", "{name}{neighbor}", "{neighbor}{name}{neighbor}"))
    == anchors(name)
}

test "tags and placeholders are anchors" {
  expect anchors("<1>a</1><2/>") == Set.of([Anchor.tag("t1"), :tag("t2")])
}

test "length ignores tags and extra whitespace, and weighs dense scripts" {
  expect length_of(tokens_of("<1>ab</1>\n   c<2/>")) == 4
  expect length_of(tokens_of("雨だ")) == 5
}
