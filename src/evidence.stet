// What a sentence has in common with its translation: its length, and things that aren't
// translated.
import text_search
import unicode
import ./numbers
import ./segment { Token }
import ./words { Word }

// Something that should turn up in both languages.
pub type Anchor = number(Text) | name(Text) | tag(Text)

pub data Sentence { length: Size, anchors: Set<Anchor> }

// `tag_key` gives a tag the name that it has in both languages.
pub fn Sentence.of(tokens: [Token], words: [Word], tag_key: fn(Size) -> Text) -> Sentence {
  var anchors = Set<Anchor>()
  for number in numbers.values_in(words) { anchors.add(:number(number)) }
  for word in words {
    if could_be_name(word) { anchors.add(:name(text_search.fold(word.text))) }
  }

  for token in tokens {
    if token is :open(tag) | :standalone(tag) { anchors.add(:tag(tag_key(tag))) }
  }

  Sentence { length: length_of(tokens), anchors }
}

// The length in letters of an alphabet, roughly. A run of whitespace counts once.
pub fn length_of(tokens: [Token]) -> Size {
  var length: Size = 0, is_in_space = true
  for token in tokens {
    :char(c) = token else continue
    if not (c.is_space() and is_in_space) { length += letters_for(c) }
    is_in_space = c.is_space()
  }

  length
}

fn letters_for(c: Char) -> Size {
  if Int(c) < 128 { return 1 }
  match unicode.script(c) {
    :han => 3
    :hangul | :hiragana | :katakana => 2
    else => 1
  }
}

// Only a word that the other language has too will count, so German nouns and first words do little
// harm. Short words such as "In" are too often the same by chance.
fn could_be_name(word: Word) -> Bool {
  word.has_capital()
    and (word.text.char_count() > 2
      or (word.text.char_count() == 2 and word.text == unicode.upper(word.text)))
}
