// What a sentence has in common with its translation: its length, and things that aren't
// translated.
import text_search
import unicode
import ./segment { Token }
import ./words { Word }

// Something that should turn up in both languages.
pub type Anchor = number(Text) | name(Text) | tag(Text)

pub data Sentence { length: Size, anchors: Set<Anchor> }

// `tag_key` gives a tag the name that it has in both languages.
pub fn Sentence.of(tokens: [Token], words: [Word], tag_key: fn(Size) -> Text) -> Sentence {
  var anchors = Set<Anchor>()
  for number in numbers_in(words) { anchors.add(:number(number)) }
  for word in words {
    if could_be_name(word) { anchors.add(:name(text_search.fold(word.text))) }
  }

  for token in tokens {
    if token is :open(tag) | :placeholder(tag) { anchors.add(:tag(tag_key(tag))) }
  }

  Sentence { length: length_of(tokens), anchors }
}

// The length in letters of an alphabet, roughly. A run of whitespace counts once.
pub fn length_of(tokens: [Token]) -> Size {
  var length: Size = 0, is_in_space = true
  for token in tokens {
    :char(c) = token else continue
    if not (c.is_space() and is_in_space) { length += letters_for(c) }
    is_in_space = c.is_space()
  }

  length
}

fn letters_for(c: Char) -> Size {
  if Int(c) < 128 { return 1 }
  match unicode.script(c) {
    :han => 3
    :hangul | :hiragana | :katakana => 2
    else => 1
  }
}

// Only a word that the other language has too will count, so German nouns and first words do little
// harm. Short words such as "In" are too often the same by chance.
fn could_be_name(word: Word) -> Bool {
  word.has_capital()
    and (word.text.char_count() > 2
      or (word.text.char_count() == 2 and word.text == unicode.upper(word.text)))
}

// Reads numbers so that their spelling doesn't matter: 1,200.50 and 1 200,50 both give 1200 and 50,
// and a date gives its three parts.
fn numbers_in(words: [Word]) -> List<Text> {
  var numbers = List<Text>()
  for at, word in words {
    if word.kind != :digits { continue }
    if not is_thousands_group(words, at) { numbers.push("") }
    edit number = numbers[numbers.size - 1]
    for c in word.text.chars {
      digit = unicode.digit_value(c) else panic("a decimal digit has a value")
      if digit > 0 or not number.is_empty() { number.add_int(digit) }
    }
  }

  numbers
}

fn is_thousands_group(words: [Word], at: Size) -> Bool {
  if words[at].text.char_count() != 3 { return false }
  if words[at].follows_space { return is_short_number(words, at - 1) }
  is_short_number(words, at - 2)
    and not words[at - 1].follows_space
    and words[at - 1].text is "," | "." | "'" | "’" | "٬"
}

fn is_short_number(words: [Word], at: Int) -> Bool {
  words.get(at) is some(word) and word.kind == :digits and word.text.char_count() <= 3
}
