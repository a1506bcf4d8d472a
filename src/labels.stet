// Finds the labels of a list's items, such as "2.", "3.1.", "b." or "IV.", inside a paragraph.
import unicode
import ./words { Word, is_parted }

// `start` and `period` are positions among the words. `name` has any digits in ASCII, and `next`
// has the names that the following item could have, which for "i" are "ii" and "j".
type Label { start: Size, period: Size, name: Text, next: List<Text> }

const roman_numerals: List<Text> = ["", "x", "xx", "xxx"].flat_map(tens => {
  ["", "i", "ii", "iii", "iv", "v", "vi", "vii", "viii", "ix"].map(units => "{tens}{units}")
})

// A longer number is more likely a year.
const max_digits = 3

// Returns the positions of all the words in labels. A number at a sentence's end looks just like
// one, so labels have to stand where an item could start, and to count up. `is_stop` tells
// a word that can end a sentence from the period in "Fig. 1".
pub fn positions_in(words: [Word], is_stop: fn(Size) -> Bool) -> Set<Size> {
  var found = Set<Size>(), awaited = Map<Text, Label>()
  for period in 1..words.size {
    label = label_at(words, period) else continue
    if not could_start_item(words, label.start, is_stop) { continue }
    if awaited.get(label.name) is some(earlier) and could_follow(words, earlier, label) {
      for at in earlier.start..=earlier.period { found.add(at) }
      for at in label.start..=label.period { found.add(at) }
    }

    for name in label.next { awaited[name] = label }
  }

  found
}

// Whether this word and the period after it have the form of a label.
pub fn looks_like_label(words: [Word], at: Size) -> Bool { label_at(words, at + 1) is not none }

fn label_at(words: [Word], period: Size) -> Label? {
  word = try words.get(period)
  if word.text != "." or word.follows_space or not is_parted(words, period + 1) { return none }
  last = words[period - 1]
  if last.kind == :letters {
    next = letters_after(last.text)
    return if next.is_empty() {
      none
    } else {
      Label { start: period - 1, period, name: last.text, next }
    }
  }

  var start: Size = period - 1, levels: List<Int> = [try number_of(last)]
  while words[..=start] is [.., outer, dot, inner]
      and dot.text == "."
      and not (dot.follows_space or inner.follows_space) {
    levels.push(try number_of(outer))
    start -= 2
  }

  section = levels[1..].reversed().map(level => "{level}.").join("")
  Label { start, period, name: "{section}{levels[0]}", next: ["{section}{levels[0] + 1}"] }
}

fn number_of(word: Word) -> Int? {
  if word.kind != :digits or word.text.char_count() > max_digits { return none }
  var number = 0
  for c in word.text.chars { number = number * 10 + try unicode.digit_value(c) }
  number
}

// What comes after a small letter or a Roman numeral. Other capitals are left to the rule for
// initials.
fn letters_after(text: Str) -> List<Text> {
  var next = List<Text>()
  if text.char_list() is [c]
      and unicode.is_lower(c)
      and Char.of(u32(Int(c) + 1)) is some(following) {
    next.push("{following}")
  }

  lower = text.lower_ascii()
  if roman_numerals.find(lower) is some(value) and roman_numerals.get(value + 1) is some(numeral) {
    if text == lower { next.push(numeral) }
    if text == text.upper_ascii() { next.push(numeral.upper_ascii()) }
  }

  next
}

// A placeholder may be a line break.
fn starts_line(words: [Word], at: Size) -> Bool {
  at == 0 or words[at].follows_line_break or words[at - 1].kind == :placeholder
}

// An item starts a line, or follows the end of a sentence or a clause. The last of "1, 2" doesn't.
fn could_start_item(words: [Word], at: Size, is_stop: fn(Size) -> Bool) -> Bool {
  if starts_line(words, at) { return true }
  before = words[..at].find_last_where(word => not is_quote_or_bracket(word)) else return true
  words[at].follows_space and match words[before].text {
    ":" | ";" => true
    "," => words.get(before - 1)?.kind != :digits
    else => is_stop(before)
  }
}

fn is_quote_or_bracket(word: Word) -> Bool { word.text is ")" | "\"" | "”" | "“" | "’" | "»" | "«" }

// An item has some words, and a colon only introduces the first, unlike "Least: 1. Most: 2.".
fn could_follow(words: [Word], earlier: Label, later: Label) -> Bool {
  later.start > earlier.period + 1
    and (starts_line(words, later.start) or words[later.start - 1].text != ":")
}
