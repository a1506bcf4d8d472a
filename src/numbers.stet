// Reads a sentence's numbers so that their spelling doesn't matter. Digits can't always tell a
// price from a time or a date, so each is taken as a row of parts: 1,200.50 has 1200 and 50.
import unicode
import ./words { Word, next_word }

// Each part is digits in ASCII, or a fraction below 1 such as "0.05".
type Number { parts: List<Text> }

// Returns what a translation's numbers may have in common with these.
pub fn values_in(words: [Word]) -> List<Text> {
  var values = numbers_in(words).flat_map(number => number.values())
  for at, word in words {
    if word.kind == :digits { values.append(hours_of_day(words, at)) }
  }

  values
}

// Zeros say nothing beside another part, or any two round prices or full hours would be the same.
fn Number.values(self) -> List<Text> {
  values = @parts.map(part => value_of(part)).filter(value => value != "0")
  if values.is_empty() { ["0"] } else { values }
}

fn value_of(part: Str) -> Text {
  if part.has('.') { return part.without_trailing_zeros() }
  digits = part.trim_start_chars("0")
  if digits.is_empty() { "0" } else { digits }
}

fn numbers_in(words: [Word]) -> List<Number> {
  var numbers = List<Number>()
  for at, word in words {
    if word.kind != :digits { continue }
    digits = in_ascii(word.text)

    // Several zeros belong to the number before them, whatever stands between, as in "7 Uhr 00".
    is_padding = digits.size > 1 and value_of(digits) == "0" and not numbers.is_empty()
    if not (continues_number(words, at) or is_thousands_group(words, at) or is_padding) {
      numbers.push(Number {
        parts: [if has_bare_point(words, at) { "0.{digits}" } else { digits }],
      })

      continue
    }

    edit parts = numbers[numbers.size - 1].parts
    last = parts.size - 1
    if parts[last] == "0" and continues_number(words, at) and is_decimal_sign(words[at - 1].text) {
      parts[last].add(".{digits}")
    } else if is_thousands_group(words, at) {
      parts[last].add(digits)
    } else {
      parts.push(digits)
    }
  }

  numbers
}

fn in_ascii(digits: Str) -> Text {
  var text = ""
  for c in digits.chars {
    text.add_int(unicode.digit_value(c) else panic("a decimal digit has a value"))
  }

  text
}

fn is_decimal_sign(text: Str) -> Bool { text is "." | "," | "·" | "٫" | "．" }

// Whether these digits go on from the ones before, as in 12.50, 7:30, 7時30 or 7 h 30.
fn continues_number(words: [Word], at: Size) -> Bool {
  [.., earlier, sign, later] = words[..=at] else return false
  if earlier.kind != :digits { return false }
  if sign.follows_space or later.follows_space {
    sign.text == "h"
  } else {
    sign.text.char_count() == 1
  }
}

// Whether these digits are a fraction with no 0 before its point, as in ".5 mg" or "p<.05".
fn has_bare_point(words: [Word], at: Size) -> Bool {
  [.., point, digits] = words[..=at] else return false
  if point.text != "." or digits.follows_space or digits.is_in_footnote_mark { return false }
  if point.follows_space or at == 1 { return true }
  words[at - 2].first_char() is some(c)
    and unicode.category(c) is :math_symbol | :currency_symbol | :open_punctuation
      | :dash_punctuation
}

fn is_thousands_group(words: [Word], at: Size) -> Bool {
  if words[at].text.char_count() != 3 { return false }
  if words[at].follows_space { return is_short_number(words, at - 1) }
  is_short_number(words, at - 2)
    and not words[at - 1].follows_space
    and words[at - 1].text is "," | "." | "'" | "’" | "٬"
}

fn is_short_number(words: [Word], at: Int) -> Bool {
  words.get(at) is some(word) and word.kind == :digits and word.text.char_count() <= 3
}

// If a time such as 7:00 pm starts here, returns its hour on the 24-hour clock.
fn hours_of_day(words: [Word], at: Size) -> List<Text> {
  if not is_time(words, at) or (at >= 2 and is_time(words, at - 2)) { return [] }
  hour = words[at].text.to_int() else return []
  last = if is_time(words, at + 2) { at + 4 } else { at + 2 }  // It may have seconds.
  match half_of_day(words, last) {
    some(:pm) if hour < 12 => ["{hour + 12}"]
    some(:am) if hour == 12 and words[at + 2].text == "00" => ["0", "24"]
    else => []
  }
}

fn is_time(words: [Word], at: Size) -> Bool {
  [_, sign, minutes, ..] = words[at..] else return false
  sign.text is ":" | "." and minutes.kind == :digits and continues_number(words, at + 2)
}

type HalfOfDay = am | pm

// Reads "pm" or "P.M." after the last digits of a time.
fn half_of_day(words: [Word], last_digits: Size) -> HalfOfDay? {
  start = try next_word(words, last_digits)
  var letters = words[start].text.lower_ascii()
  if letters.size == 1 and words[start..] is [_, period, second, ..] and period.text == "." {
    letters.add(second.text.lower_ascii())
  }

  HalfOfDay.from_name(letters)
}
