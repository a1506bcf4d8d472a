// One language's abbreviations, whose periods don't end a sentence.
import unicode
import ./words { Word, words_of }

// One period of a listed abbreviation, with the words that have to stand around it.
type Pattern { words: Frozen<List<Text>>, period: Size } where period < words.size

// The patterns are filed under the word before their period.
pub type Abbreviations { patterns: Map<Text, List<Pattern>> }

const any_number = "#"

pub fn Abbreviations.new() -> Abbreviations { Abbreviations { patterns: Map() } }

// Adds a list that has one abbreviation on each line, such as "Dr.", "z. B." or "No. #".
pub fn Abbreviations.add_list(edit self, list: Str) {
  for line in list.lines() {
    if line.is_blank() or line.trim().starts_with("//") { continue }
    var words = words_of(line.char_list().map(c => :char(c))).map(word => word.text)
    if not words.has(".") { words.push(".") }
    @add(words)

    // It gets a capital at the start of a sentence.
    first = capitalized(words[0])
    if first != words[0] { @add([first] + words[1..]) }
  }
}

fn Abbreviations.add(edit self, words: [Text]) {
  shared = Frozen.of(copy words)
  for period in 1..words.size {
    if words[period] != "." { continue }
    @patterns.get_or_insert(words[period - 1], []).push(Pattern { words: shared, period })
  }
}

fn capitalized(word: Str) -> Text {
  var rest = word
  first = rest.next_char() else return ""
  "{unicode.title_char(first)}{rest}"
}

// Whether the period at this position is part of an abbreviation.
pub fn Abbreviations.covers(self, words: [Word], period: Size) -> Bool {
  before = words.get(period - 1) else return false
  @has_pattern(before.text, words, period)
    or (before.kind == :digits and @has_pattern(any_number, words, period))
}

fn Abbreviations.has_pattern(self, key: Str, words: [Word], period: Size) -> Bool {
  patterns = @patterns.get(key) else return false
  patterns.any(pattern => pattern.matches(words, period))
}

fn Pattern.matches(self, words: [Word], period: Size) -> Bool {
  start = period - @period
  if start < 0 or start + @words.size > words.size { return false }
  for index, expected in @words {
    word = words[start + index]
    is_match = word.text == expected or (expected == any_number and word.kind == :digits)
    if not is_match { return false }
  }

  true
}
