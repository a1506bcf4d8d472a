// One language's abbreviations, whose periods don't end a sentence.
import unicode
import ./words { Word, next_word, previous_word, words_of }

// One period of a listed abbreviation, with the words that have to stand around it.
// `is_in_capitals` means that the list spells it otherwise.
type Pattern { words: Frozen<List<Text>>, period: Size, is_in_capitals: Bool }
  where period < words.size

// The ways to write a word in capitals. Greek drops its accents there, and French often does.
type Capitals = usual | capital_sharp_s | dotted_i | unaccented

// The patterns are filed under the word before their period.
pub type Abbreviations { patterns: Map<Text, List<Pattern>> }

const any_number = "#"

pub fn Abbreviations.new() -> Abbreviations { Abbreviations { patterns: Map() } }

// Adds a list that has one abbreviation on each line, such as "Dr.", "z. B." or "No. #".
pub fn Abbreviations.add_list(edit self, list: Str) {
  for line in list.lines() {
    if line.is_blank() or line.trim().starts_with("//") { continue }
    var words = words_of(line.char_list().map(c => :char(c))).map(word => word.text)
    if not words.has(".") { words.push(".") }
    @add(words, is_in_capitals: false)

    // It gets a capital at the start of a sentence.
    first = capitalized(words[0])
    if first != words[0] { @add([first] + words[1..], is_in_capitals: false) }

    spellings = Set.of(Capitals.all.map(way => words.map(word => way.spell(word))))
    for spelling in spellings {
      if spelling != words { @add(spelling, is_in_capitals: true) }
    }
  }
}

fn Abbreviations.add(edit self, words: [Text], is_in_capitals: Bool) {
  shared = Frozen.of(copy words)
  for period in 1..words.size {
    if words[period] != "." { continue }
    @patterns.get_or_insert(words[period - 1], [])
      .push(Pattern { words: shared, period, is_in_capitals })
  }
}

fn capitalized(word: Str) -> Text {
  var rest = word
  first = rest.next_char() else return ""
  "{unicode.title_char(first)}{rest}"
}

fn Capitals.spell(self, word: Str) -> Text {
  match self {
    :usual => unicode.upper(word)
    :capital_sharp_s => unicode.upper(word.replace("ß", "ẞ"))
    :dotted_i => unicode.upper(word.replace("i", "İ"))
    :unaccented => unicode.nfc(unicode.nfd(unicode.upper(word)).replace("\u{301}", ""))
  }
}

// Whether the period at this position is part of an abbreviation.
pub fn Abbreviations.covers(self, words: [Word], period: Size) -> Bool {
  before = words[previous_word(words, period) else return false]
  @has_pattern(before.text, words, period)
    or (before.kind == :digits and @has_pattern(any_number, words, period))
}

fn Abbreviations.has_pattern(self, key: Str, words: [Word], period: Size) -> Bool {
  patterns = @patterns.get(key) else return false
  patterns.any(pattern => pattern.matches(words, period))
}

fn Pattern.matches(self, words: [Word], period: Size) -> Bool {
  if period < @period or period - @period + @words.size > words.size { return false }
  var first = period, last = period
  for _, expected in reverse @words[..@period] {
    first = previous_word(words, first) else return false
    if not is_match(words[first], expected) { return false }
  }

  for expected in @words[@period + 1..] {
    last = next_word(words, last) else return false
    if not is_match(words[last], expected) { return false }
  }

  // Capitals may be a word of their own, as in "San Jose, CA. The staff".
  not (@is_in_capitals and has_small_letter_after(words, period, last + 1))
}

fn is_match(word: Word, expected: Str) -> Bool {
  word.text == expected or (expected == any_number and word.kind == :digits)
}

// Whether the word or number after the period has a lower-case letter. A footnote mark doesn't
// count, unless it's part of the abbreviation, which stops before `end`.
fn has_small_letter_after(words: [Word], period: Size, end: Size) -> Bool {
  for at in period + 1..words.size {
    word = words[at]
    if (word.kind == :letters or word.is_number()) and (at < end or not word.is_in_footnote_mark) {
      return word.text.char_list().any(c => unicode.category(c) == :lowercase_letter)
    }
  }

  false
}
