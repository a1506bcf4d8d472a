// Reads a segment as words, numbers and punctuation, looking through its formatting tags.
import unicode
import ./segment { Token }

// A paragraph with an unpaired tag is never read as words, so a standalone token is a placeholder.
pub type Kind = letters | digits | punctuation | placeholder

// `start` and `end` are positions among the segment's tokens.
pub data Word {
  kind: Kind,
  text: Text,
  start: Size,
  end: Size,
  follows_space: Bool,
  follows_line_break: Bool,
  is_in_footnote_mark: Bool = false,  // whether it's part of a footnote mark that hangs on a stop
  may_end_quote: Bool = false,        // set on a », and on the placeholders just before it
}

fn kind_of(category: unicode.Category) -> Kind {
  match category {
    :uppercase_letter | :lowercase_letter | :titlecase_letter | :modifier_letter | :other_letter
      | :nonspacing_mark | :spacing_mark | :enclosing_mark => :letters
    :decimal_number => :digits
    else => :punctuation
  }
}

// Whether a letter's script has capitals. It's none for an accent or the like, which any may use.
fn is_cased(c: Char, category: unicode.Category) -> Bool? {
  match category {
    :uppercase_letter | :lowercase_letter | :titlecase_letter => true
    :other_letter => unicode.script(c) == :latin
    else => none
  }
}

fn is_line_break(token: Token) -> Bool {
  token is :char('\n' | '\r' | '\u{85}' | '\u{2028}' | '\u{2029}')
}

// A run of letters or of digits is one word, and so is each other character. A word also ends where
// a script with capitals meets one without, since Japanese puts no space around a Latin name.
pub fn words_of(tokens: [Token]) -> List<Word> {
  var words = List<Word>()
  var follows_space = false
  var follows_line_break = false
  var last_cased: Bool? = none
  for start, token in tokens {
    end = start + 1
    match token {
      :open(_) | :close(_) => continue
      :standalone(_) => words.push(Word {
        kind: :placeholder,
        text: "",
        start,
        end,
        follows_space,
        follows_line_break,
      })
      :char(c) if c.is_space() => {}
      :char(c) => {
        // Soft hyphens and direction marks can't be seen, so they don't part a word.
        category = unicode.category(c)
        if category == :format { continue }

        kind = kind_of(category)
        cased = is_cased(c, category)
        changes_script = cased is some(now) and last_cased is some(before) and now != before
        if kind == :punctuation or follows_space or words.last()?.kind != kind or changes_script {
          words.push(Word { kind, text: "", start, end, follows_space, follows_line_break })
          last_cased = none
        }

        last_cased = cased else last_cased

        edit word = words[words.size - 1]
        word.text.push_char(c)
        word.end = end
      }
    }

    follows_space = token.is_space()
    follows_line_break = follows_space and (follows_line_break or is_line_break(token))
  }

  words
}

// Whether there's a gap before this position. A placeholder counts, since it may be a line break.
pub fn is_parted(words: [Word], at: Size) -> Bool {
  at >= words.size or words[at].follows_space or words[at - 1].kind == :placeholder
}

// The positions of the words before and after this one. Both pass over placeholders, which may
// stand for spaces.
pub fn previous_word(words: [Word], at: Size) -> Size? {
  words[..at].find_last_where(word => word.kind != :placeholder)
}

pub fn next_word(words: [Word], at: Size) -> Size? {
  at + 1 + try words[at + 1..].find_where(word => word.kind != :placeholder)
}

// Makes two words of one, at a position among the tokens that's inside it.
pub fn Word.split_at(self, tokens: [Token], at: Size) -> (Word, Word) {
  (head, tail) = (words_of(tokens[@start..at])[0].text, words_of(tokens[at..@end])[0].text)
  (
    Word { ..self, text: head, end: at },
    Word { ..self, text: tail, start: at, follows_space: false, follows_line_break: false },
  )
}

pub fn Word.has_capital(self) -> Bool {
  for c in @text.chars {
    if unicode.is_upper(c) { return true }
  }

  false
}

// A fraction counts, as in "¼ W". A raised digit doesn't, since it may be a footnote mark.
pub fn Word.is_number(self) -> Bool {
  @kind == :digits or @first_char() is some('¼'..='¾' | '⅐'..='⅞')
}

pub fn Word.first_char(self) -> Char? {
  var rest: Str = @text
  rest.next_char()
}
