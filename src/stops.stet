// Finds the signs that can end a sentence, and what stays with them.
import unicode
import ./quotes
import ./words { Word, is_parted }

// A stop in Chinese or Japanese needs no space after it.
pub type Stop = spaced | unspaced

// The first and last code of each range of characters that Unicode says can end a sentence.
const terminals: List<Int> =
  unicode.property_ranges("Sentence_Terminal") else panic("Unicode has this property")

pub fn is_terminal(c: Char) -> Bool {
  terminals.chunks(2).any(range => range[0] <= Int(c) <= range[1])
}

pub fn stop_at(words: [Word], at: Size) -> Stop? {
  if words[at].kind != :punctuation { return none }
  before: Str = words.get(at - 1)?.text else ""
  match try words[at].first_char() {
    '.' | '…' | '\u{37e}' => :spaced
    '｡' => :unspaced

    // Greek asks with a semicolon. A single letter is more likely a symbol.
    ';' => if before.char_count() > 1 and ends_in(before, :greek) { :spaced } else { none }

    // Technical Japanese uses this period. Elsewhere it's inside a name or a number.
    '．' => if ends_in(before, :hiragana) { :unspaced } else { none }

    // The Burmese comma, and more dots for names and numbers.
    '၊' | '․' | '﹒' => none
    c if is_terminal(c) => if unicode.char_width(c) == 2 { :unspaced } else { :spaced }
    else => none
  }
}

fn ends_in(text: Str, script: unicode.Script) -> Bool {
  text.char_list().last() is some(c) and unicode.script(c) == script
}

// Returns the position after a stop and all that hangs on it: more stops, closing quotes and
// brackets, and footnote marks.
pub fn skip_trailing(words: [Word], stop: Size, is_unspaced: Bool) -> Size {
  var at = stop + 1
  while at < words.size and is_trailing(words, at, is_unspaced) { at += 1 }
  at
}

// Whether this word hangs on the stop before it, or on something else that does.
pub fn is_trailing(words: [Word], at: Size, is_unspaced: Bool) -> Bool {
  word = words[at]
  if stop_at(words, at) is not none { return not word.follows_space or is_parted(words, at + 1) }
  if word.follows_space { return quotes.is_closing(words, at) }

  c = word.first_char() else return word.kind == :placeholder
  match unicode.category(c) {
    :close_punctuation | :final_punctuation => true

    // The rest could open a line, and a placeholder may be a line break.
    _ if words[at - 1].kind == :placeholder => false
    :other_number => true
    :initial_punctuation => not is_unspaced
    else => c is '"' | '\'' | '*'
  }
}
