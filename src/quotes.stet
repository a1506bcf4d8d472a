// Tells French's closing » from German's opening one. Both have a space before them, and either may
// touch a bracket, a sign or a placeholder, so it takes the paragraph's other quotes to decide.
import ./words { Word, is_parted, previous_word }

fn is_left(word: Word) -> Bool { word.text is "«" | "‹" }

fn is_right(word: Word) -> Bool { word.text is "»" | "›" }

// Whether this word, which has a space before it, closes a quote. What touches it counts first, and
// then what `find_ends` found. That can't settle it, since footnote marks are left out only later.
pub fn is_closing(words: [Word], at: Size) -> Bool {
  if is_right(words[at]) and is_parted(words, at + 1) { return true }
  words[at].may_end_quote and words[at + 1].kind != :letters
}

// Sets `may_end_quote` on each » that closes a quote, to go by the paragraph's other quotes.
pub fn find_ends(edit words: [Word]) {
  last = words.find_last_where(word => is_left(word) or is_right(word)) else return

  // This is below 0 inside a German quote. What closes an earlier paragraph's quote doesn't count.
  var open = 0
  for at in 0..=last {
    if is_left(words[at]) {
      if open != 0 or not touches_text_before(words, at) { open += 1 }
    } else if is_right(words[at]) {
      if open > 0 {
        start = (previous_word(words, at) else -1) + 1
        for edit word in words[start..=at] { word.may_end_quote = true }
      } else if at == last and touches_ending_after(words, at) {
        words[at].may_end_quote = true
      }

      if open > 0 or not (touches_text_before(words, at) or is_parted(words, at + 1)) { open -= 1 }
    }
  }
}

fn touches_text_before(words: [Word], at: Size) -> Bool {
  before = words.get(at - 1) else return false
  not words[at].follows_space
    and (before.kind is :letters | :digits or before.text is "." | "!" | "?" | "…" | ",")
}

// Whether what touches it is more likely to follow a quote than to start one.
fn touches_ending_after(words: [Word], at: Size) -> Bool {
  if is_parted(words, at + 1) { return false }
  next = words[at + 1]
  next.kind == :placeholder
    or next.first_char() is some(')' | ']' | '*' | '¹' | '²' | '³' | '⁰'..='⁹')
}
