// Tells French's closing » from German's opening one. Both have a space before them, and either may
// touch a bracket, a sign or a placeholder, so it takes the paragraph's other quotes to decide.
import ./words { Word, is_parted, previous_word }

fn is_left(word: Word) -> Bool { word.text is "«" | "‹" }

fn is_right(word: Word) -> Bool { word.text is "»" | "›" }

// Sets `ends_quote` on each » that seems to close a quote.
pub fn find_ends(edit words: [Word]) {
  last = words.find_last_where(word => is_left(word) or is_right(word)) else return

  // This is below 0 inside a German quote. What closes an earlier paragraph's quote doesn't count.
  var open = 0
  for at in 0..=last {
    if is_left(words[at]) {
      if open != 0 or not touches_text_before(words, at) { open += 1 }
    } else if is_right(words[at]) {
      if open > 0 {
        start = (previous_word(words, at) else -1) + 1
        for edit word in words[start..=at] { word.ends_quote = true }
      } else if at == last and touches_ending_after(words, at) {
        words[at].ends_quote = true
      }

      if open > 0 or not (touches_text_before(words, at) or is_parted(words, at + 1)) { open -= 1 }
    }
  }
}

fn touches_text_before(words: [Word], at: Size) -> Bool {
  before = words.get(at - 1) else return false
  not words[at].follows_space
    and (before.kind is :letters | :digits or before.text is "." | "!" | "?" | "…" | ",")
}

// Whether what touches it is more likely to follow a quote than to start one.
fn touches_ending_after(words: [Word], at: Size) -> Bool {
  if is_parted(words, at + 1) { return false }
  next = words[at + 1]
  next.kind == :placeholder
    or next.first_char() is some(')' | ']' | '*' | '¹' | '²' | '³' | '⁰'..='⁹')
}
