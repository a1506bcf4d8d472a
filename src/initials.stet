// Tells an initial, whose period doesn't end a sentence, from other capitals that stand alone.
import unicode
import ./words { Word }

// A capital that stands alone, as in "J. S. Bach" or "U.S.", but not the one in "20 °C", "230 V",
// "Ctrl+S" or "비타민C". In the last three it's still an initial if another comes next, as in
// "1723 J. S. Bach".
pub fn is_initial(words: [Word], at: Int) -> Bool {
  word = words.get(at) else return false
  if not is_lone_capital(word) { return false }
  before = words.get(at - 1) else return true
  touches_letters = before.kind == :letters and not word.follows_space
  if before.is_number() or is_linked_by_sign(words, at) or touches_letters {
    return is_capital_and_period(words, at + 2)
  }

  word.follows_space or before.text != "°"
}

fn is_lone_capital(word: Word) -> Bool {
  word.has_capital() and unicode.grapheme_count(word.text) == 1
}

// Whether a single sign joins this word to a letter or a digit before it, as in "USB-C".
fn is_linked_by_sign(words: [Word], at: Size) -> Bool {
  [.., stem, sign, word] = words[..at + 1] else return false
  stem.kind is :letters | :digits
    and sign.text is "+" | "-" | "&" | "/"
    and not (sign.follows_space or word.follows_space)
}

// The period has to touch the capital, unlike the one in "A .NET tool".
fn is_capital_and_period(words: [Word], at: Size) -> Bool {
  [capital, period, ..] = words[at..] else return false
  is_lone_capital(capital) and period.text == "." and not period.follows_space
}
