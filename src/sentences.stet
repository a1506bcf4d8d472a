// Finds where a paragraph's sentences end.
import unicode
import ./abbreviations { Abbreviations }
import ./footnotes
import ./initials { is_initial }
import ./labels
import ./quotes
import ./segment { Token }
import ./stops { skip_trailing, stop_at }
import ./words { Word, is_parted, words_of }

// `starts` has the first word of each sentence but the first. `cuts` has the position among the
// tokens at which to cut before each of those.
pub data Boundaries { words: List<Word>, starts: List<Size>, cuts: List<Size> }

pub fn find_boundaries(tokens: [Token], abbreviations: Abbreviations) -> Boundaries {
  var words = words_of(tokens)

  // A footnote mark may hang on a closing quote, so the quotes come first.
  quotes.find_ends(edit words)
  footnotes.find_marks(edit words, tokens)
  starts =
    footnotes.look_past_marks(words, abbreviations, rest => later_starts(rest, abbreviations))
  cuts = starts.map(start => cut_before(tokens, words, start))
  Boundaries { words, starts, cuts }
}

// Returns the position of the first word of each sentence but the first.
fn later_starts(words: [Word], abbreviations: Abbreviations) -> List<Size> {
  in_labels = labels.positions_in(
    words,
    at => stop_at(words, at) is not none and not is_abbreviated(words, at, abbreviations),
  )
  var starts = List<Size>(), has_letters = false, at: Size = 0
  while at < words.size {
    // A number or a label isn't a sentence by itself, even if the rest of its list is elsewhere.
    if not has_letters and words[at].kind == :letters {
      has_letters = not labels.looks_like_label(words, at)
    }

    stop = stop_at(words, at)
    if stop is none
        or not has_letters
        or in_labels.has(at)
        or is_abbreviated(words, at, abbreviations) {
      at += 1
      continue
    }

    is_unspaced = stop == :unspaced
    next = skip_trailing(words, at, is_unspaced)
    is_start = in_labels.has(next) or can_start(words, next, is_unspaced)
    if is_start and (is_unspaced or is_parted(words, next)) {
      starts.push(next)
      has_letters = false
    }

    at = next
  }

  starts
}

fn is_abbreviated(words: [Word], stop: Size, abbreviations: Abbreviations) -> Bool {
  words[stop].text == "." and (abbreviations.covers(words, stop) or is_initial(words, stop - 1))
}

// Whether a sentence could begin here. An unspaced stop is never an abbreviation's, so after one, a
// word in lower case can begin it.
fn can_start(words: [Word], start: Size, is_unspaced: Bool) -> Bool {
  var at = start
  while at < words.size {
    word = words[at]
    match word.kind {
      :letters => return is_unspaced or word.has_capital() or not starts_in_lower_case(word)
      :digits => return true
      :punctuation => if word.text is "," | ";" | ":" | "،" | "，" | "、" { return false }
      :placeholder => {}
    }

    // Leave it to that stop to end the sentence, unless it can't, as in ".NET".
    stop = stop_at(words, at)
    at = if stop is none { at + 1 } else { skip_trailing(words, at, stop == :unspaced) }
    if stop == :unspaced or (stop == :spaced and is_parted(words, at)) { return false }
  }

  false
}

// Unicode counts Georgian letters as lower case, but no sentence has a capital.
fn starts_in_lower_case(word: Word) -> Bool {
  word.first_char() is some(c) and unicode.is_lower(c) and unicode.script(c) != :georgian
}

// Returns the position among the tokens at which to cut before this word. That's in the whitespace
// if there is any, so that a bookmark or a direction mark stays with the word that it touches.
fn cut_before(tokens: [Token], words: [Word], start: Size) -> Size {
  from = words[start - 1].end
  from + (tokens[from..words[start].start].find_where(token => token.is_space()) else 0)
}
