// Keeps footnote marks, such as "[4, 5]" or a raised 1 that's made with tags, with the sentence
// that they follow.
import unicode
import ./abbreviations { Abbreviations }
import ./segment { Token }
import ./stops { Stop, is_trailing, stop_at }
import ./words { Word }

// Sets `is_in_footnote_mark` on the words of each one that touches a stop, or what hangs on a stop.
pub fn find_marks(edit words: List<Word>, tokens: [Token]) {
  var stop: Stop? = none, marks_end: Size = 0, split_off = List<Word>()
  for at in 0..words.size {
    if stop is not none and words[at].start >= marks_end and could_start_mark(words, at) {
      marks_end = end_of_marks(tokens, words[at - 1].end)
    }

    if words[at].end <= marks_end {
      words[at].is_in_footnote_mark = true
    } else if words[at].start < marks_end {
      // In Chinese or Japanese, a raised 1 may touch the next sentence's first number.
      (mark, number) = words[at].split_at(tokens, marks_end)
      words[at] = Word { ..mark, is_in_footnote_mark: true }
      split_off.push(number)
      stop = none
    } else if words[at].kind != :punctuation {
      stop = none
    } else {
      is_hanging = stop is not none and is_trailing(words, at, stop == :unspaced)
      if not is_hanging { stop = stop_at(words, at) }
    }
  }

  if not split_off.is_empty() { words = (words + split_off).sorted_by(word => word.start) }
}

// Has `find_starts` judge the words as if the footnote marks weren't there, and returns the
// positions that its answers have among all of them.
pub fn look_past_marks(
  words: [Word],
  abbreviations: Abbreviations,
  find_starts: fn([Word]) -> List<Size>,
) -> List<Size> {
  if not words.any(word => word.is_in_footnote_mark) { return find_starts(words) }

  // After a listed abbreviation, what looks like a footnote mark may be an ordinary number, as in
  // "No. 5" or "approx. 230 V".
  var kept = List<Size>(), is_listed = false
  for at, word in words {
    if not word.is_in_footnote_mark {
      is_listed = word.text == "." and abbreviations.covers(words, at)
    }

    if is_listed or not word.is_in_footnote_mark { kept.push(at) }
  }

  find_starts(kept.map(at => words[at])).map(start => kept[start])
}

// Digits straight after a digit and a period are decimals, even if they have tags of their own.
fn could_start_mark(words: [Word], at: Size) -> Bool {
  if words[at].follows_space { return false }
  [.., whole, period, decimals] = words[..=at] else return true
  not (whole.kind == :digits
    and period.text == "."
    and not period.follows_space
    and decimals.kind == :digits)
}

type Symbol = digit | separator | open_bracket | close_bracket | invisible | other

fn symbol_of(c: Char) -> Symbol {
  if c.is_space() or c is ',' | '،' | '，' | '、' { return :separator }
  if c is '[' | '［' { return :open_bracket }
  if c is ']' | '］' { return :close_bracket }
  match unicode.category(c) {
    :decimal_number => :digit
    :dash_punctuation => :separator
    :format => :invisible
    else => :other
  }
}

// Returns the position after the last character of the marks that stand in a row from `start`, or
// `start` if there are none. A mark is digits, with any separators between them, that stand in
// square brackets or are the only text of a pair of tags.
fn end_of_marks(tokens: [Token], start: Size) -> Size {
  var end = start, text_end = start, last = Symbol.other
  var is_in_brackets = false, follows_placeholder = false

  // The tags that have no text yet, and those whose text starts where a mark could.
  var just_opened = Set<Size>(), around_digits = Set<Size>()
  for at in start..tokens.size {
    match tokens[at] {
      :open(tag) => just_opened.add(tag)
      :close(tag) => {
        is_empty = just_opened.swap_remove(tag)
        if not is_empty and around_digits.has(tag) and last == :digit { end = text_end }
      }
      :standalone(_) => follows_placeholder = true
      :char(c) => {
        symbol = symbol_of(c)
        match symbol {
          :invisible => continue
          _ if follows_placeholder => break
          :digit => if text_end == end { around_digits.add_all(just_opened) }
          :separator if last is :digit | :separator => {}
          :open_bracket if text_end == end => {
            is_in_brackets = true
            around_digits.clear()
          }
          :close_bracket if is_in_brackets and last == :digit => {
            is_in_brackets = false
            end = at + 1
          }
          else => break
        }

        just_opened.clear()
        last = symbol
        text_end = at + 1
      }
    }
  }

  end
}
