// Reads footnote marks, such as "[4, 5]" or a raised 1 that's made with tags.
import unicode
import ./segment { Token }

type Symbol = digit | separator | open_bracket | close_bracket | invisible | other

fn symbol_of(c: Char) -> Symbol {
  if c.is_space() or c is ',' | '،' | '，' | '、' { return :separator }
  if c is '[' | '［' { return :open_bracket }
  if c is ']' | '］' { return :close_bracket }
  match unicode.category(c) {
    :decimal_number => :digit
    :dash_punctuation => :separator
    :format => :invisible
    else => :other
  }
}

// Returns the position after the last character of the marks that stand in a row from `start`, or
// `start` if there are none. A mark is digits, with any separators between them, that stand in
// square brackets or are the only text of a pair of tags.
pub fn end_of(tokens: [Token], start: Size) -> Size {
  var end = start, text_end = start, last = Symbol.other
  var is_in_brackets = false, follows_placeholder = false

  // The tags that have no text yet, and those whose text starts where a mark could.
  var just_opened = Set<Size>(), around_digits = Set<Size>()
  for at in start..tokens.size {
    match tokens[at] {
      :open(tag) => just_opened.add(tag)
      :close(tag) => {
        is_empty = just_opened.swap_remove(tag)
        if not is_empty and around_digits.has(tag) and last == :digit { end = text_end }
      }
      :standalone(_) => follows_placeholder = true
      :char(c) => {
        symbol = symbol_of(c)
        match symbol {
          :invisible => continue
          _ if follows_placeholder => break
          :digit => if text_end == end { around_digits.add_all(just_opened) }
          :separator if last is :digit | :separator => {}
          :open_bracket if text_end == end => {
            is_in_brackets = true
            around_digits.clear()
          }
          :close_bracket if is_in_brackets and last == :digit => {
            is_in_brackets = false
            end = at + 1
          }
          else => break
        }

        just_opened.clear()
        last = symbol
        text_end = at + 1
      }
    }
  }

  end
}
