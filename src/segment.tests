import ./notation { segment_of, shown, tokens_of }

// Cuts at each |, and shows each piece with its body in brackets.
fn cut_at_bars(text: Str) -> Text {
  parts = text.split('|').list()
  cuts = List.filled_by(parts.size - 1, i => Size(tokens_of(parts[..=i].join("")).size))
  segment_of(parts.join(""))
    .cut(cuts)
    .map(piece => "{shown(piece.before)}[{shown(piece.body.tokens)}]{shown(piece.after)}")
    .join("")
}

test "whitespace is set apart from the pieces" {
  expect cut_at_bars(" One.|\u{a0}\nTwo. ") == " [One.]\u{a0}\n[Two.] "
  expect cut_at_bars("") == "[]"
}

test "formatting is carried across a cut" {
  expect cut_at_bars("A <1>b <2>c.| D.| E</2> f</1>.")
    == "[A <1>b <2>c.</2></1>] [<1><2>D.</2></1>] [<1><2>E</2> f</1>.]"
  expect cut_at_bars("<1>A <2>b.| C</1> d</2>") == "[<1>A <2>b.</2></1>] [<1><2>C</1> d</2>]"
}

test "a tag at a cut goes with the text that it covers" {
  expect cut_at_bars("<1>One.| </1>Two.") == "[<1>One.</1>] [Two.]"
  expect cut_at_bars("One.<1>| Two.</1>") == "[One.] [<1>Two.</1>]"
  expect cut_at_bars("One.<1>| </1>Two.") == "[One.] [Two.]"
}

test "placeholders and empty pairs are kept" {
  expect cut_at_bars("One.<1/>| <2></2>Two.<3></3>") == "[One.<1/>] [<2></2>Two.<3></3>]"
}

test "empty pairs that overlap are kept at a piece's edges" {
  expect cut_at_bars("<1><2></1></2>One.<3><4></3></4>| Two.")
    == "[<1><2></1></2>One.<3><4></3></4>] [Two.]"
  expect cut_at_bars("<1>One.<2></1></2>") == "[<1>One.<2></1></2>]"
}

test "unbalanced tags make no segment" {
  expect Segment.of(tokens_of(each("<1>a", "a</1>", "</1><1>", "<1>a</2>", "<1></1></1>"))) is none
}

type Step = letter | space | picture | open | close | cut

// Lists each letter and placeholder with the tags around it, and checks that the tags nest.
fn styled(tokens: [Token]) -> List<(Token, List<Size>)> {
  var open = List<Size>(), found = List<(Token, List<Size>)>()
  for token in tokens {
    match token {
      :open(tag) => open.push(tag)
      :close(tag) => expect open.pop() == tag
      :char(' ') => {}
      else => found.push((token, open))
    }
  }

  expect open.is_empty()
  found
}

test "each letter keeps its formatting, wherever the cuts are" (steps: List<Step>) {
  var tokens = List<Token>(), open = List<Size>(), cuts = List<Size>()
  for step in steps {
    match step {
      :letter => tokens.push(:char('a'))
      :space => tokens.push(:char(' '))
      :picture => tokens.push(:standalone(tokens.size))
      :open => {
        open.push(tokens.size)
        tokens.push(:open(tokens.size))
      }
      :close => if open.pop() is some(tag) { tokens.push(:close(tag)) }
      :cut => cuts.push(tokens.size)
    }
  }

  while open.pop() is some(tag) { tokens.push(:close(tag)) }
  whole = Segment.of(tokens) else panic("every tag was closed")
  expect whole.cut(cuts).flat_map(piece => styled(piece.body.tokens)) == styled(tokens)
}
