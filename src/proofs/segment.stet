part of segment

proof fn open_after_join(start: [Size], a: [Token], b: [Token]) {
  claim if open_after(start, a) is some(open) { open_after(start, a + b) == open_after(open, b) }
  claim if open_after(start, a) is none { open_after(start, a + b) is none }

  if b.size > 0 { open_after_join(start, a, b[..b.size - 1]) }
}

proof fn formatting_join(start: [Size], open: [Size], a: [Token], b: [Token]) {
  require open_after(start, a) == open
  claim formatting(start, a + b) == formatting(start, a) + formatting(open, b)

  if b.size > 0 {
    formatting_join(start, open, a, b[..b.size - 1])
    open_after_join(start, a, b[..b.size - 1])
  }
}

proof fn split_at(start: [Size], tokens: [Token], at: Int) {
  require 0 <= at <= tokens.size, open_after(start, tokens) is not none
  claim open_after(start, tokens[..at]) is some(open)
    and open_after(start, tokens) == open_after(open, tokens[at..])
    and formatting(start, tokens)
      == formatting(start, tokens[..at]) + formatting(open, tokens[at..])
  claim wording(tokens) == wording(tokens[..at]) + wording(tokens[at..])
}

proof fn blank_has_no_formatting(start: [Size], tokens: [Token]) {
  require every token in tokens { token.is_tag() or token.is_space() }
  claim formatting(start, tokens).size == 0

  if tokens.size > 0 { blank_has_no_formatting(start, tokens[..tokens.size - 1]) }
}

proof fn reopened(open: [Size], opening: [Token]) {
  require opening.size == open.size, every i in 0..open.size { opening[i] == :open(open[i]) }
  claim open_after([], opening) == open

  if open.size > 0 { reopened(open[..open.size - 1], opening[..open.size - 1]) }
}

proof fn closed(open: [Size], closing: [Token]) {
  require closing.size <= open.size
  require every i in 0..closing.size { closing[i] == :close(open[open.size - 1 - i]) }
  claim open_after(open, closing) == open[..open.size - closing.size]

  if closing.size > 0 { closed(open, closing[..closing.size - 1]) }
}

proof fn carried(
  before: [Size],
  after: [Size],
  opening: [Token],
  tokens: [Token],
  closing: [Token],
) {
  require open_after(before, tokens) == after
  require opening.size == before.size, every i in 0..before.size { opening[i] == :open(before[i]) }
  require closing.size == after.size
  require every i in 0..after.size { closing[i] == :close(after[after.size - 1 - i]) }
  claim is_balanced(opening + tokens + closing)
  claim wording(opening + tokens + closing) == wording(tokens)
  claim formatting([], opening + tokens + closing) == formatting(before, tokens)

  reopened(before, opening)
  closed(after, closing)
  open_after_join([], opening, tokens)
  open_after_join([], opening + tokens, closing)
  formatting_join([], before, opening, tokens)
  formatting_join([], after, opening + tokens, closing)
  blank_has_no_formatting(after, closing)
}
