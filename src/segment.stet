// Text with inline formatting, and how to cut it so that each piece stands by itself.
part proofs/segment

import unicode

// A tag is a number here. What it looks like in a file is kept by whoever read the file.
pub type Token =
  | char(Char)
  | open(Size)
  | close(Size)
  | standalone(Size)  // a placeholder, such as a picture, or else a tag that has no partner

pub fn Token.is_tag(self) -> Bool { self is :open(_) | :close(_) }

pub fn Token.is_space(self) -> Bool { self is :char(c) and c.is_space() }

pub fn is_invisible(c: Char) -> Bool { c.is_space() or unicode.is_default_ignorable(c) }

// One language's side of a paragraph or of a sentence pair.
pub type Segment { pub readonly tokens: List<Token> }
  claim is_balanced(@tokens)

// A part of a segment. The whitespace around it is set apart, so that a sentence is the same
// wherever it stood.
pub data Piece { before: List<Token>, body: Segment, after: List<Token> }

// The tags that are open after `tokens`, oldest first, or none if they close a tag that isn't open.
// Tags may overlap, as TMX allows.
pub spec fn open_after(start: [Size], tokens: [Token]) -> [Size]? {
  last = tokens.last() else return start
  open = try open_after(start, tokens[..tokens.size - 1])
  match last {
    :open(tag) => open + [tag]
    :close(tag) => {
      at = try open.find_last_where(other => other == tag)
      open[..at] + open[at + 1..]
    }
    else => open
  }
}

pub spec fn is_balanced(tokens: [Token]) -> Bool {
  open_after([], tokens) is some(open) and open.size == 0
}

// Everything but the formatting.
pub spec fn wording(tokens: [Token]) -> [Token] {
  tokens.filter(token => token is :char(_) | :standalone(_))
}

pub spec fn Piece.wording(self) -> [Token] { @before + wording(@body.tokens) + @after }

pub spec fn Piece.has_only_space_outside(self) -> Bool {
  @before.all(token => token.is_space()) and @after.all(token => token.is_space())
}

pub spec fn joined(pieces: [Piece]) -> [Token] {
  last = pieces.last() else return []
  joined(pieces[..pieces.size - 1]) + last.wording()
}

// Each standalone token and each character but whitespace, with the tags that are open around it.
pub spec fn formatting(start: [Size], tokens: [Token]) -> [(Token, [Size]?)] {
  last = tokens.last() else return []
  earlier = tokens[..tokens.size - 1]
  if last.is_tag() or last.is_space() { return formatting(start, earlier) }
  formatting(start, earlier) + [(last, open_after(start, earlier))]
}

pub spec fn joined_formatting(pieces: [Piece]) -> [(Token, [Size]?)] {
  last = pieces.last() else return []
  joined_formatting(pieces[..pieces.size - 1]) + formatting([], last.body.tokens)
}

// Whether the piece has the wording and the formatting of just this stretch of the tokens.
pub spec fn Piece.holds(self, tokens: [Token], start: Int, end: Int) -> Bool {
  0 <= start <= end <= tokens.size
    and @wording() == wording(tokens[start..end])
    and open_after([], tokens[..start]) is some(open)
    and formatting([], @body.tokens) == formatting(open, tokens[start..end])
}

// Where part `n` starts, if the tokens are cut at these positions. After the last comes their end.
pub spec fn part_start(tokens: [Token], cuts: [Size], n: Int) -> Int {
  if n <= 0 { 0 } else if n <= cuts.size { cuts[n - 1] } else { tokens.size }
}

// Updates the open tags for each token. Returns false if one closes a tag that isn't open.
fn follow_tags(edit open: List<Size>, tokens: [Token]) -> Bool {
  claim result == (open_after(old open, tokens) is not none)
  claim if result { open_after(old open, tokens) == open }

  for index, token in tokens {
    invariant open_after(old open, tokens[..index]) == open

    match token {
      :open(tag) => open.push(tag)
      :close(tag) => {
        at = open.find_last_where(other => other == tag) else return false
        _ = open.remove(at)
      }
      else => {}
    }
  }

  true
}

// Returns none if the tags aren't balanced.
pub fn Segment.of(take tokens: List<Token>) -> Segment? {
  claim (result is not none) == is_balanced(old tokens)
  claim if result is some(segment) { segment.tokens == old tokens }

  var open = List<Size>()
  if follow_tags(edit open, tokens) and open.is_empty() { Segment { tokens } } else { none }
}

// The characters, in UTF-8.
pub spec fn text_in(tokens: [Token]) -> [u8] {
  tokens.flat_map(token => if token is :char(c) { "{c}".bytes } else { [] })
}

pub fn plain_text(tokens: [Token]) -> Text {
  claim result.bytes == text_in(tokens)

  var text = ""
  for token in tokens {
    if token is :char(c) { text.push_char(c) }
  }

  text
}

// Where the content starts and ends, which is all that has to be inside a piece's body. Tags can be
// left out at a piece's edges, since those that cover its text are carried in. But an empty pair,
// such as a bookmark, covers none, so it's content too. So is the start of a tag in `kept`.
fn content_range(tokens: [Token], kept: Set<Size>) -> (Size, Size) {
  claim result.0 <= result.1 <= tokens.size
  claim every token in tokens[..result.0] { token.is_tag() or token.is_space() }
  claim every token in tokens[result.1..] { token.is_tag() or token.is_space() }

  first = tokens.find_where(token => is_content(token, kept)) else tokens.size
  last = tokens.find_last_where(token => is_content(token, kept)) else -1
  start = empty_pairs_range(tokens[..first])?.0 else first
  end = last + 1 + (empty_pairs_range(tokens[last + 1..])?.1 else 0)
  (start, max(start, end))
}

fn is_content(token: Token, kept: Set<Size>) -> Bool {
  if token is :open(tag) { kept.has(tag) } else { not (token.is_tag() or token.is_space()) }
}

// The stretch that holds every pair of tags with nothing but tags between them.
fn empty_pairs_range(tokens: [Token]) -> (Size, Size)? {
  claim if result is some((start, end)) { start <= end <= tokens.size }

  var start: Size = tokens.size, end: Size = 0, just_opened = Map<Size, Size>()
  for at, token in tokens {
    match token {
      :open(tag) => just_opened[tag] = at
      :close(tag) => if just_opened.get(tag) is some(opened) {
        start = min(start, opened)
        end = at + 1
      }
      else => just_opened = Map()
    }
  }

  if start < end { (start, end) } else { none }
}

fn without_tags(tokens: [Token]) -> List<Token> {
  claim result == wording(tokens)

  tokens.filter(token => token is :char(_) | :standalone(_))
}

// Makes the next tokens of a segment stand by themselves. `open` holds the tags that are open on
// the way in, which are opened again, and then those that are open on the way out, which are
// closed.
fn carry_tags(edit open: List<Size>, tokens: [Token]) -> Segment {
  proved require open_after(open, tokens) is not none
  claim open_after(old open, tokens) == open
  claim wording(result.tokens) == wording(tokens)
  claim formatting([], result.tokens) == formatting(old open, tokens)

  opening = open.map(tag => Token.open(tag))
  _ = follow_tags(edit open, tokens)
  closing = open.reversed().map(tag => Token.close(tag))
  proof carried(old open, open, opening, tokens, closing)
  Segment { tokens: opening + tokens + closing }
}

fn next_piece(edit open: List<Size>, tokens: [Token], kept: Set<Size>) -> Piece {
  proved require open_after(open, tokens) is not none
  claim open_after(old open, tokens) == open
  claim result.wording() == wording(tokens)
  claim formatting([], result.body.tokens) == formatting(old open, tokens)
  claim result.has_only_space_outside()

  (start, end) = content_range(tokens, kept)
  proof split_at(open, tokens, end)
  proof split_at(open, tokens[..end], start)
  _ = follow_tags(edit open, tokens[..start])
  body = carry_tags(edit open, tokens[start..end])
  proof blank_has_no_formatting(open, tokens[end..])
  _ = follow_tags(edit open, tokens[end..])
  Piece { before: without_tags(tokens[..start]), body, after: without_tags(tokens[end..]) }
}

// Cuts the segment before each of these tokens, whose positions have to be in order. The tags in
// `kept` go into a piece even if they cover none of its text.
pub fn Segment.cut(self, cuts: [Size], kept: Set<Size> = Set()) -> List<Piece> {
  claim result.size == cuts.size + 1
  claim joined(result) == wording(@tokens)
  claim joined_formatting(result) == formatting([], @tokens)
  claim every piece in result { piece.has_only_space_outside() }
  claim every n, piece in result {
    piece.holds(@tokens, part_start(@tokens, cuts, n), part_start(@tokens, cuts, n + 1))
  }

  var pieces = List<Piece>(), open = List<Size>(), start: Size = 0
  for at, end in cuts {
    invariant pieces.size == at and start == part_start(@tokens, cuts, at)

    // Each piece so far holds just its own stretch, and together they hold all up to `start`.
    invariant every n, piece in pieces {
      piece.holds(@tokens, part_start(@tokens, cuts, n), part_start(@tokens, cuts, n + 1))
    }

    invariant start <= @tokens.size and open_after([], @tokens[..start]) == open
    invariant joined(pieces) == wording(@tokens[..start])
    invariant joined_formatting(pieces) == formatting([], @tokens[..start])

    stretch = @tokens[start..end]
    proof split_at([], @tokens, end)
    proof split_at([], @tokens[..end], start)
    pieces.push(next_piece(edit open, stretch, kept))
    start = end
  }

  proof split_at([], @tokens, start)
  pieces.push(next_piece(edit open, @tokens[start..], kept))
  pieces
}
