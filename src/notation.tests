// A short way to write segments in tests: <1> opens tag 1, </1> closes it, and <1/> is a
// placeholder.
import ./segment { Segment, Token }

pub fn tokens_of(text: Str) -> List<Token> {
  var tokens = List<Token>(), rest = text
  while rest.next_char() is some(c) {
    if c != '<' {
      tokens.push(:char(c))
      continue
    }

    (tag, some(after)) = rest.cut('>') else panic("a tag has no end")
    number = Size.of(tag.trim_chars("/").to_int() else -1) else panic("a tag is a number")
    tokens.push(
      if tag.starts_with("/") {
        :close(number)
      } else if tag.ends_with("/") {
        :standalone(number)
      } else {
        :open(number)
      }
    )
    rest = after
  }

  tokens
}

pub fn segment_of(text: Str) -> Segment {
  Segment.of(tokens_of(text)) else panic("the tags aren't balanced")
}

pub fn shown(tokens: [Token]) -> Text {
  tokens
    .map(token => match token {
      :char(c) => "{c}"
      :open(tag) => "<{tag}>"
      :close(tag) => "</{tag}>"
      :standalone(tag) => "<{tag}/>"
    })
    .join("")
}
