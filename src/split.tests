import ./notation { segment_of, shown }
import ./xml { Element }

fn formatted(text: Str) -> Formatted {
  tags = List.filled_by(3, link => {
    inline.Tag.around(Element { name: "hi", attributes: Map.of_pairs([("x", "{link}")]) })
  })

  Formatted { segment: segment_of(text), tags }
}

fn pairs(source: Str, target: Str) -> List<Text> {
  var english = Abbreviations.new(), german = Abbreviations.new()
  english.add_list("Dr.")
  german.add_list("Dr.\nca.")
  found = split(formatted(source), formatted(target), english, german, LengthRatio.new())
  List.filled_by(found.source.size, index => {
    "{shown(found.source[index].body.tokens)} = {shown(found.target[index].body.tokens)}"
  })
}

test "a sentence that was split matches both halves" {
  expect pairs(
    "Dr. Lee arrives on Monday. The walk takes about 20 minutes, and it leads past the old mill.",
    "Dr. Lee kommt am Montag. Der Weg dauert ca. 20 Minuten.  Er führt an der alten Mühle vorbei.",
  )
    == [
      "Dr. Lee arrives on Monday. = Dr. Lee kommt am Montag.",
      "The walk takes about 20 minutes, and it leads past the old mill."
        + " = Der Weg dauert ca. 20 Minuten.  Er führt an der alten Mühle vorbei.",
    ]
}

test "sentences that were joined match one, and formatting is carried" {
  expect pairs(
    "Open the lid. Fill the tank. <1>Never use hot water. It damages</1> the seals.",
    "Deckel öffnen und den Tank füllen. <1>Nie heißes Wasser nehmen. Es schadet</1> den Dichtungen.",
  )
    == [
      "Open the lid. Fill the tank. = Deckel öffnen und den Tank füllen.",
      "<1>Never use hot water.</1> = <1>Nie heißes Wasser nehmen.</1>",
      "<1>It damages</1> the seals. = <1>Es schadet</1> den Dichtungen.",
    ]
}

test "languages with different scripts align" {
  expect pairs(
    "It rained all day. We stayed at home and read 3 books.",
    "下了一整天雨。我们待在家里读了3本书。",
  )
    == [
      "It rained all day. = 下了一整天雨。",
      "We stayed at home and read 3 books. = 我们待在家里读了3本书。",
    ]
}

test "names and abbreviations count in Japanese and Chinese, which put no space beside them" {
  expect pairs(
    "Ask Anna today. Call Peter today.",
    "今日Peterに電話。今日Annaに聞く。",
  ) fails align.Doubt.separated
  expect pairs("Ask the staff or Dr. Lee. Thank you.", "请询问工作人员或Dr. Lee。谢谢。")
    == ["Ask the staff or Dr. Lee. = 请询问工作人员或Dr. Lee。", "Thank you. = 谢谢。"]
}

test "a paragraph whose sentences changed places stays whole" {
  expect pairs(
    "We open at 9 each day. We close at 5 each day.",
    "Wir schließen täglich um 5. Wir öffnen täglich um 9.",
  ) fails align.Doubt.no_match
}

test "a paragraph with no translation stays whole" {
  expect pairs("Hello.", each("", " ", "<1> </1>")) fails Obstacle.blank
}

test "tags or invisible characters alone aren't a translation" {
  expect pairs("<1/>Open the lid.", each("<1/>", "\u{200b}")) fails Obstacle.blank
}
