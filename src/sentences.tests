import ./notation { segment_of, shown }
import ./words { words_of }

const list = """
  // Titles
  Dr.
  approx
  e.g.
  z. B.
  No. #
  #. März
  """

// Shows the sentences with a | between them.
fn split(text: Str, list_text: Str = list) -> Text {
  var abbreviations = Abbreviations.new()
  abbreviations.add_list(list_text)
  whole = segment_of(text)
  words = words_of(whole.tokens)
  cuts = later_starts(words, abbreviations).map(start => cut_before(whole.tokens, words, start))
  whole.cut(cuts).map(piece => shown(piece.body.tokens)).join("|")
}

fn check(expected: Str) { expect split(expected.replace("|", " ")) == expected }

test "a stop before a new sentence ends one" {
  check("It rains.|Does it?|Yes!|Really?!|Well…|30 people came.|iPhones sold out.")
  check("Llueve.|¿Vienes?|¡Sí!")
  check("Идёт дождь.|Мы дома.")
  check("هل تمطر؟|نعم.")
  check("")
}

test "other stops don't" {
  check("It costs 3.50 at example.com. and so on... or not.")
  check("J. S. Bach saw the U.S. Army.|It was 20 °C.|We left.")
  check("1. Open the lid.|2. Fill it.|3.1. Wait.")
  check("It ends. :-)")
  check("Wait . . .|Now go.")
}

test "listed abbreviations don't end a sentence" {
  check("Ask Dr. Lee.|It's approx. 5 km.|Approx. 3 are paved.")
  check("Take fruit, e.g. Apples.|Nimm z. B. Äpfel, z.B. Boskop.")
  expect split("Ask Dr. Lee.", list_text: "") == "Ask Dr.|Lee."
}

test "an abbreviation matches whole words, and only with all of its words" {
  check("See No. 5.|No.|That's all.")
  check("Es war am 3. März.|Wir waren 3.|Dann 4.")
  check("It's inapprox.|Take a z.|Go.")
}

test "a list may have a byte-order mark, CR LF and lines with no words" {
  expect split("Ask Dr. Lee. Go.", list_text: "\u{feff}Dr.\r\n.\r\n\u{a0}\r\n")
    == "Ask Dr. Lee.|Go."
}

test "closing quotes and brackets stay with their sentence" {
  check(`"Stop!" he said.|"Why?"|(Nobody knew.)|Fine.¹|Go.`)
  check("„Halt!“, rief er.|„Warum?“|»Darum.«|»Gut.«")
  check("« Viens ! »|Il part.|« Non. »")
}

test "Chinese and Japanese need no spaces" {
  expect split("下雨了。“走吧！”好。") == "下雨了。|“走吧！”|好。"
  expect split("終了します。git を使います。") == "終了します。|git を使います。"
}

test "tags don't hide a sentence end or an abbreviation" {
  check("<1>Stop.</1>|<2>Go.</2>|Ask <3>D</3>r<4>.</4> Lee.")
  check("Stop.<1/>|<2/>Go.<3></3>|<4></4>Run.")
  expect split("Stop.<1/>“Go.”") == "Stop.<1/>|“Go.”"
}

test "any text can be split" (text: Text) { _ = split(text.replace("<", ""), list_text: text) }

test "a listed line with thousands of periods is no trouble" {
  line = each(".", "a.").repeat(1792)
  expect split(line, list_text: line) == line
}
