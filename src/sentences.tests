import ./splitting { chars_with, check, last_sentence, pieces_of, split }
import ./stops { is_terminal }

test "a stop before a new sentence ends one" {
  check("It rains.|Does it?|Yes!|Really?!|Well…|30 people came.|iPhones sold out.")
  check("Llueve.|¿Vienes?|¡Sí!")
  check("Идёт дождь.|Мы дома.")
  check("هل تمطر؟|نعم.")
  check("")
}

test "a sentence can start with a period" {
  check("Install it first.|.NET 6 is needed.|...And then restart.")
}

test "other stops don't" {
  check("It costs 3.50 at example.com. and so on... or not.")
  check("J. S. Bach saw the U.S. Army.|It was 20 °C.|We left.")
  check("1. Open the lid.|2. Fill it.|3.1. Wait.")
  check("It ends. :-)")
  check("Wait . . .|Now go.")
}

test "a sentence can start with any letter, in the form that a first letter has" {
  firsts = chars_with("Changes_When_Uppercased")
    .filter(c => unicode.is_letter(c) and unicode.upper_char(c) != c)
    .map(c => unicode.title_char(c))
  expect firsts.filter(first => split("One. {first}{first}") != "One.|{first}{first}") == []
}

test "no sign before its first word hides a sentence's start, except one that goes on with a clause" {
  signs = chars_with("Punctuation") + chars_with("Symbol").filter(c => c != '<')
  times = each(1, 3)
  hiding = signs.filter(sign => pieces_of("One. {"{sign}".repeat(times)}Two", "").size != 2)
  expect hiding == [',', ':', ';', '،', '、', '，']
}

// A placeholder may also be formatting, which a stop or a closing quote or bracket can follow.
fn could_close(c: Char) -> Bool {
  is_terminal(c)
    or c is '…' | '\u{37e}'
    or unicode.category(c) is :close_punctuation | :final_punctuation
}

test "whatever else opens a sentence after a line break does so after a placeholder" {
  firsts =
    chars_with(each("Number", "Punctuation", "Symbol")).filter(c => c != '<' and not could_close(c))
  (before, after) = each(("One.", " Two"), ("One.”¹", "Two"), ("好。", "好"))
  moved = firsts.filter(first => {
    last_sentence("{before}<1/>{first}{after}")
      != last_sentence("{before}\n{first}{after}").replace("\n", "<1/>")
  })

  expect moved.first_items(5) == []
}

test "tags don't hide a sentence end or an abbreviation" {
  check("<1>Stop.</1>|<2>Go.</2>|Ask <3>D</3>r<4>.</4> Lee.")
  check("Stop.<1/>|<2/>Go.<3></3>|<4></4>Run.")
  expect split("Stop.<1/>“Go.”") == "Stop.<1/>|“Go.”"
}

test "any text can be split" (text: Text) { _ = split(text.replace("<", ""), list_text: text) }
