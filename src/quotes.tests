import random { Rng }
import ./splitting { check, last_sentence, pick, split }

// Text that may stand before a quote, including quotes that belong to another paragraph.
fn draw_before_quote(edit rng: Rng) -> Text {
  pick(edit rng, [
    "", "Go. ", "« Oui. » ", "»Ja.« ", "»Ja … « ", "Fin. » ", "Fin.») ", "Ende.« ", "» Suite. ",
  ])
}

test "the spaces inside French quotes move no cut, whatever touches the closing one" (seed: u64) {
  var rng = random.new(seed)
  var text = draw_before_quote(edit rng)
  for _ in 0..3 {
    text += pick(edit rng, ["", "(Il dit : ", "Il dit :<1/>"])
    text += pick(edit rng, ["«_Rentre._»", "‹_Viens !_›", "«_Dis ‹_non._›_»", "«_<1/>Va…_<1/>»"])
    for _ in 0..rng.below(3) {
      text += pick(edit rng, [")", "]", "”", "*", "¹", "†", "[1]", "<2>3</2>", "<1/>", ".", ","])
    }

    text += pick(edit rng, [" ", "\n", "<1/>"])
      + pick(edit rng, ["Puis il part. ", "dit-il. ", "20 ans. "])
  }

  space = pick(edit rng, ["\u{a0}", "\u{202f}", "  "])
  expect split(text.replace("_", space)).replace(space, "") == split(text.replace("_", ""))
}

test "a French quote may have begun in an earlier paragraph" {
  check("Rentre. »{each("", ")", "*", "¹", "⁴", ")[1]")}|Puis il part.")
  expect split("Rentre. »<1/>Puis il part.") == "Rentre. »<1/>|Puis il part."
}

test "a » that touches a letter opens a quote, even if a « was never closed" {
  check("« Zurück zur Liste.|Er ging.|»Ich bin hier«, sagte sie.")
}

test "German's opening quote starts a sentence, whatever touches it" (seed: u64) {
  var rng = random.new(seed)
  opening = pick(edit rng, ["", "<1/>", "…", "½ ", "* ", "(", "20 ", "<2>20</2> ", "›Nein‹, "])
  quote = "»{opening}Ich bin hier{pick(edit rng, ["«, sagte sie.", ".«", ".<1/>«"])}"
  expect last_sentence("{draw_before_quote(edit rng)}Er ging. {quote} Er kam. {quote}") == quote
}
