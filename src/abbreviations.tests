import random
import ./splitting { chars_with, check, pick, pieces_of, split }

test "listed abbreviations don't end a sentence" {
  check("Ask Dr. Lee.|It's approx. 5 km.|Approx. 3 are paved.")
  check("Take fruit, e.g. Apples.|Nimm z. B. Äpfel, z.B. Boskop.")
  expect split("Ask Dr. Lee.", list_text: "") == "Ask Dr.|Lee."
}

test "an abbreviation matches whole words, and only with all of its words" {
  check("See No. 5.|No.|That's all.")
  check("Es war am 3. März.|Wir waren 3.|Dann 4.")
  check("It's inapprox.|Take a z.|Go.")
}

test "an abbreviation or two initials may touch a script without capitals" {
  neighbor = each("作曲家", "は", "サーバー", "작곡가", "ที่", "و")
  check("{neighbor}{each("Dr. Lee", "No. 5", "e.g. Bach", "J. S. Bach")}.|Go.")

  // One capital is no initial there, as in "vitamin C".
  check("{neighbor}C.|Go.")
}

test "an abbreviation matches across placeholders just where it does across spaces" (seed: u64) {
  var rng = random.new(seed)
  listed = "Dr.\nNo. #\n#. März\nz. Zt.\net al.\nop. cit.\nDipl.-Ing.\nRef. [#]\nA. Turing"
  for (written, is_listed) in [
    ("Dr._Lee", true),
    ("Dr_._Lee", true),
    ("No._5", true),
    ("NO._5_TEN", true),
    ("3._März", true),
    ("3_._MÄRZ", true),
    ("z._Zt._Zehn", true),
    ("Lee_et_al._Ten", true),
    ("OP._CIT._TEN", true),
    ("Dipl._-_Ing._Meier", true),
    ("Ref._[_1_]_Ten", true),
    ("1950 A._Turing", true),
    ("No._Ten", false),
    ("3._Mai", false),
    ("Lee_al._Ten", false),
    ("OP._CIT._Ten", false),
  ] {
    var text = "SEE"
    for part in written.split('_') {
      text += pick(edit rng, [" ", "<1/>", " <1/>", "<1/> ", "<1/><2/>", "<3><1/> </3>\n<2/>"])
        + part
    }

    expect (text, pieces_of("{text} now. Go.", listed).size)
      == (text, if is_listed { 2 } else { 3 })
  }
}

test "a list may have a byte-order mark, CR LF and lines with no words" {
  expect split("Ask Dr. Lee. Go.", list_text: "\u{feff}Dr.\r\n.\r\n\u{a0}\r\n")
    == "Ask Dr. Lee.|Go."
}

test "a listed line with thousands of periods is no trouble" {
  line = each(".", "a.").repeat(1792)
  expect split(line, list_text: line) == line
}

// Abbreviations in capitals.

test "a listed abbreviation never ends a sentence in text that's all capitals" {
  (listed, written) = each(
    ("approx", "APPROX. TEN"),
    ("Fig. #", "FIG. 3"),
    ("#. März", "3. MÄRZ"),
    ("op. cit.", "OP. CIT. TEN"),
    ("z. Zt.", "Z.ZT. ZEHN"),
    ("Dipl.-Ing.", "DIPL.-ING. MEIER"),
    ("gemäß.", "GEMÄSS. ZEHN"),
    ("gemäß.", "GEMÄẞ. ZEHN"),
    ("Şti.", "ŞTİ. ON"),
    ("άρθ.", "ΑΡΘ. 5"),
    ("réf.", "RÉF. Nº 5"),
    ("réf.", "REF. Nº 5"),
    ("стр.", "СТР. «ДВА»"),
  )
  expect split("SEE {written} NOW. GO.", list_text: listed) == "SEE {written} NOW.|GO."
}

test "an abbreviation matches in capitals, whichever letters it has" {
  letters = chars_with("Changes_When_Uppercased").filter(c => unicode.is_letter(c))
  missed = letters.filter(c => split(unicode.upper("see xx{c}. now"), "xx{c}.").contains("|"))
  expect missed == []
}

test "the next word decides whether capitals are an abbreviation, whatever stands before it" {
  gap = each(" ", "\n", " “", ") (", " — ", "<1/> ", " <1></1>")
  (word, count) = each(
    ("TEN", 1),
    ("A map", 1),
    ("10 Euro", 1),
    ("3a", 1),
    ("½ Cup", 1),
    ("東京", 1),
    ("The", 2),
    ("McKAY", 2),
    ("É\u{301}té", 2),
    ("Мы", 2),
  )
  expect pieces_of("It is CA.{gap}{word} now.", "ca.").size == count

  // As it's listed, or with just a capital first letter, it needs no such word.
  expect pieces_of("It is {each("ca", "Ca", "USA")}.{gap}{word} now.", "ca.\nUSA.").size == 1
}

test "capitals match only if all of the abbreviation is there, and in capitals" {
  check("SEE NO. 5.|NO.|THAT'S ALL.")
  check("IT IS {each("APProx", "aPPROX", "INAPPROX")}.|GO.")
  expect split("See OP. cit. NOW. See OP. CIT. Then go.", list_text: "op. cit.")
    == "See OP. cit.|NOW.|See OP. CIT.|Then go."
}
