// Where the command cuts paragraphs, and which sentences it pairs.
import server/scenarios { read_file, run_command, write_file }
import /src/main { with_tool }
import /src/samples { blank_client, br, nbsp, tagged, unit, units_of }
import ./helpers {
  command, different_numbers, output, reported, segments, write_archive, written_properties,
}

// Runs the tool on paragraphs that are given as their sentence pairs, and expects just those pairs.
fn check_pairs(paragraphs: [List<(Str, Str)>], list: Str = "") {
  write_file("lists/en.txt", list)
  write_file("lists/de.txt", list)
  write_archive(paragraphs.map(pairs => {
    unit((pairs.map(pair => pair.0).join(" "), pairs.map(pair => pair.1).join(" ")))
  }))

  outcome = run_command(command)
  expect outcome.exit_code == 0 and outcome.stdout == ""
  expect outcome.stderr.contains("from the rest: {paragraphs.sum(pairs => pairs.size)}\n")
  expect read_file("report.csv") is some(rows) and rows.lines().size == 1

  var expected = List<Text>()
  for pairs in paragraphs {
    for (source, target) in pairs { expected.append([source, target]) }
  }

  expect segments() == expected
}

test "one sentence may match two, and formatting is carried across a cut" with scenarios {
  fill = (
    "Fill the tank with 2 litres of cold water, and then close the lid firmly.",
    "Füllen Sie 2 Liter kaltes Wasser in den Tank. Schließen Sie den Deckel fest.",
  )
  source = "{fill.0} {tagged(1, "b", "Never touch the base. It gets very hot.")}"
  target = "{fill.1} {tagged(1, "b", "Berühren Sie nie den Sockel. Er wird sehr heiß.")}"
  with_tool(() => {
    write_archive([unit((source, target))])
    outcome = run_command(command)
    expect outcome.exit_code == 0 and outcome.stderr.contains("from the rest: 3\n")
    expect segments() == [
      fill.0,
      fill.1,
      tagged(1, "b", "Never touch the base."),
      tagged(1, "b", "Berühren Sie nie den Sockel."),
      tagged(1, "b", "It gets very hot."),
      tagged(1, "b", "Er wird sehr heiß."),
    ]
  })
}

test "Japanese is cut with no space after its stop" with scenarios {
  rain = (
    "It rained all day. We stayed at home and read 3 books.",
    "一日中雨でした。家で本を3冊読みました。",
  )
  with_tool(() => {
    write_file("lists/ja.txt", "")
    write_archive([unit(rain, target_language: "ja")])
    outcome = run_command(command)
    expect outcome.exit_code == 0 and outcome.stderr.contains("from the rest: 2\n")
    expect segments() == [
      "It rained all day.",
      "一日中雨でした。",
      "We stayed at home and read 3 books.",
      "家で本を3冊読みました。",
    ]
  })
}

// Initials.

test "a sentence can end in a unit" with scenarios {
  with_tool(() => check_pairs([
    [
      ("The voltage is 230 V.", "Die Spannung beträgt 230 V."),
      ("The power is 60 W.", "Die Leistung beträgt 60 W."),
      ("The fuse is rated 2 A.", "Die Sicherung hat 2 A."),
      ("Do not open the housing.", "Öffnen Sie das Gehäuse nicht."),
    ],
  ]))
}

test "a sentence can end in a unit in just one language, whichever that is" with scenarios {
  pairs: List<(Str, Str)> = [
    ("The voltage is 230 V.", "Es liegen 230 V an."),
    ("The power is 60 W.", "Es werden 60 W benötigt."),
    ("Do not open the housing.", "Öffnen Sie das Gehäuse nicht."),
  ]
  with_tool(() => {
    check_pairs([pairs])
    check_pairs([pairs.map(pair => (pair.1, pair.0))])
  })
}

test "a sentence can end in a capital that's joined to a word" with scenarios {
  with_tool(() => check_pairs([
    [
      ("Press Ctrl+S.", "Drücken Sie Strg+S."),
      ("The file is saved at once.", "Die Datei wird sofort gespeichert."),
    ],
    [
      ("Charge it by USB-C.", "Geladen wird per USB-C."),
      ("A cable is included.", "Ein Kabel liegt bei."),
    ],
    [
      ("We invest heavily in R&amp;D.", "Wir investieren stark in F&amp;E."),
      ("Our staff has doubled.", "Unser Team hat sich verdoppelt."),
    ],
    [
      ("The switch is marked I/O.", "Der Schalter heißt I/O."),
      ("It is on the back.", "Er sitzt hinten."),
    ],
  ]))
}

test "a sentence can end in a unit in bold" with scenarios {
  bold = `<bpt i="1" x="1">&lt;b&gt;</bpt>230 V<ept i="1">&lt;/b&gt;</ept>`
  (source, target) = ("The voltage is {bold}.", "Die Spannung beträgt {bold}.")
  with_tool(() => check_pairs([
    [(source, target), ("Do not open the housing.", "Öffnen Sie das Gehäuse nicht.")],
  ]))
}

test "initials don't end a sentence, and degrees can" with scenarios {
  with_tool(() => check_pairs([
    [
      ("In 1723 J. S. Bach moved to Leipzig.", "Ab 1723 J. S. Bach in Leipzig tätig."),
      ("He stayed there.", "Er blieb dort."),
    ],
    [
      ("J.-P. Sartre wrote to John F. Kennedy.", "J.-P. Sartre schrieb an John F. Kennedy."),
      ("The letter was short.", "Der Brief war kurz."),
    ],
    [("Set the dial to 20 °C.", "Stellen Sie ihn auf 20 °C."), ("Then wait.", "Dann warten.")],
  ]))
}

test "a listed name keeps its initial after a number" with scenarios {
  pairs: List<(Str, Str)> = [
    (
      "The prize went to the speaker of 1950 A. Turing of Manchester.",
      "Den Preis erhielt der Redner von 1950 A. Turing aus Manchester.",
    ),
    ("The lamp uses 60 W.", "Die Lampe braucht 60 W."),
    ("It is very bright.", "Sie ist sehr hell."),
  ]
  with_tool(() => check_pairs([pairs], list: "A. Turing\n"))
}

// Abbreviations.

test "a region's list adds to its language's" with scenarios {
  with_tool(() => {
    write_file("lists/de_CH.txt", "Fr.")
    write_archive([
      unit(("Ask Mrs. Dr. Egli.", "Frag Fr. Dr. Egli."), blank_client, target_language: "de-CH"),
    ])
    expect run_command(command).exit_code == 0
    expect output().contains("<seg>Frag Fr. Dr. Egli.</seg>") and output().count("<tu ") == 1
  })
}

test "a regional language has both of its lists, and is cut where neither applies" with scenarios {
  key = (
    "Please ask Mrs. Dr. Egli. She has the key.",
    "Bitte fragen Sie Fr. Dr. Egli. Sie hat den Schlüssel.",
  )
  with_tool(() => {
    write_file("lists/de-CH.txt", "Fr.\n")
    write_archive([unit(key, source_language: "en-GB", target_language: "de-CH")])
    outcome = run_command(command)
    expect outcome.exit_code == 0 and outcome.stderr.contains("from the rest: 2\n")
    expect segments() == [
      "Please ask Mrs. Dr. Egli.",
      "Bitte fragen Sie Fr. Dr. Egli.",
      "She has the key.",
      "Sie hat den Schlüssel.",
    ]
  })
}

test "a listed abbreviation in capitals doesn't end a sentence" with scenarios {
  paragraphs: List<List<(Str, Str)>> = [
    [
      ("WAIT APPROX. 10 MINUTES.", "WARTEN SIE CA. 10 MINUTEN."),
      ("THE LID IS HOT.", "DER DECKEL IST HEISS."),
    ],
    [("As shown in FIG. 3, the lid is open.", "Wie in ABB. 3 gezeigt, ist der Deckel offen.")],
  ]
  with_tool(() => check_pairs(paragraphs, list: "approx.\nFig. #\nca.\nAbb. #\n"))
}

test "capitals before a word with a small letter are no abbreviation" with scenarios {
  pairs: List<(Str, Str)> = [
    ("Our office is in San Jose, CA.", "Unser Büro liegt in San Jose, CA."),
    ("The staff speak German.", "Das Team spricht Deutsch."),
  ]
  with_tool(() => check_pairs([pairs], list: "ca.\n"))
}

test "a listed abbreviation doesn't end a sentence at a placeholder" with scenarios {
  field = `<ph>{REF}</ph>`
  with_tool(
    () => check_pairs(
      [
        [
          (
            "Use spare part No.{nbsp}5 for the lid.",
            "Nehmen Sie Ersatzteil Nr.{nbsp}5 für den Deckel.",
          ),
        ],
        [("USE PART NO.{nbsp}5 FOR THE LID.", "NEHMEN SIE TEIL NR.{nbsp}5 FÜR DEN DECKEL.")],
        [
          (
            "As shown in Fig. {field}3, the lid is open.",
            "Wie in Abb. {field}3 gezeigt, ist der Deckel offen.",
          ),
        ],
      ],
      list: "No. #\nFig. #\nNr. #\nAbb. #\n",
    )
  )
}

// Footnote marks, quotes and other things that touch a stop.

test "a footnote mark in brackets ends its piece" with scenarios {
  with_tool(() => check_pairs([
    [
      ("He left.[1]", "Er ging.[1]"),
      ("She stayed at home.[2][3]", "Sie blieb zu Hause.[2][3]"),
      ("They called it “the end.”[4, 5]", "Man nannte es „das Ende.“[4, 5]"),
      ("Nobody wrote.", "Niemand schrieb."),
    ],
  ]))
}

test "a raised footnote mark ends its piece, with its tags" with scenarios {
  (first, second) = (tagged(1, "sup", "6"), tagged(2, "sup", "7–9"))
  source = "The town grew quickly.{first} Its harbour was rebuilt.{second} Trade returned."
  target =
    "Die Stadt wuchs schnell.{first} Ihr Hafen wurde erneuert.{second} Der Handel kam zurück."
  with_tool(() => {
    write_archive([unit((source, target))])
    expect run_command(command).exit_code == 0
    expect segments() == [
      "The town grew quickly.{first}",
      "Die Stadt wuchs schnell.{first}",
      "Its harbour was rebuilt.{tagged(1, "sup", "7–9")}",
      "Ihr Hafen wurde erneuert.{tagged(1, "sup", "7–9")}",
      "Trade returned.",
      "Der Handel kam zurück.",
    ]
  })
}

test "decimals in bold are no footnote mark" with scenarios {
  price = "3.{tagged(1, "b", "50")} Euro"
  with_tool(() => check_pairs([
    [
      ("A ticket costs {price} at the door.", "Eine Karte kostet {price} an der Tür."),
      ("Children go free.", "Kinder zahlen nichts."),
    ],
  ]))
}

test "a step's number or a fraction opens its sentence after a line-break tag" with scenarios {
  with_tool(() => {
    write_archive(units_of([
      (
        "① Open the lid.{br}② Fill the tank with water.{br}③ Close it.",
        "① Deckel öffnen.{br}② Tank mit Wasser füllen.{br}③ Schließen.",
      ),
      (
        "Stir the sauce well.{br}½ Teaspoon of salt is enough.",
        "Die Soße gut umrühren.{br}½ Teelöffel Salz genügt.",
      ),
      ("③ Close it.", "③ Schließen."),
      ("½ Teaspoon of salt is enough.", "½ Teelöffel Salz genügt."),
    ]))
    expect run_command(command).stderr.contains("Repeats combined: 2\n")
    expect segments().chunks(2).map(pair => pair[0]) == [
      "① Open the lid.{br}",
      "② Fill the tank with water.{br}",
      "③ Close it.",
      "Stir the sauce well.{br}",
      "½ Teaspoon of salt is enough.",
    ]
  })
}

test "French's closing quote stays with its sentence, and German's opening one with the next"
    with scenarios {
  (left, quitted) = ("Then he left the room.", "Puis il a quitté la pièce.")
  with_tool(() => {
    write_file("lists/fr.txt", "")
    french: List<(Text, Text)> = [
      ("(He said: “Go home.”) {left}", "(Il a dit : « Rentre. ») {quitted}"),
      ("He said: “Go home.”* {left}", "Il a dit : « Rentre. »* {quitted}"),
      ("He said: “Go home.”¹ {left}", "Il a dit : « Rentre. »¹ {quitted}"),
      ("He said: “Go home.”{br}{left}", "Il a dit : « Rentre. »{br}{quitted}"),
    ]
    write_archive(
      french.map(((en, fr)) => unit((en, fr), target_language: "fr")),
      name: "french.tmx",
    )
    at_door = (
      "He stood at the door. “I am here,” she said.",
      "Er stand an der Tür. »Ich bin hier«, sagte sie.",
    )
    write_archive([unit(at_door)])
    expect run_command("{command} french.tmx").exit_code == 0
    expect segments().chunks(2).map(pair => pair[1]) == [
      "Er stand an der Tür.",
      "»Ich bin hier«, sagte sie.",
      "(Il a dit : « Rentre. »)",
      quitted,
      "Il a dit : « Rentre. »*",
      "Il a dit : « Rentre. »¹",
      "Il a dit : « Rentre. »{br}",
    ]
    expect written_properties()[3] == "x-client=Acme * * * *"
  })
}

// Numbers.

test "steps keep their numbers, and figures' numbers after placeholders pass for steps'"
    with scenarios {
  steps: List<(Str, Str)> = [
    ("1. Open the lid.", "1. Deckel öffnen."),
    ("2. Fill the tank.", "2. Tank füllen."),
  ]
  source = "See Fig.{nbsp}1. Then see Fig.{nbsp}2. Close the lid."
  target = "Siehe Abb.{nbsp}1. Dann siehe Abb.{nbsp}2. Deckel schließen."
  with_tool(() => check_pairs([steps, [(source, target)]], list: "Fig. #\nAbb. #\n"))
}

test "numbers that have only zeros in common are different" with scenarios {
  paragraphs: List<(Str, Str)> = [
    (
      "Welcome to the hotel. Breakfast costs 12.00 euros.",
      "Willkommen im Hotel. Das Parken kostet 30,00 Euro.",
    ),
    (
      "Welcome to the hotel. Breakfast starts at 7:00.",
      "Willkommen im Hotel. Die Bar schließt um 23:00.",
    ),
    ("Shake the bottle. Take 0.5 mg a day.", "Flasche schütteln. Nehmen Sie täglich 0,8 mg."),
    ("Shake the bottle. Take 0.05 mg a day.", "Flasche schütteln. Nehmen Sie täglich 0,5 mg."),
  ]
  with_tool(() => {
    write_archive(units_of(paragraphs))
    expect run_command(command).exit_code == 0
    expect reported() == paragraphs.map(((en, de)) => "{different_numbers}/{en}/{de}/")
  })
}

test "a price, a time or a date may be written differently in the translation" with scenarios {
  welcome: (Str, Str) = ("Welcome to the hotel.", "Willkommen im Hotel.")
  with_tool(() => {
    for pair in [
      ("Breakfast costs 12.00 euros.", "Das Frühstück kostet 12 Euro."),
      ("A stamp costs 0.50 euros.", "Eine Marke kostet 0,5 Euro."),
      ("The suite costs 1,500 euros.", "Die Suite kostet 1500 Euro."),
      ("The bar opens at 7:30.", "Die Bar öffnet um 07.30 Uhr."),
      ("The bar opens at 7:30.", "Le bar ouvre à 7 h 30."),
      ("The bar opens at 7:00 pm.", "Die Bar öffnet um 19:00 Uhr."),
      ("On 3 May the pool is closed.", "Am 03.05. ist das Bad geschlossen."),
    ] {
      check_pairs([[welcome, pair]])
    }
  })
}
