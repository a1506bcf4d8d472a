// These tests run the real main on a simulated machine.
import server/scenarios {
  CommandResult, check_all_or_nothing, check_concurrent, read_file, run_command, write_file,
}
import ./end_to_end/helpers {
  between, columns, command, different_numbers, output, refusal, reported, run_with_cuts, segments,
  write_archive, written_properties,
}
import ./samples {
  archive_of, blank_client, br, cable, client, lid, manual, tagged, terms, unit, units_of, yes,
}

const example: [u8] = embed "../example/archive.tmx"
const english: [u8] = embed "../example/abbreviations/en.txt"
const german: [u8] = embed "../example/abbreviations/de.txt"
const expected_pairs: [u8] = embed "../test/expected/sentences.tmx"
const expected_report: [u8] = embed "../test/expected/report.csv"

// Runs the scene on a machine that has the example, with its lists in lists/.
pub fn with_tool(scene: fn()) {
  files: List<(Str, [u8])> = [
    ("archive.tmx", example),
    ("lists/en.txt", english),
    ("lists/de.txt", german),
  ]
  scenarios.run(main, autostart: false, files: files, scene)
}

test "the example" with scenarios {
  with_tool(() => {
    expect run_command(command) == CommandResult {
      stderr: "Paragraphs read: 4\nLeft whole and reported: 1\nSentence pairs from the rest: 7\n"
        + "Repeats combined: 1\nEntries written: 7\n",
    }

    expect output() == expected_pairs.utf8_lossy()
    expect read_file("report.csv") == expected_report.utf8_lossy()
  })
}

test "a prefix that's declared on <body> is declared in the pairs" with scenarios {
  with_tool(() => {
    units = [unit(manual, attributes: `m:status="ok"`)]
    write_file("archive.tmx", archive_of(units, body_attributes: `xmlns:m="urn:m"`))
    outcome = run_command(command)
    expect outcome.exit_code == 0 and outcome.stderr.contains("Entries written: 1")
    expect between(output(), "<tu ", " segtype") == [`xmlns:m="urn:m" m:status="ok"`]
  })
}

test "--report-all lists the paragraphs that became pairs too, and changes nothing else"
    with scenarios {
  with_tool(() => {
    write_archive(units_of([lid, cable]))
    (usual, pairs) = (run_command(command), output())
    expect usual.exit_code == 0 and usual.stderr.contains("Left whole and reported: 1\n")
    expect run_command("{command} --report-all") == usual and output() == pairs
    expect reported() == [
      "/Open the lid. ||Fill the tank./Öffnen Sie den Deckel. ||Füllen Sie den Tank./",
      "{different_numbers}/{cable.0}/{cable.1}/",
    ]
  })
}

const office = (
  "The office closes at 5 p.m. on Fridays. Please call ahead.",
  "Das Büro schließt freitags um 17 Uhr. Bitte rufen Sie vorher an.",
)

const office_cut = "The office closes at 5 p.m. on Fridays. || Please call ahead.,"
  + "Das Büro schließt freitags um 17 Uhr. || Bitte rufen Sie vorher an.,cut"

test "a cut outranks the doubts about a paragraph" with scenarios {
  with_tool(() => {
    write_archive(units_of([office, terms, cable]))
    expect run_with_cuts([
      "\u{feff}file,line,paragraph,id,client,reason,{columns}",
      "archive.tmx,3,1,,Acme,{different_numbers},{office_cut}",
      "archive.tmx,4,2,,Acme,its length,{terms.0},{terms.1}, Cut ",
      "archive.tmx,5,3,,Acme,{different_numbers},{cable.0},\"{cable.1}\",",
    ])
      == CommandResult {
        stderr: "Paragraphs read: 3\nLeft whole and reported: 1\nSentence pairs from the rest: 3\n"
          + "Repeats combined: 0\nEntries written: 4\n"
          + "Paragraphs decided by hand: 2\nDecisions not used: 0\n",
      }

    expect segments()[2..6]
      == ["Please call ahead.", "Bitte rufen Sie vorher an.", terms.0, terms.1]
    expect reported() == ["{different_numbers}/{cable.0}/{cable.1}/"]
  })
}

test "a row decides each paragraph with its wording, and its pairs are combined" with scenarios {
  source = "We supply screws, nuts, etc.||Delivery takes three days.||Please order early."
  target = "Wir liefern Schrauben, Muttern usw.||Die Lieferung dauert drei Tage.||"
    + "Bitte bestellen Sie frühzeitig."
  (en, de) = (source.replace("||", " "), target.replace("||", " "))
  with_tool(() => {
    write_archive(units_of([
      (en, de),
      (en.replace("etc.", "etc.\n "), de),
      ("Please order early.", "Bitte bestellen Sie frühzeitig."),
    ]))
    write_archive([unit((en, de), client("Bolt"))], name: "bolt.tmx")
    outcome = run_with_cuts(["decision;target;source", "cut;{target};{source}"], " bolt.tmx")
    expect outcome.exit_code == 0 and outcome.stderr.contains("Repeats combined: 4\n")
    expect outcome.stderr.ends_with("by hand: 3\nDecisions not used: 0\n")
    expect written_properties()
      == ["Acme * *", "Acme * *", "Acme * * *", "Bolt *", "Bolt *", "Bolt *"].map(
        own => "x-client={own}"
      )
    expect output().count(`"previous":"We supply screws, nuts, etc."`) == 3
  })
}

test "formatting is carried across a mark, and a line break ends its piece" with scenarios {
  warnings = (
    "Warning: hot surface; ||warning: sharp edge",
    "Achtung: heiße Fläche; ||Achtung: scharfe Kante",
  )
  steps = (
    "- Unplug the device||- Remove the cover||- Clean the filter",
    "- Netzstecker ziehen||- Abdeckung abnehmen||- Filter reinigen",
  )
  with_tool(() => {
    write_archive(units_of([
      (tagged(1, "b", warnings.0.replace("||", "")), tagged(1, "b", warnings.1.replace("||", ""))),
      (steps.0.replace("||", br), steps.1.replace("||", br)),
    ]))
    outcome = run_with_cuts([columns, "{warnings.0},{warnings.1},cut", "'{steps.0},'{steps.1},cut"])
    expect outcome.exit_code == 0 and outcome.stderr.contains("Entries written: 5\n")
    expect segments() == [
      tagged(1, "b", "Warning: hot surface;"),
      tagged(1, "b", "Achtung: heiße Fläche;"),
      tagged(1, "b", "warning: sharp edge"),
      tagged(1, "b", "Achtung: scharfe Kante"),
      "- Unplug the device{br}",
      "- Netzstecker ziehen{br}",
      "- Remove the cover{br}",
      "- Abdeckung abnehmen{br}",
      "- Clean the filter",
      "- Filter reinigen",
    ]
  })
}

test "a paragraph is kept whole by hand, and each row that decides nothing is named"
    with scenarios {
  rooms = (
    "All rooms have a balcony. Dogs are welcome here.",
    "Hunde sind hier willkommen. Alle Zimmer haben Balkon.",
  )
  with_tool(() => {
    write_archive(units_of([rooms, (`<bpt i="1" x="1">&lt;b&gt;</bpt>` + lid.0, lid.1)]))
    expect run_with_cuts([
      columns,
      "{rooms.0.replace(". ", ". ||")},{rooms.1},whole",
      "{lid.0.replace(". ", ". ||")},{lid.1.replace(". ", ". ||")},cut",
      "{terms.0},{terms.1},cut",
      "{cable.0},\"{cable.1}\",",
    ])
      == CommandResult {
        stderr: "resegment: cuts.csv: row 3 decided no paragraph\n"
          + "resegment: cuts.csv: row 4 decided no paragraph\n"
          + "Paragraphs read: 2\nLeft whole and reported: 2\nSentence pairs from the rest: 0\n"
          + "Repeats combined: 0\nEntries written: 2\n"
          + "Paragraphs decided by hand: 1\nDecisions not used: 2\n",
      }

    expect reported() == [
      "kept whole by hand/{rooms.0}/{rooms.1}/",
      "a formatting tag has no partner/{lid.0}/{lid.1}/",
    ]
  })
}

test "the report has a space for a line-break tag, and an old row without one still decides"
    with scenarios {
  with_tool(() => {
    write_archive(units_of([
      ("Unplug the device{br}Remove the cover", "Netzstecker ziehen{br}Abdeckung abnehmen"),
      (lid.0.replace(". ", ".{br}"), lid.1.replace(". ", ".{br}")),
    ]))
    old_row = "Unplug the deviceRemove the cover,Netzstecker ziehenAbdeckung abnehmen,whole"
    outcome = run_with_cuts([columns, old_row], " --report-all")
    expect outcome.exit_code == 0 and outcome.stderr.contains("decided by hand: 1\n")
    expect reported() == [
      "kept whole by hand/Unplug the device Remove the cover/Netzstecker ziehen Abdeckung abnehmen/",
      "/Open the lid. ||Fill the tank./Öffnen Sie den Deckel. ||Füllen Sie den Tank./",
    ]
    expect segments()[2] == "Open the lid.{br}" and output().contains(`"previous":"Open the lid."`)
  })
}

test "a blank paragraph keeps its reason, and wording with || can't be decided" with scenarios {
  with_tool(() => {
    write_archive(units_of([("Yes.", ""), ("a || b", "c || d")]))
    outcome = run_with_cuts([columns, "Yes.,,whole", "a || b,c || d,cut", "Yes.,,whole"])
    expect between(outcome.stderr, "row ", " ") == ["2", "3", "4"]
    expect outcome.exit_code == 0 and outcome.stderr.ends_with("hand: 0\nDecisions not used: 3\n")
    expect reported() == ["one of its languages has no text/Yes.//"]
    expect segments() == ["Yes.", "", "a || b", "c || d"]
  })
}

test "bad cuts are refused before anything is written" with scenarios {
  with_tool(() => {
    write_archive(units_of([terms, office]))
    expect run_with_cuts([
      columns,
      "{terms.0},{terms.1},cut",
      office_cut.replace("Uhr. ||", "Uhr."),
    ]) == refusal(1, "cuts.csv: row 3: the source has 1 mark, and the target has 0")
    expect run_with_cuts([columns, office_cut, "{terms.0},{terms.1},", "{office.0},{office.1},cut"])
      == refusal(1, "cuts.csv: row 4: an earlier row decides the same wording differently (row 2)")
    expect run_command("{command} --cuts missing") == refusal(2, "missing: no such file or folder")
    expect read_file("out.tmx") is none and read_file("report.csv") is none
  })
}

test "the cuts are never an output" with scenarios {
  with_tool(() => {
    name = each("report.csv", "out.tmx")
    write_file(name, "{columns}\n{office_cut}\n")
    expect run_command("{command} --cuts {name}")
      == refusal(2, "{name} is an input, so it can't be an output")
    expect read_file(name) == "{columns}\n{office_cut}\n"
    expect read_file("out.tmx") is none or read_file("report.csv") is none
  })
}

test "a second --cuts doesn't replace the first, or let it be overwritten" with scenarios {
  with_tool(() => {
    write_file("report.csv", "{columns}\n{office_cut}\n")
    write_file("b.csv", columns)
    expect run_command("{command} --cuts report.csv --cuts b.csv")
      == refusal(2, "--cuts was given twice (see --help)")
    expect read_file("report.csv") == "{columns}\n{office_cut}\n" and read_file("out.tmx") is none
  })
}

test "an option that takes one value is refused if it's given twice, however it's spelled"
    with scenarios {
  with_tool(() => {
    write_file("cuts.csv", columns)
    for (name, options) in [
      ("--abbreviations", "-a lists"),
      ("--abbreviations", "--abbreviations lists"),
      ("--out", "-oother"),
      ("--out", "--out=out.tmx"),
      ("--report", "-r other"),
      ("--report", "--report other"),
      ("--cuts", "--cuts cuts.csv --cuts=cuts.csv"),
      ("--client", "--client Acme --client Bolt"),
      ("--client-property", "--client-property Customer --client-property Kunde --client Misc"),
    ] {
      expect run_command("{command} {options}") == refusal(2, "{name} was given twice (see --help)")
    }

    expect ["out.tmx", "report.csv", "other"].all(name => read_file(name) is none)
    expect run_command("{command} --report-all --report-all").exit_code == 0
  })
}

test "an empty archive gives an empty memory" with scenarios {
  with_tool(() => {
    write_archive([])
    expect run_command(command).exit_code == 0
    expect output().ends_with("<body>\n</body>\n</tmx>\n")
  })
}

test "bad input is refused before anything is written" with scenarios {
  with_tool(() => {
    expect run_command("missing {command}") == refusal(2, "missing: no such file or folder")
    expect run_command("archive.tmx {command}") == refusal(2, "archive.tmx is given twice")
    expect run_command("{command} ./archive.tmx") == refusal(2, "./archive.tmx is given twice")
    expect run_command("{command} --client \u{a0}").exit_code == 2
    write_file("bad", "<tmx><body>\n<tu></body>")
    expect run_command("{command} bad") == refusal(1, "bad:2:5: expected </tu>")
    write_archive([unit(("<hi>".repeat(300), ""), blank_client)], name: "bad")
    expect run_command("{command} bad") == refusal(1, "bad: its elements are nested too deeply")
    write_archive([unit(yes, blank_client, attributes: "m:status='ok'")], name: "bad")
    expect run_command("{command} bad") == refusal(1, "bad:2:1: the prefix m isn't declared")
    write_file("bad", [0xe9])
    expect run_command("{command} bad")
      == refusal(1, "bad isn't UTF-8, or UTF-16 with a byte-order mark")
    write_archive([unit(("Yes.", "Oui."), blank_client, target_language: "fr-CA")], name: "french")
    expect run_command("{command} french") == refusal(2, "lists needs fr.txt, which may be empty")
    expect read_file("out.tmx") is none and read_file("report.csv") is none
  })
}

test "an output can't replace an input, or the other output" with scenarios {
  with_tool(() => {
    expect run_command("archive.tmx -a lists -o ./archive.tmx -r r")
      == refusal(2, "archive.tmx is an input, so it can't be an output")
    expect run_command("archive.tmx -a lists -o o -r lists/de.txt")
      == refusal(2, "de.txt is an input, so it can't be an output")
    expect run_command("archive.tmx -a lists -o o -r ./o")
      == refusal(2, "--out and --report need a file each")
    expect read_file("archive.tmx") == example.utf8_lossy()
  })
}

test "an output that can't be written is an error" with scenarios {
  with_tool(() => {
    expect run_command("archive.tmx -a lists -o nowhere/out.tmx -r report.csv")
      == refusal(3, "nowhere/out.tmx: no such file or folder")
  })
}

test "whatever fails, the pairs are the old file or the new one" with scenarios {
  with_tool(() => {
    write_file("out.tmx", "from an earlier run")

    // The report is saved by itself, and first, so it may be newer than the pairs.
    check_all_or_nothing(command, ignored_files: ["report.csv"])
  })
}

test "two runs at once don't mix their pairs" with scenarios {
  with_tool(() => {
    write_archive([unit(yes)], name: "other.tmx")
    check_concurrent(command, "other.tmx -a lists -o out.tmx -r other.csv")
  })
}
