// What the report shows, and what the command makes of an edited copy that's given as --cuts.
import server/scenarios { CommandResult, read_file, run_command, write_file }
import /src/main { with_tool }
import /src/samples { acme, br, cable, client, lid, side, tagged, terms, unit, units_of }
import ./helpers {
  between, columns, command, different_numbers, output, refusal, reported, run_with_cuts, segments,
  write_archive, written_properties,
}

const office = (
  "The office closes at 5 p.m. on Fridays. Please call ahead.",
  "Das Büro schließt freitags um 17 Uhr. Bitte rufen Sie vorher an.",
)

const office_cut = "The office closes at 5 p.m. on Fridays. || Please call ahead.,"
  + "Das Büro schließt freitags um 17 Uhr. || Bitte rufen Sie vorher an.,cut"

// The report.

test "a paragraph that can't be aligned at all stays whole, with the reason" with scenarios {
  french = "Ouvrez le couvercle. Remplissez le réservoir."
  with_tool(() => {
    write_archive([
      unit((lid.0, " ")),
      unit((`<bpt i="1">&lt;b&gt;</bpt>` + lid.0, lid.1)),
      "<tu>{acme}{side("en", lid.0)}{side("de", lid.1)}{side("fr", french)}</tu>",
    ])
    outcome = run_command(command)
    expect outcome.exit_code == 0 and outcome.stderr.contains("Left whole and reported: 3\n")
    expect output().count(`segtype="paragraph"`) == 3
    expect reported() == [
      "one of its languages has no text/{lid.0}/ /",
      "a formatting tag has no partner/{lid.0}/{lid.1}/",
      "it isn't in exactly two languages/{lid.0}/{lid.1}\n{french}/",
    ]
  })
}

test "--report-all lists the paragraphs that became pairs too, and changes nothing else"
    with scenarios {
  with_tool(() => {
    write_archive(units_of([lid, cable]))
    (usual, pairs) = (run_command(command), output())
    expect usual.exit_code == 0 and usual.stderr.contains("Left whole and reported: 1\n")
    expect run_command("{command} --report-all") == usual and output() == pairs
    expect reported() == [
      "/Open the lid. ||Fill the tank./Öffnen Sie den Deckel. ||Füllen Sie den Tank./",
      "{different_numbers}/{cable.0}/{cable.1}/",
    ]
  })
}

test "the report has a space for a line-break tag, and an old row without one still decides"
    with scenarios {
  with_tool(() => {
    write_archive(units_of([
      ("Unplug the device{br}Remove the cover", "Netzstecker ziehen{br}Abdeckung abnehmen"),
      (lid.0.replace(". ", ".{br}"), lid.1.replace(". ", ".{br}")),
    ]))
    old_row = "Unplug the deviceRemove the cover,Netzstecker ziehenAbdeckung abnehmen,whole"
    outcome = run_with_cuts([columns, old_row], " --report-all")
    expect outcome.exit_code == 0 and outcome.stderr.contains("decided by hand: 1\n")
    expect reported() == [
      "kept whole by hand/Unplug the device Remove the cover/Netzstecker ziehen Abdeckung abnehmen/",
      "/Open the lid. ||Fill the tank./Öffnen Sie den Deckel. ||Füllen Sie den Tank./",
    ]
    expect segments()[2] == "Open the lid.{br}" and output().contains(`"previous":"Open the lid."`)
  })
}

// Deciding by hand.

test "a cut outranks the doubts about a paragraph" with scenarios {
  with_tool(() => {
    write_archive(units_of([office, terms, cable]))
    expect run_with_cuts([
      "\u{feff}file,line,paragraph,id,client,reason,{columns}",
      "archive.tmx,3,1,,Acme,{different_numbers},{office_cut}",
      "archive.tmx,4,2,,Acme,its length,{terms.0},{terms.1}, Cut ",
      "archive.tmx,5,3,,Acme,{different_numbers},{cable.0},\"{cable.1}\",",
    ])
      == CommandResult {
        stderr: "Paragraphs read: 3\nLeft whole and reported: 1\nSentence pairs from the rest: 3\n"
          + "Repeats combined: 0\nEntries written: 4\n"
          + "Paragraphs decided by hand: 2\nDecisions not used: 0\n",
      }

    expect segments()[2..6]
      == ["Please call ahead.", "Bitte rufen Sie vorher an.", terms.0, terms.1]
    expect reported() == ["{different_numbers}/{cable.0}/{cable.1}/"]
  })
}

test "a row decides each paragraph with its wording, and its pairs are combined" with scenarios {
  source = "We supply screws, nuts, etc.||Delivery takes three days.||Please order early."
  target = "Wir liefern Schrauben, Muttern usw.||Die Lieferung dauert drei Tage.||"
    + "Bitte bestellen Sie frühzeitig."
  (en, de) = (source.replace("||", " "), target.replace("||", " "))
  with_tool(() => {
    write_archive(units_of([
      (en, de),
      (en.replace("etc.", "etc.\n "), de),
      ("Please order early.", "Bitte bestellen Sie frühzeitig."),
    ]))
    write_archive([unit((en, de), client("Bolt"))], name: "bolt.tmx")
    outcome = run_with_cuts(["decision;target;source", "cut;{target};{source}"], " bolt.tmx")
    expect outcome.exit_code == 0 and outcome.stderr.contains("Repeats combined: 4\n")
    expect outcome.stderr.ends_with("by hand: 3\nDecisions not used: 0\n")
    expect written_properties()
      == ["Acme * *", "Acme * *", "Acme * * *", "Bolt *", "Bolt *", "Bolt *"].map(
        own => "x-client={own}"
      )
    expect output().count(`"previous":"We supply screws, nuts, etc."`) == 3
  })
}

test "formatting is carried across a mark, and a line break ends its piece" with scenarios {
  warnings = (
    "Warning: hot surface; ||warning: sharp edge",
    "Achtung: heiße Fläche; ||Achtung: scharfe Kante",
  )
  steps = (
    "- Unplug the device||- Remove the cover||- Clean the filter",
    "- Netzstecker ziehen||- Abdeckung abnehmen||- Filter reinigen",
  )
  with_tool(() => {
    write_archive(units_of([
      (tagged(1, "b", warnings.0.replace("||", "")), tagged(1, "b", warnings.1.replace("||", ""))),
      (steps.0.replace("||", br), steps.1.replace("||", br)),
    ]))
    outcome = run_with_cuts([columns, "{warnings.0},{warnings.1},cut", "'{steps.0},'{steps.1},cut"])
    expect outcome.exit_code == 0 and outcome.stderr.contains("Entries written: 5\n")
    expect segments() == [
      tagged(1, "b", "Warning: hot surface;"),
      tagged(1, "b", "Achtung: heiße Fläche;"),
      tagged(1, "b", "warning: sharp edge"),
      tagged(1, "b", "Achtung: scharfe Kante"),
      "- Unplug the device{br}",
      "- Netzstecker ziehen{br}",
      "- Remove the cover{br}",
      "- Abdeckung abnehmen{br}",
      "- Clean the filter",
      "- Filter reinigen",
    ]
  })
}

test "a paragraph is kept whole by hand, and each row that decides nothing is named"
    with scenarios {
  rooms = (
    "All rooms have a balcony. Dogs are welcome here.",
    "Hunde sind hier willkommen. Alle Zimmer haben Balkon.",
  )
  with_tool(() => {
    write_archive(units_of([rooms, (`<bpt i="1" x="1">&lt;b&gt;</bpt>` + lid.0, lid.1)]))
    expect run_with_cuts([
      columns,
      "{rooms.0.replace(". ", ". ||")},{rooms.1},whole",
      "{lid.0.replace(". ", ". ||")},{lid.1.replace(". ", ". ||")},cut",
      "{terms.0},{terms.1},cut",
      "{cable.0},\"{cable.1}\",",
    ])
      == CommandResult {
        stderr: "resegment: cuts.csv: row 3 decided no paragraph\n"
          + "resegment: cuts.csv: row 4 decided no paragraph\n"
          + "Paragraphs read: 2\nLeft whole and reported: 2\nSentence pairs from the rest: 0\n"
          + "Repeats combined: 0\nEntries written: 2\n"
          + "Paragraphs decided by hand: 1\nDecisions not used: 2\n",
      }

    expect reported() == [
      "kept whole by hand/{rooms.0}/{rooms.1}/",
      "a formatting tag has no partner/{lid.0}/{lid.1}/",
    ]
  })
}

test "a blank paragraph keeps its reason, and wording with || can't be decided" with scenarios {
  with_tool(() => {
    write_archive(units_of([("Yes.", ""), ("a || b", "c || d")]))
    outcome = run_with_cuts([columns, "Yes.,,whole", "a || b,c || d,cut", "Yes.,,whole"])
    expect between(outcome.stderr, "row ", " ") == ["2", "3", "4"]
    expect outcome.exit_code == 0 and outcome.stderr.ends_with("hand: 0\nDecisions not used: 3\n")
    expect reported() == ["one of its languages has no text/Yes.//"]
    expect segments() == ["Yes.", "", "a || b", "c || d"]
  })
}

// Cuts that are refused.

test "bad cuts are refused before anything is written" with scenarios {
  with_tool(() => {
    write_archive(units_of([terms, office]))
    expect run_with_cuts([
      columns,
      "{terms.0},{terms.1},cut",
      office_cut.replace("Uhr. ||", "Uhr."),
    ]) == refusal(1, "cuts.csv: row 3: the source has 1 mark, and the target has 0")
    expect run_with_cuts([columns, office_cut, "{terms.0},{terms.1},", "{office.0},{office.1},cut"])
      == refusal(1, "cuts.csv: row 4: an earlier row decides the same wording differently (row 2)")
    expect run_command("{command} --cuts missing") == refusal(2, "missing: no such file or folder")
    expect read_file("out.tmx") is none and read_file("report.csv") is none
  })
}

test "the cuts are never an output" with scenarios {
  with_tool(() => {
    name = each("report.csv", "out.tmx")
    write_file(name, "{columns}\n{office_cut}\n")
    expect run_command("{command} --cuts {name}")
      == refusal(2, "{name} is an input, so it can't be an output")
    expect read_file(name) == "{columns}\n{office_cut}\n"
    expect read_file("out.tmx") is none or read_file("report.csv") is none
  })
}

test "a second --cuts doesn't replace the first, or let it be overwritten" with scenarios {
  with_tool(() => {
    write_file("report.csv", "{columns}\n{office_cut}\n")
    write_file("b.csv", columns)
    expect run_command("{command} --cuts report.csv --cuts b.csv")
      == refusal(2, "--cuts was given twice (see --help)")
    expect read_file("report.csv") == "{columns}\n{office_cut}\n" and read_file("out.tmx") is none
  })
}
