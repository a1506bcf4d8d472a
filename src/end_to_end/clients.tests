// Whose each pair is, and what becomes of the other names that a paragraph gives.
import csv
import server/scenarios { read_file, run_command, write_file }
import /src/main { with_tool }
import /src/samples { acme, blank_client, client, lid, manual, prop, terms, unit, yes }
import ./helpers {
  columns, command, output, refusal, run_with_cuts, write_archive, written_properties,
}

const to_acme = "--rename-client 'ACME GmbH=Acme'"

fn totals(entries: Int, renamed: Int) -> Text {
  "Entries written: {entries}\nParagraphs with a renamed client: {renamed}\n"
}

// Deciding the client.

test "a client's pairs are combined across files, and --client fills in for a missing name"
    with scenarios {
  with_tool(() => {
    write_archive([unit(yes)], name: "a")
    write_archive([unit(yes, blank_client), unit(yes, blank_client)], name: "b")
    for (options, entries) in [
      ("", 3),
      ("--client Bolt", 2),
      ("--client Acme", 1),
      ("--client Acme\u{a0}", 1),
      ("--client-property x-owner --client Bolt", 2),
    ] {
      expect run_command("a b -a lists -o out.tmx -r report.csv {options}").exit_code == 0
      expect output().count("<tu ") == entries and output().count("x-occurrence") == 3
      expect output().count(`"x-client">Acme`) + output().count(`"x-client">Bolt`) <= entries
    }
  })
}

test "clients that are named beside one language's text are kept apart" with scenarios {
  with_tool(() => {
    write_archive(
      ["Acme", "Bolt"].map(name => unit(yes, blank_client, in_target: prop("client", name)))
    )
    expect run_command("{command} --client Cork").exit_code == 0
    expect output().count("<tu ") == 2 and not output().contains("Cork")
  })
}

test "--client-property and --client don't take a paragraph from its own client" with scenarios {
  with_tool(() => {
    properties: List<Text> = [acme, client("Bolt"), prop("Kunde", "Acme"), "", ""]
    write_archive(properties.map(own => unit(manual, own)))
    outcome = run_command("{command} --client-property Kunde --client Misc")
    expect outcome.exit_code == 0 and outcome.stderr.contains("Entries written: 3")
    expect written_properties() == ["x-client=Acme * *", "x-client=Bolt *", "x-client=Misc * *"]
  })
}

test "a paragraph's client outranks its header's, and one that's overruled is kept" with scenarios {
  with_tool(() => {
    properties: List<Text> = [acme, prop("client", "Bolt"), acme + prop("Kunde", "Cato"), ""]
    write_archive(properties.map(own => unit(manual, own)), header: prop("Kunde", "Agency"))
    outcome = run_command("{command} --client-property Kunde")
    expect outcome.exit_code == 0 and outcome.stderr.contains("Entries written: 4")
    expect written_properties() == [
      "x-client=Acme *",
      "x-client=Bolt *",
      "x-client=Cato x-former-client=Acme *",
      "x-client=Agency *",
    ]
  })
}

test "an x-client that's overruled is a former client, in a <tu> or a <tuv>" with scenarios {
  with_tool(() => {
    (cato, dax) = (prop("Kunde", "Cato"), prop("Kunde", "Dax"))
    for (in_unit, in_side, expected) in [
      (cato, acme, "x-client=Cato * x-former-client=Acme"),
      (acme, cato, "x-client=Cato x-former-client=Acme * Kunde=Cato"),
      (cato + client(" Cato"), "", "x-client=Cato *"),
      (cato + prop("client", "Bolt"), "", "x-client=Cato client=Bolt *"),
      (cato + dax + acme, "", "Kunde=Cato Kunde=Dax x-former-client=Acme *"),
      (acme, client("Bolt"), "x-client=Acme * x-client=Bolt"),
    ] {
      write_archive([unit(manual, in_unit, in_source: in_side)])
      expect run_command("{command} --client-property Kunde --client Misc").exit_code == 0
      expect written_properties() == [expected]
    }
  })
}

test "--client-property x-client makes no former clients" with scenarios {
  with_tool(() => {
    write_archive([unit(manual, acme + client("Bolt"))])
    expect run_command("{command} --client-property X-Client --client Misc").exit_code == 0
    expect written_properties() == ["x-client=Acme x-client=Bolt *"]
  })
}

test "--client-property and --client don't take a file from its header's client" with scenarios {
  with_tool(() => {
    write_archive([unit(manual, "")], header: acme)
    write_archive([unit(manual, "")], header: client("Bolt"), name: "bolt.tmx")
    outcome = run_command("{command} bolt.tmx --client-property Kunde --client Misc")
    expect outcome.exit_code == 0 and outcome.stderr.contains("Entries written: 2")
    expect written_properties() == ["x-client=Acme *", "x-client=Bolt *"]
  })
}

// Renaming clients.

test "a renamed client's pairs are combined with those of its new name" with scenarios {
  with_tool(() => {
    write_archive([unit(lid, blank_client)], header: client("ACME GmbH"))
    write_archive([unit(lid, blank_client)], header: acme, name: "2024.tmx")
    outcome = run_command("{command} 2024.tmx {to_acme}")
    expect outcome.exit_code == 0 and outcome.stderr.ends_with(totals(2, renamed: 1))
    expect written_properties() == ["x-client=Acme * *", "x-client=Acme * *"]
  })
}

test "several names can become one, even that of --client" with scenarios {
  with_tool(() => {
    write_archive([unit(lid, blank_client), unit(lid, client("Bolt"))], header: client("ACME GmbH"))
    write_archive([unit(lid, blank_client), unit(lid)], header: blank_client, name: "2019.tmx")
    options = "--client 'Acme AG' {to_acme} --rename-client ' Acme AG = Acme ' {to_acme}"
    outcome = run_command("{command} 2019.tmx {options}")
    expect outcome.exit_code == 0 and outcome.stderr.ends_with(totals(4, renamed: 2))
    expect written_properties()
      == ["Acme * * *", "Acme * * *", "Bolt *", "Bolt *"].map(own => "x-client={own}")
  })
}

test "a name in another case isn't renamed, and nor is work with no client" with scenarios {
  with_tool(() => {
    write_archive([unit(lid, blank_client)], header: client("acme gmbh"))
    write_archive([unit(lid, "")], name: "2019.tmx")
    outcome = run_command("{command} 2019.tmx {to_acme}")
    expect outcome.exit_code == 0 and outcome.stderr.ends_with(totals(4, renamed: 0))
    expect written_properties() == ["x-client=acme gmbh *", "x-client=acme gmbh *", "*", "*"]
  })
}

test "a whole paragraph is renamed in the report too, and so is one that's cut by hand"
    with scenarios {
  with_tool(() => {
    units = [
      unit(("The cable is 6 ft long.", "Das Kabel ist 1,8 m lang."), blank_client),
      unit(terms, blank_client),
    ]
    write_archive(units, header: client("ACME GmbH"))
    outcome = run_with_cuts([columns, "{terms.0},{terms.1},cut"], " {to_acme}")
    by_hand = "Paragraphs decided by hand: 1\nDecisions not used: 0\n"
    expect outcome.exit_code == 0 and outcome.stderr.ends_with(totals(2, renamed: 2) + by_hand)
    expect written_properties() == ["x-client=Acme *", "x-client=Acme *"]
    expect read_file("report.csv") is some(text)
      and csv.rows(text, ',').map(row => row[4]) == ["client", "Acme"]
  })
}

test "an old name that the paragraph gave itself is kept, but never as its x-client"
    with scenarios {
  with_tool(() => {
    (before, after) = (client("Old"), client("New"))
    renamed = "x-client=New x-former-client=Old"
    for (in_unit, in_side, expected) in [
      (before, "", "{renamed} *"),
      (prop("client", " Old ") + before, "", "{renamed} *"),
      (prop("Kunde", "Old") + after, "", "{renamed} *"),
      (prop("Kunde", "Old") + client("Bolt"), "", "{renamed} x-former-client=Bolt *"),
      ("", before, "{renamed} * x-former-client=Old"),
      ("", prop("client", "Old"), "{renamed} * client=Old"),
      (prop("Kunde", "Old"), after, "{renamed} * x-client=New"),
      (`<prop type="client" m:a="undeclared">Old</prop>`, "", "{renamed} *"),
      // None of these has Old for its client.
      (before + after, "", "x-client=Old x-client=New *"),
      (prop("Kunde", "Bolt") + before, "", "x-client=Bolt x-former-client=Old *"),
    ] {
      write_archive([unit(manual, in_unit, in_source: in_side)])
      expect run_command("{command} --client-property Kunde --rename-client Old=New").exit_code == 0
      expect written_properties() == [expected]
    }
  })
}

test "a bad renaming is refused before anything is read or written" with scenarios {
  with_tool(() => {
    write_file("cuts.csv", "broken")
    for (options, problem) in [
      ("--rename-client Acme", `"Acme" has no =`),
      ("--rename-client 'ACME GmbH= '", `"ACME GmbH= " has a blank name`),
      ("{to_acme} --rename-client 'ACME GmbH=Bolt'", `"ACME GmbH" can't be both "Acme" and "Bolt"`),
      (
        "--rename-client 'ACME GmbH=Acme AG' --rename-client 'Acme AG=Acme'",
        `"Acme AG" is both an OLD and a NEW`,
      ),
    ] {
      expected = refusal(2, "--rename-client: {problem}")
      expect run_command("{command} {options}") == expected
      expect run_command("{command} {options} --cuts cuts.csv") == expected
    }

    expect read_file("out.tmx") is none and read_file("report.csv") is none
  })
}
