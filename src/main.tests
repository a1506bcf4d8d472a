// These tests run the real main on a simulated machine, and try its options and files. Those in
// end_to_end/ run it in the same way, with a file for each other subject.
import server/scenarios {
  CommandResult, check_all_or_nothing, check_concurrent, read_file, run_command, write_file,
}
import ./end_to_end/helpers { between, columns, command, output, refusal, write_archive }
import ./samples { acme, archive_of, blank_client, lid, manual, side, unit, yes }

const example: [u8] = embed "../example/archive.tmx"
const english: [u8] = embed "../example/abbreviations/en.txt"
const german: [u8] = embed "../example/abbreviations/de.txt"
const expected_pairs: [u8] = embed "../test/expected/sentences.tmx"
const expected_report: [u8] = embed "../test/expected/report.csv"

// Runs the scene on a machine that has the example, with its lists in lists/.
pub fn with_tool(scene: fn()) {
  files: List<(Str, [u8])> = [
    ("archive.tmx", example),
    ("lists/en.txt", english),
    ("lists/de.txt", german),
  ]
  scenarios.run(main, autostart: false, files: files, scene)
}

// Runs that succeed.

test "the example" with scenarios {
  with_tool(() => {
    expect run_command(command) == CommandResult {
      stderr: "Paragraphs read: 4\nLeft whole and reported: 1\nSentence pairs from the rest: 7\n"
        + "Repeats combined: 1\nEntries written: 7\n",
    }

    expect output() == expected_pairs.utf8_lossy()
    expect read_file("report.csv") == expected_report.utf8_lossy()
  })
}

test "an empty archive gives an empty memory" with scenarios {
  with_tool(() => {
    write_archive([])
    expect run_command(command).exit_code == 0
    expect output().ends_with("<body>\n</body>\n</tmx>\n")
  })
}

test "a prefix that's declared on <body> is declared in the pairs" with scenarios {
  with_tool(() => {
    units = [unit(manual, attributes: `m:status="ok"`)]
    write_file("archive.tmx", archive_of(units, body_attributes: `xmlns:m="urn:m"`))
    outcome = run_command(command)
    expect outcome.exit_code == 0 and outcome.stderr.contains("Entries written: 1")
    expect between(output(), "<tu ", " segtype") == [`xmlns:m="urn:m" m:status="ok"`]
  })
}

// Runs that are refused.

test "an option that takes one value is refused if it's given twice, however it's spelled"
    with scenarios {
  with_tool(() => {
    write_file("cuts.csv", columns)
    for (name, options) in [
      ("--abbreviations", "-a lists"),
      ("--abbreviations", "--abbreviations lists"),
      ("--out", "-oother"),
      ("--out", "--out=out.tmx"),
      ("--report", "-r other"),
      ("--report", "--report other"),
      ("--cuts", "--cuts cuts.csv --cuts=cuts.csv"),
      ("--client", "--client Acme --client Bolt"),
      ("--client-property", "--client-property Customer --client-property Kunde --client Misc"),
    ] {
      expect run_command("{command} {options}") == refusal(2, "{name} was given twice (see --help)")
    }

    expect ["out.tmx", "report.csv", "other"].all(name => read_file(name) is none)
    expect run_command("{command} --report-all --report-all").exit_code == 0
  })
}

test "bad input is refused before anything is written" with scenarios {
  with_tool(() => {
    expect run_command("missing {command}") == refusal(2, "missing: no such file or folder")
    expect run_command("archive.tmx {command}") == refusal(2, "archive.tmx is given twice")
    expect run_command("{command} ./archive.tmx") == refusal(2, "./archive.tmx is given twice")
    expect run_command("{command} --client \u{a0}").exit_code == 2
    write_file("bad", "<tmx><body>\n<tu></body>")
    expect run_command("{command} bad") == refusal(1, "bad:2:5: expected </tu>")
    write_archive([unit(("<hi>".repeat(300), ""), blank_client)], name: "bad")
    expect run_command("{command} bad") == refusal(1, "bad: its elements are nested too deeply")
    write_archive([unit(yes, blank_client, attributes: "m:status='ok'")], name: "bad")
    expect run_command("{command} bad") == refusal(1, "bad:2:1: the prefix m isn't declared")
    write_file("bad", [0xe9])
    expect run_command("{command} bad")
      == refusal(1, "bad isn't UTF-8, or UTF-16 with a byte-order mark")
    write_archive([unit(("Yes.", "Oui."), blank_client, target_language: "fr-CA")], name: "french")
    expect run_command("{command} french") == refusal(2, "lists needs fr.txt, which may be empty")
    expect read_file("out.tmx") is none and read_file("report.csv") is none
  })
}

test "a bad paragraph after a good one stops the run before anything is written" with scenarios {
  with_tool(() => {
    write_archive([unit(lid), "<tu>{acme}{side("en", lid.0)}{side("de", lid.1)}\n"])
    expect run_command(command) == refusal(1, "archive.tmx:4:1: expected </tu>")
    write_archive([
      unit(lid),
      unit(("Open the lid.", "Ouvrez le couvercle."), target_language: "fr-CA"),
    ])
    expect run_command(command) == refusal(2, "lists needs fr.txt, which may be empty")
    expect read_file("out.tmx") is none and read_file("report.csv") is none
  })
}

test "an output can't replace an input, or the other output" with scenarios {
  with_tool(() => {
    expect run_command("archive.tmx -a lists -o ./archive.tmx -r r")
      == refusal(2, "archive.tmx is an input, so it can't be an output")
    expect run_command("archive.tmx -a lists -o o -r lists/de.txt")
      == refusal(2, "de.txt is an input, so it can't be an output")
    expect run_command("archive.tmx -a lists -o o -r ./o")
      == refusal(2, "--out and --report need a file each")
    expect read_file("archive.tmx") == example.utf8_lossy()
  })
}

// Trouble while the outputs are saved.

test "an output that can't be written is an error" with scenarios {
  with_tool(() => {
    expect run_command("archive.tmx -a lists -o nowhere/out.tmx -r report.csv")
      == refusal(3, "nowhere/out.tmx: no such file or folder")
    expect read_file("report.csv") == expected_report.utf8_lossy()
    expect read_file("nowhere/out.tmx") is none
  })
}

test "whatever fails, the pairs are the old file or the new one" with scenarios {
  with_tool(() => {
    write_file("out.tmx", "from an earlier run")

    // The report is saved by itself, and first, so it may be newer than the pairs.
    check_all_or_nothing(command, ignored_files: ["report.csv"])
  })
}

test "two runs at once don't mix their pairs" with scenarios {
  with_tool(() => {
    write_archive([unit(yes)], name: "other.tmx")
    check_concurrent(command, "other.tmx -a lists -o out.tmx -r other.csv")
  })
}
