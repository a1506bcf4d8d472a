// Gives the command its inputs on the simulated machine, and reads what it wrote there.
import csv
import server/scenarios { CommandResult, read_file, run_command, write_file }
import /src/samples { archive_of }

pub const command = "archive.tmx -a lists -o out.tmx -r report.csv"

pub const columns = "source,target,decision"

pub const different_numbers = "a sentence and its translation have different numbers"

pub fn write_archive(units: [Text], header: Str = "", name: Str = "archive.tmx") {
  write_file(name, archive_of(units, header))
}

pub fn run_with_cuts(rows: [Text], options: Str = "") -> CommandResult {
  write_file("lists/en.txt", "etc.\np.m.\n")
  write_file("lists/de.txt", "usw.\n")
  write_file("cuts.csv", rows.join("\r\n"))
  run_command("{command} --cuts cuts.csv{options}")
}

pub fn refusal(exit_code: u8, message: Str) -> CommandResult {
  CommandResult { exit_code, stderr: "resegment: {message}\n" }
}

pub fn output() -> Text { read_file("out.tmx") else panic("there's no output") }

// What follows each `start` in the text, as far as `end`.
pub fn between(text: Str, start: Str, end: Str) -> List<Text> {
  text.split_text(start).list()[1..].map(rest => "{rest.cut_text(end).0}")
}

pub fn segments() -> List<Text> { between(output(), "<seg>", "</seg>") }

// Each entry's properties, with a * for an occurrence.
pub fn written_properties() -> List<Text> {
  between(output(), "<tu ", "</tu>").map(entry => {
    between(entry, `<prop type="`, "</prop>")
      .map(own => if own.starts_with("x-occurrence") { "*" } else { own.replace(`">`, "=") })
      .join(" ")
  })
}

// The report's reason, source, target and decision for each paragraph.
pub fn reported() -> List<Text> {
  text = read_file("report.csv") else panic("there's no report")
  csv.rows(text, ',')[1..].map(row => row[5..].join("/"))
}
