// resegment: the command line, and all of the reading and writing of files.
import cli
import io
import system
import unicode
import ./abbreviations { Abbreviations }
import ./archive
import ./clients { ClientRule }
import ./decisions { Decisions }
import ./encoding
import ./export
import ./remodel { Archive, Outcome }
import ./renamings
import ./summary

// Remodels TMX files of paragraph pairs as one TMX file of sentence pairs.
data Options {
  archives: Archives,
  abbreviations: cli.File,  // a folder with a list for each language, such as en.txt
  out: cli.File,  // where to write the sentence pairs
  report: cli.File,  // where to list the paragraphs that stayed whole, as CSV
  report_all: Bool,  // list the other paragraphs too, with || at each cut
  cuts: cli.File?,  // an edited copy of the report, with your own decisions
  client: Name?,  // the client for paragraphs that name none
  client_property: Name?,  // a type of <prop> that names the client, ahead of x-client and client
  rename_client: List<Text>,  // file the work of client OLD under NEW
}

type Archives = List<cli.File> where it.size > 0, "needs at least one file"
type Name = Text where not unicode.trim(it).is_empty(), "can't be blank"

Options is cli.Cli {
  archives as "ARCHIVE",
  abbreviations as "-a --abbreviations FOLDER",
  out as "-o --out FILE",
  report as "-r --report FILE",
  report_all as "--report-all",
  cuts as "--cuts FILE",
  client as "--client NAME",
  client_property as "--client-property TYPE",
  rename_client as "--rename-client OLD=NEW"
}

// The ways that a run can fail. Each one holds the message for the user.
type Failure = damaged(Text) | unusable(Text) | write_failed(Text)

const shared_output = "--out and --report need a file each"

// Only `io.read` reads a file. Only `save` changes one, and it's called after all has been read.
claim never uses files except [io.read, io.list_names, io.stat, io.is_same_file, io.is_within, save]
claim before io.read(_, _) { save never called }

fn client_rule(options: Options) -> ClientRule {
  var rule = ClientRule {}
  if options.client is some(name) { rule.fallback = unicode.trim(name) }
  if options.client_property is some(kind) { rule.preferred = [kind] }
  rule.renamings = renamings.read(options.rename_client) catch bad {
    fail Failure.unusable("--rename-client: {bad.problem}")
  }

  rule
}

// Every input is read here, so none can be overwritten by an output.
fn read_input(path: Path, name: Str, options: Options) -> Text {
  if io.is_same_file(path, options.out.path()) or io.is_same_file(path, options.report.path()) {
    fail Failure.unusable("{name} is an input, so it can't be an output")
  }

  encoding.decode(io.read(path))
    else fail Failure.damaged("{name} isn't UTF-8, or UTF-16 with a byte-order mark")
}

fn read_archives(options: Options) -> List<Archive> {
  var archives = List<Archive>(), seen = Set<(Int, Int)>()
  for file in options.archives {
    name = file.text()
    if io.stat(file.path()) is some(stat) {
      if seen.has((stat.device, stat.inode)) { fail Failure.unusable("{name} is given twice") }
      seen.add((stat.device, stat.inode))
    }

    archives.push(Archive { name, text: read_input(file.path(), name, options) })
  }

  archives
}

// A regional language such as de-CH uses de.txt and de-CH.txt, whichever there are.
fn read_abbreviations(language: Str, options: Options) -> Abbreviations {
  folder = options.abbreviations.path()
  general = "{archive.without_region(language)}.txt"
  names = io.list_names(folder).filter(name => {
    key = archive.language_key(name)
    key == general or key == "{language}.txt"
  })

  // Without a list, every "Dr." would silently become a sentence.
  if names.is_empty() {
    fail Failure.unusable("{options.abbreviations.text()} needs {general}, which may be empty")
  }

  var abbreviations = Abbreviations.new()
  for name in names {
    abbreviations.add_list(read_input("{folder}/{name}", name, options))
  }

  abbreviations
}

fn read_cuts(options: Options) -> Decisions {
  file = options.cuts else return Decisions.new()
  decisions.read(read_input(file.path(), file.text(), options)) catch decisions.BadRow(bad) {
    fail Failure.damaged("{file.text()}: row {bad.row}: {bad.problem}")
  }
}

fn remodel_archives(options: Options, rule: ClientRule, cuts: Decisions) -> Outcome {
  if io.is_within(options.out.path(), options.report.path()) {
    fail Failure.unusable(shared_output)
  }

  archives = read_archives(options)
  remodel.run(
    archives,
    rule,
    cuts,
    options.report_all,
    language => read_abbreviations(language, options),
  ) catch remodel.Damaged(damaged) {
    fail Failure.damaged(damaged.message)
  }
}

// The report goes first, so that there are never new pairs without it.
fn save(options: Options, outcome: Outcome) {
  claim never uses files except [io.save_or_print, io.is_same_file]
  claim before io.save_or_print(path, _) {
    path == options.report.path() or path == options.out.path()
  }

  claim before export.write_tmx(memory, _) {
    identical(memory, outcome.memory)
      and any io.save_or_print(path, _) returned _ { path == options.report.path() }
  }

  // The pairs never replace the report. That can only be known once the report is there.
  claim before io.is_same_file(_, _) { io.save_or_print(options.report.path(), _) returned _ }
  claim before io.save_or_print(_, _) {
    io.save_or_print never called
      or io.is_same_file(options.out.path(), options.report.path()) returned false
  }

  io.save_or_print(options.report.path(), add => add(outcome.report.text()))
  if io.is_same_file(options.out.path(), options.report.path()) {
    fail Failure.unusable(shared_output)
  }

  io.save_or_print(options.out.path(), add => export.write_tmx(outcome.memory, add))
}

fn run(options: Options) {
  // Every file that's read was first found to be neither of the outputs.
  claim before io.read(path, _) {
    io.is_same_file(path, options.out.path()) returned false
      and io.is_same_file(path, options.report.path()) returned false
  }

  claim before save(given, saved) {
    identical(given, options) and last remodel_archives returned made and identical(made, saved)
  }

  claim if succeeds { save returned _ }

  rule = client_rule(options)
  cuts = read_cuts(options) catch io.Error(e) { fail Failure.unusable("{e.unquoted()}") }
  outcome = remodel_archives(options, rule, cuts) catch io.Error(e) {
    fail Failure.unusable("{e.unquoted()}")
  }

  save(options, outcome) catch io.Error(e) { fail Failure.write_failed("{e.unquoted()}") }
  unused_rows = options.cuts.map(file => print_unused_rows(file, cuts, outcome))
  io.print_error(summary.text(outcome, not options.rename_client.is_empty(), unused_rows))
}

// Names each row whose decision decided no paragraph, and returns how many there are.
fn print_unused_rows(file: cli.File, cuts: Decisions, outcome: Outcome) -> Size {
  rows = cuts.rows_without(outcome.decided_wordings)
  for row in rows {
    io.print_error("resegment: {file.text()}: row {row} decided no paragraph")
  }

  rows.size
}

// Prints the message on standard error, with any control characters escaped, and returns the code.
fn report_error(exit_code: u8, message: Str) -> u8 {
  io.report(exit_code, "resegment: {system.unquoted_line(message)}")
}

fn main() -> u8 {
  options = cli.read<Options>("resegment", reject_repeats: true) catch e { return cli.report(e) }
  run(options) catch failure {
    return match failure {
      :damaged(message) => report_error(1, message)
      :unusable(message) => report_error(2, message)
      :write_failed(message) => report_error(3, message)
    }
  }

  0
}
