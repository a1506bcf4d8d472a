// The counts that are printed at the end of a run.
import ./remodel { Outcome }

// `unused_rows` is how many rows of the cuts decided no paragraph, or none if there were no cuts.
pub fn text(outcome: Outcome, has_renamings: Bool, unused_rows: Size?) -> Text {
  whole = outcome.report.rows.count(row => row.reason is not none)
  entries = outcome.memory.entries.size
  var lines: List<Text> = [
    "Paragraphs read: {outcome.paragraphs}",
    "Left whole and reported: {whole}",
    "Sentence pairs from the rest: {outcome.sentence_pairs}",
    "Repeats combined: {outcome.sentence_pairs + whole - entries}",
    "Entries written: {entries}",
  ]
  if has_renamings {
    lines.push("Paragraphs with a renamed client: {outcome.renamed}")
  }

  if unused_rows is some(count) {
    lines.push("Paragraphs decided by hand: {outcome.decided}")
    lines.push("Decisions not used: {count}")
  }

  lines.join("\n")
}
