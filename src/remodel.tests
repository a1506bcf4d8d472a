import csv
import ./memory { Place }
import ./samples { archive_of, blank_client, unit, yes }

fn remodeled(units: [Text], reports_all: Bool = false) -> Outcome {
  archives = [Archive { name: "a.tmx", text: archive_of(units) }]
  run(archives, ClientRule {}, Decisions.new(), reports_all, _ => Abbreviations.new())
}

fn listed(memory: Memory) -> List<Text> {
  memory.entries.entry_list().map(entry => {
    kind = if entry.key.pair.is_whole { "whole" } else { "sentence" }
    "{kind} x{entry.value.size}: {entry.key.pair.halves.map(half => half.content).join(" = ")}"
  })
}

test "each pair knows its neighbors and the whitespace around it" {
  outcome = remodeled([unit((" Hello.  Goodbye.", "Hallo.\nLeb wohl. "))])
  [first, second] = outcome.memory.entries.values().map(all => all[0].place) else panic("two pairs")
  expect first == Place {
    file: "a.tmx",
    paragraph: 1,
    id: none,
    piece: 1,
    pieces: 2,
    previous: none,
    next: "Goodbye.",
    space_before: [" ", ""],
    space_after: ["", ""],
  }

  expect second == Place {
    ..first,
    piece: 2,
    previous: "Hello.",
    next: none,
    space_before: ["  ", "\n"],
    space_after: ["", " "],
  }
}

test "a sentence is combined whatever numbers its tags had" {
  outcome = remodeled([
    unit((`<hi x="1">Stop.</hi> <hi x="2">Go.</hi>`, `<hi x="1">Halt.</hi> <hi x="2">Los.</hi>`)),
    unit((`<hi x="1">Go.</hi>`, `<hi x="1">Los.</hi>`)),
    unit(("Go.", "Los.")),
  ])
  expect listed(outcome.memory) == [
    `sentence x1: <hi x="1">Stop.</hi> = <hi x="1">Halt.</hi>`,
    `sentence x2: <hi x="1">Go.</hi> = <hi x="1">Los.</hi>`,
    "sentence x1: Go. = Los.",
  ]
}

test "a paragraph that stays whole is kept as it was, and reported each time" {
  outcome = remodeled([
    unit((" Pay 30. ", "Zahle 60.")),
    unit((" Pay 30. ", "Zahle 60.")),
    unit((`<bpt i="1">b</bpt>One. Two.`, "Eins. Zwei."), blank_client),
    "<tu tuid='p4'><tuv lang='en'><seg>=Alone.</seg></tuv></tu>",
  ])
  expect listed(outcome.memory) == [
    "whole x2:  Pay 30.  = Zahle 60.",
    `whole x1: <it pos="begin">b</it>One. Two. = Eins. Zwei.`,
    "whole x1: =Alone.",
  ]
  expect csv.rows(outcome.report.text(), ',').map(row => row.join("|")) == [
    "file|line|paragraph|id|client|reason|source|target|decision",
    "a.tmx|2|1||Acme|a sentence and its translation have different numbers| Pay 30. |Zahle 60.|",
    "a.tmx|3|2||Acme|a sentence and its translation have different numbers| Pay 30. |Zahle 60.|",
    "a.tmx|4|3|||a formatting tag has no partner|One. Two.|Eins. Zwei.|",
    "a.tmx|5|4|p4||it isn't in exactly two languages|'=Alone.||",
  ]
}

test "a mark in the report stands after the whitespace at a cut, and tags aren't shown" {
  source = " <hi>Stop.\n Go.</hi><ph/>Run. "
  outcome =
    remodeled([unit((source, "Halt. Los. Lauf."), blank_client), unit(yes, blank_client)], true)
  expect outcome.report.rows.map(row => row.texts.join("="))
    == [" Stop.\n ||Go. ||Run. =Halt. ||Los. ||Lauf.", "Yes.=Ja."]
}

const in_gaps: List<Text> = [" ", "\u{a0}", "<ph/>", "<ph/>", "<hi></hi>", "<hi><ph>x</ph></hi>"]

test "the report has a space for placeholders just where there's no other, cut or not" (
  picks: List<u8>,
) {
  parts = picks.first_items(4).map(pick => in_gaps[pick % in_gaps.size])
  (gap, spaces) = (parts.join(""), parts.filter(part => not part.starts_with("<")).join(""))
  between = if spaces.is_empty() and gap.contains("<ph") { " " } else { copy spaces }
  text = "{gap}好{gap}好。{gap}好。{gap}"
  expected = "{spaces}好{between}好。{between}好。{spaces}"

  units = [unit((text, text), blank_client), unit((text, ""), blank_client)]
  [cut, whole] = remodeled(units, true).report.rows else panic("there are two rows")
  expect whole.texts[0] == expected and cut.texts[0].replace("||", "") == expected
  if spaces.is_empty() { expect cut.texts[0].contains("。{between}||好") }
}

test "an unpaired tag is no placeholder, so it doesn't part a word in the report" {
  stray = each(`<bpt i="1">b</bpt>`, `<it pos="end">/b</it>`, "<ut>b</ut>")
  expect remodeled([unit(("Un{stray}plug it.", "Aus."), blank_client)]).report.rows[0].texts[0]
    == "Unplug it."
}

test "a footnote whose tags cover only whitespace isn't lost" {
  (begin, end) = (`<bpt i="1"><sub>See below.</sub></bpt>`, `<ept i="1"></ept>`)
  outcome = remodeled([unit(("Stop.{begin} {end}Go.", "Halt.{begin} {end}Los."))])
  expect listed(outcome.memory)
    == ["sentence x1: Stop.{begin}{end} = Halt.{begin}{end}", "sentence x1: Go. = Los."]
}

test "an empty <hi> doesn't cut a number in two" {
  text = "It costs 3.<hi></hi>50 euros."
  expect listed(remodeled([unit((text, text))]).memory) == ["sentence x1: {text} = {text}"]
}

test "no kind of formatting, wherever it's put, moves a sentence's end" {
  sentences = ["J. Lee paid 3.50 for 230 V.", "Press Ctrl+S.", "Go."]
  text = sentences.join(" ")
  (begin, end) = each(("<hi>", "</hi>"), (`<bpt i="1">b</bpt>`, `<ept i="1">/b</ept>`))
  start = each(0..text.size)
  stop = min(start + each(0, 1, 9), text.size)
  tagged = "{text[..start]}{begin}{text[start..stop]}{end}{text[stop..]}"

  outcome = remodeled([unit((tagged, tagged), blank_client)])
  places = outcome.memory.entries.values().map(all => all[0].place)
  expect places.map(place => (place.next else "").trim()) == [sentences[1], sentences[2], ""]
  expect places[1].previous?.trim() == sentences[0]
}
