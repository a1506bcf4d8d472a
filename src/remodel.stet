// Takes the archives through two passes. The first surveys their languages, and the second files
// each paragraph in the memory, as sentence pairs or whole.
import scan
import ./abbreviations { Abbreviations }
import ./align { LengthRatio }
import ./archive { Paragraph }
import ./clients { ClientRule }
import ./decisions { Decisions, Wording }
import ./evidence { length_of }
import ./filing { add_pieces, are_filings_of }
import ./memory { Memory }
import ./report { Report }
import ./segment { Piece }
import ./split { Obstacle, Split }

pub data Archive { name: Text, text: Text }

// An archive isn't well-formed TMX. The message says which, and where.
pub data Damaged { message: Text }

// Only the first pass can tell which languages need abbreviations, so they're asked for after it.
pub fn run<E>(
  archives: [Archive],
  rule: ClientRule,
  decisions: Decisions,
  reports_all: Bool,
  abbreviations_for: fn(Str) -> Abbreviations fails E,
) -> Outcome {
  var survey = Survey.new()
  each_paragraph(archives, rule, (_, paragraph) => survey.add(paragraph))

  var abbreviations = Map<Text, Abbreviations>()
  for language in survey.languages() { abbreviations[language] = abbreviations_for(language) }

  file_paragraphs(archives, rule, Aligner { survey, abbreviations, decisions }, reports_all)
}

fn file_paragraphs(
  archives: [Archive],
  rule: ClientRule,
  aligner: Aligner,
  reports_all: Bool,
) -> Outcome {
  // Each paragraph that's read is filed, once.
  claim before Outcome.add(so_far, _, paragraph, _) {
    last archive.read_paragraph returned found
      and identical(found, paragraph)
      and so_far.paragraphs == archive.read_paragraph.calls.size - 1
  }

  claim if succeeds { result.paragraphs == archive.read_paragraph.calls.size }

  var outcome = Outcome.new(reports_all)
  each_paragraph(archives, rule, (name, paragraph) => outcome.add(name, paragraph, aligner))
  outcome
}

fn each_paragraph(archives: [Archive], rule: ClientRule, visit: fn(Str, Paragraph)) {
  for file in archives {
    archive.each_paragraph(file.text, rule, paragraph => visit(file.name, paragraph)) catch e {
      message = match e {
        scan.ParseError(at) => "{file.name}:{at.line}:{at.column}: {at.message}"
        TooDeep(_) => "{file.name}: its elements are nested too deeply"
      }

      fail Damaged { message }
    }
  }
}

// The ratios are by source and target language.
type Survey { ratios: Map<(Text, Text), LengthRatio> }

fn Survey.new() -> Survey { Survey { ratios: Map() } }

fn Survey.add(edit self, paragraph: Paragraph) {
  [source, target] = paragraph.sides else return
  @ratios.get_or_insert((source.language, target.language), LengthRatio.new())
    .add_paragraph(length_of(source.text.segment.tokens), length_of(target.text.segment.tokens))
}

// The languages that need abbreviations.
fn Survey.languages(self) -> Set<Text> {
  Set.of(@ratios.keys().flat_map(((source, target)) => [source, target]))
}

// `abbreviations` has an entry for each of the survey's languages.
pub data Aligner {
  survey: Survey,
  abbreviations: Map<Text, Abbreviations>,
  decisions: read Decisions,
}

type KeptByHand {}

fn Aligner.split(self, paragraph: Paragraph) -> Split {
  claim if succeeds {
    paragraph.sides.size == 2
      and result.source.size == result.target.size > 0
      and split.restores(result.source, paragraph.sides[0].text)
      and split.restores(result.target, paragraph.sides[1].text)
  }

  // It's `split` that decides, with each language's own abbreviations.
  claim if paragraph.sides is [first, second]
      and @survey.ratios.get((first.language, second.language)) is some(usual)
      and @abbreviations.get(first.language) is some(ours)
      and @abbreviations.get(second.language) is some(theirs) {
    if split.split(first.text, second.text, ours, theirs, usual) returns decided {
      succeeds and identical(result, decided)
    } else {
      fails
    }
  }

  [source, target] = paragraph.sides else fail Obstacle.not_two_languages
  ratio = @survey.ratios.get((source.language, target.language))
    else panic("every paragraph was surveyed")
  split.split(
    source.text,
    target.text,
    @abbreviations[source.language],
    @abbreviations[target.language],
    ratio,
  )
}

// Carries out the user's decision, if there is one.
fn Aligner.pairs_of(self, paragraph: Paragraph) -> Split {
  claim if succeeds {
    paragraph.sides.size == 2
      and result.source.size == result.target.size > 0
      and split.restores(result.source, paragraph.sides[0].text)
      and split.restores(result.target, paragraph.sides[1].text)
  }

  claim if @decisions.wording_for(paragraph) is some(wording) {
    match @decisions.by_wording[wording].decision {
      :whole => fails KeptByHand
      :cut(cuts) => succeeds
        and split.follows_marks(result.source, cuts.source)
        and split.follows_marks(result.target, cuts.target)
    }
  }

  // Any other paragraph is cut as it would be with no decisions.
  claim if @decisions.wording_for(paragraph) is none {
    if @split(paragraph) returns found { succeeds and identical(result, found) } else { fails }
  }

  wording = @decisions.wording_for(paragraph) else return @split(paragraph)
  :cut(cuts) = @decisions.by_wording[wording].decision else fail KeptByHand {}
  Split {
    source: split.at_marks(paragraph.sides[0].text, cuts.source),
    target: split.at_marks(paragraph.sides[1].text, cuts.target),
  }
}

// Where a paragraph is cut depends on its languages and their text, and not on whose it is.
pub proof fn cuts_ignore_the_client(aligner: Aligner, paragraph: Paragraph, renamed: Paragraph) {
  require renamed.sides.size == paragraph.sides.size
  require every at, side in paragraph.sides {
    renamed.sides[at].language == side.language and identical(renamed.sides[at].text, side.text)
  }

  claim if aligner.pairs_of(paragraph) returns pairs {
    aligner.pairs_of(renamed) returns same and identical(same, pairs)
  }
}

pub type Outcome {
  pub readonly memory: Memory,
  pub readonly report: Report,
  pub readonly paragraphs: Size,
  pub readonly sentence_pairs: Size,
  pub readonly reports_all: Bool,
  pub readonly renamed: Size,  // how many paragraphs have a renamed client
  pub readonly decided: Size,  // how many paragraphs were decided by hand
  pub readonly decided_wordings: Set<Wording>,
}
  // The report gives a reason for the paragraphs that stayed whole, each once, and for no others.
  claim @report.rows.filter(row => row.reason is not none).map(row => (row.file, row.paragraph))
    == @memory.filings
      .filter(filing => filing.key.pair.is_whole)
      .map(filing => (filing.occurrence.place.file, filing.occurrence.place.paragraph))
  // It lists either every paragraph or just those.
  claim if @reports_all {
    @report.rows.size == @paragraphs
  } else {
    @report.rows.all(row => row.reason is not none)
  }
  // The memory has a first piece for every paragraph.
  claim @paragraphs == @memory.filings.count(filing => filing.occurrence.place.piece == 1)
  claim @sentence_pairs == @memory.filings.count(filing => not filing.key.pair.is_whole)

fn Outcome.new(reports_all: Bool) -> Outcome {
  Outcome {
    memory: Memory.new(),
    report: Report.new(),
    paragraphs: 0,
    sentence_pairs: 0,
    reports_all,
    renamed: 0,
    decided: 0,
    decided_wordings: Set(),
  }
}

fn Outcome.add(edit self, file: Str, paragraph: Paragraph, aligner: Aligner) {
  // Nothing that was filed before is lost.
  spec earlier = (old self).memory.filings
  claim @paragraphs == old @paragraphs + 1 and @memory.filings.size > earlier.size
  claim identical(@memory.filings[..earlier.size], earlier)
  claim @reports_all == old @reports_all
  claim @renamed == old @renamed + if paragraph.is_renamed { 1 } else { 0 }

  // A paragraph that aligns is filed as its pairs, and is only reported if all are.
  claim if aligner.pairs_of(paragraph) returns _ {
    if @reports_all {
      @report.rows.last() is some(row)
        and @report.rows == old @report.rows + [row]
        and row.locates(file, paragraph)
    } else {
      @report.rows == old @report.rows
    }
  }

  claim if aligner.pairs_of(paragraph) returns pairs {
    are_filings_of(
      @memory.filings[earlier.size..],
      file,
      paragraph,
      [pairs.source, pairs.target],
      is_whole: false,
    )
  }

  // Any other is filed whole, and gets one row.
  claim if aligner.pairs_of(paragraph) fails _ {
    @report.rows.last() is some(row)
      and @report.rows == old @report.rows + [row]
      and row.is_about(file, paragraph)
      and are_filings_of(
        @memory.filings[earlier.size..],
        file,
        paragraph,
        paragraph.sides.map(side => [Piece { before: [], body: side.text.segment, after: [] }]),
        is_whole: true,
      )
  }

  // A decision counts as used just when it's carried out.
  spec deciding = aligner.decisions.wording_for(paragraph)
  claim @decided == old @decided + if deciding is none { 0 } else { 1 }
  claim every wording: Wording {
    @decided_wordings.has(wording) == ((old @decided_wordings).has(wording) or deciding == wording)
  }

  @paragraphs += 1
  if paragraph.is_renamed { @renamed += 1 }
  if aligner.decisions.wording_for(paragraph) is some(wording) {
    @decided += 1
    @decided_wordings.add(wording)
  }

  found = aligner.pairs_of(paragraph) catch e {
    reason = match e {
      Obstacle(obstacle) => obstacle.message
      align.Doubt(doubt) => doubt.message
      KeptByHand(_) => "kept whole by hand"
    }

    @report.add_whole(file, paragraph, reason)
    whole: List<List<Piece>> =
      paragraph.sides.map(side => [Piece { before: [], body: side.text.segment, after: [] }])
    return add_pieces(edit @memory, file, paragraph, whole, is_whole: true)
  }

  if @reports_all { @report.add_pairs(file, paragraph, found) }
  @sentence_pairs += found.source.size
  add_pieces(edit @memory, file, paragraph, [found.source, found.target], is_whole: false)
}
