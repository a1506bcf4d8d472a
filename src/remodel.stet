// Takes the archive through two passes. The first surveys its languages, and the second files each
// paragraph in the memory, as sentence pairs or whole.
import ./abbreviations { Abbreviations }
import ./align { LengthRatio }
import ./archive { Paragraph, Side }
import ./evidence { length_of }
import ./inline { PairWriter }
import ./memory { Half, Memory, Occurrence, Origin, Pair, Place }
import ./report { Report }
import ./segment { Piece, Segment, plain_text }
import ./split { Obstacle, Split }

// The ratios are by source and target language.
pub type Survey { ratios: Map<(Text, Text), LengthRatio> }

pub fn Survey.new() -> Survey { Survey { ratios: Map() } }

pub fn Survey.add(edit self, paragraph: Paragraph) {
  [source, target] = paragraph.sides else return
  @ratios.get_or_insert((source.language, target.language), LengthRatio.new())
    .add_paragraph(length_of(source.text.segment.tokens), length_of(target.text.segment.tokens))
}

// The languages that need abbreviations.
pub fn Survey.languages(self) -> Set<Text> {
  Set.of(@ratios.keys().flat_map(((source, target)) => [source, target]))
}

// `abbreviations` has an entry for each of the survey's languages.
pub data Aligner { survey: Survey, abbreviations: Map<Text, Abbreviations> }

fn Aligner.split(self, paragraph: Paragraph) -> Split {
  [source, target] = paragraph.sides else fail Obstacle.not_two_languages
  ratio = @survey.ratios.get((source.language, target.language))
    else panic("every paragraph was surveyed")
  split.split(
    source.text,
    target.text,
    @abbreviations[source.language],
    @abbreviations[target.language],
    ratio,
  )
}

pub type Outcome {
  pub memory: Memory,
  pub report: Report,
  pub paragraphs: Size,
  pub sentence_pairs: Size,
}

pub fn Outcome.new() -> Outcome {
  Outcome { memory: Memory.new(), report: Report.new(), paragraphs: 0, sentence_pairs: 0 }
}

pub fn Outcome.add(edit self, file: Str, paragraph: Paragraph, aligner: Aligner) {
  @paragraphs += 1
  found = aligner.split(paragraph) catch e {
    reason = match e {
      Obstacle(obstacle) => obstacle.message
      align.Doubt(doubt) => doubt.message
    }

    @report.add(file, paragraph, reason)
    whole: List<List<Piece>> =
      paragraph.sides.map(side => [Piece { before: [], body: side.text.segment, after: [] }])
    return @add_pieces(file, paragraph, whole, is_whole: true)
  }

  @sentence_pairs += found.source.size
  @add_pieces(file, paragraph, [found.source, found.target], is_whole: false)
}

// `pieces` has a list for each of the paragraph's sides.
fn Outcome.add_pieces(
  edit self,
  file: Str,
  paragraph: Paragraph,
  pieces: [List<Piece>],
  is_whole: Bool,
) {
  origin = Frozen.of(Origin {
    client: paragraph.client,
    metadata: paragraph.metadata,
    sides: paragraph.sides.map(side => side.metadata),
  })

  sources = pieces[0].map(piece => plain_text(piece.body.tokens))
  for index in 0..sources.size {
    var writer = PairWriter.new(), halves = List<Half>()
    for at, side in paragraph.sides {
      content = writer.write(pieces[at][index].body, side.text.tags)
      halves.push(Half { language: side.language, content })
    }

    place = Place {
      file,
      paragraph: paragraph.number,
      id: paragraph.id,
      piece: index + 1,
      pieces: sources.size,
      previous: sources.get(index - 1),
      next: sources.get(index + 1),
      space_before: pieces.map(side => plain_text(side[index].before)),
      space_after: pieces.map(side => plain_text(side[index].after)),
    }

    @memory.add(Pair { is_whole, halves }, Occurrence { origin, place })
  }
}

pub fn Outcome.summary(self) -> Text {
  whole = @report.rows
  combined = @sentence_pairs + whole - @memory.entries.size
  """
    Paragraphs read: {@paragraphs}
    Left whole and reported: {whole}
    Sentence pairs from the rest: {@sentence_pairs}
    Repeats combined: {combined}
    Entries written: {@memory.entries.size}
    """
}
