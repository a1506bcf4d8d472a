// Takes the archive through two passes. The first surveys its languages, and the second files each
// paragraph in the memory, as sentence pairs or whole.
import ./abbreviations { Abbreviations }
import ./align { LengthRatio }
import ./archive { Paragraph, Side }
import ./evidence { length_of }
import ./inline { PairWriter }
import ./memory { Filing, Half, Memory, Occurrence, Origin, Pair, Place }
import ./report { Report }
import ./segment { Piece, Segment, plain_text, text_in }
import ./split { Obstacle, Split }

// The ratios are by source and target language.
pub type Survey { ratios: Map<(Text, Text), LengthRatio> }

pub fn Survey.new() -> Survey { Survey { ratios: Map() } }

pub fn Survey.add(edit self, paragraph: Paragraph) {
  [source, target] = paragraph.sides else return
  @ratios.get_or_insert((source.language, target.language), LengthRatio.new())
    .add_paragraph(length_of(source.text.segment.tokens), length_of(target.text.segment.tokens))
}

// The languages that need abbreviations.
pub fn Survey.languages(self) -> Set<Text> {
  Set.of(@ratios.keys().flat_map(((source, target)) => [source, target]))
}

// `abbreviations` has an entry for each of the survey's languages.
pub data Aligner { survey: Survey, abbreviations: Map<Text, Abbreviations> }

fn Aligner.split(self, paragraph: Paragraph) -> Split {
  claim if succeeds {
    paragraph.sides.size == 2
      and result.source.size == result.target.size > 0
      and split.restores(result.source, paragraph.sides[0].text)
      and split.restores(result.target, paragraph.sides[1].text)
  }

  // It's `split` that decides, with each language's own abbreviations.
  claim if paragraph.sides is [first, second]
      and @survey.ratios.get((first.language, second.language)) is some(usual)
      and @abbreviations.get(first.language) is some(ours)
      and @abbreviations.get(second.language) is some(theirs) {
    if split.split(first.text, second.text, ours, theirs, usual) returns decided {
      succeeds and identical(result, decided)
    } else {
      fails
    }
  }

  [source, target] = paragraph.sides else fail Obstacle.not_two_languages
  ratio = @survey.ratios.get((source.language, target.language))
    else panic("every paragraph was surveyed")
  split.split(
    source.text,
    target.text,
    @abbreviations[source.language],
    @abbreviations[target.language],
    ratio,
  )
}

pub type Outcome {
  pub readonly memory: Memory,
  pub readonly report: Report,
  pub readonly paragraphs: Size,
  pub readonly sentence_pairs: Size,
}
  // The report lists the paragraphs that stayed whole, each once, and no others.
  claim @report.rows.map(row => (row.file, row.paragraph))
    == @memory.filings
      .filter(filing => filing.key.pair.is_whole)
      .map(filing => (filing.occurrence.place.file, filing.occurrence.place.paragraph))
  // The memory has a first piece for every paragraph.
  claim @paragraphs == @memory.filings.count(filing => filing.occurrence.place.piece == 1)
  claim @sentence_pairs == @memory.filings.count(filing => not filing.key.pair.is_whole)

pub fn Outcome.new() -> Outcome {
  Outcome { memory: Memory.new(), report: Report.new(), paragraphs: 0, sentence_pairs: 0 }
}

pub fn Outcome.add(edit self, file: Str, paragraph: Paragraph, aligner: Aligner) {
  // Nothing that was filed before is lost.
  spec earlier = (old self).memory.filings
  claim @paragraphs == old @paragraphs + 1 and @memory.filings.size > earlier.size
  claim identical(@memory.filings[..earlier.size], earlier)

  // A paragraph that aligns is filed as its pairs, and isn't reported.
  claim if aligner.split(paragraph) returns pairs {
    @report.rows == old @report.rows
      and are_filings_of(
        @memory.filings[earlier.size..],
        file,
        paragraph,
        [pairs.source, pairs.target],
        is_whole: false,
      )
  }

  // Any other is filed whole, and gets one row.
  claim if aligner.split(paragraph) fails _ {
    @report.rows.last() is some(row)
      and @report.rows == old @report.rows + [row]
      and row.is_about(file, paragraph)
      and are_filings_of(
        @memory.filings[earlier.size..],
        file,
        paragraph,
        paragraph.sides.map(side => [Piece { before: [], body: side.text.segment, after: [] }]),
        is_whole: true,
      )
  }

  @paragraphs += 1
  found = aligner.split(paragraph) catch e {
    reason = match e {
      Obstacle(obstacle) => obstacle.message
      align.Doubt(doubt) => doubt.message
    }

    @report.add(file, paragraph, reason)
    whole: List<List<Piece>> =
      paragraph.sides.map(side => [Piece { before: [], body: side.text.segment, after: [] }])
    return add_pieces(edit @memory, file, paragraph, whole, is_whole: true)
  }

  @sentence_pairs += found.source.size
  add_pieces(edit @memory, file, paragraph, [found.source, found.target], is_whole: false)
}

// Whether the origin has the paragraph's client, and its notes, properties and attributes.
spec fn is_origin_of(origin: Origin, paragraph: Paragraph) -> Bool {
  origin.client == paragraph.client
    and identical(origin.metadata, paragraph.metadata)
    and identical(origin.sides, paragraph.sides.map(side => side.metadata))
}

// Whether the pair has piece `n` of each of the paragraph's languages.
spec fn is_pair_of(pair: Pair, paragraph: Paragraph, pieces: [List<Piece>], n: Int) -> Bool {
  pair.halves.size == paragraph.sides.size and every at, side in paragraph.sides {
    pair.halves[at].language == side.language
      and pieces.get(at)?.get(n) is some(piece)
      and inline.spells(pair.halves[at].content, piece.body, side.text.tags)
  }
}

spec fn is_text_of(text: Text?, piece: Piece?) -> Bool {
  found = piece else return text is none
  text is some(given) and given.bytes == text_in(found.body.tokens)
}

// Whether the place is that of piece `n`, with its neighbors and the whitespace around it.
spec fn is_place_of(place: Place, pieces: [List<Piece>], n: Int) -> Bool {
  sources = pieces.first() else return false
  place.piece == n + 1
    and place.pieces == sources.size
    and is_text_of(place.previous, sources.get(n - 1))
    and is_text_of(place.next, sources.get(n + 1))
    and place.space_before.size == pieces.size
    and place.space_after.size == pieces.size
    and every at, side in pieces {
      side.get(n) is some(piece)
        and place.space_before[at].bytes == text_in(piece.before)
        and place.space_after[at].bytes == text_in(piece.after)
    }
}

spec fn is_filing_of(
  filing: Filing,
  file: Str,
  paragraph: Paragraph,
  pieces: [List<Piece>],
  n: Int,
) -> Bool {
  place = filing.occurrence.place
  (place.file, place.paragraph, place.id) == (file, paragraph.number, paragraph.id)
    and is_place_of(place, pieces, n)
    and is_origin_of(filing.occurrence.origin, paragraph)
    and is_pair_of(filing.key.pair, paragraph, pieces, n)
}

// Whether these are the filings of the paragraph's pieces: each once, and in order.
spec fn are_filings_of(
  filings: [Filing],
  file: Str,
  paragraph: Paragraph,
  pieces: [List<Piece>],
  is_whole: Bool,
) -> Bool {
  pieces.all(side => side.size == filings.size) and every n, filing in filings {
    is_filing_of(filing, file, paragraph, pieces, n) and filing.key.pair.is_whole == is_whole
  }
}

fn pair_at(paragraph: Paragraph, pieces: [List<Piece>], index: Size, is_whole: Bool) -> Pair {
  claim is_pair_of(result, paragraph, pieces, index) and result.is_whole == is_whole

  var writer = PairWriter.new(), halves = List<Half>()
  for at, side in paragraph.sides {
    content = writer.write(pieces[at][index].body, side.text.tags)
    halves.push(Half { language: side.language, content })
  }

  Pair { is_whole, halves }
}

// `pieces` has a list for each of the paragraph's sides.
fn add_pieces(
  edit memory: Memory,
  file: Str,
  paragraph: Paragraph,
  pieces: [List<Piece>],
  is_whole: Bool,
) {
  proved require pieces.size == paragraph.sides.size
  proved require every side in pieces { side.size == pieces[0].size }
  spec earlier = (old memory).filings
  claim memory.filings.size == earlier.size + pieces[0].size
  claim identical(memory.filings[..earlier.size], earlier)
  claim are_filings_of(memory.filings[earlier.size..], file, paragraph, pieces, is_whole)

  origin = Frozen.of(Origin {
    client: paragraph.client,
    metadata: paragraph.metadata,
    sides: paragraph.sides.map(side => side.metadata),
  })

  sources = pieces[0].map(piece => plain_text(piece.body.tokens))
  for index in 0..sources.size {
    invariant memory.filings.size == earlier.size + index
    invariant identical(memory.filings[..earlier.size], earlier)
    invariant every n, filing in memory.filings[earlier.size..] {
      is_filing_of(filing, file, paragraph, pieces, n) and filing.key.pair.is_whole == is_whole
    }

    place = Place {
      file,
      paragraph: paragraph.number,
      id: paragraph.id,
      piece: index + 1,
      pieces: sources.size,
      previous: sources.get(index - 1),
      next: sources.get(index + 1),
      space_before: pieces.map(side => plain_text(side[index].before)),
      space_after: pieces.map(side => plain_text(side[index].after)),
    }

    memory.add(pair_at(paragraph, pieces, index, is_whole), Occurrence { origin, place })
  }
}

pub fn Outcome.summary(self) -> Text {
  whole = @report.rows.size
  combined = @sentence_pairs + whole - @memory.entries.size
  """
    Paragraphs read: {@paragraphs}
    Left whole and reported: {whole}
    Sentence pairs from the rest: {@sentence_pairs}
    Repeats combined: {combined}
    Entries written: {@memory.entries.size}
    """
}
