// Pairs the pieces of a paragraph by number, and files each pair in the memory with its place.
import ./archive { Paragraph }
import ./inline { PairWriter }
import ./memory { Filing, Half, Memory, Occurrence, Origin, Pair, Place }
import ./segment { Piece, plain_text, text_in }

// Whether the origin has the paragraph's client, and its notes, properties and attributes.
spec fn is_origin_of(origin: Origin, paragraph: Paragraph) -> Bool {
  origin.client == paragraph.client
    and identical(origin.metadata, paragraph.metadata)
    and identical(origin.sides, paragraph.sides.map(side => side.metadata))
}

// Whether the pair has piece `n` of each of the paragraph's languages.
spec fn is_pair_of(pair: Pair, paragraph: Paragraph, pieces: [List<Piece>], n: Int) -> Bool {
  pair.halves.size == paragraph.sides.size and every at, side in paragraph.sides {
    pair.halves[at].language == side.language
      and pieces.get(at)?.get(n) is some(piece)
      and inline.spells(pair.halves[at].content, piece.body, side.text.tags)
  }
}

spec fn is_text_of(text: Text?, piece: Piece?) -> Bool {
  found = piece else return text is none
  text is some(given) and given.bytes == text_in(found.body.tokens)
}

// Whether the place is that of piece `n`, with its neighbors and the whitespace around it.
spec fn is_place_of(place: Place, pieces: [List<Piece>], n: Int) -> Bool {
  sources = pieces.first() else return false
  place.piece == n + 1
    and place.pieces == sources.size
    and is_text_of(place.previous, sources.get(n - 1))
    and is_text_of(place.next, sources.get(n + 1))
    and place.space_before.size == pieces.size
    and place.space_after.size == pieces.size
    and every at, side in pieces {
      side.get(n) is some(piece)
        and place.space_before[at].bytes == text_in(piece.before)
        and place.space_after[at].bytes == text_in(piece.after)
    }
}

spec fn is_filing_of(
  filing: Filing,
  file: Str,
  paragraph: Paragraph,
  pieces: [List<Piece>],
  n: Int,
) -> Bool {
  place = filing.occurrence.place
  (place.file, place.paragraph, place.id) == (file, paragraph.number, paragraph.id)
    and is_place_of(place, pieces, n)
    and is_origin_of(filing.occurrence.origin, paragraph)
    and is_pair_of(filing.key.pair, paragraph, pieces, n)
}

// Whether these are the filings of the paragraph's pieces: each once, and in order.
pub spec fn are_filings_of(
  filings: [Filing],
  file: Str,
  paragraph: Paragraph,
  pieces: [List<Piece>],
  is_whole: Bool,
) -> Bool {
  pieces.all(side => side.size == filings.size) and every n, filing in filings {
    is_filing_of(filing, file, paragraph, pieces, n) and filing.key.pair.is_whole == is_whole
  }
}

fn pair_at(paragraph: Paragraph, pieces: [List<Piece>], index: Size, is_whole: Bool) -> Pair {
  claim is_pair_of(result, paragraph, pieces, index) and result.is_whole == is_whole

  var writer = PairWriter.new(), halves = List<Half>()
  for at, side in paragraph.sides {
    content = writer.write(pieces[at][index].body, side.text.tags)
    halves.push(Half { language: side.language, content })
  }

  Pair { is_whole, halves }
}

// `pieces` has a list for each of the paragraph's sides.
pub fn add_pieces(
  edit memory: Memory,
  file: Str,
  paragraph: Paragraph,
  pieces: [List<Piece>],
  is_whole: Bool,
) {
  proved require pieces.size == paragraph.sides.size
  proved require every side in pieces { side.size == pieces[0].size }
  spec earlier = (old memory).filings
  claim memory.filings.size == earlier.size + pieces[0].size
  claim identical(memory.filings[..earlier.size], earlier)
  claim are_filings_of(memory.filings[earlier.size..], file, paragraph, pieces, is_whole)

  origin = Frozen.of(Origin {
    client: paragraph.client,
    metadata: paragraph.metadata,
    sides: paragraph.sides.map(side => side.metadata),
  })

  sources = pieces[0].map(piece => plain_text(piece.body.tokens))
  for index in 0..sources.size {
    invariant memory.filings.size == earlier.size + index
    invariant every n, filing in memory.filings[earlier.size..] {
      is_filing_of(filing, file, paragraph, pieces, n) and filing.key.pair.is_whole == is_whole
    }

    place = Place {
      file,
      paragraph: paragraph.number,
      id: paragraph.id,
      piece: index + 1,
      pieces: sources.size,
      previous: sources.get(index - 1),
      next: sources.get(index + 1),
      space_before: pieces.map(side => plain_text(side[index].before)),
      space_after: pieces.map(side => plain_text(side[index].after)),
    }

    memory.add(pair_at(paragraph, pieces, index, is_whole), Occurrence { origin, place })
  }
}
