// Turns a paragraph and its translation into sentence pairs.
import ./abbreviations { Abbreviations }
import ./align { LengthRatio }
import ./evidence { Sentence }
import ./inline { Formatted }
import ./segment { Piece, joined, joined_formatting }
import ./sentences
import ./words { words_of }

// Why a paragraph can't be aligned at all.
pub table Obstacle  | message: Str {
  not_two_languages | "it isn't in exactly two languages"
  blank             | "one of its languages has no text"
  unpaired_tag      | "a formatting tag has no partner"
}

// Each source piece is paired with the target piece at the same position.
pub data Split { source: List<Piece>, target: List<Piece> }

// `cuts` has the position among the tokens between each sentence and the next.
type Sentences { all: List<Sentence>, cuts: List<Size> }

fn find_sentences(text: Formatted, abbreviations: Abbreviations) -> Sentences {
  tokens = text.segment.tokens
  words = words_of(tokens)
  starts = sentences.later_starts(words, abbreviations)
  cuts = starts.map(start => sentences.cut_before(tokens, words, start))
  var all = List<Sentence>()
  for index, piece in text.segment.cut(cuts) {
    first = if index == 0 { 0 } else { starts[index - 1] }
    end = if index == starts.size { words.size } else { starts[index] }
    all.push(Sentence.of(piece.body.tokens, words[first..end], tag => text.tags[tag].key()))
  }

  Sentences { all, cuts }
}

// Returns the cuts that are left when the sentences are taken in groups of these sizes.
fn Sentences.cuts_between(self, group_sizes: [Size]) -> List<Size> {
  claim result.size == max(group_sizes.size - 1, 0)

  var cuts = List<Size>(), taken = 0
  for index, size in group_sizes {
    if index > 0 { cuts.push(@cuts[taken - 1]) }
    taken += size
  }

  cuts
}

fn is_blank(text: Formatted) -> Bool {
  text.segment.tokens.all(token => token.is_tag() or token.is_space())
}

// Whether the pieces, in order, have all of the text's wording and formatting and nothing more.
pub spec fn restores(pieces: [Piece], text: Formatted) -> Bool {
  joined(pieces) == segment.wording(text.segment.tokens)
    and joined_formatting(pieces) == segment.formatting([], text.segment.tokens)
    and every piece in pieces { piece.has_only_space_outside() }
}

// Fails with an Obstacle or a Doubt if the paragraph has to stay whole.
pub fn split(
  source: Formatted,
  target: Formatted,
  source_abbreviations: Abbreviations,
  target_abbreviations: Abbreviations,
  ratio: LengthRatio,
) -> Split {
  claim if succeeds { result.source.size == result.target.size }
  claim if succeeds {
    restores(result.source, source) and restores(result.target, target)
  }

  if is_blank(source) or is_blank(target) { fail Obstacle.blank }
  if source.has_unpaired_tag() or target.has_unpaired_tag() { fail Obstacle.unpaired_tag }

  ours = find_sentences(source, source_abbreviations)
  theirs = find_sentences(target, target_abbreviations)
  shapes = align.align(ours.all, theirs.all, ratio)
  Split {
    source: source.segment.cut(ours.cuts_between(shapes.map(shape => shape.source))),
    target: target.segment.cut(theirs.cuts_between(shapes.map(shape => shape.target))),
  }
}
