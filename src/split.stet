// Turns a paragraph and its translation into sentence pairs.
import ./abbreviations { Abbreviations }
import ./align { LengthRatio }
import ./cells { Mark }
import ./evidence { Sentence }
import ./inline { Formatted }
import ./segment { Piece, joined, joined_formatting, part_start }
import ./sentences { Boundaries }

// Why a paragraph can't be aligned at all.
pub table Obstacle  | message: Str {
  not_two_languages | "it isn't in exactly two languages"
  blank             | "one of its languages has no text"
  unpaired_tag      | "a formatting tag has no partner"
}

// Each source piece is paired with the target piece at the same position.
pub data Split { source: List<Piece>, target: List<Piece> }

// `cuts` has the position among the tokens between each sentence and the next.
type Sentences { all: List<Sentence>, cuts: List<Size> }

fn find_sentences(text: Formatted, abbreviations: Abbreviations) -> Sentences {
  // The lengths that the alignment goes by are those of the text between the cuts.
  claim result.all.size == result.cuts.size + 1
  claim every n, piece in text.cut(result.cuts) {
    result.all[n].length == evidence.length_of(piece.body.tokens)
  }

  Boundaries { words, starts, cuts } = sentences.find_boundaries(text.segment.tokens, abbreviations)
  var all = List<Sentence>()
  pieces = text.cut(cuts)
  for index, piece in pieces {
    invariant all.size == index
    invariant every n in 0..index { all[n].length == evidence.length_of(pieces[n].body.tokens) }

    first = if index == 0 { 0 } else { starts[index - 1] }
    end = if index == starts.size { words.size } else { starts[index] }
    all.push(Sentence.of(piece.body.tokens, words[first..end], tag => text.tags[tag].key()))
  }

  Sentences { all, cuts }
}

// Returns the cuts that are left when the sentences are taken in groups of these sizes.
fn Sentences.cuts_between(self, group_sizes: [Size]) -> List<Size> {
  claim result.size == max(group_sizes.size - 1, 0)
  claim every n, cut in result { @cuts.get(group_sizes[..n + 1].sum() - 1) == cut }

  var cuts = List<Size>(), taken = 0
  for index, size in group_sizes {
    if index > 0 { cuts.push(@cuts[taken - 1]) }
    taken += size
  }

  cuts
}

// Whether it has no character that can be seen. An untranslated side may still have placeholders.
fn is_blank(text: Formatted) -> Bool {
  text.segment.tokens.all(token => {
    :char(c) = token else return true
    segment.is_invisible(c)
  })
}

pub fn obstacle_in(source: Formatted, target: Formatted) -> Obstacle? {
  if is_blank(source) or is_blank(target) { return :blank }
  if source.has_unpaired_tag() or target.has_unpaired_tag() { :unpaired_tag } else { none }
}

// Whether the pieces, in order, have all of the text's wording and formatting and nothing more.
pub spec fn restores(pieces: [Piece], text: Formatted) -> Bool {
  joined(pieces) == segment.wording(text.segment.tokens)
    and joined_formatting(pieces) == segment.formatting([], text.segment.tokens)
    and every piece in pieces { piece.has_only_space_outside() }
}

// Whether there's a piece for each group, which holds that group's sentences and no others.
spec fn Sentences.are_grouped(self, text: Formatted, sizes: [Size], pieces: [Piece]) -> Bool {
  tokens = text.segment.tokens
  pieces.size == sizes.size and every n, piece in pieces {
    piece.holds(
      tokens,
      part_start(tokens, @cuts, sizes[..n].sum()),
      part_start(tokens, @cuts, sizes[..n + 1].sum()),
    )
  }
}

// Cuts the text into groups of its sentences.
fn Sentences.group(self, text: Formatted, sizes: [Size]) -> List<Piece> {
  proved require sizes.sum() == @cuts.size + 1
  claim @are_grouped(text, sizes, result) and restores(result, text)

  text.cut(@cuts_between(sizes))
}

// Fails with an Obstacle or a Doubt if the paragraph has to stay whole.
pub fn split(
  source: Formatted,
  target: Formatted,
  source_abbreviations: Abbreviations,
  target_abbreviations: Abbreviations,
  ratio: LengthRatio,
) -> Split {
  claim if succeeds { result.source.size == result.target.size }
  claim if succeeds {
    restores(result.source, source) and restores(result.target, target)
  }

  // Piece n of each language holds just the sentences that step n of the alignment matched.
  spec originals = find_sentences(source, source_abbreviations)
  spec translations = find_sentences(target, target_abbreviations)
  claim if succeeds {
    align.align(originals.all, translations.all, ratio) returns steps
      and originals.are_grouped(source, steps.map(step => step.source), result.source)
      and translations.are_grouped(target, steps.map(step => step.target), result.target)
  }

  // Nothing but an obstacle or a doubt keeps a paragraph whole.
  claim fails
    == (is_blank(source)
      or is_blank(target)
      or source.has_unpaired_tag()
      or target.has_unpaired_tag()
      or align.align(originals.all, translations.all, ratio) fails _)

  if obstacle_in(source, target) is some(obstacle) { fail obstacle }

  ours = find_sentences(source, source_abbreviations)
  theirs = find_sentences(target, target_abbreviations)
  shapes = align.align(ours.all, theirs.all, ratio)
  Split {
    source: ours.group(source, shapes.map(shape => shape.source)),
    target: theirs.group(target, shapes.map(shape => shape.target)),
  }
}

// Whether there's a piece for each stretch between the marks, with just as many characters.
pub spec fn follows_marks(pieces: [Piece], marks: [Mark]) -> Bool {
  pieces.size == marks.size + 1
    and every n, mark in marks { cells.characters_in(pieces[n].wording()) == mark.characters }
}

// The text has to have the wording of the marks' cell.
pub fn at_marks(text: Formatted, marks: [Mark]) -> List<Piece> {
  claim follows_marks(result, marks) and restores(result, text)

  text.cut(cells.cuts_at(marks, text.segment.tokens))
}
