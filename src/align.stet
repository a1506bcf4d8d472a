// Matches a paragraph's sentences with those of its translation, or says why that isn't convincing.
import ./evidence { Anchor, Sentence }
import ./search { Shape, Step }

pub table Doubt | message: Str {
  no_match      | "the sentences don't match one to one, or one to two"
  lengths       | "a sentence is much longer or shorter than its translation"
  numbers       | "a sentence and its translation have different numbers"
  separated     | "a number, name or tag would be parted from its counterpart"
  ambiguous     | "another alignment is nearly as good"
}

// Costs are roughly negative log odds, and so is the lead that the best alignment needs.
const min_margin = 2.0

// How far a translation's length strays: its variance for each letter, and the most standard
// deviations that are believable.
const variance_per_letter = 2.5
const max_deviation = 3.5

// What it costs to leave an anchor without its counterpart, for each side.
table missed_cost(anchor: Anchor) -> F64 {
  :number(_) => 2.0
  :tag(_)    => 1.5
  :name(_)   => 0.75
}

// The target language's usual length for each letter of the source language. It starts near 1, and
// follows the archive as that grows.
pub type LengthRatio { source: Size = 500, target: Size = 500 }

pub fn LengthRatio.new() -> LengthRatio { LengthRatio {} }

pub fn LengthRatio.add_paragraph(edit self, source: Size, target: Size) {
  // A missing or unfinished translation says nothing about the language.
  if source > 2 * target or target > 2 * source { return }
  @source += source
  @target += target
}

// In standard deviations, as in Gale and Church's method.
fn LengthRatio.deviation(self, source: [Sentence], target: [Sentence]) -> F64 {
  expected = F64(source.sum(sentence => sentence.length)) * F64(@target) / F64(@source)
  actual = F64(target.sum(sentence => sentence.length))
  (actual - expected).abs() / (variance_per_letter * (1.0 + (actual + expected) / 2.0)).sqrt()
}

fn sources_in(step: Step, all: [Sentence]) -> [Sentence] {
  all[step.source..step.source + step.shape.source]
}

fn targets_in(step: Step, all: [Sentence]) -> [Sentence] {
  all[step.target..step.target + step.shape.target]
}

fn has_anchor(sentences: [Sentence], anchor: Anchor) -> Bool {
  sentences.any(sentence => sentence.anchors.has(anchor))
}

fn anchors_of(sentences: [Sentence]) -> Set<Anchor> {
  var all = Set<Anchor>()
  for sentence in sentences { all.add_all(sentence.anchors) }
  all
}

fn keeping_only(anchors: Set<Anchor>, sentences: [Sentence]) -> List<Sentence> {
  sentences.map(sentence => Sentence {
    length: sentence.length,
    anchors: sentence.anchors.filter(anchor => anchors.has(anchor)),
  })
}

fn cost_of_missed(sentences: [Sentence], others: [Sentence]) -> F64 {
  var cost = 0.0
  for sentence in sentences {
    for anchor in sentence.anchors {
      if not has_anchor(others, anchor) { cost += missed_cost(anchor) }
    }
  }

  cost
}

fn cost_of(source: [Sentence], target: [Sentence], ratio: LengthRatio) -> F64 {
  missed = cost_of_missed(source, target) + cost_of_missed(target, source)
  if source.is_empty() or target.is_empty() { return missed }
  missed + ratio.deviation(source, target).powi(2) / 2.0
}

// One side may spell a number out, so this needs numbers on both.
fn numbers_disagree(source: [Sentence], target: [Sentence]) -> Bool {
  ours = anchors_of(source).filter(anchor => anchor is :number(_))
  not ours.is_empty()
    and anchors_of(target).any(anchor => anchor is :number(_))
    and not ours.any(number => has_anchor(target, number))
}

// Whether pair `n` of an alignment has believable lengths, and numbers that don't disagree.
spec fn is_believable(
  shapes: [Shape],
  n: Int,
  source: [Sentence],
  target: [Sentence],
  ratio: LengthRatio,
) -> Bool {
  shape = shapes.get(n) else return false
  source_at = shapes[..n].sum(earlier => earlier.source)
  target_at = shapes[..n].sum(earlier => earlier.target)
  if not (0 <= source_at <= source.size - shape.source) { return false }
  if not (0 <= target_at <= target.size - shape.target) { return false }
  ours = source[source_at..source_at + shape.source]
  theirs = target[target_at..target_at + shape.target]
  not (ratio.deviation(ours, theirs) > max_deviation or numbers_disagree(ours, theirs))
}

// Returns the shape of each pair, in order. Fails with a Doubt.
pub fn align(source: [Sentence], target: [Sentence], ratio: LengthRatio) -> List<Shape> {
  claim if succeeds {
    result.sum(shape => shape.source) == source.size
      and result.sum(shape => shape.target) == target.size
      and every shape in result { shape is :one_to_one | :one_to_two | :two_to_one }
  }

  claim if succeeds {
    every n in 0..result.size { is_believable(result, n, source, target, ratio) }
  }

  // No search could succeed, and it would read the few long sentences again for each short one.
  if source.size > 2 * target.size or target.size > 2 * source.size { fail Doubt.no_match }

  shared = anchors_of(source).intersection(anchors_of(target))
  ours = keeping_only(shared, source)
  theirs = keeping_only(shared, target)
  best = search.cheapest(
    source.size,
    target.size,
    step => cost_of(sources_in(step, ours), targets_in(step, theirs), ratio),
  )

  if not best.shapes.all(shape => shape is :one_to_one | :one_to_two | :two_to_one) {
    fail if replaces_a_sentence(best.shapes) { Doubt.lengths } else { Doubt.no_match }
  }

  if doubt_about_pairs(best.shapes, source, target, shared, ratio) is some(doubt) { fail doubt }
  if best.margin < min_margin { fail Doubt.ambiguous }
  best.shapes
}

// Leaving out one sentence and adding another in its place only beats pairing them if their lengths
// are far apart.
fn replaces_a_sentence(shapes: [Shape]) -> Bool {
  for at in 1..shapes.size {
    if (shapes[at - 1], shapes[at]) is (:omitted, :added) | (:added, :omitted) { return true }
  }

  false
}

// The best alignment may still be a bad one.
fn doubt_about_pairs(
  shapes: [Shape],
  source: [Sentence],
  target: [Sentence],
  shared: Set<Anchor>,
  ratio: LengthRatio,
) -> Doubt? {
  claim if result is none {
    every n in 0..shapes.size { is_believable(shapes, n, source, target, ratio) }
  }

  var met = Set<Anchor>(), source_at: Size = 0, target_at: Size = 0
  for at, shape in shapes {
    invariant source_at == shapes[..at].sum(earlier => earlier.source)
    invariant target_at == shapes[..at].sum(earlier => earlier.target)
    invariant every n in 0..at { is_believable(shapes, n, source, target, ratio) }

    step = Step { shape, source: source_at, target: target_at }
    (ours, theirs) = (sources_in(step, source), targets_in(step, target))
    if ratio.deviation(ours, theirs) > max_deviation { return :lengths }
    if numbers_disagree(ours, theirs) { return :numbers }
    met.add_all(anchors_of(ours).intersection(anchors_of(theirs)))
    source_at += shape.source
    target_at += shape.target
  }

  if met.size < shared.size { :separated } else { none }
}
