fn plain(lengths: [Size]) -> List<Sentence> { lengths.map(length => marked(length, [])) }

fn marked(length: Size, anchors: [Anchor]) -> Sentence {
  Sentence { length, anchors: Set.of(anchors) }
}

fn by_length(source: [Size], target: [Size]) -> List<Shape> {
  align(plain(source), plain(target), LengthRatio.new())
}

test "lengths show which sentences were split or joined" {
  expect by_length([40], [46]) == [:one_to_one]
  expect by_length([30, 120, 60], [33, 70, 55, 64]) == [:one_to_one, :one_to_two, :one_to_one]
  expect by_length([50, 45, 20], [100, 22]) == [:two_to_one, :one_to_one]
}

test "other shapes aren't forced into pairs" {
  expect by_length([120], [40, 40, 40]) fails :no_match
  expect by_length([20, 150], [150, 20]) fails :no_match
  expect by_length([80, 200], [80]) fails :no_match
}

test "a short sentence that may have been left out isn't taken for a join" {
  expect by_length([100, 20], [110]) fails :ambiguous
}

test "a translation of the wrong length isn't convincing" {
  expect by_length([100], [40]) fails :lengths

  // Here pairing the two is still the cheapest alignment, so only the limit refuses it.
  expect by_length([100], [50]) fails :lengths
  expect by_length([60, 100], [60, 50]) fails :lengths
  expect by_length([100], [55]) == [:one_to_one]
}

test "an anchor settles a tie" {
  expect by_length([60, 10, 60], [65, 65]) fails :ambiguous

  anchors: List<Anchor> = each([Anchor.number("7")], [:tag("b")], [:name("anna"), :name("berg")])
  source = [marked(60, []), marked(10, anchors), marked(60, [])]
  expect align(source, [marked(65, anchors), marked(65, [])], LengthRatio.new())
    == [:two_to_one, :one_to_one]
  expect align(source, [marked(65, []), marked(65, anchors)], LengthRatio.new())
    == [:one_to_one, :two_to_one]
}

test "sentences that changed places are never paired crosswise" {
  anchor = each(Anchor.number("7"), :tag("b"), :name("anna"))
  between = plain(List.filled(each(0, 1, 3), 90))
  source = [marked(50, [anchor])] + between + plain([50])
  expect align(source, source.reversed(), LengthRatio.new()) fails :separated
}

test "numbers have to agree if both sides have some" {
  thirty = [marked(40, [:number("30")])]
  expect align(thirty, [marked(40, [:number("60")])], LengthRatio.new()) fails :numbers
  expect align(thirty, plain([40]), LengthRatio.new()) == [:one_to_one]
}

test "the usual ratio of lengths is learned, but not from missing translations" {
  expect by_length([300], [450]) fails :lengths

  var ratio = LengthRatio.new()
  ratio.add_paragraph(10_000, 15_000)
  ratio.add_paragraph(90_000, 0)
  expect align(plain([300]), plain([450]), ratio) == [:one_to_one]
}
