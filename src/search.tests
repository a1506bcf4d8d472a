type Few = Int where 0 <= it <= 4

// An arbitrary cost in quarters, so that sums are exact.
fn arbitrary_cost(seed: u16, step: Step) -> F64 {
  F64((Int(seed) + 1) * (7 + step.source * 31 + step.target * 17 + Int(step.shape) * 101) % 37)
    / 4.0
}

// The cost of every way to finish an alignment.
fn all_costs(seed: u16, source: Size, target: Size, sources: Size, targets: Size) -> List<F64> {
  if source > sources or target > targets { return [] }
  if source == sources and target == targets { return [0.0] }
  Shape.all.flat_map(shape => {
    cost = shape.cost + arbitrary_cost(seed, Step { shape, source, target })
    all_costs(seed, source + shape.source, target + shape.target, sources, targets)
      .map(rest => cost + rest)
  })
}

test "the best and second-best costs match a list of all alignments" (
  sources: Few,
  targets: Few,
  seed: u16,
) {
  found = cheapest(sources, targets, step => arbitrary_cost(seed, step))
  var total = 0.0, source = 0, target = 0
  for shape in found.shapes {
    total += shape.cost + arbitrary_cost(seed, Step { shape, source, target })
    source += shape.source
    target += shape.target
  }

  costs = all_costs(seed, 0, 0, sources, targets).sorted_by(cost => cost)
  expect total == costs[0]
  expect found.margin == (costs.get(1) else F64.infinity()) - costs[0]
}

test "the end is reached however lopsided the two sides are" {
  sources = each(0, 1, 3, 300)
  targets = each(0, 1, 299)
  expect cheapest(sources, targets, _ => 1.0).shapes.sum(shape => shape.target) == targets
}
