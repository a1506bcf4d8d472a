// Finds the cheapest way to match two runs of sentences in order.

// How many source and target sentences make up one step of an alignment, and what it costs for
// being unusual. Only the first three may be written as pairs. The others compete with them, so
// that a paragraph that was reordered, rewritten or abridged isn't forced into pairs. An omission
// is cheap, so that two sentences only match one if both are needed to explain it.
pub table Shape | source: Size | target: Size | cost: F64 {
  one_to_one    | 1            | 1            | 0.0
  one_to_two    | 1            | 2            | 2.5
  two_to_one    | 2            | 1            | 2.5
  two_to_two    | 2            | 2            | 4.5
  one_to_three  | 1            | 3            | 5.0
  three_to_one  | 3            | 1            | 5.0
  omitted       | 1            | 0            | 4.0
  added         | 0            | 1            | 4.0
}

// A step, with the position of its first sentence on each side.
pub data Step { shape: Shape, source: Size, target: Size }

// `margin` is how much more the second-best alignment costs.
pub data Alignment { shapes: List<Shape>, margin: F64 }

// The two cheapest costs of reaching a point, and the last shape of the cheapest.
type Cell { best: F64, second: F64, shape: Shape }

// The cells for one source position, from target position `first` on.
type Row { first: Size, cells: List<Cell> }

// How many sentences an alignment may stray from an even pace. This keeps the work linear.
const band = 50

fn Cell.offer(edit self, cost: F64, shape: Shape) {
  if cost < @best {
    self = Cell { best: cost, second: @best, shape }
  } else if cost < @second {
    @second = cost
  }
}

fn cell_at(rows: [Row], source: Int, target: Int) -> Cell? {
  row = try rows.get(source)
  row.cells.get(target - row.first)
}

fn fill_rows(sources: Size, targets: Size, cost_of: fn(Step) -> F64) -> List<Row> {
  var rows = List<Row>()
  for source in 0..=sources {
    // Each row reaches the next one's middle, so the end can always be reached.
    first = max(source * targets / max(sources, 1) - band, 0)
    last = min((source + 1) * targets / max(sources, 1) + band, targets)
    rows.push(Row { first, cells: [] })
    for target in first..=last {
      best = if source == 0 and target == 0 { 0.0 } else { F64.infinity() }
      var cell = Cell { best, second: F64.infinity(), shape: :one_to_one }
      for shape in Shape.all {
        from = cell_at(rows, source - shape.source, target - shape.target) else continue
        step = Step { shape, source: source - shape.source, target: target - shape.target }
        cost = shape.cost + cost_of(step)
        cell.offer(from.best + cost, shape)
        cell.offer(from.second + cost, shape)
      }

      rows[source].cells.push(cell)
    }
  }

  rows
}

// `cost_of` says how badly a step's sentences fit each other, as a finite number.
pub fn cheapest(sources: Size, targets: Size, cost_of: fn(Step) -> F64) -> Alignment {
  // Every sentence is used once.
  claim result.shapes.sum(shape => shape.source) == sources
  claim result.shapes.sum(shape => shape.target) == targets

  rows = fill_rows(sources, targets, cost_of)
  end = cell_at(rows, sources, targets) else panic("the band holds the end")
  var shapes = List<Shape>(), source: Size = sources, target: Size = targets
  while source > 0 or target > 0 {
    invariant source + shapes.sum(shape => shape.source) == sources
    invariant target + shapes.sum(shape => shape.target) == targets

    cell = cell_at(rows, source, target) else panic("a step starts at a cell")
    shapes.push(cell.shape)
    source -= cell.shape.source
    target -= cell.shape.target
  }

  Alignment { shapes: shapes.reversed(), margin: end.second - end.best }
}
