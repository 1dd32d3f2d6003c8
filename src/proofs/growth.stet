// Lemmas for the proofs that the edge stays up to date, and that the canvas is filled.
part of growth

// Whether one of the first `count` steps leads from `from` to `to`.
spec fn is_reached(canvas: Canvas, from: Point, count: Int, to: Point) -> Bool {
  any n in 0..min(count, steps.size) { canvas.neighbor(from, steps[n]) == to }
}

spec fn painted_around(painted: Grid<Color?>, canvas: Canvas, at: Point, ways: [Step]) -> [Color] {
  ways.filter_map(step => painted.get(try canvas.neighbor(at, step)))
}

proof fn grid_agrees(painted: Grid<Color?>, canvas: Canvas, placements: [Placement], at: Point) {
  require every other: Point { painted.get(other) == color_at(placements, other) }
  claim painted_around(painted, canvas, at, steps) == colors_around(canvas, placements, at)
}

proof fn only_neighbors_change(canvas: Canvas, earlier: [Placement], placed: Placement, at: Point) {
  claim if not is_reached(canvas, placed.at, steps.size, at) {
    colors_around(canvas, earlier + [placed], at) == colors_around(canvas, earlier, at)
  }

  if not is_reached(canvas, placed.at, steps.size, at) {
    prove every step in steps {
      color_beside(canvas, earlier + [placed], at, step) == color_beside(canvas, earlier, at, step)
    }
  }
}

// There are as many placements as open pixels, and no two share one, so each pixel has one.
proof fn none_is_left_over(canvas: Canvas, placements: [Placement], at: Point) {
  require placements.size == canvas.open_count(), placements.all_distinct(placed => placed.at)
  require canvas.is_open(at), every placed in placements { canvas.is_open(placed.at) }
  claim any placed in placements { placed.at == at }

  size = canvas.open.size
  open = true_positions(canvas.open.cells)

  pigeonhole(placements, placed => size.position(placed.at), open)
  prove open.has(size.position(at))
}

spec fn true_positions(flags: [Bool]) -> [Int] {
  claim result.size == flags.count(flag => flag)
  claim every n in 0..flags.size {
    if flags[n] { result.has(n) }
  }

  last = flags.last() else return []
  true_positions(flags[..flags.size - 1]) + if last { [flags.size - 1] } else { [] }
}
