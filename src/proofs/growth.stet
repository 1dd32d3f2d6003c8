// Lemmas for the proof that painting a pixel leaves the edge up to date.
part of growth

// Whether one of the first `count` steps leads from `from` to `to`.
spec fn is_reached(canvas: Canvas, from: Point, count: Int, to: Point) -> Bool {
  any n in 0..min(count, steps.size) { canvas.neighbor(from, steps[n]) == to }
}

spec fn painted_around(painted: Grid<Color?>, canvas: Canvas, at: Point, ways: [Step]) -> [Color] {
  ways.filter_map(step => painted.get(try canvas.neighbor(at, step)))
}

proof fn grid_agrees(painted: Grid<Color?>, canvas: Canvas, placements: [Placement], at: Point) {
  require every other: Point { painted.get(other) == color_at(placements, other) }
  claim painted_around(painted, canvas, at, steps) == colors_around(canvas, placements, at)
}

proof fn only_neighbors_change(canvas: Canvas, earlier: [Placement], placed: Placement, at: Point) {
  claim if not is_reached(canvas, placed.at, steps.size, at) {
    colors_around(canvas, earlier + [placed], at) == colors_around(canvas, earlier, at)
  }

  if not is_reached(canvas, placed.at, steps.size, at) {
    prove every n in 0..steps.size { canvas.neighbor(at, steps[n]) != placed.at } by {
      neighbors_are_mutual(canvas, at, n, placed.at)
    }

    prove every step in steps {
      color_beside(canvas, earlier + [placed], at, step) == color_beside(canvas, earlier, at, step)
    }
  }
}

proof fn neighbors_are_mutual(canvas: Canvas, from: Point, n: Int, to: Point) {
  require 0 <= n < steps.size
  claim if canvas.neighbor(from, steps[n]) == to {
    canvas.neighbor(to, steps[steps.size - 1 - n]) == from
  }
}
