// Lemmas for the proofs that the edge stays up to date, and that the canvas is filled.
part of growth

import ../routes

// Whether one of the first `count` steps leads from `from` to `to`.
spec fn is_reached(canvas: Canvas, from: Point, count: Int, to: Point) -> Bool {
  any n in 0..min(count, steps.size) { canvas.neighbor(from, steps[n]) == to }
}

spec fn painted_around(painted: Grid<Color?>, canvas: Canvas, at: Point, ways: [Step]) -> [Color] {
  ways.filter_map(step => painted.get(try canvas.neighbor(at, step)))
}

proof fn grid_agrees(painted: Grid<Color?>, canvas: Canvas, placements: [Placement], at: Point) {
  require every other: Point { painted.get(other) == color_at(placements, other) }
  claim painted_around(painted, canvas, at, steps) == colors_around(canvas, placements, at)
}

proof fn only_neighbors_change(canvas: Canvas, earlier: [Placement], placed: Placement, at: Point) {
  claim if not is_reached(canvas, placed.at, steps.size, at) {
    colors_around(canvas, earlier + [placed], at) == colors_around(canvas, earlier, at)
  }

  if not is_reached(canvas, placed.at, steps.size, at) {
    prove every step in steps {
      color_beside(canvas, earlier + [placed], at, step) == color_beside(canvas, earlier, at, step)
    }
  }
}

// There are as many placements as open pixels, and no two share one, so each pixel has one.
proof fn none_is_left_over(canvas: Canvas, placements: [Placement], at: Point) {
  require placements.size == canvas.open_count(), placements.all_distinct(placed => placed.at)
  require canvas.is_open(at), every placed in placements { canvas.is_open(placed.at) }
  claim any placed in placements { placed.at == at }

  size = canvas.open.size
  open = true_positions(canvas.open.cells)

  pigeonhole(placements, placed => size.position(placed.at), open)
  prove open.has(size.position(at))
}

// Each starting point is a different open pixel, so the deck has a color for each.
pub proof fn starts_fit(plan: Plan) {
  claim plan.starts.size <= plan.canvas.open_count()

  size = plan.canvas.open.size
  pigeonhole(plan.starts, start => size.position(start), true_positions(plan.canvas.open.cells))
}

spec fn true_positions(flags: [Bool]) -> [Int] {
  claim result.size == flags.count(flag => flag)
  claim every n in 0..flags.size {
    if flags[n] { result.has(n) }
  }

  claim result.all_distinct(n => n) and every n in result { 0 <= n < flags.size and flags[n] }

  last = flags.last() else return []
  true_positions(flags[..flags.size - 1]) + if last { [flags.size - 1] } else { [] }
}

// Once the starting points are painted, there's a spot on the edge until the canvas is full.
proof fn edge_remains(plan: Plan, placements: [Placement]) {
  require placements.size < plan.canvas.open_count()
  require every start in plan.starts { color_at(placements, start) is not none }
  claim any spot: Spot { is_on_edge(plan.canvas, placements, spot) }

  canvas = plan.canvas
  if every spot: Spot { not is_on_edge(canvas, placements, spot) } {
    // With no edge, no route would lead off the painted pixels, so all would be painted already.
    prove every at: Point {
      every next: Point {
        if color_at(placements, at) is not none and are_neighbors(canvas, at, next) {
          color_at(placements, next) is not none
        }
      }
    } by {
      neighbor_is_on_edge(canvas, placements, at, next)
    }

    prove every start in plan.starts {
      every at: Point {
        if routes.is_joined(canvas, start, at) { color_at(placements, at) is not none }
      }
    } by {
      routes.routes_stay_inside(canvas, start, pixel => color_at(placements, pixel) is not none)
    }

    filling_takes_enough(canvas, placements)
  }
}

proof fn neighbor_is_on_edge(canvas: Canvas, placements: [Placement], painted: Point, at: Point) {
  require color_at(placements, painted) is not none, are_neighbors(canvas, painted, at)
  claim color_at(placements, at) is not none
    or any spot: Spot { spot.at == at and is_on_edge(canvas, placements, spot) }

  rules.steps_find_each_neighbor_once(canvas, at, painted)
  around = colors_around(canvas, placements, at)
  blend = average_of(around)
  prove color_at(placements, at) is not none or is_on_edge(canvas, placements, Spot { at, blend })
}

spec fn average_of(colors: [Color]) -> Color {
  require colors.size > 0
  claim is_average(result, colors)

  Color {
    red: u8(rules.rounded(colors.sum(color => color.red), colors.size)),
    green: u8(rules.rounded(colors.sum(color => color.green), colors.size)),
    blue: u8(rules.rounded(colors.sum(color => color.blue), colors.size)),
  }
}

// It takes a placement for each open pixel to paint them all.
proof fn filling_takes_enough(canvas: Canvas, placements: [Placement]) {
  require every at: Point {
    if canvas.is_open(at) { color_at(placements, at) is not none }
  }

  claim placements.size >= canvas.open_count()

  size = canvas.open.size
  open = true_positions(canvas.open.cells)
  taken = placements.map(placed => size.position(placed.at))
  prove every n in open { taken.has(n) } by {
    at = grid.point(n % size.width, n / size.width)
    prove size.contains(at) and size.position(at) == n
    prove color_at(placements, at) is not none
  }

  pigeonhole(open, n => n, taken)
}
