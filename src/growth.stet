// Grows a bloom, one color at a time.
part proofs/growth

import ./canvas { Canvas, Step, steps }
import ./color { Color, Mismatch }
import ./edge { Edge, Spot }
import ./grid { Dimensions, Grid, Point }
import ./plan { Plan }
import ./rules {
  are_neighbors, color_at, color_beside, colors_around, is_average, is_best, is_on_edge,
  is_right_for,
}

// Where a color went, and how far it was from its neighbors then. That's 0 at a starting point.
pub data Placement { at: Point, color: Color, mismatch: Mismatch }

// Returns a placement for each color, in the order that they were dealt. The first colors go to the
// starting points.
pub fn grow(plan: Plan, colors: [Color]) -> List<Placement> {
  require colors.size == plan.canvas.open_count()
  claim result.size == colors.size
  claim every turn, placed in result { is_right_for(plan, colors[turn], result[..turn], placed) }

  // No pixel is painted twice, and the painted pixels are exactly the open ones.
  claim result.all_distinct(placed => placed.at)
  claim every at: Point {
    plan.canvas.is_open(at) == (color_at(result, at) is not none)
  }

  // The edge never runs out early, so every plan is grown to the end.
  claim never panics except ["deep recursion"]
  claim terminates

  var bloom = Bloom(plan.canvas)
  for turn, color in colors {
    invariant bloom.canvas == plan.canvas and bloom.placements.size == turn
    invariant every past, placed in bloom.placements {
      is_right_for(plan, colors[past], bloom.placements[..past], placed)
    }

    placed = if plan.starts.get(turn) is some(start) {
      Placement { at: start, color, mismatch: 0 }
    } else {
      prove every past, start in plan.starts { bloom.placements[past].at == start }
      proof edge_remains(plan, bloom.placements)
      bloom.best_place(color)
    }

    bloom.paint(placed)
  }

  prove every turn, placed in bloom.placements {
    every past in 0..turn { bloom.placements[past].at != placed.at }
  } by {
    prove color_at(bloom.placements[..turn], placed.at) is none
  }

  prove every at: Point {
    if plan.canvas.is_open(at) { color_at(bloom.placements, at) is not none }
  } by {
    none_is_left_over(plan.canvas, bloom.placements, at)
  }

  take bloom.placements
}

type Bloom {
  canvas: Canvas,
  placements: List<Placement>,
  painted: Grid<Color?>,
  frontier: Frontier,
}
  claim @painted.size == @canvas.open.size and @frontier.blends.size == @canvas.open.size
  claim every at: Point { @painted.get(at) == color_at(@placements, at) }
  claim every spot: Spot {
    @frontier.edge.holds(spot) == is_on_edge(@canvas, @placements, spot)
  }

fn Bloom.new(take canvas: Canvas) -> Bloom {
  size = canvas.open.size
  Bloom {
    canvas,
    placements: [],
    painted: grid.filled<Color?>(size, none),
    frontier: Frontier(size),
  }
}

fn Bloom.best_place(self, color: Color) -> Placement {
  proved require any spot: Spot { is_on_edge(@canvas, @placements, spot) }
  claim result.color == color and is_best(@canvas, @placements, result)

  best =
    @frontier.edge.best_match(color) else panic("a plan's starting points reach every open pixel")
  Placement { at: best.spot.at, color, mismatch: best.mismatch }
}

fn Bloom.paint(edit self, placed: Placement) {
  require @canvas.is_open(placed.at), @painted.get(placed.at) is none
  claim @canvas == old @canvas and @placements == old @placements + [placed]

  spec earlier = @placements
  @placements.push(placed)
  @painted.set(placed.at, placed.color)
  @frontier.set(placed.at, none)
  prove every at: Point { @painted.get(at) == color_at(@placements, at) }
  for done, step in steps {
    // The neighbors visited so far are up to date, and every other pixel is as it was.
    invariant every spot: Spot {
      is_fresh = spot.at == placed.at or is_reached(@canvas, placed.at, done, spot.at)
      @frontier.edge.holds(spot)
        == if is_fresh {
          is_on_edge(@canvas, @placements, spot)
        } else {
          is_on_edge(@canvas, earlier, spot)
        }
    }

    if @canvas.neighbor(placed.at, step) is some(next) and @painted.get(next) is none {
      proof grid_agrees(@painted, @canvas, @placements, next)
      @frontier.set(next, blend_around(@painted, @canvas, next))
    }
  }

  prove every spot: Spot {
    @frontier.edge.holds(spot) == is_on_edge(@canvas, @placements, spot)
  } by {
    only_neighbors_change(@canvas, earlier, placed, spot.at)
  }
}

// The edge by color, and by pixel. A pixel's blend is needed to find it in the index again.
type Frontier { edge: Edge, blends: Grid<Color?> }
  claim every spot: Spot { @edge.holds(spot) == (@blends.get(spot.at) == spot.blend) }

fn Frontier.new(size: Dimensions) -> Frontier {
  Frontier { edge: Edge(), blends: grid.filled<Color?>(size, none) }
}

// A blend of none takes the pixel off the edge.
fn Frontier.set(edit self, at: Point, blend: Color?) {
  claim @blends.size == old @blends.size
  claim every spot: Spot {
    @edge.holds(spot) == if spot.at == at { blend == spot.blend } else { (old @edge).holds(spot) }
  }

  if @blends.get(at) is some(stale) { @edge.remove(Spot { at, blend: stale }) }
  if blend is some(fresh) { @edge.add(Spot { at, blend: fresh }) }
  @blends.set(at, blend)
}

// The average of a pixel's painted neighbors, to the nearest color, or none if it has none.
fn blend_around(painted: Grid<Color?>, canvas: Canvas, at: Point) -> Color? {
  claim every blend: Color {
    (result == blend) == is_average(blend, painted_around(painted, canvas, at, steps))
  }

  var red = 0, green = 0, blue = 0, count = 0
  for done, step in steps {
    invariant count == painted_around(painted, canvas, at, steps[..done]).size
    invariant red == painted_around(painted, canvas, at, steps[..done]).sum(color => color.red)
    invariant green == painted_around(painted, canvas, at, steps[..done]).sum(color => color.green)
    invariant blue == painted_around(painted, canvas, at, steps[..done]).sum(color => color.blue)

    if canvas.neighbor(at, step) is some(next) and painted.get(next) is some(color) {
      red += color.red
      green += color.green
      blue += color.blue
      count += 1
    }
  }

  if count == 0 { return none }
  Color { red: average(red, count), green: average(green, count), blue: average(blue, count) }
}

fn average(total: Int, count: Int) -> u8 { u8((total + count / 2) / count) }
