// What it means for a color to be well placed. This is the slow, plain wording that the proofs hold
// the growth to, so nothing here knows of the index or runs in the program.
import ./canvas { Canvas, Step, steps }
import ./color { Color }
import ./edge { Spot }
import ./grid { Point }
import ./growth { Placement }
import ./plan { Plan }

pub spec fn color_at(placements: [Placement], at: Point) -> Color? {
  claim (result is none) == every placed in placements { placed.at != at }
  claim if result is some(color) {
    any placed in placements { placed.at == at and placed.color == color }
  }

  last = placements.last() else return none
  if last.at == at { last.color } else { color_at(placements[..placements.size - 1], at) }
}

// Whether two open pixels share a side, or a corner that has an open pixel beside it.
pub spec fn are_neighbors(canvas: Canvas, one: Point, other: Point) -> Bool {
  across = max(one.x - other.x, other.x - one.x)
  down = max(one.y - other.y, other.y - one.y)
  has_way_around =
    canvas.is_open(Point { x: one.x, y: other.y }) or canvas.is_open(Point { x: other.x, y: one.y })
  canvas.is_open(one)
    and canvas.is_open(other)
    and (across + down == 1 or (across == 1 and down == 1 and has_way_around))
}

// The program's steps lead to each neighbor once and to nothing else, so `colors_around` counts
// just the right pixels.
pub proof fn steps_find_each_neighbor_once(canvas: Canvas, at: Point, other: Point) {
  claim are_neighbors(canvas, at, other) == any step in steps { canvas.neighbor(at, step) == other }
  claim steps.count(step => canvas.neighbor(at, step) == other) <= 1
}

pub spec fn color_beside(canvas: Canvas, placements: [Placement], at: Point, step: Step) -> Color? {
  color_at(placements, try canvas.neighbor(at, step))
}

pub spec fn colors_around(canvas: Canvas, placements: [Placement], at: Point) -> [Color] {
  steps.filter_map(step => color_beside(canvas, placements, at, step))
}

// Whether `spot` is an empty, open pixel with a painted neighbor, and has their average color.
pub spec fn is_on_edge(canvas: Canvas, placements: [Placement], spot: Spot) -> Bool {
  around = colors_around(canvas, placements, spot.at)
  canvas.is_open(spot.at)
    and color_at(placements, spot.at) is none
    and is_average(spot.blend, around)
}

pub spec fn is_average(blend: Color, colors: [Color]) -> Bool {
  colors.size > 0
    and blend.red == rounded(colors.sum(color => color.red), colors.size)
    and blend.green == rounded(colors.sum(color => color.green), colors.size)
    and blend.blue == rounded(colors.sum(color => color.blue), colors.size)
}

pub spec fn rounded(total: Int, count: Int) -> Int {
  // It's the nearest whole number, with halves going up.
  claim if total >= 0 and count > 0 { -count < 2 * (result * count - total) <= count }

  if count > 0 { (total + count / 2) / count } else { 0 }
}

// The square of the straight-line distance between two colors in the RGB cube.
pub spec fn squared_distance(one: Color, other: Color) -> Int {
  (red, green, blue) = (one.red - other.red, one.green - other.green, one.blue - other.blue)
  red * red + green * green + blue * blue
}

// Whether `placed` is on the edge that `earlier` left, and no other spot there is closer in
// color or wins a tie. Closeness is spelled out, so that a slip in `beats` would break the proof.
pub spec fn is_best(canvas: Canvas, earlier: [Placement], placed: Placement) -> Bool {
  any chosen: Spot {
    chosen.at == placed.at
      and is_on_edge(canvas, earlier, chosen)
      and placed.mismatch == squared_distance(placed.color, chosen.blend)
      and every other: Spot {
        if is_on_edge(canvas, earlier, other) {
          placed.mismatch <= squared_distance(placed.color, other.blend)
            and not other.match_for(placed.color).beats(chosen.match_for(placed.color))
        }
      }
  }
}

// Whether `placed` puts the next color on an empty, open pixel: a starting point while any are
// left, and after that the best spot on the edge.
pub spec fn is_right_for(
  plan: Plan,
  color: Color,
  earlier: [Placement],
  placed: Placement,
) -> Bool {
  placed.color == color
    and plan.canvas.is_open(placed.at)
    and color_at(earlier, placed.at) is none
    and if plan.starts.get(earlier.size) is some(start) {
      placed.at == start and placed.mismatch == 0
    } else {
      is_best(plan.canvas, earlier, placed)
    }
}
