// Grows a bloom, one color at a time.
import ./canvas { Canvas, steps }
import ./color { Color, Mismatch }
import ./edge { Edge, Match, Spot }
import ./grid { Grid, Point }
import ./plan { Plan }

// Where a color went, and how far it was from its neighbors then. That's 0 at a starting point.
pub data Placement { at: Point, color: Color, mismatch: Mismatch }

// Returns a placement for each color, in the order that they were dealt. The first colors go to the
// starting points.
pub fn grow(plan: Plan, colors: [Color]) -> List<Placement> {
  require colors.size == plan.canvas.open_count()

  var bloom = Bloom { cells: grid.filled(plan.canvas.open.size, Cell.untouched), edge: Edge() }
  var placements = List<Placement>()
  for turn, color in colors {
    placed = if plan.starts.get(turn) is some(start) {
      Placement { at: start, color, mismatch: 0 }
    } else {
      best =
        bloom.edge.best_match(color) else panic("a plan's starting points reach every open pixel")
      Placement { at: best.spot.at, color, mismatch: best.mismatch }
    }

    bloom.paint(plan.canvas, placed.at, color)
    placements.push(placed)
  }

  placements
}

// A pixel on the edge keeps its blend, which is needed to find it in the index again.
type Cell = untouched | on_edge(Color) | painted(Color)
type Bloom { cells: Grid<Cell>, edge: Edge }

fn Bloom.paint(edit self, canvas: Canvas, at: Point, color: Color) {
  @set(at, :painted(color))
  for step in steps {
    next = canvas.neighbor(at, step) else continue
    if @cells.get(next) is some(:painted(_)) { continue }
    blend = blend_around(@cells, canvas, next) else panic("a pixel is its neighbor's neighbor")
    @set(next, :on_edge(blend))
  }
}

// Changes a cell, and keeps the index in step with it.
fn Bloom.set(edit self, at: Point, cell: Cell) {
  if @cells.get(at) is some(:on_edge(blend)) { @edge.remove(Spot { at, blend }) }
  if cell is :on_edge(blend) { @edge.add(Spot { at, blend }) }
  @cells.set(at, cell)
}

// The average of a pixel's painted neighbors, to the nearest color, or none if it has none.
fn blend_around(cells: Grid<Cell>, canvas: Canvas, at: Point) -> Color? {
  var red = 0, green = 0, blue = 0, count = 0
  for step in steps {
    if canvas.neighbor(at, step) is some(next) and cells.get(next) is some(:painted(color)) {
      red += color.red
      green += color.green
      blue += color.blue
      count += 1
    }
  }

  if count == 0 { return none }
  Color { red: average(red, count), green: average(green, count), blue: average(blue, count) }
}

fn average(total: Int, count: Int) -> u8 { u8((total + count / 2) / count) }
