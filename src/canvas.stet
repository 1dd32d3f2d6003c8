// Which pixels are open for painting, and which of them touch.
import ./grid { Dimensions, Grid, Length, Point, point }
import ./stencil { Stencil }

pub type Shape = rectangle | oval | ring | diamond

// A line through each of its corners in turn. It may run off the canvas.
pub data Wall { corners: List<Point> } where corners.size >= 2

pub Wall is Shown {
  fn text(self) -> Text { @corners.map(corner => "{corner}").join(":") }
}

pub Wall is FromText {
  misfit = "must be two or more points, like 0,100:300,100:300,250"

  fn read(text: Str) -> Wall? {
    var corners = List<Point>()
    for corner in text.split(':') { corners.push(try Point.read(corner)) }
    if corners.size >= 2 { Wall { corners } } else { none }
  }
}

pub type Canvas { pub readonly open: Grid<Bool>, pub readonly has_stencil: Bool = false }
  claim every at: Point {
    if @open.get(at) { @open.size.contains(at) }
  }

pub fn Canvas.new(size: Dimensions, shape: Shape) -> Canvas {
  var open = grid.filled(size, false)
  size.each_point(at => {
    open.set(at, shape.covers(from_middle(at.x, size.width), from_middle(at.y, size.height)))
  })

  Canvas { open }
}

// Where a pixel's center lies, between -1 at one side of the canvas and 1 at the other.
fn from_middle(position: Int, length: Length) -> F64 {
  F64(2 * position + 1 - length) / F64(length)
}

const ring_hole_radius = 0.4

fn Shape.covers(self, x: F64, y: F64) -> Bool {
  match self {
    :rectangle => true
    :oval => x * x + y * y <= 1.0
    :ring => ring_hole_radius * ring_hole_radius <= x * x + y * y <= 1.0
    :diamond => x.abs() + y.abs() <= 1.0
  }
}

pub fn Canvas.add_stencil(edit self, cutout: Stencil) {
  claim @open.size == old @open.size
  claim every at: Point {
    @is_open(at) == ((old self).is_open(at) and cutout.leaves_open(@open.size, at))
  }

  @has_stencil = true
  size = @open.size
  for y in 0..size.height {
    for x in 0..size.width {
      invariant every at: Point {
        is_ahead = at.y > y or (at.y == y and at.x >= x)
        @open.get(at) == ((old self).is_open(at) and (is_ahead or cutout.leaves_open(size, at)))
      }

      if not cutout.leaves_open(size, point(x, y)) { @open.set(point(x, y), false) }
    }
  }
}

pub fn Canvas.add_wall(edit self, wall: Wall, width: Length) {
  for at in 1..wall.corners.size { @close_along(wall.corners[at - 1], wall.corners[at], width) }
}

fn Canvas.close_along(edit self, from: Point, to: Point, width: Length) {
  // A wall of even width is centered between pixels, or it would come out one too thick.
  shift = if width % 2 == 0 { 0.5 } else { 0.0 }
  run = (F64(to.x) - F64(from.x), F64(to.y) - F64(from.y))
  (left, right) = span(from.x, to.x, width / 2, @open.size.width)
  (top, bottom) = span(from.y, to.y, width / 2, @open.size.height)
  for y in top..bottom {
    for x in left..right {
      offset = (F64(x - from.x) + shift, F64(y - from.y) + shift)
      if is_near_segment(offset, run, F64(width) / 2.0) { @open.set(point(x, y), false) }
    }
  }
}

// The part of 0..length that's between `a` and `b`, or within `margin` of them.
fn span(a: Int, b: Int, margin: Int, length: Length) -> (Int, Int) {
  (max(min(a, b) - margin, 0), min(max(a, b) + margin + 1, length))
}

// Whether `offset` is within `radius` of the segment from the origin to `run`.
fn is_near_segment(offset: (F64, F64), run: (F64, F64), radius: F64) -> Bool {
  ((x, y), (run_x, run_y)) = (offset, run)
  along = x * run_x + y * run_y
  length_squared = run_x * run_x + run_y * run_y
  if along <= 0.0 { return x * x + y * y <= radius * radius }
  if along >= length_squared {
    return (x - run_x) * (x - run_x) + (y - run_y) * (y - run_y) <= radius * radius
  }

  across = x * run_y - y * run_x
  across * across <= radius * radius * length_squared
}

pub fn Canvas.is_open(self, at: Point) -> Bool { @open.get(at) }
pub fn Canvas.open_count(self) -> Size { @open.cells.count(is_open => is_open) }

pub fn Canvas.is_all_closed(self) -> Bool {
  claim if result {
    every at: Point { not @is_open(at) }
  }

  @open_count() == 0
}

pub fn Canvas.does_paper_show(self) -> Bool {
  claim result == (@open_count() < @open.size.width * @open.size.height)
  claim every at: Point {
    if @open.size.contains(at) and not @is_open(at) { result }
  }

  @open.cells.has(false)
}

pub data Step { x: i8, y: i8 }

// The ways from a pixel to the eight around it.
pub const steps = [
  Step { x: -1, y: -1 },
  Step { x: 0, y: -1 },
  Step { x: 1, y: -1 },
  Step { x: -1, y: 0 },
  Step { x: 1, y: 0 },
  Step { x: -1, y: 1 },
  Step { x: 0, y: 1 },
  Step { x: 1, y: 1 },
]

// Returns the open pixel that's one step from `at`, if that is open too. A diagonal step needs an
// open pixel on at least one side of it, or the bloom would leak through a thin, slanted wall.
pub fn Canvas.neighbor(self, at: Point, step: Step) -> Point? {
  if not @is_open(at) { return none }

  next = Point { x: at.x + step.x, y: at.y + step.y }
  is_passable = @is_open(Point { x: next.x, y: at.y }) or @is_open(Point { x: at.x, y: next.y })
  if is_passable and @is_open(next) { next } else { none }
}
