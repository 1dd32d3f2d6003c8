// Checks, before any work begins, that the bloom can fill its canvas.
import ./canvas { Canvas, steps }
import ./grid { Grid, Point }

// A canvas whose open pixels can all be reached from its starting points. Only `Plan.new` makes
// one.
pub type Plan { pub readonly canvas: Canvas, pub readonly starts: List<Point> }

// Open pixels that are joined to each other. `first` is the first of them in reading order.
pub data Area { first: Point, pixels: Int }

pub type Refusal =
  | nothing_open
  | start_off_canvas(Point)
  | start_not_open(Point)
  | start_repeated(Point)
  | walled_off(List<Area>)

// With no `chosen` starting points, the bloom starts as near to the middle as it can.
pub fn Plan.new(take canvas: Canvas, chosen: [Point]) -> Plan {
  starts: List<Point> = if chosen.is_empty() { [middlemost(canvas)] } else { copy chosen }
  check_starts(canvas, starts)
  areas = walled_off_areas(canvas, starts)
  if not areas.is_empty() { fail Refusal.walled_off(areas) }
  Plan { canvas, starts }
}

fn middlemost(canvas: Canvas) -> Point {
  size = canvas.open.size
  var best: Point? = none, best_distance = Int.max_value()
  size.each_point(at => {
    (across, down) = (size.width / 2 - at.x, size.height / 2 - at.y)
    distance = across * across + down * down
    if canvas.is_open(at) and distance < best_distance { (best, best_distance) = (at, distance) }
  })

  best else fail Refusal.nothing_open
}

fn check_starts(canvas: Canvas, starts: [Point]) {
  var seen = Set<Point>()
  for start in starts {
    if not canvas.open.size.contains(start) { fail Refusal.start_off_canvas(start) }
    if not canvas.is_open(start) { fail Refusal.start_not_open(start) }
    if seen.has(start) { fail Refusal.start_repeated(start) }
    seen.add(start)
  }
}

fn walled_off_areas(canvas: Canvas, starts: [Point]) -> List<Area> {
  var unreached = copy canvas.open
  for start in starts { _ = flood(canvas, start, edit unreached) }

  var areas = List<Area>()
  canvas.open.size.each_point(first => {
    pixels = flood(canvas, first, edit unreached)
    if pixels > 0 { areas.push(Area { first, pixels }) }
  })

  areas
}

// Clears every pixel of `unreached` that's joined to `from`, and returns how many there were.
fn flood(canvas: Canvas, from: Point, edit unreached: Grid<Bool>) -> Int {
  if not unreached.get(from) { return 0 }

  var waiting = Deque<Point>(), count = 0
  unreached.set(from, false)
  waiting.push_back(from)
  while waiting.pop_front() is some(at) {
    count += 1
    for step in steps {
      if canvas.neighbor(at, step) is some(next) and unreached.get(next) {
        unreached.set(next, false)
        waiting.push_back(next)
      }
    }
  }

  count
}
