// Checks, before any work begins, that the bloom can fill its canvas.
import ./areas { Area, are_walled_off, walled_off_areas }
import ./automatic_starts { added_starts }
import ./canvas { Canvas }
import ./grid { Point }
import ./routes { can_reach, is_joined }

// A canvas that a bloom can fill from its starting points.
pub type Plan { pub readonly canvas: Canvas, pub readonly starts: List<Point> }
  claim are_usable(@canvas, @starts)
  // No area is walled off without a starting point.
  claim every at: Point {
    if @canvas.is_open(at) { can_reach(@canvas, @starts, at) }
  }

spec fn are_usable(canvas: Canvas, starts: [Point]) -> Bool {
  starts.all_distinct(start => start) and every start in starts { canvas.is_open(start) }
}

pub type Refusal =
  | nothing_open
  | start_off_canvas(Point)
  | start_not_open(Point)
  | start_repeated(Point)
  | walled_off(areas: List<Area>, default_start: Point?)  // There's no default if any was chosen.

spec fn Refusal.is_true_of(self, canvas: Canvas, starts: [Point]) -> Bool {
  match self {
    :nothing_open => every at: Point { not canvas.is_open(at) }
    :start_off_canvas(at) => starts.has(at) and not canvas.open.size.contains(at)
    :start_not_open(at) => starts.has(at) and not canvas.is_open(at)
    :start_repeated(at) => any n, start in starts { start == at and starts[..n].has(at) }
    :walled_off(areas, _) => areas.size > 0 and are_walled_off(canvas, starts, areas)
  }
}

// The starting points that the artist is told to add.
spec fn Refusal.advice(self) -> [Point] {
  :walled_off(areas, default_start) = self else return []
  firsts = areas.map(area => area.first)
  if default_start is some(start) { firsts + [start] } else { firsts }
}

spec fn can_fill(canvas: Canvas, starts: [Point]) -> Bool {
  starts.size > 0 and are_usable(canvas, starts) and every at: Point {
    if canvas.is_open(at) { can_reach(canvas, starts, at) }
  }
}

pub fn Plan.new(take canvas: Canvas, chosen: [Point]) -> Plan {
  claim if succeeds {
    result.canvas == canvas and result.starts == starting_points(canvas, chosen)
  }

  // Every refusal is for a true reason, so a canvas that can be filled is accepted.
  claim if fails reason { reason.is_true_of(canvas, starting_points(canvas, chosen)) }
  claim succeeds == can_fill(canvas, starting_points(canvas, chosen))

  // An artist who follows the advice isn't refused again.
  claim if fails reason {
    if reason is :walled_off(_, _) { can_fill(canvas, chosen + reason.advice()) }
  }

  claim never panics
  claim terminates

  // A stencil that closes everything is a likelier mistake than a starting point, so it comes
  // first.
  if canvas.has_stencil and canvas.is_all_closed() { fail Refusal.nothing_open }

  starts = starting_points(canvas, chosen)
  if starts.is_empty() { fail Refusal.nothing_open }
  check_starts(canvas, starts)
  areas = walled_off_areas(canvas, starts)
  if not areas.is_empty() {
    default_start: Point? = if chosen.is_empty() { starts[0] } else { none }
    proof first_pixels_complete_the_starts(canvas, starts, areas)
    fail Refusal.walled_off(areas, default_start)
  }

  Plan { canvas, starts }
}

// With none `chosen`, the bloom starts as near to the middle as it can.
fn starting_points(canvas: Canvas, chosen: [Point]) -> List<Point> {
  claim if not chosen.is_empty() { result == chosen }
  claim if chosen.is_empty() { result.size <= 1 and are_usable(canvas, result) }

  if chosen.is_empty() and automatic_starts.default_start(canvas) is some(start) {
    [start]
  } else {
    copy chosen
  }
}

// With the added starts, a canvas is only refused for a fault in the chosen ones, or for being
// empty.
pub proof fn added_starts_are_enough(canvas: Canvas, chosen: [Point]) {
  claim if added_starts(canvas, chosen) returns added {
    if are_usable(canvas, chosen) and (any at: Point { canvas.is_open(at) }) {
      can_fill(canvas, chosen + added)
    }
  }

  prove every at: Point {
    if canvas.is_open(at) { is_joined(canvas, at, at) }
  } by {
    routes.joined_to_itself(canvas, at)
  }
}

fn check_starts(canvas: Canvas, starts: [Point]) {
  claim if succeeds { are_usable(canvas, starts) }
  claim if fails reason { reason.is_true_of(canvas, starts) }

  var seen = Set<Point>()
  for done, start in starts {
    invariant every at: Point { seen.has(at) == starts[..done].has(at) }

    if not canvas.open.size.contains(start) { fail Refusal.start_off_canvas(start) }
    if not canvas.is_open(start) { fail Refusal.start_not_open(start) }
    if seen.has(start) { fail Refusal.start_repeated(start) }
    seen.add(start)
  }
}

proof fn first_pixels_complete_the_starts(canvas: Canvas, starts: [Point], areas: [Area]) {
  require starts.size > 0, are_usable(canvas, starts), are_walled_off(canvas, starts, areas)
  claim can_fill(canvas, starts + areas.map(area => area.first))
  claim can_fill(canvas, areas.map(area => area.first) + starts)

  prove every at: Point {
    if canvas.is_open(at) { is_joined(canvas, at, at) }
  } by {
    routes.joined_to_itself(canvas, at)
  }
}
