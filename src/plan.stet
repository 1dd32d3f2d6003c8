// Checks, before any work begins, that the bloom can fill its canvas.
part proofs/plan

import ./areas { Area, are_walled_off, has_none_before, is_in_any, list_area, walled_off_areas }
import ./canvas { Canvas }
import ./grid { Point, point }
import ./routes { can_reach, is_joined }

// A canvas that a bloom can fill from its starting points.
pub type Plan { pub readonly canvas: Canvas, pub readonly starts: List<Point> }
  claim are_usable(@canvas, @starts)
  // No area is walled off without a starting point.
  claim every at: Point {
    if @canvas.is_open(at) { can_reach(@canvas, @starts, at) }
  }

spec fn are_usable(canvas: Canvas, starts: [Point]) -> Bool {
  starts.all_distinct(start => start) and every start in starts { canvas.is_open(start) }
}

pub type Refusal =
  | nothing_open
  | start_off_canvas(Point)
  | start_not_open(Point)
  | start_repeated(Point)
  | walled_off(areas: List<Area>, default_start: Point?)  // There's no default if any was chosen.

spec fn Refusal.is_true_of(self, canvas: Canvas, starts: [Point]) -> Bool {
  match self {
    :nothing_open => every at: Point { not canvas.is_open(at) }
    :start_off_canvas(at) => starts.has(at) and not canvas.open.size.contains(at)
    :start_not_open(at) => starts.has(at) and not canvas.is_open(at)
    :start_repeated(at) => any n, start in starts { start == at and starts[..n].has(at) }
    :walled_off(areas, _) => areas.size > 0 and are_walled_off(canvas, starts, areas)
  }
}

// The starting points that the artist is told to add.
spec fn Refusal.advice(self) -> [Point] {
  :walled_off(areas, default_start) = self else return []
  firsts = areas.map(area => area.first)
  if default_start is some(start) { firsts + [start] } else { firsts }
}

spec fn can_fill(canvas: Canvas, starts: [Point]) -> Bool {
  starts.size > 0 and are_usable(canvas, starts) and every at: Point {
    if canvas.is_open(at) { can_reach(canvas, starts, at) }
  }
}

pub fn Plan.new(take canvas: Canvas, chosen: [Point]) -> Plan {
  claim if succeeds {
    result.canvas == canvas and result.starts == starting_points(canvas, chosen)
  }

  // Every refusal is for a true reason, so a canvas that can be filled is accepted.
  claim if fails reason { reason.is_true_of(canvas, starting_points(canvas, chosen)) }
  claim succeeds == can_fill(canvas, starting_points(canvas, chosen))

  // An artist who follows the advice isn't refused again.
  claim if fails reason {
    if reason is :walled_off(_, _) { can_fill(canvas, chosen + reason.advice()) }
  }

  claim never panics
  claim terminates

  // A stencil that closes everything is a likelier mistake than a starting point, so it comes
  // first.
  if canvas.has_stencil and canvas.is_all_closed() { fail Refusal.nothing_open }

  starts = starting_points(canvas, chosen)
  if starts.is_empty() { fail Refusal.nothing_open }
  check_starts(canvas, starts)
  areas = walled_off_areas(canvas, starts)
  if not areas.is_empty() {
    default_start: Point? = if chosen.is_empty() { starts[0] } else { none }
    proof first_pixels_complete_the_starts(canvas, starts, areas)
    fail Refusal.walled_off(areas, default_start)
  }

  Plan { canvas, starts }
}

// With none `chosen`, the bloom starts as near to the middle as it can.
fn starting_points(canvas: Canvas, chosen: [Point]) -> List<Point> {
  claim if not chosen.is_empty() { result == chosen }
  claim if chosen.is_empty() { result.size <= 1 and are_usable(canvas, result) }

  if chosen.is_empty() and middlemost(canvas) is some(middle) { [middle] } else { copy chosen }
}

fn middlemost(canvas: Canvas) -> Point? {
  claim if result is some(middle) {
    canvas.is_open(middle)
  } else {
    every at: Point { not canvas.is_open(at) }
  }

  size = canvas.open.size
  var best: Point? = none, best_distance = Int.max_value()
  for y in 0..size.height {
    for x in 0..size.width {
      invariant if best is some(middle) {
        canvas.is_open(middle)
      } else {
        best_distance == Int.max_value() and has_none_before(canvas.open, x, y)
      }

      at = point(x, y)
      (across, down) = (size.width / 2 - x, size.height / 2 - y)
      distance = across * across + down * down
      if canvas.is_open(at) and distance < best_distance { (best, best_distance) = (at, distance) }
    }
  }

  best
}

// A starting point for each area that has none of `chosen`.
pub fn added_starts(canvas: Canvas, chosen: [Point]) -> List<Point> {
  claim every at: Point {
    if canvas.is_open(at) {
      can_reach(canvas, chosen, at) or can_reach(canvas, result, at)
    }
  }

  // Each is the only start in its area.
  claim every n, start in result {
    canvas.is_open(start)
      and not can_reach(canvas, chosen, start)
      and not can_reach(canvas, result[..n], start)
  }

  claim every start in result { is_middle_of_its_area(canvas, start) }
  claim never panics
  claim terminates

  areas = walled_off_areas(canvas, chosen)
  var unlisted = copy canvas.open, added = List<Point>()
  for done, area in areas {
    invariant every at: Point {
      unlisted.get(at) == (canvas.is_open(at) and not is_in_any(canvas, areas[..done], at))
    }

    middle = middle_of(list_area(canvas, area.first, edit unlisted))
    proof routes.joined_pixels_share_an_area(canvas, area.first, middle)
    added.push(middle)
  }

  proof any_pixel_starts_its_area(canvas, chosen, areas, added)
  added
}

// With the added starts, a canvas is only refused for a fault in the chosen ones, or for being
// empty.
pub proof fn added_starts_are_enough(canvas: Canvas, chosen: [Point]) {
  claim if added_starts(canvas, chosen) returns added {
    if are_usable(canvas, chosen) and (any at: Point { canvas.is_open(at) }) {
      can_fill(canvas, chosen + added)
    }
  }

  prove every at: Point {
    if canvas.is_open(at) { is_joined(canvas, at, at) }
  } by {
    routes.joined_to_itself(canvas, at)
  }
}

spec fn is_middle_of_its_area(canvas: Canvas, start: Point) -> Bool {
  any pixels: List<Point> {
    is_middle_of(start, pixels)
      and every at: Point { pixels.has(at) == is_joined(canvas, start, at) }
  }
}

spec fn is_middle_of(start: Point, pixels: [Point]) -> Bool {
  opaque

  any box: Bounds {
    box.fit(pixels) and every other in pixels { box.prefer(start, other) }
  }
}

spec data Bounds { left: Int, top: Int, right: Int, bottom: Int }

spec fn Bounds.fit(self, pixels: [Point]) -> Bool {
  (every at in pixels { @left <= at.x <= @right and @top <= at.y <= @bottom })
    and (any at in pixels { at.x == @left })
    and (any at in pixels { at.x == @right })
    and (any at in pixels { at.y == @top })
    and (any at in pixels { at.y == @bottom })
}

// Whether `one` is nearer to the middle pixel than `other` is, or as near and no later.
spec fn Bounds.prefer(self, one: Point, other: Point) -> Bool {
  (x, y) = (@left + (@right - @left + 1) / 2, @top + (@bottom - @top + 1) / 2)
  ours = (one.x - x) * (one.x - x) + (one.y - y) * (one.y - y)
  theirs = (other.x - x) * (other.x - x) + (other.y - y) * (other.y - y)
  ours < theirs or (ours == theirs and (one.y < other.y or (one.y == other.y and one.x <= other.x)))
}

// The pixel that's nearest the middle of the smallest box around them all. Searching the box itself
// would be slow for nested outlines, whose boxes overlap.
fn middle_of(pixels: [Point]) -> Point {
  require not pixels.is_empty()
  proved require every at in pixels { 0 <= at.x < grid.max_pixels and 0 <= at.y < grid.max_pixels }
  claim pixels.has(result)
  claim is_middle_of(result, pixels)

  var low = pixels[0], high = pixels[0]
  for at in pixels {
    low = Point { x: min(low.x, at.x), y: min(low.y, at.y) }
    high = Point { x: max(high.x, at.x), y: max(high.y, at.y) }
  }

  spec box = Bounds { left: low.x, top: low.y, right: high.x, bottom: high.y }
  prove box.fit(pixels)
  (x, y) = ((Int(low.x) + high.x + 1) / 2, (Int(low.y) + high.y + 1) / 2)
  middle =
    pixels.min_by(at => ((at.x - x) * (at.x - x) + (at.y - y) * (at.y - y), at.y, at.x)) else never
  prove every other in pixels { box.prefer(middle, other) }
  middle
}

fn check_starts(canvas: Canvas, starts: [Point]) {
  claim if succeeds { are_usable(canvas, starts) }
  claim if fails reason { reason.is_true_of(canvas, starts) }

  var seen = Set<Point>()
  for done, start in starts {
    invariant every at: Point { seen.has(at) == starts[..done].has(at) }

    if not canvas.open.size.contains(start) { fail Refusal.start_off_canvas(start) }
    if not canvas.is_open(start) { fail Refusal.start_not_open(start) }
    if seen.has(start) { fail Refusal.start_repeated(start) }
    seen.add(start)
  }
}
