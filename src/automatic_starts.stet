// The starting points that the program chooses: the default one, and those that --auto-start adds.
import ./areas { Area, are_walled_off, has_none_before, is_in_any, list_area, walled_off_areas }
import ./canvas { Canvas }
import ./grid { Point, point }
import ./routes { can_reach, is_joined }

// The open pixel that's nearest the middle of the whole canvas.
pub fn default_start(canvas: Canvas) -> Point? {
  claim if result is some(start) {
    canvas.is_open(start)
  } else {
    every at: Point { not canvas.is_open(at) }
  }

  size = canvas.open.size
  middle = middle_of_box(point(0, 0), point(size.width - 1, size.height - 1))
  var best: Point? = none, best_distance = Int.max_value()
  for y in 0..size.height {
    for x in 0..size.width {
      invariant if best is some(start) {
        canvas.is_open(start)
      } else {
        best_distance == Int.max_value() and has_none_before(canvas.open, x, y)
      }

      at = point(x, y)
      distance = squared_distance(at, middle)
      if canvas.is_open(at) and distance < best_distance { (best, best_distance) = (at, distance) }
    }
  }

  best
}

// A starting point for each area that has none of `chosen`.
pub fn added_starts(canvas: Canvas, chosen: [Point]) -> List<Point> {
  claim every at: Point {
    if canvas.is_open(at) {
      can_reach(canvas, chosen, at) or can_reach(canvas, result, at)
    }
  }

  // Each is the only start in its area.
  claim every n, start in result {
    canvas.is_open(start)
      and not can_reach(canvas, chosen, start)
      and not can_reach(canvas, result[..n], start)
  }

  claim every start in result { is_middle_of_its_area(canvas, start) }
  claim never panics
  claim terminates

  if canvas.is_all_closed() { return [] }  // This is much quicker than searching it for areas.

  areas = walled_off_areas(canvas, chosen)
  var unlisted = copy canvas.open, added = List<Point>()
  for done, area in areas {
    invariant every at: Point {
      unlisted.get(at) == (canvas.is_open(at) and not is_in_any(canvas, areas[..done], at))
    }

    start = start_for_area(list_area(canvas, area.first, edit unlisted))
    proof routes.joined_pixels_share_an_area(canvas, area.first, start)
    added.push(start)
  }

  proof any_pixel_starts_its_area(canvas, chosen, areas, added)
  added
}

// The pixel that's nearest the middle of the smallest box around them all. Searching the box itself
// would be slow for nested outlines, whose boxes overlap.
fn start_for_area(pixels: [Point]) -> Point {
  require not pixels.is_empty()
  proved require every at in pixels { 0 <= at.x < grid.max_pixels and 0 <= at.y < grid.max_pixels }
  claim pixels.has(result)
  claim is_middle_of(result, pixels)

  var low = pixels[0], high = pixels[0]
  for at in pixels {
    low = Point { x: min(low.x, at.x), y: min(low.y, at.y) }
    high = Point { x: max(high.x, at.x), y: max(high.y, at.y) }
  }

  spec box = Bounds { left: low.x, top: low.y, right: high.x, bottom: high.y }
  prove box.fit(pixels)
  middle = middle_of_box(low, high)
  start = pixels.min_by(at => (squared_distance(at, middle), at.y, at.x)) else never
  prove every other in pixels { box.prefer(start, other) }
  start
}

// The middle of an even side is the pixel just right of or below its true center.
fn middle_of_box(top_left: Point, bottom_right: Point) -> Point {
  point((Int(top_left.x) + bottom_right.x + 1) / 2, (Int(top_left.y) + bottom_right.y + 1) / 2)
}

fn squared_distance(one: Point, other: Point) -> Int {
  (across, down) = (Int(one.x) - other.x, Int(one.y) - other.y)
  across * across + down * down
}

spec fn is_middle_of_its_area(canvas: Canvas, start: Point) -> Bool {
  any pixels: List<Point> {
    is_middle_of(start, pixels)
      and every at: Point { pixels.has(at) == is_joined(canvas, start, at) }
  }
}

spec fn is_middle_of(start: Point, pixels: [Point]) -> Bool {
  opaque

  any box: Bounds {
    box.fit(pixels) and every other in pixels { box.prefer(start, other) }
  }
}

spec data Bounds { left: Int, top: Int, right: Int, bottom: Int }

spec fn Bounds.fit(self, pixels: [Point]) -> Bool {
  (every at in pixels { @left <= at.x <= @right and @top <= at.y <= @bottom })
    and (any at in pixels { at.x == @left })
    and (any at in pixels { at.x == @right })
    and (any at in pixels { at.y == @top })
    and (any at in pixels { at.y == @bottom })
}

// Whether `one` is nearer to the middle pixel than `other` is, or as near and no later.
spec fn Bounds.prefer(self, one: Point, other: Point) -> Bool {
  (x, y) = (@left + (@right - @left + 1) / 2, @top + (@bottom - @top + 1) / 2)
  ours = (one.x - x) * (one.x - x) + (one.y - y) * (one.y - y)
  theirs = (other.x - x) * (other.x - x) + (other.y - y) * (other.y - y)
  ours < theirs or (ours == theirs and (one.y < other.y or (one.y == other.y and one.x <= other.x)))
}

proof fn any_pixel_starts_its_area(canvas: Canvas, chosen: [Point], areas: [Area], added: [Point]) {
  require are_walled_off(canvas, chosen, areas), added.size == areas.size
  require every n, area in areas { is_joined(canvas, area.first, added[n]) }
  claim every at: Point {
    if canvas.is_open(at) {
      can_reach(canvas, chosen, at) or can_reach(canvas, added, at)
    }
  }

  claim every n, start in added {
    not can_reach(canvas, chosen, start) and not can_reach(canvas, added[..n], start)
  }

  prove every n, area in areas {
    every at: Point {
      is_joined(canvas, area.first, at) == is_joined(canvas, added[n], at)
    }
  } by {
    routes.joined_pixels_share_an_area(canvas, area.first, added[n])
  }

  prove every n, area in areas {
    every from: Point {
      if is_joined(canvas, from, added[n]) { is_joined(canvas, from, area.first) }
    }
  } by {
    routes.joined_to_itself(canvas, area.first)
    routes.joined_pixels_share_an_area(canvas, from, added[n])
  }
}
