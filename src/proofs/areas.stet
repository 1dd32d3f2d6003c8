// Terms and lemmas for the proof that the walled-off areas are found.
part of areas

// Whether no marked pixel comes before x,y in reading order.
pub spec fn has_none_before(marked: Grid<Bool>, x: Int, y: Int) -> Bool {
  every at: Point {
    if marked.get(at) { at.y > y or (at.y == y and at.x >= x) }
  }
}

// Whether `marked` has only open pixels, and either all or none of each area's.
spec fn marks_whole_areas(canvas: Canvas, marked: Grid<Bool>) -> Bool {
  marked.size == canvas.open.size
    and (every at: Point {
      if marked.get(at) { canvas.is_open(at) }
    })
    and every at: Point {
      every next: Point {
        if are_neighbors(canvas, at, next) { marked.get(at) == marked.get(next) }
      }
    }
}

spec fn has_none_around(canvas: Canvas, marked: Grid<Bool>, at: Point) -> Bool {
  every next: Point {
    if are_neighbors(canvas, at, next) { not marked.get(next) }
  }
}

// Whether `found` is `from` and other pixels that are joined to it, each listed once, and clearing
// just those has turned `before` into `now`.
spec fn has_flooded(
  canvas: Canvas,
  from: Point,
  found: [Point],
  before: Grid<Bool>,
  now: Grid<Bool>,
) -> Bool {
  now.size == before.size
    and found.has(from)
    and found.all_distinct(at => at)
    and (every at in found { is_joined(canvas, from, at) and before.get(at) })
    and every at: Point { now.get(at) == (before.get(at) and not found.has(at)) }
}

proof fn pixels_are_limited(canvas: Canvas, pixels: [Point]) {
  require pixels.all_distinct(at => at), every at in pixels { canvas.is_open(at) }
  claim pixels.size <= grid.max_pixels

  pigeonhole_in_range(pixels, at => canvas.open.size.position(at), 0, grid.max_pixels)
}
