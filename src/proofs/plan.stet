// Terms and lemmas for the proof that the walled-off areas are found.
part of plan

// Whether no marked pixel comes before x,y in reading order.
spec fn has_none_before(marked: Grid<Bool>, x: Int, y: Int) -> Bool {
  every at: Point {
    if marked.get(at) { at.y > y or (at.y == y and at.x >= x) }
  }
}

// Whether `marked` has only open pixels, and either all or none of each area's.
spec fn marks_whole_areas(canvas: Canvas, marked: Grid<Bool>) -> Bool {
  marked.size == canvas.open.size
    and (every at: Point {
      if marked.get(at) { canvas.is_open(at) }
    })
    and every at: Point {
      every next: Point {
        if are_neighbors(canvas, at, next) { marked.get(at) == marked.get(next) }
      }
    }
}

spec fn has_none_around(canvas: Canvas, marked: Grid<Bool>, at: Point) -> Bool {
  every next: Point {
    if are_neighbors(canvas, at, next) { not marked.get(next) }
  }
}

// Whether `found` is `from` and other pixels that are joined to it, each listed once, and clearing
// just those has turned `before` into `now`.
spec fn has_flooded(
  canvas: Canvas,
  from: Point,
  found: [Point],
  before: Grid<Bool>,
  now: Grid<Bool>,
) -> Bool {
  now.size == before.size
    and found.has(from)
    and found.all_distinct(at => at)
    and (every at in found { is_joined(canvas, from, at) and before.get(at) })
    and every at: Point { now.get(at) == (before.get(at) and not found.has(at)) }
}

proof fn pixels_are_limited(canvas: Canvas, pixels: [Point]) {
  require pixels.all_distinct(at => at), every at in pixels { canvas.is_open(at) }
  claim pixels.size <= grid.max_pixels

  pigeonhole_in_range(pixels, at => canvas.open.size.position(at), 0, grid.max_pixels)
}

proof fn first_pixels_complete_the_starts(canvas: Canvas, starts: [Point], areas: [Area]) {
  require starts.size > 0, are_usable(canvas, starts), are_walled_off(canvas, starts, areas)
  claim can_fill(canvas, starts + areas.map(area => area.first))
  claim can_fill(canvas, areas.map(area => area.first) + starts)

  prove every at: Point {
    if canvas.is_open(at) { is_joined(canvas, at, at) }
  } by {
    routes.joined_to_itself(canvas, at)
  }
}

proof fn any_pixel_starts_its_area(canvas: Canvas, chosen: [Point], areas: [Area], added: [Point]) {
  require are_walled_off(canvas, chosen, areas), added.size == areas.size
  require every n, area in areas { is_joined(canvas, area.first, added[n]) }
  claim every at: Point {
    if canvas.is_open(at) {
      can_reach(canvas, chosen, at) or can_reach(canvas, added, at)
    }
  }

  claim every n, start in added {
    not can_reach(canvas, chosen, start) and not can_reach(canvas, added[..n], start)
  }

  prove every n, area in areas {
    every at: Point {
      is_joined(canvas, area.first, at) == is_joined(canvas, added[n], at)
    }
  } by {
    routes.joined_pixels_share_an_area(canvas, area.first, added[n])
  }

  prove every n, area in areas {
    every from: Point {
      if is_joined(canvas, from, added[n]) { is_joined(canvas, from, area.first) }
    }
  } by {
    routes.joined_to_itself(canvas, area.first)
    routes.joined_pixels_share_an_area(canvas, from, added[n])
  }
}
