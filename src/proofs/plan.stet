// Lemmas for the proofs that a start in each walled-off area is enough.
part of plan

proof fn first_pixels_complete_the_starts(canvas: Canvas, starts: [Point], areas: [Area]) {
  require starts.size > 0, are_usable(canvas, starts), are_walled_off(canvas, starts, areas)
  claim can_fill(canvas, starts + areas.map(area => area.first))
  claim can_fill(canvas, areas.map(area => area.first) + starts)

  prove every at: Point {
    if canvas.is_open(at) { is_joined(canvas, at, at) }
  } by {
    routes.joined_to_itself(canvas, at)
  }
}

proof fn any_pixel_starts_its_area(canvas: Canvas, chosen: [Point], areas: [Area], added: [Point]) {
  require are_walled_off(canvas, chosen, areas), added.size == areas.size
  require every n, area in areas { is_joined(canvas, area.first, added[n]) }
  claim every at: Point {
    if canvas.is_open(at) {
      can_reach(canvas, chosen, at) or can_reach(canvas, added, at)
    }
  }

  claim every n, start in added {
    not can_reach(canvas, chosen, start) and not can_reach(canvas, added[..n], start)
  }

  prove every n, area in areas {
    every at: Point {
      is_joined(canvas, area.first, at) == is_joined(canvas, added[n], at)
    }
  } by {
    routes.joined_pixels_share_an_area(canvas, area.first, added[n])
  }

  prove every n, area in areas {
    every from: Point {
      if is_joined(canvas, from, added[n]) { is_joined(canvas, from, area.first) }
    }
  } by {
    routes.joined_to_itself(canvas, area.first)
    routes.joined_pixels_share_an_area(canvas, from, added[n])
  }
}
