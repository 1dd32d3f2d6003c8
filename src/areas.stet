// Finds a canvas's areas, and which of them no starting point can reach.
part proofs/areas

import ./canvas { Canvas, steps }
import ./grid { Grid, Point, point }
import ./routes { can_reach, has_area, is_joined }
import ./rules { are_neighbors }

// Open pixels that are joined to each other. `first` is the first of them in reading order.
pub data Area { first: Point, pixel_count: Int }

// Whether `areas` has each area that `starts` can't reach, once and with its size, and no other.
pub spec fn are_walled_off(canvas: Canvas, starts: [Point], areas: [Area]) -> Bool {
  are_cut_off = every area in areas {
    canvas.is_open(area.first)
      and not can_reach(canvas, starts, area.first)
      and has_area(canvas, area.first, area.pixel_count)
  }

  are_apart = every n, area in areas { not is_in_any(canvas, areas[..n], area.first) }
  are_all = every at: Point {
    if canvas.is_open(at) {
      can_reach(canvas, starts, at) or is_in_any(canvas, areas, at)
    }
  }

  are_cut_off and are_apart and are_all
}

pub spec fn is_in_any(canvas: Canvas, areas: [Area], at: Point) -> Bool {
  any area in areas { is_joined(canvas, area.first, at) }
}

pub fn walled_off_areas(canvas: Canvas, starts: [Point]) -> List<Area> {
  claim are_walled_off(canvas, starts, result)

  var unreached = copy canvas.open
  for start in starts { _ = flood(canvas, start, edit unreached) }

  var areas = List<Area>()
  for y in 0..canvas.open.size.height {
    for x in 0..canvas.open.size.width {
      invariant has_none_before(unreached, x, y)

      invariant every at: Point {
        unreached.get(at)
          == (canvas.is_open(at)
            and not can_reach(canvas, starts, at)
            and not is_in_any(canvas, areas, at))
      }

      invariant every area in areas {
        canvas.is_open(area.first)
          and not can_reach(canvas, starts, area.first)
          and has_area(canvas, area.first, area.pixel_count)
      }

      first = point(x, y)
      if unreached.get(first) {
        areas.push(Area { first, pixel_count: flood(canvas, first, edit unreached).pixel_count })
      }
    }
  }

  areas
}

// Clears and returns every pixel of `unlisted` that's joined to `from`.
pub fn list_area(canvas: Canvas, from: Point, edit unlisted: Grid<Bool>) -> List<Point> {
  proved require marks_whole_areas(canvas, unlisted)

  flood(canvas, from, edit unlisted, is_listing: true).pixels else never
}

data Flooded { pixel_count: Int, pixels: List<Point>? }

// Clears and counts every pixel of `unreached` that's joined to `from`. They're only listed on
// request, since a large area's would take hundreds of megabytes.
fn flood(
  canvas: Canvas,
  from: Point,
  edit unreached: Grid<Bool>,
  is_listing: Bool = false,
) -> Flooded {
  proved require marks_whole_areas(canvas, unreached)
  claim marks_whole_areas(canvas, unreached)
  claim every at: Point {
    unreached.get(at) == ((old unreached).get(at) and not is_joined(canvas, from, at))
  }

  claim (result.pixel_count > 0) == (old unreached).get(from)
  claim if result.pixel_count > 0 { has_area(canvas, from, result.pixel_count) }
  claim (result.pixels is not none) == is_listing
  claim if result.pixels is some(listed) and result.pixel_count > 0 {
    listed.size > 0 and every at: Point { listed.has(at) == is_joined(canvas, from, at) }
  }

  if not unreached.get(from) {
    proof routes.routes_stay_inside(canvas, from, at => not unreached.get(at))
    return Flooded { pixel_count: 0, pixels: if is_listing { List<Point>() } else { none } }
  }

  var waiting = Deque<Point>(), count = 0, pixels = List<Point>()
  unreached.set(from, false)
  waiting.push_back(from)

  // The first `count` of these are done, and the rest are waiting.
  spec var found: List<Point> = [from]
  proof routes.joined_to_itself(canvas, from)
  while waiting.pop_front() is some(at) {
    invariant 0 <= count <= found.size and waiting.items() == found[count..]
    invariant has_flooded(canvas, from, found, old unreached, unreached)
    invariant every n in 0..count { has_none_around(canvas, unreached, found[n]) }
    decreases grid.max_pixels - count

    proof pixels_are_limited(canvas, found)
    count += 1
    if is_listing { pixels.push(at) }
    for done, step in steps {
      invariant 1 <= count <= found.size and waiting.items() == found[count..]
      invariant has_flooded(canvas, from, found, old unreached, unreached)
      invariant every n in 0..count - 1 { has_none_around(canvas, unreached, found[n]) }
      invariant found[count - 1] == at
      invariant if is_listing { pixels == found[..count] }
      invariant every n in 0..done {
        if canvas.neighbor(at, steps[n]) is some(next) { not unreached.get(next) }
      }

      if canvas.neighbor(at, step) is some(next) and unreached.get(next) {
        // A step leads to a neighbor, so the route to `at` goes on to `next`.
        proof rules.steps_find_each_neighbor_once(canvas, at, next)
        proof routes.joined_to_neighbor(canvas, from, at, next)
        unreached.set(next, false)
        waiting.push_back(next)
        spec found += [next]
      }
    }

    prove every next: Point {
      if are_neighbors(canvas, at, next) { not unreached.get(next) }
    } by {
      rules.steps_find_each_neighbor_once(canvas, at, next)
    }
  }

  proof routes.routes_stay_inside(canvas, from, at => found.has(at))
  proof routes.area_is_counted(canvas, from, found)
  Flooded { pixel_count: count, pixels: if is_listing { pixels } else { none } }
}
