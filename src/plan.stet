// Checks, before any work begins, that the bloom can fill its canvas.
import ./canvas { Canvas, steps }
import ./grid { Grid, Point, point }
import ./routes { can_reach, has_area, is_joined }
import ./rules { are_neighbors }

// A canvas that a bloom can fill from its starting points.
pub type Plan { pub readonly canvas: Canvas, pub readonly starts: List<Point> }
  claim are_usable(@canvas, @starts)
  // No area is walled off without a starting point.
  claim every at: Point {
    if @canvas.is_open(at) { can_reach(@canvas, @starts, at) }
  }

spec fn are_usable(canvas: Canvas, starts: [Point]) -> Bool {
  starts.all_distinct(start => start) and every start in starts { canvas.is_open(start) }
}

// Open pixels that are joined to each other. `first` is the first of them in reading order.
pub data Area { first: Point, pixels: Int }

pub type Refusal =
  | nothing_open
  | start_off_canvas(Point)
  | start_not_open(Point)
  | start_repeated(Point)
  | walled_off(List<Area>)

// With no `chosen` starting points, the bloom starts as near to the middle as it can.
pub fn Plan.new(take canvas: Canvas, chosen: [Point]) -> Plan {
  starts: List<Point> = if chosen.is_empty() { [middlemost(canvas)] } else { copy chosen }
  check_starts(canvas, starts)
  areas = walled_off_areas(canvas, starts)
  if not areas.is_empty() { fail Refusal.walled_off(areas) }
  Plan { canvas, starts }
}

fn middlemost(canvas: Canvas) -> Point {
  size = canvas.open.size
  var best: Point? = none, best_distance = Int.max_value()
  size.each_point(at => {
    (across, down) = (size.width / 2 - at.x, size.height / 2 - at.y)
    distance = across * across + down * down
    if canvas.is_open(at) and distance < best_distance { (best, best_distance) = (at, distance) }
  })

  best else fail Refusal.nothing_open
}

fn check_starts(canvas: Canvas, starts: [Point]) {
  claim if succeeds { are_usable(canvas, starts) }

  var seen = Set<Point>()
  for start in starts {
    if not canvas.open.size.contains(start) { fail Refusal.start_off_canvas(start) }
    if not canvas.is_open(start) { fail Refusal.start_not_open(start) }
    if seen.has(start) { fail Refusal.start_repeated(start) }
    seen.add(start)
  }
}

// Whether `areas` has each area that `starts` can't reach, once and with its size, and no other.
spec fn are_walled_off(canvas: Canvas, starts: [Point], areas: [Area]) -> Bool {
  are_cut_off = every area in areas {
    canvas.is_open(area.first)
      and not can_reach(canvas, starts, area.first)
      and has_area(canvas, area.first, area.pixels)
  }

  are_apart = every n, area in areas { not is_in_any(canvas, areas[..n], area.first) }
  are_all = every at: Point {
    if canvas.is_open(at) {
      can_reach(canvas, starts, at) or is_in_any(canvas, areas, at)
    }
  }

  are_cut_off and are_apart and are_all
}

spec fn is_in_any(canvas: Canvas, areas: [Area], at: Point) -> Bool {
  any area in areas { is_joined(canvas, area.first, at) }
}

fn walled_off_areas(canvas: Canvas, starts: [Point]) -> List<Area> {
  claim are_walled_off(canvas, starts, result)

  var unreached = copy canvas.open
  for done, start in starts {
    invariant marks_whole_areas(canvas, unreached)
    invariant every at: Point {
      unreached.get(at) == (canvas.is_open(at) and not can_reach(canvas, starts[..done], at))
    }

    _ = flood(canvas, start, edit unreached)
  }

  var areas = List<Area>()
  for y in 0..canvas.open.size.height {
    invariant every at: Point {
      if unreached.get(at) { at.y >= y }
    }

    for x in 0..canvas.open.size.width {
      invariant marks_whole_areas(canvas, unreached)
      invariant every at: Point {
        if unreached.get(at) { at.y > y or (at.y == y and at.x >= x) }
      }

      invariant every at: Point {
        unreached.get(at)
          == (canvas.is_open(at)
            and not can_reach(canvas, starts, at)
            and not is_in_any(canvas, areas, at))
      }

      invariant every area in areas {
        canvas.is_open(area.first)
          and not can_reach(canvas, starts, area.first)
          and has_area(canvas, area.first, area.pixels)
      }

      invariant every n, area in areas { not is_in_any(canvas, areas[..n], area.first) }

      first = point(x, y)
      pixels = flood(canvas, first, edit unreached)
      proof routes.joined_to_itself(canvas, first)
      if pixels > 0 { areas.push(Area { first, pixels }) }
    }
  }

  areas
}

// Whether `marked` has only open pixels, and either all or none of each area's.
spec fn marks_whole_areas(canvas: Canvas, marked: Grid<Bool>) -> Bool {
  marked.size == canvas.open.size
    and (every at: Point {
      if marked.get(at) { canvas.is_open(at) }
    })
    and every at: Point {
      every next: Point {
        if are_neighbors(canvas, at, next) { marked.get(at) == marked.get(next) }
      }
    }
}

// Clears every pixel of `unreached` that's joined to `from`, and returns how many there were.
fn flood(canvas: Canvas, from: Point, edit unreached: Grid<Bool>) -> Int {
  proved require marks_whole_areas(canvas, unreached)
  claim marks_whole_areas(canvas, unreached)
  claim every at: Point {
    unreached.get(at) == ((old unreached).get(at) and not is_joined(canvas, from, at))
  }

  claim (result > 0) == (old unreached).get(from)
  claim if result > 0 { has_area(canvas, from, result) }

  if not unreached.get(from) {
    proof routes.routes_stay_inside(canvas, from, at => not unreached.get(at))
    return 0
  }

  var waiting = Deque<Point>(), count = 0
  unreached.set(from, false)
  waiting.push_back(from)

  // The first `count` of these are done, and the rest are waiting.
  spec var found: List<Point> = [from]
  proof routes.joined_to_itself(canvas, from)
  while waiting.pop_front() is some(at) {
    invariant 0 <= count <= found.size and waiting.items() == found[count..] and found.has(from)
    invariant unreached.size == canvas.open.size and found.all_distinct(pixel => pixel)
    invariant every pixel in found {
      is_joined(canvas, from, pixel) and (old unreached).get(pixel)
    }

    invariant every pixel: Point {
      unreached.get(pixel) == ((old unreached).get(pixel) and not found.has(pixel))
    }

    invariant every n in 0..count {
      every next: Point {
        if are_neighbors(canvas, found[n], next) { not unreached.get(next) }
      }
    }

    count += 1
    for done, step in steps {
      invariant 1 <= count <= found.size
        and waiting.items() == found[count..]
        and found.has(from)
        and found[count - 1] == at
      invariant unreached.size == canvas.open.size and found.all_distinct(pixel => pixel)
      invariant every pixel in found {
        is_joined(canvas, from, pixel) and (old unreached).get(pixel)
      }

      invariant every pixel: Point {
        unreached.get(pixel) == ((old unreached).get(pixel) and not found.has(pixel))
      }

      invariant every n in 0..count - 1 {
        every next: Point {
          if are_neighbors(canvas, found[n], next) { not unreached.get(next) }
        }
      }

      invariant every n in 0..done {
        if canvas.neighbor(at, steps[n]) is some(next) { not unreached.get(next) }
      }

      if canvas.neighbor(at, step) is some(next) and unreached.get(next) {
        proof rules.steps_find_each_neighbor_once(canvas, at, next)
        proof routes.joined_to_neighbor(canvas, from, at, next)
        unreached.set(next, false)
        waiting.push_back(next)
        spec found += [next]
      }
    }

    prove every next: Point {
      if are_neighbors(canvas, at, next) { not unreached.get(next) }
    } by {
      rules.steps_find_each_neighbor_once(canvas, at, next)
    }
  }

  proof routes.routes_stay_inside(canvas, from, at => found.has(at))
  proof routes.area_is_counted(canvas, from, found)
  count
}
