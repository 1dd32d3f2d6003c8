// What it means for pixels to be joined, or walled off from each other. Only proofs use this.
import ./canvas { Canvas }
import ./grid { Point }
import ./rules { are_neighbors }

spec data Route { pixels: List<Point> }

// Whether the route goes from `from` to `to`, and always from a pixel to its neighbor.
spec fn Route.joins(self, canvas: Canvas, from: Point, to: Point) -> Bool {
  canvas.is_open(from)
    and @pixels.first() == from
    and @pixels.last() == to
    and every n in 1..@pixels.size { are_neighbors(canvas, @pixels[n - 1], @pixels[n]) }
}

pub spec fn is_joined(canvas: Canvas, from: Point, to: Point) -> Bool {
  opaque

  claim if result { canvas.is_open(from) and canvas.is_open(to) }

  any route: Route { route.joins(canvas, from, to) }
}

pub spec fn can_reach(canvas: Canvas, starts: [Point], at: Point) -> Bool {
  any start in starts { is_joined(canvas, start, at) }
}

spec data Listing { pixels: List<Point> }

spec fn Listing.is_area_of(self, canvas: Canvas, from: Point) -> Bool {
  @pixels.all_distinct(at => at)
    and every at: Point { @pixels.has(at) == is_joined(canvas, from, at) }
}

// Whether exactly `count` pixels are joined to `from`.
pub spec fn has_area(canvas: Canvas, from: Point, count: Int) -> Bool {
  opaque

  any listing: Listing {
    listing.is_area_of(canvas, from) and listing.pixels.size == count
  }
}

pub proof fn area_is_counted(canvas: Canvas, from: Point, pixels: [Point]) {
  require pixels.all_distinct(at => at)
  require every at: Point { pixels.has(at) == is_joined(canvas, from, at) }
  claim has_area(canvas, from, pixels.size)
}

pub proof fn joined_to_itself(canvas: Canvas, at: Point) {
  claim if canvas.is_open(at) { is_joined(canvas, at, at) }

  prove if canvas.is_open(at) { Route { pixels: [at] }.joins(canvas, at, at) }
}

pub proof fn joined_to_neighbor(canvas: Canvas, from: Point, at: Point, next: Point) {
  require is_joined(canvas, from, at), are_neighbors(canvas, at, next)
  claim is_joined(canvas, from, next)

  prove every route: Route {
    if route.joins(canvas, from, at) { is_joined(canvas, from, next) }
  } by {
    prove Route { pixels: route.pixels + [next] }.joins(canvas, from, next)
  }
}

// If no step leads out of some set of pixels, then no route does.
pub proof fn routes_stay_inside(canvas: Canvas, from: Point, is_inside: fn(Point) -> Bool) {
  require is_inside(from)
  require every at: Point {
    every next: Point {
      if is_inside(at) and are_neighbors(canvas, at, next) { is_inside(next) }
    }
  }

  claim every to: Point {
    if is_joined(canvas, from, to) { is_inside(to) }
  } by {
    prove every route: Route {
      if route.joins(canvas, from, to) { is_inside(to) }
    } by {
      prove every n in 0..route.pixels.size { is_inside(route.pixels[n]) }
    }
  }
}

proof fn routes_chain(canvas: Canvas, from: Point, via: Point) {
  require is_joined(canvas, from, via)
  claim every to: Point {
    if is_joined(canvas, via, to) { is_joined(canvas, from, to) }
  }

  prove every at: Point {
    every next: Point {
      if is_joined(canvas, from, at) and are_neighbors(canvas, at, next) {
        is_joined(canvas, from, next)
      }
    }
  } by {
    joined_to_neighbor(canvas, from, at, next)
  }

  routes_stay_inside(canvas, via, at => is_joined(canvas, from, at))
}

// Any pixel of an area can stand for it.
pub proof fn joined_pixels_share_an_area(canvas: Canvas, one: Point, other: Point) {
  require is_joined(canvas, one, other)
  claim every at: Point { is_joined(canvas, one, at) == is_joined(canvas, other, at) }

  // A route can be walked backward, a step at a time.
  prove every at: Point {
    every next: Point {
      if is_joined(canvas, at, one) and are_neighbors(canvas, at, next) {
        is_joined(canvas, next, one)
      }
    }
  } by {
    joined_to_itself(canvas, next)
    joined_to_neighbor(canvas, next, next, at)
    routes_chain(canvas, next, at)
  }

  routes_stay_inside(canvas, one, at => is_joined(canvas, at, one))
  routes_chain(canvas, one, other)
  routes_chain(canvas, other, one)
}
