import random
import ./canvas { Shape, Wall }
import ./grid { Dimensions, point }
import ./stencil { Stencil }

fn blank(shape: Shape = :rectangle) -> Canvas { Canvas(Dimensions { width: 7, height: 5 }, shape) }

fn walled(corners: [(Int, Int)]) -> Canvas {
  var canvas = blank()
  canvas.add_wall(Wall { corners: corners.map(((x, y)) => point(x, y)) }, 1)
  canvas
}

fn area(x: Int, y: Int, pixel_count: Int) -> Area { Area { first: point(x, y), pixel_count } }

test "the bloom starts at the open pixel nearest the middle, unless it's told otherwise" {
  expect Plan(blank(), []).starts == [point(3, 2)]
  expect Plan(blank(:ring), []).starts == [point(3, 1)]
  expect Plan(blank(), [point(6, 4), point(0, 0)]).starts == [point(6, 4), point(0, 0)]
}

// Moving the middle of an even side would change kept prints.
test "the default start is nearest to the middle pixel, and the first such in reading order" {
  for width in 2..=24 {
    for height in 2..=24 {
      canvas = Canvas(Dimensions { width, height }, :ring)
      var open = List<Point>()
      canvas.open.size.each_point(at => if canvas.is_open(at) { open.push(at) })
      expect middlemost(canvas)
        == open.min_by(at => (at.x - width / 2).pow(2) + (at.y - height / 2).pow(2))
    }
  }
}

test "a starting point has to be an open pixel of its own" {
  expect Plan(blank(), [point(7, 0)]) fails Refusal.start_off_canvas(point(7, 0))
  expect Plan(blank(:oval), [point(0, 0)]) fails Refusal.start_not_open(point(0, 0))
  expect Plan(blank(), [point(1, 1), point(2, 2), point(1, 1)]) fails Refusal.start_repeated(
    point(1, 1)
  )
}

test "a canvas that's all wall is refused" {
  var canvas = blank()
  canvas.add_wall(Wall { corners: [point(0, 2), point(6, 2)] }, 5)
  expect Plan(canvas, []) fails Refusal.nothing_open
}

test "every walled-off area without a starting point is reported" {
  three_rooms = walled([(1, 0), (1, 9), (4, 9), (4, 0)])
  expect Plan(three_rooms, []) fails Refusal.walled_off(
    [area(0, 0, 5), area(5, 0, 10)],
    point(3, 2),
  )
  expect Plan(three_rooms, [point(0, 4), point(6, 0)]) fails Refusal.walled_off(
    [area(2, 0, 10)],
    none,
  )
  expect Plan(three_rooms, [point(0, 4), point(6, 0), point(2, 2)]).starts.size == 3
}

test "a gap of one pixel lets the bloom through, and a thin, slanted wall doesn't" {
  expect Plan(walled([(1, 0), (1, 3)]), []).starts.size == 1
  expect Plan(walled([(0, 0), (4, 4)]), []) fails Refusal.walled_off([area(0, 1, 10)], point(3, 2))
}

test "a wall from top to bottom holds at any slant" {
  canvas = walled([(each(1..6), 0), (each(1..6), 4)])
  expect Plan(canvas, [point(0, 0)]) fails Refusal.walled_off([_], none)
}

test "an area that reaches all four sides is given the default start" {
  shape = each(Shape.rectangle, Shape.oval, Shape.ring)
  for width in 8..=20 {
    for height in 8..=20 {
      canvas = Canvas(Dimensions { width, height }, shape)
      expect added_starts(canvas, []) == Plan(canvas, []).starts
    }
  }
}

// Finds areas by their sides alone, since a corner only joins pixels that two sides do too.
fn model_added_starts(open: [Point], chosen: [Point]) -> List<Point> {
  var areas = List<List<Point>>()
  for at in open {
    joined =
      areas.filter(area => area.has(point(at.x - 1, at.y)) or area.has(point(at.x, at.y - 1)))
    areas.retain(area => not joined.has(area))
    areas.push(open.filter(other => other == at or joined.any(area => area.has(other))))
  }

  areas.sort_by(area => (area[0].y, area[0].x))
  areas.filter(area => not chosen.any(start => area.has(start))).map(area => {
    columns = Set.of(area.map(at => at.x)).keys().sorted()
    rows = Set.of(area.map(at => at.y)).keys().sorted()
    (x, y) = (columns[columns.size / 2], rows[rows.size / 2])
    area.sorted_by(at => (at.x - x).pow(2) + (at.y - y).pow(2))[0]
  })
}

type Side = Int where 1 <= it <= 11
type Tenths = Int where 0 <= it <= 10

test "the added starts are the model's, and complete any plan" (
  shape: Shape,
  width: Side,
  height: Side,
  darkness: Tenths,
  seed: Int,
) {
  size = Dimensions { width, height }
  var rng = random.new(seed), dark = grid.filled(size, false), canvas = Canvas(size, shape)
  size.each_point(at => dark.set(at, rng.below(10) < darkness))
  canvas.add_stencil(Stencil { dark, is_inverted: false })

  var open = List<Point>()
  size.each_point(at => if canvas.is_open(at) { open.push(at) })
  for chosen in [List<Point>(), open.filter(_ => rng.below(8) == 0)] {
    added = added_starts(canvas, chosen)
    expect added == model_added_starts(open, chosen)
    if not open.is_empty() { expect Plan(canvas, chosen + added).starts == chosen + added }
  }
}
