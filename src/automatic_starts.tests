import random
import ./canvas { Shape }
import ./grid { Dimensions }
import ./plan { Plan }
import ./stencil { Stencil }

// Moving the middle of an even side would change kept prints.
test "the default start is nearest to the middle pixel, and the first such in reading order" {
  for width in 2..=24 {
    for height in 2..=24 {
      canvas = Canvas(Dimensions { width, height }, :ring)
      var open = List<Point>()
      canvas.open.size.each_point(at => if canvas.is_open(at) { open.push(at) })
      expect default_start(canvas)
        == open.min_by(at => (at.x - width / 2).pow(2) + (at.y - height / 2).pow(2))
    }
  }
}

test "an area that reaches all four sides is given the default start" {
  shape = each(Shape.rectangle, Shape.oval, Shape.ring)
  for width in 8..=20 {
    for height in 8..=20 {
      canvas = Canvas(Dimensions { width, height }, shape)
      expect added_starts(canvas, []) == Plan(canvas, []).starts
    }
  }
}

// Finds areas by their sides alone, since a corner only joins pixels that two sides do too.
fn model_added_starts(open: [Point], chosen: [Point]) -> List<Point> {
  var areas = List<List<Point>>()
  for at in open {
    joined =
      areas.filter(area => area.has(point(at.x - 1, at.y)) or area.has(point(at.x, at.y - 1)))
    areas.retain(area => not joined.has(area))
    areas.push(open.filter(other => other == at or joined.any(area => area.has(other))))
  }

  areas.sort_by(area => (area[0].y, area[0].x))
  areas.filter(area => not chosen.any(start => area.has(start))).map(area => {
    columns = Set.of(area.map(at => at.x)).keys().sorted()
    rows = Set.of(area.map(at => at.y)).keys().sorted()
    (x, y) = (columns[columns.size / 2], rows[rows.size / 2])
    area.sorted_by(at => (at.x - x).pow(2) + (at.y - y).pow(2))[0]
  })
}

type Side = Int where 1 <= it <= 11
type Tenths = Int where 0 <= it <= 10

test "the added starts are the model's, and complete any plan" (
  shape: Shape,
  width: Side,
  height: Side,
  darkness: Tenths,
  seed: Int,
) {
  size = Dimensions { width, height }
  var rng = random.new(seed), dark = grid.filled(size, false), canvas = Canvas(size, shape)
  size.each_point(at => dark.set(at, rng.below(10) < darkness))
  canvas.add_stencil(Stencil { dark, is_inverted: false })

  var open = List<Point>()
  size.each_point(at => if canvas.is_open(at) { open.push(at) })
  for chosen in [List<Point>(), open.filter(_ => rng.below(8) == 0)] {
    added = added_starts(canvas, chosen)
    expect added == model_added_starts(open, chosen)
    if not open.is_empty() { expect Plan(canvas, chosen + added).starts == chosen + added }
  }
}
