import ./canvas { Shape, Wall }
import ./color { rgb }
import ./deck { Dealing }
import ./grid { Dimensions, point }
import ./plan { Refusal }

fn gray(level: u8) -> Color { rgb(level, level, level) }

test "each color goes beside its nearest relatives" {
  strip = Canvas(Dimensions { width: 5, height: 1 }, :rectangle)
  placements = grow(Plan(strip, [point(0, 0), point(4, 0)]), [
    gray(0),
    gray(200),
    gray(190),
    gray(20),
    gray(100),
  ])
  expect placements.map(placed => placed.at.x) == [0, 4, 3, 1, 2]
  expect placements.map(placed => placed.mismatch) == [0, 0, 300, 1200, 75]
}

// The model keeps no edge and no index. It works out every pixel afresh for each color, and shares
// only the order of ties with the real code.
fn model(canvas: Canvas, starts: [Point], colors: [Color]) -> List<Placement> {
  var open = Set<Point>(), placements = List<Placement>()
  canvas.open.size.each_point(at => if canvas.is_open(at) { open.add(at) })
  var painted = Map<Point, Color>()
  for turn, color in colors {
    best = if turn < starts.size {
      Placement { at: starts[turn], color, mismatch: 0 }
    } else {
      choices = open.keys().filter_map(at => model_choice(open, painted, at, color))
      choices.min_by(choice => (choice.mismatch, edge.tie_rank(choice.at)))
        else panic("the edge is empty")
    }

    painted[best.at] = color
    placements.push(best)
  }

  placements
}

fn model_choice(
  open: Set<Point>,
  painted: Map<Point, Color>,
  at: Point,
  color: Color,
) -> Placement? {
  if painted.has(at) { return none }

  var around = List<Color>()
  for x in at.x - 1..=at.x + 1 {
    for y in at.y - 1..=at.y + 1 {
      is_through_wall = not open.has(point(x, at.y)) and not open.has(point(at.x, y))
      if painted.get(point(x, y)) is some(found) and not is_through_wall { around.push(found) }
    }
  }

  if around.is_empty() { return none }

  mismatch = model_miss(around.map(other => other.red), color.red)
    + model_miss(around.map(other => other.green), color.green)
    + model_miss(around.map(other => other.blue), color.blue)
  Placement { at, color, mismatch }
}

fn model_miss(levels: [u8], level: u8) -> Int {
  mean = (F64(levels.sum(other => Int(other))) / F64(levels.size)).round().to_int()
    else panic("not a number")
  (mean - level).pow(2)
}

// Adds a starting point to each area that's reported as walled off.
fn plan_for_every_area(canvas: Canvas) -> Plan? {
  Plan(canvas, []) catch refusal {
    :walled_off(areas, default_start) = refusal else return none
    middle = default_start else panic("no starting point was chosen")
    starts = areas.map(area => area.first) + [middle]
    Plan(canvas, starts) catch _ { panic("every area has a starting point") }
  }
}

fn check_against_model(plan: Plan, dealing: Dealing) {
  colors = deck.deal(plan.canvas.open_count(), none, dealing).colors
  placements = grow(plan, colors)
  expect placements == model(plan.canvas, plan.starts, colors)

  filled = Set.of(placements.map(placed => placed.at))
  plan.canvas.open.size.each_point(at => { expect filled.has(at) == plan.canvas.is_open(at) })
}

type Few = Int where 1 <= it <= 8

test "any small canvas grows as the model says" (
  width: Few,
  height: Few,
  shape: Shape,
  walls: List<(Few, Few, Few, Few)>,
  dealing: Dealing,
) {
  var canvas = Canvas(Dimensions { width, height }, shape)
  for (x, y, to_x, to_y) in walls {
    canvas.add_wall(Wall { corners: [point(x - 1, y - 1), point(to_x - 1, to_y - 1)] }, 1)
  }

  if plan_for_every_area(canvas) is some(plan) {
    check_against_model(plan, dealing)
  } else {
    expect canvas.open_count() == 0
  }
}

test "a canvas with a long edge and starting points that touch grows as the model says" {
  var canvas = Canvas(Dimensions { width: 22, height: 18 }, :rectangle)
  canvas.add_wall(Wall { corners: [point(3, 2), point(14, 15)] }, 1)
  plan = Plan(canvas, [point(5, 12), point(6, 12), point(15, 5), point(20, 16)])
  check_against_model(plan, Dealing { order: each(deck.Order.all) })
}
