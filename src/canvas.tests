import ./sketches { sketch }

pub fn blank(width: Length, height: Length, shape: Shape = :rectangle) -> Canvas {
  Canvas(Dimensions { width, height }, shape)
}

pub fn walled(take bare: Canvas, corners: [(Int, Int)], width: Length = 1) -> Canvas {
  var canvas = bare
  canvas.add_wall(Wall { corners: corners.map(((x, y)) => point(x, y)) }, width)
  canvas
}

expect sketch(blank(3, 2).open) == "### ###"
expect sketch(blank(7, 5, :oval).open) == ".#####. ####### ####### ####### .#####."
expect sketch(blank(7, 5, :ring).open) == ".#####. ####### ##...## ####### .#####."
expect sketch(blank(5, 5, :diamond).open) == "..#.. .###. ##### .###. ..#.."
expect blank(5, 5, :diamond).open_count() == 13

// The shapes in exact arithmetic, with lengths scaled so that the sides are `reach` from the
// middle.
fn model_covers(shape: Shape, size: Dimensions, at: Point) -> Bool {
  reach = size.width * size.height
  x = (2 * Int(at.x) + 1 - size.width).abs() * size.height
  y = (2 * Int(at.y) + 1 - size.height).abs() * size.width
  match shape {
    :rectangle => true
    :oval => x * x + y * y <= reach * reach
    :ring => 4 * reach * reach <= 25 * (x * x + y * y) <= 25 * reach * reach
    :diamond => x + y <= reach
  }
}

fn pixels_unlike_model(width: Length, height: Length, shape: Shape) -> List<Point> {
  canvas = blank(width, height, shape)
  var unlike = List<Point>()
  canvas.open.size.each_point(at => {
    if canvas.is_open(at) != model_covers(shape, canvas.open.size, at) { unlike.push(at) }
  })

  unlike
}

test "each shape has its exact outline at every small size" {
  shape = each(Shape.all)
  for width in 1..=24 {
    for height in 1..=24 { expect pixels_unlike_model(width, height, shape) == [] }
  }
}

test "each shape has its exact outline at the sizes of real prints" {
  (width, height) = each((512, 512), (641, 377), (3, 4096))
  expect pixels_unlike_model(width, height, each(Shape.all)) == []
}

// Opening these would change the prints of kept commands.
test "rounding closes some pixels whose centers are exactly on the rim of a ring's hole" {
  expect pixels_unlike_model(25, 25, :ring).map(at => "{at}").join(" ")
    == "9,8 15,8 8,9 16,9 8,15 16,15 9,16 15,16"
}

fn small_sketch(corners: [(Int, Int)], wall_width: Length) -> Text {
  sketch(walled(blank(6, 4), corners, wall_width).open)
}

test "a wall is as thick as it's asked to be" {
  expect small_sketch([(2, 0), (2, 3)], 1) == "##.### ##.### ##.### ##.###"
  expect small_sketch([(2, 0), (2, 4)], 2) == "#..### #..### #..### #..###"
  expect small_sketch([(2, 0), (2, 3)], 3) == "#...## #...## #...## #...##"
}

test "a wall turns corners, ends where it's told, and may run off the canvas" {
  expect small_sketch([(1, 1), (4, 1), (4, 2)], 1) == "###### #....# ####.# ######"
  expect small_sketch([(3, 2), (3, 2)], 1) == "###### ###### ###.## ######"
  expect small_sketch([(-9, -9), (9, 9)], 1) == ".##### #.#### ##.### ###.##"
  expect small_sketch([(-2_147_483_648, 1), (2_147_483_647, 1)], 1) == "###### ...... ###### ######"
  expect walled(blank(6, 4), [(20, 20), (30, 30)]).open_count() == 24
}

fn large_sketch(corners: [(Int, Int)], wall_width: Length) -> Text {
  sketch(walled(blank(11, 7), corners, wall_width).open, "\n")
}

test "a thick wall has round ends, level or slanted" {
  expect large_sketch([(3, 3), (7, 3)], 5) == """
    ###########
    ##.......##
    #.........#
    #.........#
    #.........#
    ##.......##
    ###########
    """
  expect large_sketch([(2, 2), (8, 4)], 3) == """
    ###########
    #...#######
    #......####
    #.........#
    ####......#
    #######...#
    ###########
    """
}

test "a wall of even width lies half a pixel up and to the left" {
  expect large_sketch([(3, 3), (8, 3)], 4) == """
    ###########
    ##.......##
    #.........#
    #.........#
    ##.......##
    ###########
    ###########
    """
  expect large_sketch([(2, 5), (9, 2)], 2) == """
    ###########
    ########..#
    #####.....#
    ###.....###
    #.....#####
    #..########
    ###########
    """
}

// Finds the nearest point of the wall's center line, in exact arithmetic. Lengths are in half
// pixels, so `width` is the wall's radius.
fn model_closes(from: Point, to: Point, width: Int, at: Point) -> Bool {
  shift = 1 - width % 2
  (x, y) = (2 * Int(at.x - from.x) + shift, 2 * Int(at.y - from.y) + shift)
  (run_x, run_y) = (2 * Int(to.x - from.x), 2 * Int(to.y - from.y))

  // That point is `share / whole` of the way along.
  whole = max(run_x * run_x + run_y * run_y, 1)
  share = (x * run_x + y * run_y).clamp(0, whole)
  (x * whole - run_x * share).pow(2) + (y * whole - run_y * share).pow(2) <= (width * whole).pow(2)
}

fn check_wall(shape: Shape, corners: [Point], width: Length) {
  bare = blank(11, 9, shape)
  var canvas = copy bare
  canvas.add_wall(Wall { corners }, width)
  canvas.open.size.each_point(at => {
    var is_wall = false
    for n in 1..corners.size {
      if model_closes(corners[n - 1], corners[n], width, at) { is_wall = true }
    }

    expect canvas.is_open(at) == (bare.is_open(at) and not is_wall)
  })
}

test "a short wall closes exactly the model's pixels, at every slant and width" {
  width = each(1..=6)
  for x in -1..=11 {
    for y in -1..=9 { check_wall(:rectangle, [point(5, 4), point(x, y)], width) }
  }
}

type Nearby = Int where -8 <= it <= 18
type Thickness = Int where 1 <= it <= 12

test "a wall with a corner closes exactly the model's pixels, on or off any shape" (
  shape: Shape,
  corners: [(Nearby, Nearby); 3],
  width: Thickness,
) {
  check_wall(shape, corners.map(((x, y)) => point(x, y)), width)
}

test "a slanted wall stays in place when its ends are very far away" {
  (x, y) = each((1, 1), (2, -1), (1, 3), (5, 2))
  width = each(1..=4)
  far = 400_000_000
  expect large_sketch([(5 - far * x, 3 - far * y), (5 + far * x, 3 + far * y)], width)
    == large_sketch([(5 - 20 * x, 3 - 20 * y), (5 + 20 * x, 3 + 20 * y)], width)
}

fn Canvas.neighbors(self, x: Int, y: Int) -> List<(i32, i32)> {
  steps.filter_map(step => @neighbor(point(x, y), step)).map(next => (next.x, next.y))
}

test "neighbors touch at a side or a corner, but not through a wall" {
  expect blank(3, 3).neighbors(1, 1).size == 8
  expect blank(3, 3).neighbors(0, 0) == [(1, 0), (0, 1), (1, 1)]
  expect walled(blank(6, 4), [(0, 0), (3, 3)]).neighbors(1, 0) == [(2, 0), (2, 1)]
}
