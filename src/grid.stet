// A rectangle of values, one for each pixel.

// Four times as many pixels as there are colors, which leaves room for a shape and its walls.
pub const max_pixels = 1 << 26

pub type Length = Int where 1 <= it <= max_pixels
pub data Dimensions { width: Length, height: Length } where width * height <= max_pixels

// The top left pixel is 0,0.
pub data Point { x: i32, y: i32 }

pub Dimensions is Shown {
  fn text(self) -> Text { "{@width}x{@height}" }
}

pub Point is Shown {
  fn text(self) -> Text { "{@x},{@y}" }
}

pub Dimensions is FromText {
  misfit = "must be like 640x480, with at most 67,108,864 pixels in all"

  fn read(text: Str) -> Dimensions? {
    (across, down) = text.cut('x')
    width = try Length.of(try across.to_int())
    height = try Length.of(try (try down).to_int())
    if width * height <= max_pixels { Dimensions { width, height } } else { none }
  }
}

pub Point is FromText {
  misfit = "must be a point, like 20,300"

  fn read(text: Str) -> Point? {
    (x, y) = text.cut(',')
    Point { x: try i32.of(try x.to_int()), y: try i32.of(try (try y).to_int()) }
  }
}

pub fn point(x: Int, y: Int) -> Point { Point { x: i32(x), y: i32(y) } }

pub fn Dimensions.contains(self, at: Point) -> Bool { 0 <= at.x < @width and 0 <= at.y < @height }

// Calls `visit` on every pixel, in reading order.
pub fn Dimensions.each_point(self, visit: fn(Point)) {
  for y in 0..@height {
    for x in 0..@width { visit(point(x, y)) }
  }
}

// `cells` is in reading order.
pub type Grid<T> { pub readonly size: Dimensions, pub readonly cells: List<T>, blank: T }
  claim @cells.size == @size.width * @size.height

// Every point starts as `blank`, and those that are off the grid stay so.
pub fn filled<T: Plain>(size: Dimensions, blank: T) -> Grid<T> {
  claim result.size == size
  claim every at: Point { identical(result.get(at), blank) }

  Grid { size, cells: List.filled(size.width * size.height, blank), blank }
}

pub fn Grid.get<T: Plain>(self, at: Point) -> T {
  if @size.contains(at) { @cells[@size.position(at)] } else { @blank }
}

pub fn Grid.set<T: Plain>(edit self, at: Point, value: T) {
  require @size.contains(at)
  claim @size == old @size
  claim every other: Point {
    identical(@get(other), if other == at { value } else { (old self).get(other) })
  }

  @cells[@size.position(at)] = value
}

pub fn Dimensions.position(self, at: Point) -> Int { Int(at.y) * @width + at.x }

test "a grid doesn't wrap around its sides" {
  var numbers = filled(Dimensions { width: 3, height: 2 }, 0)
  numbers.set(point(0, 1), 7)
  expect numbers.cells == [0, 0, 0, 7, 0, 0]
  expect numbers.get(point(0, 1)) == 7
  expect numbers.get(each(point(3, 0), point(-1, 1), point(0, 2), point(0, -1))) == 0
}
