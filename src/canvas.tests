fn blank(width: Length, height: Length, shape: Shape = :rectangle) -> Canvas {
  Canvas(Dimensions { width, height }, shape)
}

fn walled(corners: [(Int, Int)], width: Length) -> Canvas {
  var canvas = blank(6, 4)
  canvas.add_wall(Wall { corners: corners.map(((x, y)) => point(x, y)) }, width)
  canvas
}

// The rows, with . for an open pixel and # for a closed one.
fn Canvas.sketch(self) -> Text {
  marks = @open.cells.map(is_open => if is_open { "." } else { "#" })
  marks.chunks(@open.size.width).map(row => row.join("")).join(" ")
}

expect blank(3, 2).sketch() == "... ..."
expect blank(7, 5, :oval).sketch() == "#.....# ....... ....... ....... #.....#"
expect blank(7, 5, :ring).sketch() == "#.....# ....... ..###.. ....... #.....#"
expect blank(5, 5, :diamond).sketch() == "##.## #...# ..... #...# ##.##"
expect blank(5, 5, :diamond).open_count() == 13

test "a wall is as thick as it's asked to be" {
  expect walled([(2, 0), (2, 3)], 1).sketch() == "..#... ..#... ..#... ..#..."
  expect walled([(2, 0), (2, 4)], 2).sketch() == ".##... .##... .##... .##..."
  expect walled([(2, 0), (2, 3)], 3).sketch() == ".###.. .###.. .###.. .###.."
}

test "a wall turns corners, ends where it's told, and may run off the canvas" {
  expect walled([(1, 1), (4, 1), (4, 2)], 1).sketch() == "...... .####. ....#. ......"
  expect walled([(3, 2), (3, 2)], 1).sketch() == "...... ...... ...#.. ......"
  expect walled([(-9, -9), (9, 9)], 1).sketch() == "#..... .#.... ..#... ...#.."
  expect walled([(-2_147_483_648, 1), (2_147_483_647, 1)], 1).sketch()
    == "...... ###### ...... ......"
  expect walled([(20, 20), (30, 30)], 1).open_count() == 24
}

fn Canvas.neighbors(self, x: Int, y: Int) -> List<(i32, i32)> {
  steps.filter_map(step => @neighbor(point(x, y), step)).map(next => (next.x, next.y))
}

test "neighbors touch at a side or a corner, but not through a wall" {
  expect blank(3, 3).neighbors(1, 1).size == 8
  expect blank(3, 3).neighbors(0, 0) == [(1, 0), (0, 1), (1, 1)]
  expect walled([(0, 0), (3, 3)], 1).neighbors(1, 0) == [(2, 0), (2, 1)]
}
