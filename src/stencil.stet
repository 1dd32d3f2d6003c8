// The artist's own outline for a print, stretched to fit the canvas.
import ./grid { Dimensions, Grid, Length, Point, point }

pub data Stencil { dark: Grid<Bool>, is_inverted: Bool }

// `at` is a pixel of a canvas that has this `size`.
pub fn Stencil.leaves_open(self, size: Dimensions, at: Point) -> Bool {
  require size.contains(at)
  claim any under: Point {
    @dark.size.contains(under)
      and holds_center(under.x, @dark.size.width, at.x, size.width)
      and holds_center(under.y, @dark.size.height, at.y, size.height)
      and result == if @is_inverted { not @dark.get(under) } else { @dark.get(under) }
  }

  x = under_center(at.x, size.width, @dark.size.width)
  y = under_center(at.y, size.height, @dark.size.height)
  @dark.get(point(x, y)) != @is_inverted
}

// Whether index / count <= (position + 1/2) / length < (index + 1) / count, in exact fractions.
spec fn holds_center(index: Int, count: Int, position: Int, length: Int) -> Bool {
  2 * index * length <= (2 * position + 1) * count < 2 * (index + 1) * length
}

// Which of the stencil's columns or rows is under the center of the canvas's.
fn under_center(position: Int, canvas_length: Length, stencil_length: Length) -> Int {
  require 0 <= position < canvas_length
  claim 0 <= result < stencil_length
  claim holds_center(result, stencil_length, position, canvas_length)

  (2 * position + 1) * stencil_length / (2 * canvas_length)
}

test "a center on a boundary takes the later pixel" {
  expect List.filled_by(2, x => under_center(x, 2, 4)) == [1, 3]
  expect List.filled_by(3, x => under_center(x, 3, 2)) == [0, 1, 1]
}

test "the longest sides stretch exactly" {
  longest = grid.max_pixels
  expect under_center(longest - 1, longest, longest) == longest - 1
  expect under_center(longest - 1, longest, 1) == 0
  expect under_center(0, 1, longest) == longest / 2
}
