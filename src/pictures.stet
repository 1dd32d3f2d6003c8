// Draws what grew.
import ./color { Color }
import ./grid { Dimensions, Grid, Point }
import ./growth { Placement }
import ./rules { color_at }

// Paints the placements on `paper`, which shows wherever there's none.
pub fn painting(size: Dimensions, paper: Color, placements: [Placement]) -> Grid<Color> {
  claim result.size == size
  claim every at: Point { result.get(at) == (color_at(placements, at) else paper) }

  var picture = grid.filled(size, paper)
  for placed in placements { picture.set(placed.at, placed.color) }

  picture
}

// The placements that had been made by stage `number` of `count`. The stages are evenly spaced
// between the empty canvas and the finished bloom.
pub fn stage(placements: [Placement], number: Size, count: Size) -> [Placement] {
  require number <= count
  claim result == placements[..placements.size * number / (count + 1)]

  placements[..placements.size.mul_div(number, count + 1, :floor) else never]
}

// Whether `bytes` is a binary PPM file that has each of the picture's pixels in its place.
pub spec fn is_ppm_of(bytes: [u8], picture: Grid<Color>) -> Bool {
  opaque

  (width, height) = (picture.size.width, picture.size.height)
  header = "P6\n{width} {height}\n255\n".bytes
  bytes.size == header.size + 3 * width * height
    and header.is_prefix_of(bytes)
    and every at: Point {
      if picture.size.contains(at) {
        has_color(bytes, header.size + 3 * (at.y * width + at.x), picture.get(at))
      }
    }
}

spec fn has_color(bytes: [u8], offset: Int, color: Color) -> Bool {
  bytes.get(offset) == color.red
    and bytes.get(offset + 1) == color.green
    and bytes.get(offset + 2) == color.blue
}

pub fn ppm(picture: Grid<Color>) -> List<u8> {
  claim is_ppm_of(result, picture)

  var bytes = concat(["P6\n{picture.size.width} {picture.size.height}\n255\n"])
  spec header = bytes
  for done, color in picture.cells {
    invariant header.is_prefix_of(bytes) and bytes.size == header.size + 3 * done
    invariant every n in 0..done { has_color(bytes, header.size + 3 * n, picture.cells[n]) }

    bytes.extend([color.red, color.green, color.blue])
  }

  bytes
}
