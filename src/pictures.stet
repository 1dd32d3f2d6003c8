// Draws what grew.
import ./color { Color }
import ./grid { Dimensions, Grid, Point }
import ./growth { Placement }
import ./rules { color_at }

// Paints the placements on `paper`, which shows wherever there's none.
pub fn painting(size: Dimensions, paper: Color, placements: [Placement]) -> Grid<Color> {
  claim result.size == size
  claim every at: Point { result.get(at) == (color_at(placements, at) else paper) }

  var picture = grid.filled(size, paper)
  for placed in placements { picture.set(placed.at, placed.color) }

  picture
}

// The placements that had been made by stage `number` of `count`. The stages are evenly spaced
// between the empty canvas and the finished bloom.
pub fn stage(placements: [Placement], number: Size, count: Size) -> [Placement] {
  require number <= count

  placements[..placements.size.mul_div(number, count + 1, :floor) else never]
}

// Encodes a picture as a binary PPM file.
pub fn ppm(picture: Grid<Color>) -> List<u8> {
  var bytes = concat(["P6\n{picture.size.width} {picture.size.height}\n255\n"])
  for color in picture.cells { bytes.extend([color.red, color.green, color.blue]) }
  bytes
}
