// Draws grids as text, for tests to compare.
import ./grid { Grid }

// A # is a pixel where the bloom grows: one that's open, dark or painted. Any other is a dot.
pub fn sketch(pixels: Grid<Bool>, between_rows: Str = " ") -> Text {
  sketch_with(pixels, between_rows, is_marked => if is_marked { '#' } else { '.' })
}

pub fn sketch_with<T: Plain>(pixels: Grid<T>, between_rows: Str, mark: fn(T) -> Char) -> Text {
  marks = pixels.cells.map(pixel => "{mark(pixel)}")
  marks.chunks(pixels.size.width).map(row => row.join("")).join(between_rows)
}
