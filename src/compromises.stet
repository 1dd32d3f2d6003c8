// Finds the colors that had to settle for a poor match, and maps them.
import ./color { Color, Mismatch, rgb }
import ./grid { Dimensions, Grid, Point, point }
import ./growth { Placement }

// Whether `listed` are compromises from `placements`, the worst first and none twice, and none
// that's left out is worse than any of them.
pub spec fn are_worst_of(listed: [Placement], placements: [Placement]) -> Bool {
  are_real = every placed in listed { placements.has(placed) and placed.mismatch > 0 }
  are_in_order = every n, placed in listed {
    every above in 0..n { listed[above].mismatch >= placed.mismatch }
  }

  has_no_repeats =
    listed.all_distinct(placed => placed.at) or not placements.all_distinct(placed => placed.at)
  none_is_worse = every other in placements {
    listed.has(other) or every placed in listed { other.mismatch <= placed.mismatch }
  }

  are_real and are_in_order and has_no_repeats and none_is_worse
}

// Returns up to `count` placements with the largest mismatches, the worst first. Of two that are
// equally bad, the earlier comes first. A starting point or a perfect match is no compromise.
pub fn worst(placements: [Placement], count: Size) -> List<Placement> {
  claim result.size == min(count, placements.count(placed => placed.mismatch > 0))
  claim are_worst_of(result, placements)

  var kept = List<Placement>()
  for done, placed in placements {
    invariant kept.size == min(count, placements[..done].count(other => other.mismatch > 0))
    invariant are_worst_of(kept, placements[..done])
    invariant kept.size == count
      or every other in placements[..done] { other.mismatch == 0 or kept.has(other) }

    if placed.mismatch == 0 { continue }
    rank = kept.find_where(other => other.mismatch < placed.mismatch) else kept.size
    kept.insert(rank, placed)
    kept.truncate(count)
  }

  kept
}

pub fn distance(mismatch: Mismatch) -> F64 { F64(mismatch).sqrt() }

const closed_color = rgb(0, 0, 0)
const ring_color = rgb(0, 220, 255)

// Draws the bloom in faint blue-gray, with each pixel glowing by how poor its match was, and a ring
// around each of `ringed`.
pub fn map(size: Dimensions, placements: [Placement], ringed: [Placement]) -> Grid<Color> {
  var largest: Mismatch = 1
  for placed in placements { largest = max(largest, placed.mismatch) }

  var picture = grid.filled(size, closed_color)
  for placed in placements {
    picture.set(placed.at, glow(placed.color, distance(placed.mismatch) / distance(largest)))
  }

  for placed in ringed { draw_ring(edit picture, placed.at) }

  // One ring may have crossed the pixel that another points out.
  for placed in ringed {
    picture.set(placed.at, glow(placed.color, distance(placed.mismatch) / distance(largest)))
  }

  picture
}

// As `heat` goes from 0 to 1, a faint copy of `color` turns red, then yellow, then white.
fn glow(color: Color, heat: F64) -> Color {
  faint = 16 + color.lightness() / 6
  Color {
    red: max(faint, ramp(heat, 0.0, 0.35)),
    green: max(faint, ramp(heat, 0.25, 0.75)),
    blue: max(faint + 16, ramp(heat, 0.7, 1.0)),
  }
}

// Rises from 0 to 255 as `heat` goes from `from` to `to`.
fn ramp(heat: F64, from: F64, to: F64) -> u8 {
  u8((255.0 * (heat - from) / (to - from)).round().to_int_clamped(0, 255))
}

fn draw_ring(edit picture: Grid<Color>, center: Point) {
  // A ring grows with the picture, so that it can be seen when the whole map is on a screen.
  inner = 2 + min(picture.size.width, picture.size.height) / 64
  outer = inner + 1 + inner / 6
  for y in -outer..=outer {
    for x in -outer..=outer {
      at = point(center.x + x, center.y + y)
      is_on_ring = inner * inner <= x * x + y * y < outer * outer
      if is_on_ring and picture.size.contains(at) { picture.set(at, ring_color) }
    }
  }
}
