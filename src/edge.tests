import random
import ./grid { point }

fn random_color(edit rng: random.Rng, levels: Int) -> Color {
  channels = List.filled_by(3, _ => u8(rng.below(levels) * 255 / (levels - 1)))
  rgb(channels[0], channels[1], channels[2])
}

fn best_by_looking_at_all(spots: [Spot], color: Color) -> Match? {
  spots
    .map(spot => Match { spot, mismatch: spot.blend.mismatch(color) })
    .min_by(found => (found.mismatch, tie_rank(found.spot.at)))
}

expect Edge().best_match(rgb(1, 2, 3)) is none

// With 2 levels, dozens of spots share one color. With 5, many tie from different leaves.
test "the index agrees with a plain list as the edge swells and empties" {
  levels = each(2, 5, 256)
  var rng = random.new(each(0..4)), edge = Edge(), spots = List<Spot>()
  for n in 0..500 {
    spot = Spot { at: point(n % 30, n / 30), blend: random_color(edit rng, levels) }
    edge.add(spot)
    spots.push(spot)
    color = random_color(edit rng, 9)
    expect edge.best_match(color) == best_by_looking_at_all(spots, color)
  }

  while not spots.is_empty() {
    edge.remove(spots.swap_remove(rng.below(spots.size)))
    color = random_color(edit rng, 9)
    expect edge.best_match(color) == best_by_looking_at_all(spots, color)
  }

  expect edge == Edge()
}

test "a tie goes to the same pixel whichever joined the edge first" {
  darker = Spot { at: point(4, 1), blend: rgb(90, 90, 90) }
  lighter = Spot { at: point(2, 7), blend: rgb(110, 110, 110) }
  var edge = Edge()
  for spot in each([darker, lighter], [lighter, darker]) { edge.add(spot) }
  expect edge.best_match(rgb(100, 100, 100)) == Match { spot: lighter, mismatch: 300 }
}

test "ties go in the order that they always have, out to the far pixels of the largest canvases" {
  numbers = List.filled_by(16, n => n)
  expect numbers.sorted_by(n => tie_rank(point(n % 4, n / 4)))
    == [0, 9, 13, 15, 6, 1, 4, 11, 7, 2, 3, 14, 10, 12, 8, 5]

  far = [point(4095, 4095), point(67_108_863, 0), point(0, 67_108_863)]
  expect far.map(at => tie_rank(at))
    == [(464_620_574, 4095, 4095), (3_709_989_350, 0, 67_108_863), (1_464_207_709, 67_108_863, 0)]
}
