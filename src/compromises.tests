import ./grid { Length }
import ./sketches { sketch_with }

const white = rgb(255, 255, 255)
const cyan = rgb(0, 220, 255)
const faint_black = rgb(16, 16, 32)

// A row of black pixels that were placed from left to right.
fn row(mismatches: [Mismatch]) -> List<Placement> {
  List.filled_by(mismatches.size, x => Placement {
    at: point(x, 0),
    color: rgb(0, 0, 0),
    mismatch: mismatches[x],
  })
}

expect worst(row([0, 5, 9, 5, 1]), 3).map(placed => placed.at.x) == [2, 1, 3]

test "the worst are the first of a full sort" (mismatches: List<Mismatch>, count: u8) {
  placements = row(mismatches)
  in_order = placements.filter(placed => placed.mismatch > 0).sorted_by(placed => -placed.mismatch)
  expect worst(placements, count) == in_order.first_items(count)
}

test "a worse match glows brighter, and the worst is white" {
  cells = map(Dimensions { width: 6, height: 1 }, row([0, 100, 900, 3600, 10_000]), []).cells
  for x in 0..4 { expect cells[x].lightness() < cells[x + 1].lightness() }
  expect cells[4] == white and cells[5] == closed_color
}

test "nothing glows if nothing was a compromise" {
  expect map(Dimensions { width: 1, height: 1 }, row([0]), []).cells == [rgb(16, 16, 32)]
}

test "a ring stops at the canvas's edge, and doesn't hide another ringed pixel" {
  placements = row([0, 0, 0, 9, 0, 9, 0])
  cells = map(Dimensions { width: 7, height: 1 }, placements, worst(placements, 2)).cells
  expect cells[1] == ring_color and cells[3] == white and cells[5] == white
  expect cells.count(color => color == ring_color) == 1
}

// A black bloom that fills the picture, with a compromise at each of `poor`, and no other.
fn ringed_map(width: Length, height: Length, poor: [Point]) -> Grid<Color> {
  size = Dimensions { width, height }
  var placements = List<Placement>()
  size.each_point(at => {
    placements.push(Placement {
      at,
      color: rgb(0, 0, 0),
      mismatch: if poor.has(at) { 9 } else { 0 },
    })
  })

  map(size, placements, worst(placements, 5))
}

// A * is a white pixel, an o is a ring's, and a dot is one that doesn't glow.
fn mark(color: Color) -> Char {
  marks: Map<Color, Char> = Map.of_pairs([(white, '*'), (cyan, 'o'), (faint_black, '.')])
  marks.get(color) else '?'
}

test "rings go round their pixels, cross each other, and are cut off at every side" {
  picture = ringed_map(15, 8, [point(0, 0), point(6, 3), point(8, 4), point(14, 7)])
  expect sketch_with(picture, "\n", mark) == """
    *.o............
    ..o.ooooo......
    ooo.o.ooooo....
    ....o.*.o.o....
    ....o.o.*.o....
    ....ooooo.o.ooo
    ......ooooo.o..
    ............o.*
    """
}

test "a ring is round, and grows with the shorter side of the picture" {
  (width, height, inner, outer) = each((200, 64, 3, 4), (63, 200, 2, 3), (512, 512, 10, 12))
  picture = ringed_map(width, height, [point(20, 30)])
  picture.size.each_point(at => {
    radius = (Int(at.x - 20).pow(2) + Int(at.y - 30).pow(2)).isqrt()
    expected = if radius == 0 {
      white
    } else if inner <= radius < outer {
      cyan
    } else {
      faint_black
    }

    expect picture.get(at) == expected
  })
}

test "each pixel glows in its own place, by its distance as a share of the worst" {
  placements = [
    Placement { at: point(2, 1), color: white, mismatch: 0 },
    Placement { at: point(0, 1), color: rgb(0, 0, 0), mismatch: 20 * 20 },
    Placement { at: point(3, 0), color: rgb(0, 0, 0), mismatch: 100 * 100 },
    Placement { at: point(1, 0), color: rgb(0, 255, 0), mismatch: 45 * 45 },
    Placement { at: point(3, 1), color: rgb(0, 0, 0), mismatch: 80 * 80 },
  ]

  black = rgb(0, 0, 0)
  cells = map(Dimensions { width: 4, height: 2 }, placements, []).cells
  expect cells[..4] == [black, rgb(255, 102, 56), black, white]
  expect cells[4..] == [rgb(146, 16, 32), black, rgb(58, 58, 74), rgb(255, 255, 85)]
}
