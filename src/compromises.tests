const white = rgb(255, 255, 255)

// A row of black pixels that were placed from left to right.
fn row(mismatches: [Mismatch]) -> List<Placement> {
  List.filled_by(mismatches.size, x => Placement {
    at: point(x, 0),
    color: rgb(0, 0, 0),
    mismatch: mismatches[x],
  })
}

expect worst(row([0, 5, 9, 5, 1]), 3).map(placed => placed.at.x) == [2, 1, 3]

test "the worst are the first of a full sort" (mismatches: List<Mismatch>, count: u8) {
  placements = row(mismatches)
  in_order = placements.filter(placed => placed.mismatch > 0).sorted_by(placed => -placed.mismatch)
  expect worst(placements, count) == in_order.first_items(count)
}

test "a worse match glows brighter, and the worst is white" {
  cells = map(Dimensions { width: 6, height: 1 }, row([0, 100, 900, 3600, 10_000]), []).cells
  for x in 0..4 { expect cells[x].lightness() < cells[x + 1].lightness() }
  expect cells[4] == white and cells[5] == closed_color
}

test "nothing glows if nothing was a compromise" {
  expect map(Dimensions { width: 1, height: 1 }, row([0]), []).cells == [rgb(16, 16, 32)]
}

test "a ring stops at the canvas's edge, and doesn't hide another ringed pixel" {
  placements = row([0, 0, 0, 9, 0, 9, 0])
  cells = map(Dimensions { width: 7, height: 1 }, placements, worst(placements, 2)).cells
  expect cells[1] == ring_color and cells[3] == white and cells[5] == white
  expect cells.count(color => color == ring_color) == 1
}
