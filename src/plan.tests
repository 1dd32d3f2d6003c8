import ./canvas { blank, walled }
import ./grid { point }

fn area(x: Int, y: Int, pixel_count: Int) -> Area { Area { first: point(x, y), pixel_count } }

test "the bloom starts at the open pixel nearest the middle, unless it's told otherwise" {
  expect Plan(blank(7, 5), []).starts == [point(3, 2)]
  expect Plan(blank(7, 5, :ring), []).starts == [point(3, 1)]
  expect Plan(blank(7, 5), [point(6, 4), point(0, 0)]).starts == [point(6, 4), point(0, 0)]
}

test "a starting point has to be an open pixel of its own" {
  expect Plan(blank(7, 5), [point(7, 0)]) fails Refusal.start_off_canvas(point(7, 0))
  expect Plan(blank(7, 5, :oval), [point(0, 0)]) fails Refusal.start_not_open(point(0, 0))
  expect Plan(blank(7, 5), [point(1, 1), point(2, 2), point(1, 1)]) fails Refusal.start_repeated(
    point(1, 1)
  )
}

test "a canvas that's all wall is refused" {
  canvas = walled(blank(7, 5), [(0, 2), (6, 2)], 5)
  expect Plan(canvas, []) fails Refusal.nothing_open
}

test "every walled-off area without a starting point is reported" {
  three_rooms = walled(blank(7, 5), [(1, 0), (1, 9), (4, 9), (4, 0)])
  expect Plan(three_rooms, []) fails Refusal.walled_off(
    [area(0, 0, 5), area(5, 0, 10)],
    point(3, 2),
  )
  expect Plan(three_rooms, [point(0, 4), point(6, 0)]) fails Refusal.walled_off(
    [area(2, 0, 10)],
    none,
  )
  expect Plan(three_rooms, [point(0, 4), point(6, 0), point(2, 2)]).starts.size == 3
}

test "a gap of one pixel lets the bloom through, and a thin, slanted wall doesn't" {
  with_gap = walled(blank(7, 5), [(1, 0), (1, 3)])
  expect Plan(with_gap, []).starts.size == 1

  slanted = walled(blank(7, 5), [(0, 0), (4, 4)])
  expect Plan(slanted, []) fails Refusal.walled_off([area(0, 1, 10)], point(3, 2))
}

test "a wall from top to bottom holds at any slant" {
  canvas = walled(blank(7, 5), [(each(1..6), 0), (each(1..6), 4)])
  expect Plan(canvas, [point(0, 0)]) fails Refusal.walled_off([_], none)
}
