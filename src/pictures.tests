import ./color { rgb }
import ./grid { point }

test "a PPM holds each placement at its pixel, and the paper elsewhere" {
  placements = [
    Placement { at: point(0, 1), color: rgb(1, 2, 3), mismatch: 0 },
    Placement { at: point(2, 0), color: rgb(4, 5, 6), mismatch: 27 },
  ]

  picture = painting(Dimensions { width: 3, height: 2 }, rgb(9, 9, 9), placements)
  expect ppm(picture)
    == concat(["P6\n3 2\n255\n", [9, 9, 9, 9, 9, 9, 4, 5, 6], [1, 2, 3, 9, 9, 9, 9, 9, 9]])
}
