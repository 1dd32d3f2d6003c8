// The first word of a number that's read aloud.
fn first_word(number: Int) -> Text {
  units = "zero one two three four five six seven eight nine".words().list()
  teens =
    "ten eleven twelve thirteen fourteen fifteen sixteen seventeen eighteen nineteen".words().list()
  tens = "twenty thirty forty fifty sixty seventy eighty ninety".words().list()
  match number {
    0..=9 => units[number]
    10..=19 => teens[number - 10]
    20..=99 => tens[number / 10 - 2]
    else => units[number / 100]
  }
}

test "a caption's article suits the sound of every side" {
  for side in 2..=256 {
    // Of these words, only those with a first e begin with a vowel sound. "One" sounds like "won".
    expected = if first_word(side).starts_with("e") { "an" } else { "a" }
    for placed in [side.pow(3) - 1, side.pow(3)] {
      expect caption(placed, side).ends_with(" colors of {expected} {side}x{side}x{side} cube.")
    }
  }
}

test "ten added starts are listed, and the rest are counted" {
  starts = List.filled_by(1214, x => grid.point(x, 0))
  ten = "0,0 1,0 2,0 3,0 4,0 5,0 6,0 7,0 8,0 9,0"
  expect added(starts[1213..]) == "Added 1 starting point: 1213,0"
  expect added(starts[..10]) == "Added 10 starting points: {ten}"
  expect added(starts[..11]) == "Added 11 starting points: {ten} and 1 more"
  expect added(starts) == "Added 1,214 starting points: {ten} and 1,204 more"
}
