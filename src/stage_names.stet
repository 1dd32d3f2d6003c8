// What the stages' files are called, which is all that tells them from the artist's own.

// The names of one print's stages sort in order.
pub fn stage_name(number: Int, count: Int) -> Text {
  "stage-{number.zero_pad("{count}".size)}-of-{count}.ppm"
}

// Whether some run could have given this name to a stage.
pub fn is_stage_name(name: Str) -> Bool {
  claim result == any count: Size {
    any number in 1..=count { name == stage_name(number, count) }
  }

  (number, count) = numbers_in(name) else return false
  1 <= number <= count and name == stage_name(number, count)
}

fn numbers_in(name: Str) -> (Int, Size)? {
  middle = try (try name.strip_prefix("stage-")).strip_suffix(".ppm")
  (number, rest) = middle.cut('-')
  count = try (try rest).strip_prefix("of-")
  (try number.parse_digits(10), try Size.of(try count.parse_digits(10)))
}
