// What the pictures' files are called, which is all that tells them from the artist's own.

// A file that's directly in the folder, and that some run could have saved.
pub type PictureFile = print | stage(name: Text) | map

pub const print_name = "bloom.ppm"
pub const map_name = "compromises.ppm"

// The paths can't be made from those constants. Text would count as data, so a link with that name
// could no longer leave the folder and come back, and `stet check` can't trace a Literal.
pub fn PictureFile.path(self, folder: Path) -> Path {
  match self {
    :print => "{folder}/bloom.ppm"
    :stage(name) => path_in(folder, name)
    :map => "{folder}/compromises.ppm"
  }
}

pub fn path_in(folder: Path, name: Str) -> Path { "{folder}/{name}" }

// The names of one print's stages sort in order.
pub fn stage_name(number: Int, count: Int) -> Text {
  "stage-{number.zero_pad("{count}".size)}-of-{count}.ppm"
}

// Whether some run could have given this name to a stage.
pub fn is_stage_name(name: Str) -> Bool {
  claim result == any count: Size {
    any number in 1..=count { name == stage_name(number, count) }
  }

  (number, count) = numbers_in(name) else return false
  1 <= number <= count and name == stage_name(number, count)
}

fn numbers_in(name: Str) -> (Int, Size)? {
  middle = try (try name.strip_prefix("stage-")).strip_suffix(".ppm")
  (number, rest) = middle.cut('-')
  count = try (try rest).strip_prefix("of-")
  (try number.parse_digits(10), try Size.of(try count.parse_digits(10)))
}
