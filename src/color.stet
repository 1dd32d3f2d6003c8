// Colors, and how far apart they are.
import colors
import ./rules { squared_distance }

pub data Color { red: u8, green: u8, blue: u8 }

pub Color is Shown {
  fn text(self) -> Text { "#{@red.hex(2)}{@green.hex(2)}{@blue.hex(2)}" }
}

pub Color is FromText {
  misfit = "must be an opaque color, like ivory or #fffff0"

  fn read(text: Str) -> Color? {
    parsed = try colors.parse(text)
    if parsed.alpha() == 255 { rgb(parsed.red(), parsed.green(), parsed.blue()) } else { none }
  }
}

// The square of a distance in the RGB cube. Squares compare as distances do, and are exact.
pub type Mismatch = Int where 0 <= it <= 3 * 255 * 255

pub fn Color.mismatch(self, other: Color) -> Mismatch {
  claim result == squared_distance(self, other)

  squared_difference(@red, other.red)
    + squared_difference(@green, other.green)
    + squared_difference(@blue, other.blue)
}

pub fn squared_difference(a: u8, b: u8) -> Int { (Int(a) - b) * (Int(a) - b) }

// The place on the color wheel, in whole degrees from red. A gray counts as red.
pub fn Color.hue(self) -> Int {
  (red, green, blue) = (Int(@red), Int(@green), Int(@blue))
  strongest = max(red, max(green, blue))
  spread = strongest - min(red, min(green, blue))
  if spread == 0 { return 0 }

  (primary, lean) = if strongest == red {
    (0, green - blue)
  } else if strongest == green {
    (120, blue - red)
  } else {
    (240, red - green)
  }

  (primary + (60 * lean).floor_div(spread)).floor_mod(360)
}

// How light the color looks, by the weights of Rec. 601.
pub fn Color.lightness(self) -> u8 {
  u8((299 * Int(@red) + 587 * Int(@green) + 114 * Int(@blue)) / 1000)
}

pub fn rgb(red: u8, green: u8, blue: u8) -> Color { Color { red, green, blue } }

expect rgb(1, 2, 3).mismatch(rgb(4, 6, 15)) == 169
expect rgb(255, 255, 255).mismatch(rgb(0, 0, 0)) == 195_075

expect [
  rgb(255, 0, 0),
  rgb(255, 255, 0),
  rgb(0, 9, 0),
  rgb(0, 128, 255),
  rgb(255, 0, 1),
  rgb(7, 7, 7),
].map(color => color.hue()) == [0, 60, 120, 209, 359, 0]

expect [rgb(0, 0, 0), rgb(0, 0, 255), rgb(0, 255, 0), rgb(255, 255, 255)].map(
  color => color.lightness()
) == [0, 29, 149, 255]
