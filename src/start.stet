// A starting point as the artist writes it: X,Y or X,Y=COLOR.
import ./color { Color }
import ./grid { Point }

// The color is checked here and not by `read`, so that a bad one has a message of its own.
pub type Start = WrittenStart
  where it.color_name is none or it.named_color() is not none,
    "the = needs an opaque color after it, like ivory or #fffff0"

pub data WrittenStart { at: Point, color_name: Text? }

pub fn WrittenStart.named_color(self) -> Color? { Color.read(try @color_name) }

pub WrittenStart is Shown {
  fn text(self) -> Text {
    if @color_name is some(name) { "{@at}={name}" } else { "{@at}" }
  }
}

pub WrittenStart is FromText {
  misfit = Point.misfit

  fn read(text: Str) -> WrittenStart? {
    (place, color_name) = text.cut('=')
    WrittenStart { at: try Point.read(place), color_name }
  }
}
