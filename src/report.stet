// What the command tells the artist.
import ./areas { Area }
import ./color { Color }
import ./compromises
import ./deck { Deck, Side, TooFewColors }
import ./file_names { map_name }
import ./grid { Grid, Point }
import ./growth { Placement }
import ./netpbm { Flaw }
import ./plan { Refusal }
import ./start { Start }
import ./stencil_file { BadStencil }

pub fn dealt(deck: Deck) -> Text { caption(deck.colors.size, deck.side) }

fn caption(placed: Size, side: Side) -> Text {
  article = if side is 8 | 11 | 18 | 80..=89 { "an" } else { "a" }
  cube = "{article} {side}x{side}x{side} cube"
  in_cube = side.pow(3)
  if placed == in_cube {
    return "Placed all {in_cube.with_commas()} colors of {cube}."
  }

  "Placed {placed.with_commas()} of the {in_cube.with_commas()} colors of {cube}."
}

const starts_listed = 10

pub fn added(starts: [Point]) -> Text {
  listed = starts.first_items(starts_listed).map(start => "{start}")
  line = "Added {starts.size.with_noun("starting point")}: {listed.join(" ")}"
  unlisted = starts.size - listed.size
  if unlisted > 0 { "{line} and {unlisted.with_commas()} more" } else { line }
}

pub fn started(starts: [Start], print: Grid<Color>) -> List<Text> {
  claim result.size == starts.count(start => start.named_color() is not none)
  claim every n, start in starts.filter(given => given.named_color() is not none) {
    result[n] == "Started {start.at} with {print.get(start.at)}"
  }

  starts
    .filter(start => start.named_color() is not none)
    .map(start => "Started {start.at} with {print.get(start.at)}")
}

pub fn worst(placements: [Placement]) -> List<Text> {
  if placements.is_empty() { return [] }

  var lines: List<Text> = ["The worst compromises, ringed in {map_name}:"]
  for placed in placements {
    distance = compromises.distance(placed.mismatch).to_fixed(1)
    lines.push("  {placed.color} at {placed.at} was {distance} from its neighbors' average")
  }

  lines
}

// Returns lines that say what's wrong, followed by any advice.
pub fn refusal(reason: Refusal, stencil_name: Str?) -> List<Text> {
  match reason {
    :nothing_open => nothing_open(stencil_name)
    :start_off_canvas(at) => ["the starting point {at} is off the canvas"]
    :start_not_open(at) => ["the starting point {at} is on a wall or outside the shape"]
    :start_repeated(at) => ["the starting point {at} is given twice"]
    :walled_off(areas, default_start) => walled_off(areas, default_start)
  }
}

fn nothing_open(stencil_name: Str?) -> List<Text> {
  name = stencil_name else return ["the shape and walls leave no pixel open"]
  [
    "{the_stencil(name)}, the shape and the walls leave no pixel open",
    "a stencil is open where it's dark, or with --invert where it's light",
  ]
}

fn walled_off(areas: [Area], default_start: Point?) -> List<Text> {
  var lines = areas.map(area => {
    pixels = area.pixel_count.with_noun("pixel", "pixels")
    "a walled-off area of {pixels} has no starting point, such as --start {area.first}"
  })

  if default_start is some(at) {
    lines.push("any --start takes the place of the default one, so also give --start {at}")
  }

  lines.push("or give --auto-start, which starts every area")
  lines
}

pub fn shortage(problem: TooFewColors) -> Text {
  (wanted, available) = (problem.wanted.with_commas(), problem.available.with_commas())
  "{wanted} pixels are open, but there are only {available} colors to deal"
}

pub fn bad_stencil(refused: BadStencil) -> List<Text> {
  subject = the_stencil(refused.file_name)
  match refused.problem {
    :unreadable(reason) => {
      complaint = "{subject} can't be read: {reason}"
      if reason != :denied { return [complaint] }
      [complaint, "if a symbolic link leads to the stencil, name it by its real path"]
    }
    :flawed(flaw) => ["{subject} {describe(flaw)}"]
    :in_the_way => [
      "{subject} would be replaced or removed by this run, so copy it or choose another folder",
    ]
  }
}

fn the_stencil(file_name: Str) -> Text { "the stencil \"{file_name}\"" }

fn describe(flaw: Flaw) -> Text {
  match flaw {
    :not_a_picture => "isn't a PBM, PGM or PPM picture"
    :not_a_number => "isn't a PBM, PGM or PPM picture: it has something else where a number belongs"
    :cut_short => "is cut short"
    :no_pixels => "has no pixels"
    :too_many_pixels => "has more than {grid.max_pixels.with_commas()} pixels"
    :bad_maximum => "has a maximum value that isn't from 1 to 65535"
    :above_maximum(maximum) => "has a value above its maximum of {maximum}"
  }
}
