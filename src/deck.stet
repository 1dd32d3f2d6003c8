// Chooses the colors for a print, and the order in which they're dealt.
import random
import ./color { Color }

// How many levels each channel has in a cube of colors.
pub type Side = Int where 2 <= it <= 256
pub type Degrees = Int where 0 <= it < 360

pub type Order =
  | hue      // around the color wheel
  | shuffle  // at random
  | light    // from light to dark
  | dark     // from dark to light

pub data Dealing { order: Order = :hue, first_hue: Degrees = 0, seed: Int = 1 }

pub type Deck { pub readonly side: Side, pub readonly colors: List<Color> }
  claim @colors.all_distinct(color => color)

pub data TooFewColors { wanted: Int, available: Int }

// Returns `count` different colors from the smallest cube that has enough. `reserved` is never
// dealt, so that the paper can't repeat a color of the bloom.
pub fn deal(count: Size, reserved: Color?, dealing: Dealing) -> Deck {
  claim if succeeds { result.colors.size == count }
  claim if succeeds {
    every color in result.colors { reserved != color }
  }

  // They're from the cube that the deck names, and in the chosen order.
  claim if succeeds {
    every color in result.colors { is_on_levels(color, levels(result.side)) }
  }

  claim if succeeds {
    every n in 1..count {
      dealing.rank(result.colors[n - 1]) <= dealing.rank(result.colors[n])
    }
  }

  // It only fails if 24 bits don't have that many colors.
  claim if fails { count + Int(reserved is not none) > 1 << 24 }

  side = smallest_side(count, reserved)
  var colors = cube(side)
  if reserved is some(paper) and colors.find(paper) is some(at) { colors.swap_remove(at) }

  // The sort is stable, so the shuffle also decides the order of colors that rank the same.
  var rng = random.new(dealing.seed)
  rng.shuffle(edit colors)
  colors.truncate(count)
  colors.sort_by_int(color => dealing.rank(color))
  Deck { side, colors }
}

// Rearranges the deck so that each turn that has a wish deals the nearest color that no earlier
// wish took. The other colors keep their order.
pub fn Deck.grant(edit self, wishes: [Color?]) {
  require wishes.size <= @colors.size

  var granted = List<(Int, Color)>()
  for turn, wish in wishes {
    wanted = wish else continue
    nearest = @colors.find_min_by(color => color.mismatch(wanted))
      else panic("there's a color for each wish")
    granted.push((turn, @colors.remove(nearest)))
  }

  for (turn, color) in granted { @colors.insert(turn, color) }
}

// Colors of a lower rank are dealt earlier.
fn Dealing.rank(self, color: Color) -> Int {
  match @order {
    :hue => (color.hue() - @first_hue).floor_mod(360)
    :shuffle => 0
    :light => 255 - color.lightness()
    :dark => color.lightness()
  }
}

fn smallest_side(count: Size, reserved: Color?) -> Side {
  claim if fails { colors_available(256, reserved) < count }

  for side in 2..=256 {
    if colors_available(side, reserved) >= count { return side }
  }

  fail TooFewColors { wanted: count, available: colors_available(256, reserved) }
}

fn colors_available(side: Side, reserved: Color?) -> Int {
  is_one_short = reserved is some(paper) and is_on_levels(paper, levels(side))
  side * side * side - Int(is_one_short)
}

fn is_on_levels(color: Color, steps: [u8]) -> Bool {
  steps.has(color.red) and steps.has(color.green) and steps.has(color.blue)
}

fn cube(side: Side) -> List<Color> {
  claim result.size == side * side * side
  claim result.all_distinct(color => color)
  claim every color in result { is_on_levels(color, levels(side)) }

  steps = levels(side)
  var colors = List<Color>()
  for r, red in steps {
    for g, green in steps {
      invariant colors.size == (r * side + g) * side and colors.all_distinct(color => color)

      for b, blue in steps {
        invariant every color in colors {
          is_on_levels(color, steps)
            and (steps[..r].has(color.red)
              or (color.red == red
                and (steps[..g].has(color.green)
                  or (color.green == green and steps[..b].has(color.blue)))))
        }

        colors.push(Color { red, green, blue })
      }
    }
  }

  colors
}

// Evenly spaced values from 0 to 255.
fn levels(side: Side) -> List<u8> {
  claim result.size == side and result.all_distinct(level => level)

  List.filled_by(side, step => u8(step * 255 / (side - 1)))
}
