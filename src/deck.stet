// Chooses the colors for a print, and the order in which they're dealt.
import random
import ./color { Color }
import ./rules { squared_distance }

// How many levels each channel has in a cube of colors.
pub type Side = Int where 2 <= it <= 256
pub type Degrees = Int where 0 <= it < 360

pub type Order =
  | hue      // around the color wheel
  | shuffle  // at random
  | light    // from light to dark
  | dark     // from dark to light

pub data Dealing { order: Order = :hue, first_hue: Degrees = 0, seed: Int = 1 }

pub type Deck { pub readonly side: Side, pub readonly colors: List<Color> }
  claim @colors.all_distinct(color => color)

pub data TooFewColors { wanted: Int, available: Int }

// Returns `count` different colors from the smallest cube that has enough. `reserved` is never
// dealt, so that the paper can't repeat a color of the bloom.
pub fn deal(count: Size, reserved: Color?, dealing: Dealing) -> Deck {
  claim if succeeds { result.colors.size == count }
  claim if succeeds {
    every color in result.colors { reserved != color }
  }

  // They're from the cube that the deck names, and in the chosen order.
  claim if succeeds {
    every color in result.colors { is_on_levels(color, levels(result.side)) }
  }

  claim if succeeds {
    every n in 1..count {
      dealing.rank(result.colors[n - 1]) <= dealing.rank(result.colors[n])
    }
  }

  // It only fails if 24 bits don't have that many colors.
  claim if fails { count + Int(reserved is not none) > 1 << 24 }

  side = smallest_side(count, reserved)
  var colors = cube(side)
  if reserved is some(paper) and colors.find(paper) is some(at) { colors.swap_remove(at) }

  // The sort is stable, so the shuffle also decides the order of colors that rank the same.
  var rng = random.new(dealing.seed)
  rng.shuffle(edit colors)
  colors.truncate(count)
  colors.sort_by_int(color => dealing.rank(color))
  Deck { side, colors }
}

// Rearranges the deck so that each start that names a color gets the nearest one that no earlier
// start took. The other colors keep their order.
//
// A turn is a position in the deck. The starts are painted first, in order, so start n is dealt the
// color at turn n. `named_colors` has an entry for each of the artist's starts.
pub fn Deck.with_start_colors(take self, named_colors: [Color?]) -> Deck {
  proved require named_colors.size <= @colors.size
  claim result.side == @side and result.colors.size == @colors.size
  claim every color: Color { result.colors.has(color) == @colors.has(color) }

  // A start prefers its color to those of later turns, and of all the turns with no named color.
  claim every turn, named_color in named_colors {
    every other_turn, other in result.colors {
      if named_color is some(named)
          and (other_turn > turn or is_unnamed(named_colors, other_turn)) {
        is_preferred(result.colors[turn], other, named, @colors)
      }
    }
  }

  claim keeps_order(result.colors, named_colors, @colors)
  claim if named_colors.all(named_color => named_color is none) { result.colors == @colors }
  claim never panics
  claim terminates

  var colors = @colors
  start_colors = remove_start_colors(edit colors, named_colors)
  insert_start_colors(edit colors, start_colors)
  Deck { side: @side, colors }
}

spec fn is_unnamed(named_colors: [Color?], turn: Int) -> Bool {
  not 0 <= turn < named_colors.size or named_colors[turn] is none
}

spec fn turn_of(color: Color, dealt: [Color]) -> Int { dealt.find(color) else dealt.size }

// Whether `one` is nearer to `named` than `other` is, or as near and earlier in `dealt`.
spec fn is_preferred(one: Color, other: Color, named: Color, dealt: [Color]) -> Bool {
  (ours, theirs) = (squared_distance(one, named), squared_distance(other, named))
  ours < theirs or (ours == theirs and turn_of(one, dealt) < turn_of(other, dealt))
}

// Whether the turns that have no named color get their `colors` in the order of `dealt`.
spec fn keeps_order(colors: [Color], named_colors: [Color?], dealt: [Color]) -> Bool {
  every turn, color in colors {
    every earlier in 0..turn {
      if is_unnamed(named_colors, earlier) and is_unnamed(named_colors, turn) {
        turn_of(colors[earlier], dealt) < turn_of(color, dealt)
      }
    }
  }
}

// Removes and returns the color that each start gets, or none for one that names no color.
fn remove_start_colors(edit colors: List<Color>, named_colors: [Color?]) -> List<Color?> {
  proved require named_colors.size <= colors.size and colors.all_distinct(color => color)
  claim are_removed(old colors, named_colors, result, colors)

  var start_colors = List<Color?>()
  for turn, named_color in named_colors {
    invariant are_removed(old colors, named_colors[..turn], start_colors, colors)

    if named_color is some(named) {
      nearest = colors.find_min_by(color => color.mismatch(named)) else never
      start_colors.push(colors.remove(nearest))
    } else {
      start_colors.push(none)
    }
  }

  start_colors
}

spec fn are_removed(
  dealt: [Color],
  named_colors: [Color?],
  start_colors: [Color?],
  left: [Color],
) -> Bool {
  start_colors.size == named_colors.size
    and left.size + start_colors.count(color => color is not none) == dealt.size
    and (every turn, named_color in named_colors {
      (named_color is none) == (start_colors[turn] is none)
    })
    and (every color: Color {
      dealt.has(color) == (left.has(color) or start_colors.has(color))
    })
    and keeps_order(left, [], dealt)
    and every turn, named_color in named_colors {
      if named_color is some(named) and start_colors[turn] is some(color) {
        (every other in left { is_preferred(color, other, named, dealt) })
          and every later in turn + 1..start_colors.size {
            if start_colors[later] is some(other) { is_preferred(color, other, named, dealt) }
          }
      }
    }
}

fn insert_start_colors(edit colors: List<Color>, start_colors: [Color?]) {
  proved require start_colors.size <= colors.size + start_colors.count(color => color is not none)
  proved require colors.all_distinct(color => color)
  claim are_inserted(colors, start_colors, old colors)

  for turn, start_color in start_colors {
    invariant are_inserted(colors, start_colors[..turn], old colors)

    if start_color is some(color) { colors.insert(turn, color) }
  }
}

spec fn are_inserted(colors: [Color], start_colors: [Color?], left: [Color]) -> Bool {
  colors.size == left.size + start_colors.count(color => color is not none)
    and keeps_order(colors, start_colors, left)
    and (every color in left { colors.has(color) })
    and every turn, color in colors {
      if is_unnamed(start_colors, turn) { left.has(color) } else { start_colors[turn] == color }
    }
}

// Colors of a lower rank are dealt earlier.
fn Dealing.rank(self, color: Color) -> Int {
  match @order {
    :hue => (color.hue() - @first_hue).floor_mod(360)
    :shuffle => 0
    :light => 255 - color.lightness()
    :dark => color.lightness()
  }
}

fn smallest_side(count: Size, reserved: Color?) -> Side {
  claim if fails { colors_available(256, reserved) < count }

  for side in 2..=256 {
    if colors_available(side, reserved) >= count { return side }
  }

  fail TooFewColors { wanted: count, available: colors_available(256, reserved) }
}

fn colors_available(side: Side, reserved: Color?) -> Int {
  is_one_short = reserved is some(paper) and is_on_levels(paper, levels(side))
  side * side * side - Int(is_one_short)
}

fn is_on_levels(color: Color, steps: [u8]) -> Bool {
  steps.has(color.red) and steps.has(color.green) and steps.has(color.blue)
}

fn cube(side: Side) -> List<Color> {
  claim result.size == side * side * side
  claim result.all_distinct(color => color)
  claim every color in result { is_on_levels(color, levels(side)) }

  steps = levels(side)
  var colors = List<Color>()
  for r, red in steps {
    for g, green in steps {
      invariant colors.size == (r * side + g) * side and colors.all_distinct(color => color)

      for b, blue in steps {
        invariant every color in colors {
          is_on_levels(color, steps)
            and (steps[..r].has(color.red)
              or (color.red == red
                and (steps[..g].has(color.green)
                  or (color.green == green and steps[..b].has(color.blue)))))
        }

        colors.push(Color { red, green, blue })
      }
    }
  }

  colors
}

// Evenly spaced values from 0 to 255.
fn levels(side: Side) -> List<u8> {
  claim result.size == side and result.all_distinct(level => level)

  List.filled_by(side, step => u8(step * 255 / (side - 1)))
}
