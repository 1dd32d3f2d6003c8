// Chooses the colors for a print, and the order in which they're dealt.
import random
import ./color { Color }
import ./rules { squared_distance }

// How many levels each channel has in a cube of colors.
pub type Side = Int where 2 <= it <= 256
pub type Degrees = Int where 0 <= it < 360

pub type Order =
  | hue      // around the color wheel
  | shuffle  // at random
  | light    // from light to dark
  | dark     // from dark to light

pub data Dealing { order: Order = :hue, first_hue: Degrees = 0, seed: Int = 1 }

pub type Deck { pub readonly side: Side, pub readonly colors: List<Color> }
  claim @colors.all_distinct(color => color)

pub data TooFewColors { wanted: Int, available: Int }

// Returns `count` different colors from the smallest cube that has enough. `reserved` is never
// dealt, so that the paper can't repeat a color of the bloom.
pub fn deal(count: Size, reserved: Color?, dealing: Dealing) -> Deck {
  claim if succeeds { result.colors.size == count }
  claim if succeeds {
    every color in result.colors { reserved != color }
  }

  // They're from the cube that the deck names, and in the chosen order.
  claim if succeeds {
    every color in result.colors { is_on_levels(color, levels(result.side)) }
  }

  claim if succeeds {
    every n in 1..count {
      dealing.rank(result.colors[n - 1]) <= dealing.rank(result.colors[n])
    }
  }

  // It only fails if 24 bits don't have that many colors.
  claim if fails { count + Int(reserved is not none) > 1 << 24 }

  side = smallest_side(count, reserved)
  var colors = cube(side)
  if reserved is some(paper) and colors.find(paper) is some(at) { colors.swap_remove(at) }

  // The sort is stable, so the shuffle also decides the order of colors that rank the same.
  var rng = random.new(dealing.seed)
  rng.shuffle(edit colors)
  colors.truncate(count)
  colors.sort_by_int(color => dealing.rank(color))
  Deck { side, colors }
}

// Rearranges the deck so that each turn that has a wish deals the nearest color that no earlier
// wish took. The other colors keep their order.
pub fn Deck.granting(take self, wishes: [Color?]) -> Deck {
  proved require wishes.size <= @colors.size
  claim result.side == @side and result.colors.size == @colors.size
  claim every color: Color { result.colors.has(color) == @colors.has(color) }

  // A wish prefers its color to those of later wishes, and of all the turns that have none.
  claim every turn, wish in wishes {
    every other_turn, other in result.colors {
      if wish is some(wanted) and (other_turn > turn or is_free(wishes, other_turn)) {
        is_preferred(result.colors[turn], other, wanted, @colors)
      }
    }
  }

  claim keeps_order(result.colors, wishes, @colors)
  claim if wishes.all(wish => wish is none) { result.colors == @colors }
  claim never panics
  claim terminates

  var colors = @colors
  granted = pull_nearest(edit colors, wishes)
  put_at_turns(edit colors, granted)
  Deck { side: @side, colors }
}

spec fn is_free(wishes: [Color?], turn: Int) -> Bool {
  not 0 <= turn < wishes.size or wishes[turn] is none
}

spec fn turn_of(color: Color, dealt: [Color]) -> Int { dealt.find(color) else dealt.size }

// Whether `one` is nearer to `wanted` than `other` is, or as near and earlier in `dealt`.
spec fn is_preferred(one: Color, other: Color, wanted: Color, dealt: [Color]) -> Bool {
  (ours, theirs) = (squared_distance(one, wanted), squared_distance(other, wanted))
  ours < theirs or (ours == theirs and turn_of(one, dealt) < turn_of(other, dealt))
}

// Whether the turns that have no wish get their `colors` in the order of `dealt`.
spec fn keeps_order(colors: [Color], wishes: [Color?], dealt: [Color]) -> Bool {
  every turn, color in colors {
    every earlier in 0..turn {
      if is_free(wishes, earlier) and is_free(wishes, turn) {
        turn_of(colors[earlier], dealt) < turn_of(color, dealt)
      }
    }
  }
}

// Removes and returns a color for each wish.
fn pull_nearest(edit colors: List<Color>, wishes: [Color?]) -> List<Color?> {
  proved require wishes.size <= colors.size and colors.all_distinct(color => color)
  claim are_pulled(old colors, wishes, result, colors)

  var granted = List<Color?>()
  for turn, wish in wishes {
    invariant are_pulled(old colors, wishes[..turn], granted, colors)

    if wish is some(wanted) {
      nearest = colors.find_min_by(color => color.mismatch(wanted)) else never
      granted.push(colors.remove(nearest))
    } else {
      granted.push(none)
    }
  }

  granted
}

spec fn are_pulled(dealt: [Color], wishes: [Color?], granted: [Color?], left: [Color]) -> Bool {
  granted.size == wishes.size
    and left.size + granted.count(color => color is not none) == dealt.size
    and (every turn, wish in wishes { (wish is none) == (granted[turn] is none) })
    and (every color: Color { dealt.has(color) == (left.has(color) or granted.has(color)) })
    and keeps_order(left, [], dealt)
    and every turn, wish in wishes {
      if wish is some(wanted) and granted[turn] is some(color) {
        (every other in left { is_preferred(color, other, wanted, dealt) })
          and every later in turn + 1..granted.size {
            if granted[later] is some(other) { is_preferred(color, other, wanted, dealt) }
          }
      }
    }
}

fn put_at_turns(edit colors: List<Color>, granted: [Color?]) {
  proved require granted.size <= colors.size + granted.count(color => color is not none)
  proved require colors.all_distinct(color => color)
  claim are_merged(colors, granted, old colors)

  for turn, given in granted {
    invariant are_merged(colors, granted[..turn], old colors)

    if given is some(color) { colors.insert(turn, color) }
  }
}

spec fn are_merged(colors: [Color], granted: [Color?], left: [Color]) -> Bool {
  colors.size == left.size + granted.count(color => color is not none)
    and keeps_order(colors, granted, left)
    and (every color in left { colors.has(color) })
    and every turn, color in colors {
      if is_free(granted, turn) { left.has(color) } else { granted[turn] == color }
    }
}

// Colors of a lower rank are dealt earlier.
fn Dealing.rank(self, color: Color) -> Int {
  match @order {
    :hue => (color.hue() - @first_hue).floor_mod(360)
    :shuffle => 0
    :light => 255 - color.lightness()
    :dark => color.lightness()
  }
}

fn smallest_side(count: Size, reserved: Color?) -> Side {
  claim if fails { colors_available(256, reserved) < count }

  for side in 2..=256 {
    if colors_available(side, reserved) >= count { return side }
  }

  fail TooFewColors { wanted: count, available: colors_available(256, reserved) }
}

fn colors_available(side: Side, reserved: Color?) -> Int {
  is_one_short = reserved is some(paper) and is_on_levels(paper, levels(side))
  side * side * side - Int(is_one_short)
}

fn is_on_levels(color: Color, steps: [u8]) -> Bool {
  steps.has(color.red) and steps.has(color.green) and steps.has(color.blue)
}

fn cube(side: Side) -> List<Color> {
  claim result.size == side * side * side
  claim result.all_distinct(color => color)
  claim every color in result { is_on_levels(color, levels(side)) }

  steps = levels(side)
  var colors = List<Color>()
  for r, red in steps {
    for g, green in steps {
      invariant colors.size == (r * side + g) * side and colors.all_distinct(color => color)

      for b, blue in steps {
        invariant every color in colors {
          is_on_levels(color, steps)
            and (steps[..r].has(color.red)
              or (color.red == red
                and (steps[..g].has(color.green)
                  or (color.green == green and steps[..b].has(color.blue)))))
        }

        colors.push(Color { red, green, blue })
      }
    }
  }

  colors
}

// Evenly spaced values from 0 to 255.
fn levels(side: Side) -> List<u8> {
  claim result.size == side and result.all_distinct(level => level)

  List.filled_by(side, step => u8(step * 255 / (side - 1)))
}
