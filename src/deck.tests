import ./color { rgb }

const black = rgb(0, 0, 0)

expect levels(2) == [0, 255]
expect levels(4) == [0, 85, 170, 255]
expect levels(256) == List.filled_by(256, n => u8(n))

test "a perfect cube of pixels is dealt the whole cube" {
  deck = deal(27, none, Dealing { order: each(Order.all) })
  expect deck.side == 3 and deck.colors.size == 27
  steps: [u8; 3] = [0, 127, 255]
  expect deck.colors.has(rgb(each(steps), each(steps), each(steps)))
}

test "the cube is the smallest that has enough colors besides the paper's" {
  expect deal(1, none, Dealing {}).side == 2
  expect deal(28, none, Dealing {}).side == 4
  expect deal(26, black, Dealing {}).side == 3
  expect deal(27, black, Dealing {}).side == 4
  expect deal(27, rgb(0, 0, 1), Dealing {}).side == 3
}

test "every cube is used until it's full, and no further" {
  for side in 2..256 {
    expect smallest_side(side.pow(3), none) == side
    expect smallest_side(side.pow(3) + 1, none) == side + 1
    expect smallest_side(side.pow(3) - 1, black) == side
    expect smallest_side(side.pow(3), black) == side + 1
  }
}

test "there are only 2^24 colors" {
  expect smallest_side(1 << 24, none) == 256
  expect deal((1 << 24) + 1, none, Dealing {}) fails TooFewColors {
    wanted: 16_777_217,
    available: 16_777_216,
  }

  expect deal(1 << 24, black, Dealing {}) fails TooFewColors {
    wanted: 16_777_216,
    available: 16_777_215,
  }
}

test "a deck has no repeats, and never the paper's color" (count: u8, dealing: Dealing) {
  colors = deal(count, black, dealing).colors
  expect colors.size == count and Set.of(colors).size == count and not colors.has(black)
}

test "colors come in the chosen order" {
  by_hue = deal(500, none, Dealing { order: :hue, first_hue: 200 }).colors
  expect by_hue.map(color => (color.hue() + 160) % 360).is_sorted()

  dark_first = deal(500, none, Dealing { order: :dark }).colors
  expect dark_first.map(color => color.lightness()).is_sorted()

  light_first = deal(500, none, Dealing { order: :light }).colors
  expect light_first.reversed().map(color => color.lightness()).is_sorted()
}

test "the seed decides the shuffle" {
  first = deal(64, none, Dealing { order: :shuffle, seed: 1 })
  expect first == deal(64, none, Dealing { order: :shuffle, seed: 1 })
  expect first != deal(64, none, Dealing { order: :shuffle, seed: 2 })
}

// Every print depends on these, so they must outlast a new version of the `random` module too.
test "a seed picks and shuffles the colors as it always has" {
  first = deal(7, none, Dealing { order: :shuffle }).colors
  expect first.map(color => "{color}").join(" ")
    == "#ff0000 #ffffff #000000 #00ff00 #0000ff #ffff00 #00ffff"

  second = deal(10, black, Dealing { order: :shuffle, seed: -7 }).colors
  expect second.map(color => "{color}").join(" ")
    == "#00ff7f #7f7f7f #ffffff #ff7f00 #00ff00 #7f00ff #007fff #ff0000 #7fff7f #ff7fff"
}

// Rearranges a deck of shades of red, for starts that name such shades.
fn reds_after(dealt: [u8], named_colors: [u8?]) -> List<u8> {
  deck = Deck { side: 256, colors: dealt.map(red => rgb(red, 0, 0)) }
  rearranged = deck.with_start_colors(named_colors.map(named => named.map(red => rgb(red, 0, 0))))
  rearranged.colors.map(color => color.red)
}

test "a start gets the color that's nearest the one it names, and the others keep their order" {
  expect reds_after([40, 10, 30, 20], [28]) == [30, 40, 10, 20]
  expect reds_after([40, 10, 30, 20], [20, none, 0]) == [20, 40, 10, 30]
  expect reds_after([40, 10, 30, 20], [none, none]) == [40, 10, 30, 20]
  expect reds_after([40], [255]) == [40]
}

test "a tie goes to the color that would have been dealt earlier" {
  expect reds_after([90, 10, 30], [20]) == [10, 90, 30]
  expect reds_after([90, 30, 10], [20]) == [30, 90, 10]
}

test "a start that names no color can't take the one that a later start names" {
  expect reds_after([40, 10, 30], [none, 40]) == [10, 40, 30]
}

test "starts that name one color choose in order, so none is dealt twice" {
  expect reds_after([40, 10, 30, 20], [10, 10, 10, 10]) == [10, 20, 30, 40]
  expect reds_after([40, 10, 30, 20], [10, 10, 20]) == [10, 20, 30, 40]
}

// The model sorts the whole deck for each named color, and the sort is stable.
fn model_with_start_colors(dealt: [Color], named_colors: [Color?]) -> List<Color> {
  var start_colors = Map<Int, Color>(), taken = Set<Color>()
  for turn, named_color in named_colors {
    named = named_color else continue
    by_distance = dealt.filter(color => not taken.has(color)).sorted_by(color => {
      (Int(color.red) - named.red).pow(2)
        + (Int(color.green) - named.green).pow(2)
        + (Int(color.blue) - named.blue).pow(2)
    })

    start_colors[turn] = by_distance[0]
    taken.add(by_distance[0])
  }

  var others = dealt.filter(color => not taken.has(color))
  List.filled_by(dealt.size, turn => start_colors.get(turn) else others.remove(0))
}

fn check_against_model(count: Size, dealing: Dealing, named_colors: [Color?]) {
  deck = deal(count, none, dealing)
  expected = model_with_start_colors(deck.colors, named_colors)
  expect deck.with_start_colors(named_colors).colors == expected
}

test "starts get the colors that the model says, whatever they name" (
  named_colors: List<Color?>,
  spare: u8,
  dealing: Dealing,
) {
  check_against_model(named_colors.size + spare, dealing, named_colors)
}

// A whole cube has many ties.
test "starts that all name one color empty the deck as the model says" {
  named_color: Color? = each(black, rgb(102, 153, 102), rgb(128, 127, 16))
  check_against_model(216, Dealing { order: each(Order.all) }, List.filled(216, named_color))
}
