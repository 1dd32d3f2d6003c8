// The promise in the program's name, followed from the deck through the growth to the picture.
import ./color { Color }
import ./deck { Deck }
import ./grid { Grid, Point }
import ./growth { Placement }
import ./pictures
import ./plan { Plan }
import ./rules { color_at }

pub data Artwork { placements: List<Placement>, picture: Grid<Color> }

pub fn make(plan: Plan, dealt: Deck, paper: Color) -> Artwork {
  // Every dealt color is on an open pixel.
  claim every color in dealt.colors {
    any at: Point { plan.canvas.is_open(at) and result.picture.get(at) == color }
  }

  // Every open pixel has a dealt color, and the others are left as paper.
  claim every at: Point {
    if plan.canvas.is_open(at) {
      dealt.colors.has(result.picture.get(at))
    } else {
      result.picture.get(at) == paper
    }
  }

  // No two open pixels share a color.
  claim every one: Point {
    every other: Point {
      if one != other and plan.canvas.is_open(one) and plan.canvas.is_open(other) {
        result.picture.get(one) != result.picture.get(other)
      }
    }
  }

  placements = growth.grow(plan, dealt.colors)
  picture = pictures.painting(plan.canvas.open.size, paper, placements)

  prove every turn, color in dealt.colors { picture.get(placements[turn].at) == color }
  Artwork { placements, picture }
}
