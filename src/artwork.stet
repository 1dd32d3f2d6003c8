// The promise in the program's name, followed from the deck through the growth to the picture.
import ./color { Color }
import ./deck { Deck }
import ./grid { Grid, Point }
import ./growth { Placement }
import ./pictures
import ./plan { Plan }
import ./rules { color_at, is_right_for }

// A finished print, and how it grew.
pub type Artwork {
  pub readonly placements: List<Placement>,
  pub readonly paper: Color,
  pub readonly picture: Grid<Color>,
}
  claim @placements.all_distinct(placed => placed.at)
  claim every at: Point { @picture.get(at) == (color_at(@placements, at) else @paper) }

pub fn make(plan: Plan, dealt: Deck, paper: Color) -> Artwork {
  proved require dealt.colors.size == plan.canvas.open_count()
  proved require if plan.canvas.does_paper_show() { not dealt.colors.has(paper) }
  claim never panics except ["deep recursion"]
  claim terminates

  // Every dealt color is on an open pixel.
  claim every color in dealt.colors {
    any at: Point { plan.canvas.is_open(at) and result.picture.get(at) == color }
  }

  // Every open pixel has a dealt color, and the others are left as paper.
  claim every at: Point {
    if plan.canvas.is_open(at) {
      dealt.colors.has(result.picture.get(at))
    } else {
      result.picture.get(at) == paper
    }
  }

  // An open pixel's color is nowhere else on the canvas, not even on a wall or around the shape.
  claim every one: Point {
    every other: Point {
      if one != other and plan.canvas.is_open(one) and plan.canvas.open.size.contains(other) {
        result.picture.get(one) != result.picture.get(other)
      }
    }
  }

  // The picture is of a bloom that grew by the rules.
  claim result.picture.size == plan.canvas.open.size and result.paper == paper
  claim result.placements.size == dealt.colors.size
  claim every turn, placed in result.placements {
    is_right_for(plan, dealt.colors[turn], result.placements[..turn], placed)
  }

  // Each starting point has the color of its turn.
  claim every turn, start in plan.starts { dealt.colors.get(turn) == result.picture.get(start) }

  proof growth.starts_fit(plan)
  placements = growth.grow(plan, dealt.colors)
  picture = pictures.painting(plan.canvas.open.size, paper, placements)

  prove every turn, color in dealt.colors { picture.get(placements[turn].at) == color }
  Artwork { placements, paper, picture }
}

// The picture at stage `number` of `count`.
pub fn Artwork.stage(self, number: Size, count: Size) -> Grid<Color> {
  require number <= count
  claim result.size == @picture.size

  // The pixels that were painted by then are as in the print, and the rest are paper.
  claim every at: Point {
    so_far = @placements[..@placements.size * number / (count + 1)]
    result.get(at) == if so_far.any(placed => placed.at == at) { @picture.get(at) } else { @paper }
  }

  pictures.painting(@picture.size, @paper, pictures.stage(@placements, number, count))
}
