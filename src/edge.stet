// The growing edge, indexed by color so that the best spot is found without visiting them all.
//
// The index is a tree that halves the RGB cube wherever spots are crowded, and joins the halves
// again when they thin out.
import ./color { Color, Mismatch, rgb }
import ./grid { Point }

// An empty pixel on the edge. `blend` is the average of its painted neighbors.
pub data Spot { at: Point, blend: Color }
pub data Match { at: Point, mismatch: Mismatch }

pub fn Match.beats(self, other: Match) -> Bool {
  if @mismatch != other.mismatch { return @mismatch < other.mismatch }
  tie_rank(@at) < tie_rank(other.at)
}

// A fixed order of the pixels, for settling ties. It's scrambled, since reading order would pull
// the bloom toward the top left. Changing it changes every print.
fn tie_rank(at: Point) -> (u32, i32, i32) {
  mixed = (u32.wrap(at.x) *% 0x9E37_79B1) ^ (u32.wrap(at.y) *% 0x85EB_CA77)
  ((mixed ^ (mixed >> 15)) *% 0xC2B2_AE3D, at.y, at.x)
}

// A box in the RGB cube, including both of its corners.
data Region { low: Color, high: Color }

fn Region.contains(self, color: Color) -> Bool {
  @low.red <= color.red <= @high.red
    and @low.green <= color.green <= @high.green
    and @low.blue <= color.blue <= @high.blue
}

// No color in the region is closer to `color` than this.
fn Region.least_mismatch(self, color: Color) -> Mismatch {
  color.mismatch(Color {
    red: min(max(color.red, @low.red), @high.red),
    green: min(max(color.green, @low.green), @high.green),
    blue: min(max(color.blue, @low.blue), @high.blue),
  })
}

// Cuts the region across its longest side. Returns none if it's a single color.
fn Region.halves(self) -> (Region, Region)? {
  red = Int(@high.red) - @low.red
  green = Int(@high.green) - @low.green
  blue = Int(@high.blue) - @low.blue
  var lower = self, upper = self
  if red > 0 and red >= green and red >= blue {
    lower.high.red = u8(@low.red + red / 2)
    upper.low.red = lower.high.red + 1
  } else if green > 0 and green >= blue {
    lower.high.green = u8(@low.green + green / 2)
    upper.low.green = lower.high.green + 1
  } else if blue > 0 {
    lower.high.blue = u8(@low.blue + blue / 2)
    upper.low.blue = lower.high.blue + 1
  } else {
    return none
  }

  (lower, upper)
}

// These are far apart so that a leaf isn't split and joined over and over.
const split_above = 32
const join_below = 16

type Node { region: Region, contents: Contents }
type Contents = leaf(List<Spot>) | fork(Node, Node)

pub type Edge { root: Node }

pub fn Edge.new() -> Edge {
  cube = Region { low: rgb(0, 0, 0), high: rgb(255, 255, 255) }
  Edge { root: Node { region: cube, contents: :leaf([]) } }
}

pub fn Edge.add(edit self, spot: Spot) { @root.add(spot) }
pub fn Edge.remove(edit self, spot: Spot) { @root.remove(spot) }

// Returns none if the edge is empty.
pub fn Edge.best_match(self, color: Color) -> Match? {
  var best: Match? = none
  @root.search(color, edit best)
  best
}

fn Node.add(edit self, spot: Spot) {
  match edit @contents {
    :fork(lower, upper) => if lower.region.contains(spot.blend) {
      lower.add(spot)
    } else {
      upper.add(spot)
    }
    :leaf(spots) => {
      spots.push(spot)
      if spots.size > split_above and @region.halves() is some((lower, upper)) {
        @contents = :fork(leaf_within(lower, spots), leaf_within(upper, spots))
      }
    }
  }
}

fn leaf_within(region: Region, spots: [Spot]) -> Node {
  Node { region, contents: :leaf(spots.filter(spot => region.contains(spot.blend))) }
}

fn Node.remove(edit self, spot: Spot) {
  match edit @contents {
    :leaf(spots) => spots.retain(other => other != spot)
    :fork(lower, upper) => {
      if lower.region.contains(spot.blend) { lower.remove(spot) } else { upper.remove(spot) }
      if lower.contents is :leaf(some_spots)
          and upper.contents is :leaf(others)
          and some_spots.size + others.size < join_below {
        @contents = :leaf(some_spots + others)
      }
    }
  }
}

// Replaces `best` with any spot below this node that beats it.
fn Node.search(self, color: Color, edit best: Match?) {
  // A region that can only tie still has to be searched, since it may win the tie.
  if best is some(found) and @region.least_mismatch(color) > found.mismatch { return }

  match @contents {
    :leaf(spots) => for spot in spots {
      candidate = Match { at: spot.at, mismatch: color.mismatch(spot.blend) }
      if best is some(found) and not candidate.beats(found) { continue }
      best = candidate
    }
    :fork(lower, upper) => if lower.region.least_mismatch(color)
        <= upper.region.least_mismatch(color) {
      lower.search(color, edit best)
      upper.search(color, edit best)
    } else {
      upper.search(color, edit best)
      lower.search(color, edit best)
    }
  }
}
