// The growing edge, indexed by color so that the best spot is found without visiting them all.
//
// The index is a tree that halves the RGB cube wherever spots are crowded, and joins the halves
// again when they thin out.
import ./color { Color, Mismatch, rgb, squared_difference }
import ./grid { Point }

// An empty pixel on the edge. `blend` is the average of its painted neighbors.
pub data Spot { at: Point, blend: Color }
pub data Match { spot: Spot, mismatch: Mismatch }

pub fn Spot.match_for(self, color: Color) -> Match {
  Match { spot: self, mismatch: color.mismatch(@blend) }
}

pub fn Match.beats(self, other: Match) -> Bool {
  if @mismatch != other.mismatch { return @mismatch < other.mismatch }
  tie_rank(@spot.at) < tie_rank(other.spot.at)
}

pub spec fn is_no_worse(best: Match?, other: Match) -> Bool {
  best is some(found) and not other.beats(found)
}

// A fixed order of the pixels, for settling ties. It's scrambled, since reading order would pull
// the bloom toward the top left. Changing it changes every print.
pub fn tie_rank(at: Point) -> (u32, i32, i32) {
  mixed = (u32.wrap(at.x) *% 0x9E37_79B1) ^ (u32.wrap(at.y) *% 0x85EB_CA77)
  ((mixed ^ (mixed >> 15)) *% 0xC2B2_AE3D, at.y, at.x)
}

// Of two different pixels, exactly one wins, so the order in which they're met can't matter.
pub proof fn ties_are_settled(one: Match, other: Match) {
  claim if one.spot.at != other.spot.at { one.beats(other) != other.beats(one) }
}

// A box in the RGB cube, including both of its corners.
data Region { low: Color, high: Color }

fn Region.contains(self, color: Color) -> Bool {
  @low.red <= color.red <= @high.red
    and @low.green <= color.green <= @high.green
    and @low.blue <= color.blue <= @high.blue
}

// No color in the region is closer to `color` than this.
fn Region.least_mismatch(self, color: Color) -> Mismatch {
  claim every other: Color {
    if @contains(other) { result <= color.mismatch(other) }
  } by {
    // No channel of `other` is nearer than the region's own nearest level.
    gap_is_least(color.red, @low.red, @high.red, other.red)
    gap_is_least(color.green, @low.green, @high.green, other.green)
    gap_is_least(color.blue, @low.blue, @high.blue, other.blue)
  }

  squared_gap(color.red, @low.red, @high.red)
    + squared_gap(color.green, @low.green, @high.green)
    + squared_gap(color.blue, @low.blue, @high.blue)
}

fn squared_gap(level: u8, low: u8, high: u8) -> Int {
  squared_difference(level, min(max(level, low), high))
}

proof fn gap_is_least(level: u8, low: u8, high: u8, other: u8) {
  claim if low <= other <= high {
    squared_gap(level, low, high) <= squared_difference(level, other)
  }
}

spec fn Region.is_split_into(self, lower: Region, upper: Region) -> Bool {
  every color: Color {
    @contains(color) == (lower.contains(color) or upper.contains(color))
      and not (lower.contains(color) and upper.contains(color))
  }
}

// Cuts the region across its longest side. Returns none if it's a single color.
fn Region.halves(self) -> (Region, Region)? {
  claim if result is some((one, other)) { @is_split_into(one, other) }

  red = Int(@high.red) - @low.red
  green = Int(@high.green) - @low.green
  blue = Int(@high.blue) - @low.blue
  var lower = self, upper = self
  if red > 0 and red >= green and red >= blue {
    lower.high.red = u8(@low.red + red / 2)
    upper.low.red = lower.high.red + 1
  } else if green > 0 and green >= blue {
    lower.high.green = u8(@low.green + green / 2)
    upper.low.green = lower.high.green + 1
  } else if blue > 0 {
    lower.high.blue = u8(@low.blue + blue / 2)
    upper.low.blue = lower.high.blue + 1
  } else {
    return none
  }

  (lower, upper)
}

// These are far apart so that a leaf isn't split and joined over and over.
const split_above = 32
const join_below = 16

type Node { region: Region, contents: Contents }
  claim match @contents {
    :leaf(spots) => every spot in spots { @region.contains(spot.blend) }
    :fork(lower, upper) => @region.is_split_into(lower.region, upper.region)
  }

type Contents = leaf(List<Spot>) | fork(Node, Node)

spec fn Node.holds(self, spot: Spot) -> Bool {
  claim if result { @region.contains(spot.blend) }

  match @contents {
    :leaf(spots) => spots.has(spot)
    :fork(lower, upper) => lower.holds(spot) or upper.holds(spot)
  }
}

const whole_cube = Region { low: rgb(0, 0, 0), high: rgb(255, 255, 255) }

pub type Edge { root: Node }
  claim @root.region == whole_cube

pub spec fn Edge.holds(self, spot: Spot) -> Bool { @root.holds(spot) }

pub fn Edge.new() -> Edge {
  claim every spot: Spot { not result.holds(spot) }

  Edge { root: Node { region: whole_cube, contents: :leaf([]) } }
}

pub fn Edge.add(edit self, spot: Spot) {
  claim every other: Spot { @holds(other) == (other == spot or (old self).holds(other)) }

  @root.add(spot)
}

pub fn Edge.remove(edit self, spot: Spot) {
  claim every other: Spot { @holds(other) == (other != spot and (old self).holds(other)) }

  @root.remove(spot)
}

// Returns none if the edge is empty.
pub fn Edge.best_match(self, color: Color) -> Match? {
  claim if result is some(found) { @holds(found.spot) and found == found.spot.match_for(color) }
  claim every spot: Spot {
    if @holds(spot) { is_no_worse(result, spot.match_for(color)) }
  }

  var best: Match? = none
  @root.search(color, edit best)
  best
}

fn Node.add(edit self, spot: Spot) {
  proved require @region.contains(spot.blend)
  claim @region == old @region
  claim every other: Spot { @holds(other) == (other == spot or (old self).holds(other)) }

  match edit @contents {
    :fork(lower, upper) => if lower.region.contains(spot.blend) {
      lower.add(spot)
    } else {
      upper.add(spot)
    }
    :leaf(spots) => {
      spots.push(spot)
      if spots.size > split_above and @region.halves() is some((lower, upper)) {
        @contents = :fork(leaf_within(lower, spots), leaf_within(upper, spots))
      }
    }
  }
}

fn leaf_within(region: Region, spots: [Spot]) -> Node {
  Node { region, contents: :leaf(spots.filter(spot => region.contains(spot.blend))) }
}

fn Node.remove(edit self, spot: Spot) {
  claim @region == old @region
  claim every other: Spot { @holds(other) == (other != spot and (old self).holds(other)) }

  match edit @contents {
    :leaf(spots) => spots.retain(other => other != spot)
    :fork(lower, upper) => {
      if lower.region.contains(spot.blend) { lower.remove(spot) } else { upper.remove(spot) }
      if lower.contents is :leaf(some_spots)
          and upper.contents is :leaf(others)
          and some_spots.size + others.size < join_below {
        @contents = :leaf(some_spots + others)
      }
    }
  }
}

// Replaces `best` with any spot below this node that beats it.
fn Node.search(self, color: Color, edit best: Match?) {
  claim best == old best
    or (best is some(found) and @holds(found.spot) and found == found.spot.match_for(color))
  claim if old best is some(before) { is_no_worse(best, before) }
  claim every spot: Spot {
    if @holds(spot) { is_no_worse(best, spot.match_for(color)) }
  }

  // A region that can only tie still has to be searched, since it may win the tie.
  if best is some(found) and @region.least_mismatch(color) > found.mismatch { return }

  match @contents {
    :leaf(spots) => for spot in spots {
      candidate = spot.match_for(color)
      if best is some(found) and not candidate.beats(found) { continue }
      best = candidate
    }
    :fork(lower, upper) => if lower.region.least_mismatch(color)
        <= upper.region.least_mismatch(color) {
      lower.search(color, edit best)
      upper.search(color, edit best)
    } else {
      upper.search(color, edit best)
      lower.search(color, edit best)
    }
  }
}
