// Who can see whom. The valley is the flat picture that the player looks at, and a ridge is a row
// of triangular crags in it. All of this is in whole numbers, so no rounding decides a close call.

pub const valley_width = 1600
pub const valley_height = 1100

pub type Coordinate = Int where 0 <= it <= valley_width

// As in SVG, y grows downward.
pub data Point { x: Coordinate, y: Coordinate }

pub fn Point.is_beyond(self, distance: Coordinate, other: Point) -> Bool {
  (@x - other.x).pow(2) + (@y - other.y).pow(2) > distance.pow(2)
}

pub data Crag { left: Point, peak: Point, right: Point }
  where left.x < peak.x < right.x and peak.y < left.y and left.y == right.y

// This is positive on one side of the line through `from` and `to`, negative on the other, and zero
// on the line. Going from a crag's left to its peak to its right, the rock is on the positive side.
fn side(from: Point, to: Point, point: Point) -> Int {
  (to.x - from.x) * (point.y - from.y) - (to.y - from.y) * (point.x - from.x)
}

fn are_both_outside(from: Point, to: Point, a: Point, b: Point) -> Bool {
  side(from, to, a) < 0 and side(from, to, b) < 0
}

fn Crag.is_beside(self, a: Point, b: Point) -> Bool {
  (left, peak, right) = (side(a, b, @left), side(a, b, @peak), side(a, b, @right))
  (left > 0 and peak > 0 and right > 0) or (left < 0 and peak < 0 and right < 0)
}

// A beam misses a crag if a straight line separates them, which is either one of the crag's edges
// or the beam's own line. A beam that only grazes the rock is blocked.
pub fn Crag.blocks(self, a: Point, b: Point) -> Bool {
  not (are_both_outside(@left, @peak, a, b)
    or are_both_outside(@peak, @right, a, b)
    or are_both_outside(@right, @left, a, b)
    or @is_beside(a, b))
}

pub fn can_see(crags: [Crag], a: Point, b: Point) -> Bool {
  crags.all(crag => not crag.blocks(a, b))
}

pub proof fn sight_is_mutual(crags: [Crag], a: Point, b: Point) {
  claim can_see(crags, a, b) == can_see(crags, b, a)
}

// Which side of an edge a beam is on, `step` out of `steps` of the way from a to b. The spot's
// coordinates are multiplied by `steps`, to keep them whole.
spec fn side_of_spot(from: Point, to: Point, a: Point, b: Point, step: Int, steps: Int) -> Int {
  x = a.x * (steps - step) + b.x * step
  y = a.y * (steps - step) + b.y * step
  (to.x - from.x) * (y - from.y * steps) - (to.y - from.y) * (x - from.x * steps)
}

// Light never goes through rock: no spot along a beam that gets past a crag is inside that crag.
pub proof fn beams_stay_out_of_rock(crag: Crag, a: Point, b: Point, step: Int, steps: Int) {
  require 0 <= step <= steps and not crag.blocks(a, b)

  spec left_slope = side_of_spot(crag.left, crag.peak, a, b, step, steps)
  spec right_slope = side_of_spot(crag.peak, crag.right, a, b, step, steps)
  spec base = side_of_spot(crag.right, crag.left, a, b, step, steps)
  claim left_slope <= 0 or right_slope <= 0 or base <= 0

  stays_outside(crag.left, crag.peak, a, b, step, steps)
  stays_outside(crag.peak, crag.right, a, b, step, steps)
  stays_outside(crag.right, crag.left, a, b, step, steps)

  // A spot inside the crag is a weighted mean of its corners, so they can't all be on one side of
  // a beam that goes through that spot.
  balances(
    left_slope,
    right_slope,
    base,
    side(a, b, crag.right),
    side(a, b, crag.left),
    side(a, b, crag.peak),
  )
}

proof fn stays_outside(from: Point, to: Point, a: Point, b: Point, step: Int, steps: Int) {
  require 0 <= step <= steps
  claim if are_both_outside(from, to, a, b) { side_of_spot(from, to, a, b, step, steps) <= 0 }
}

proof fn balances(u: Int, v: Int, w: Int, x: Int, y: Int, z: Int) {
  require u * x + v * y + w * z == 0
  claim if u > 0 and v > 0 and w > 0 { min(x, min(y, z)) <= 0 <= max(x, max(y, z)) }
}
