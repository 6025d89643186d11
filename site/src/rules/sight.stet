// Who can see whom. The valley is the flat picture that the player looks at, and a ridge is a row
// of triangular crags in it. All of this is in whole numbers, so no rounding decides a close call.
part proofs/sight

pub const valley_width = 1600
pub const valley_height = 1100

pub type Coordinate = Int where 0 <= it <= valley_width

// As in SVG, y grows downward.
pub data Point { x: Coordinate, y: Coordinate }

pub fn Point.is_beyond(self, distance: Coordinate, other: Point) -> Bool {
  (@x - other.x).pow(2) + (@y - other.y).pow(2) > distance.pow(2)
}

pub data Crag { left: Point, peak: Point, right: Point }
  where left.x < peak.x < right.x and peak.y < left.y and left.y == right.y

// This is positive on one side of the line through `from` and `to`, negative on the other, and zero
// on the line. Going from a crag's left to its peak to its right, the rock is on the positive side.
fn side(from: Point, to: Point, point: Point) -> Int {
  (to.x - from.x) * (point.y - from.y) - (to.y - from.y) * (point.x - from.x)
}

fn are_both_outside(from: Point, to: Point, a: Point, b: Point) -> Bool {
  side(from, to, a) < 0 and side(from, to, b) < 0
}

fn Crag.is_beside(self, a: Point, b: Point) -> Bool {
  (left, peak, right) = (side(a, b, @left), side(a, b, @peak), side(a, b, @right))
  (left > 0 and peak > 0 and right > 0) or (left < 0 and peak < 0 and right < 0)
}

// A beam misses a crag if a straight line separates them, which is either one of the crag's edges
// or the beam's own line. A beam that only grazes the rock is blocked.
pub fn Crag.blocks(self, a: Point, b: Point) -> Bool {
  not (are_both_outside(@left, @peak, a, b)
    or are_both_outside(@peak, @right, a, b)
    or are_both_outside(@right, @left, a, b)
    or @is_beside(a, b))
}

pub fn can_see(crags: [Crag], a: Point, b: Point) -> Bool {
  claim result == is_clear(crags, a, b)

  prove every crag in crags { crag.blocks(a, b) == meets_rock(crag, a, b) } by {
    if crag.blocks(a, b) { blocked_beams_meet_rock(crag, a, b) } else { misses_rock(crag, a, b) }
  }

  crags.all(crag => not crag.blocks(a, b))
}

pub proof fn sight_is_mutual(crags: [Crag], a: Point, b: Point) {
  claim can_see(crags, a, b) == can_see(crags, b, a)
}

// What a clear line of sight means: no spot along the beam is on any crag, or inside one.
pub spec fn is_clear(crags: [Crag], a: Point, b: Point) -> Bool {
  every crag in crags { not meets_rock(crag, a, b) }
}

spec fn meets_rock(crag: Crag, a: Point, b: Point) -> Bool {
  any steps: Int {
    any step: Int { is_rock(crag, a, b, step, steps) }
  }
}

// Whether there's rock `step` out of `steps` of the way from a to b.
spec fn is_rock(crag: Crag, a: Point, b: Point, step: Int, steps: Int) -> Bool {
  steps > 0
    and 0 <= step <= steps
    and side_of_spot(crag.left, crag.peak, a, b, step, steps) >= 0
    and side_of_spot(crag.peak, crag.right, a, b, step, steps) >= 0
    and side_of_spot(crag.right, crag.left, a, b, step, steps) >= 0
}

// Which side of an edge that spot is on. Its coordinates are multiplied by `steps`, to keep them
// whole.
spec fn side_of_spot(from: Point, to: Point, a: Point, b: Point, step: Int, steps: Int) -> Int {
  x = a.x * (steps - step) + b.x * step
  y = a.y * (steps - step) + b.y * step
  (to.x - from.x) * (y - from.y * steps) - (to.y - from.y) * (x - from.x * steps)
}
