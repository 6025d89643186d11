// Why a crag blocks a beam just when some spot along the beam is rock.
part of sight

// A spot's depth behind an edge changes evenly along a beam, from `first` to `last`.
spec fn depth(first: Int, last: Int, step: Int, steps: Int) -> Int {
  first * (steps - step) + last * step
}

proof fn changes_evenly(from: Point, to: Point, a: Point, b: Point, step: Int, steps: Int) {
  claim side_of_spot(from, to, a, b, step, steps)
    == depth(side(from, to, a), side(from, to, b), step, steps)
}

proof fn misses_rock(crag: Crag, a: Point, b: Point) {
  require not crag.blocks(a, b)
  claim not meets_rock(crag, a, b)

  prove every steps: Int {
    every step: Int { not is_rock(crag, a, b, step, steps) }
  } by {
    if steps > 0 and 0 <= step <= steps { beams_stay_out_of_rock(crag, a, b, step, steps) }
  }
}

proof fn beams_stay_out_of_rock(crag: Crag, a: Point, b: Point, step: Int, steps: Int) {
  require steps > 0 and 0 <= step <= steps and not crag.blocks(a, b)
  claim not is_rock(crag, a, b, step, steps)

  stays_outside(crag.left, crag.peak, a, b, step, steps)
  stays_outside(crag.peak, crag.right, a, b, step, steps)
  stays_outside(crag.right, crag.left, a, b, step, steps)

  // A spot inside the crag is a weighted mean of its corners, so they can't all be on one side of
  // a beam that goes through that spot.
  balances(
    side_of_spot(crag.left, crag.peak, a, b, step, steps),
    side_of_spot(crag.peak, crag.right, a, b, step, steps),
    side_of_spot(crag.right, crag.left, a, b, step, steps),
    side(a, b, crag.right),
    side(a, b, crag.left),
    side(a, b, crag.peak),
  )
}

proof fn stays_outside(from: Point, to: Point, a: Point, b: Point, step: Int, steps: Int) {
  require steps > 0 and 0 <= step <= steps
  claim if are_both_outside(from, to, a, b) { side_of_spot(from, to, a, b, step, steps) < 0 }
}

proof fn balances(u: Int, v: Int, w: Int, x: Int, y: Int, z: Int) {
  require u * x + v * y + w * z == 0 and u + v + w > 0
  claim if u >= 0 and v >= 0 and w >= 0 { min(x, min(y, z)) <= 0 <= max(x, max(y, z)) }
}

// Either the beam starts in the rock, or it meets it on crossing the last of the edges.
proof fn blocked_beams_meet_rock(crag: Crag, a: Point, b: Point) {
  require crag.blocks(a, b)
  claim meets_rock(crag, a, b)

  spec left = side(crag.left, crag.peak, a)
  spec right = side(crag.peak, crag.right, a)
  spec base = side(crag.right, crag.left, a)
  spec last_left = side(crag.left, crag.peak, b)
  spec last_right = side(crag.peak, crag.right, b)
  spec last_base = side(crag.right, crag.left, b)
  rounds_corner(crag.left, crag.peak, crag.right, a, b)
  rounds_corner(crag.peak, crag.right, crag.left, a, b)
  rounds_corner(crag.right, crag.left, crag.peak, a, b)
  spec spot = last_crossing(left, last_left, right, last_right, base, last_base)

  // That spot is behind each of the edges.
  prove is_rock(crag, a, b, spot.0, spot.1) by {
    changes_evenly(crag.left, crag.peak, a, b, spot.0, spot.1)
    changes_evenly(crag.peak, crag.right, a, b, spot.0, spot.1)
    changes_evenly(crag.right, crag.left, a, b, spot.0, spot.1)
  }
}

// Whether a beam comes out from behind one edge before it goes behind another.
spec fn leaves_first(first: Int, last: Int, other_first: Int, other_last: Int) -> Bool {
  last < 0 <= first and other_first < 0 <= other_last and first * other_last < last * other_first
}

spec fn overlap(first: Int, last: Int, other_first: Int, other_last: Int) -> Bool {
  not leaves_first(first, last, other_first, other_last)
    and not leaves_first(other_first, other_last, first, last)
}

// A beam that's never behind both of a corner's edges at once passes beside the whole crag.
proof fn rounds_corner(from: Point, corner: Point, to: Point, a: Point, b: Point) {
  require side(from, corner, to) > 0
  claim overlap(
    side(from, corner, a),
    side(from, corner, b),
    side(corner, to, a),
    side(corner, to, b),
  )
    or (side(a, b, from) > 0 and side(a, b, corner) > 0 and side(a, b, to) > 0)
    or (side(a, b, from) < 0 and side(a, b, corner) < 0 and side(a, b, to) < 0)

  // The order in which it crosses those edges says which side of it the corner is on.
  prove side(from, corner, a) * side(corner, to, b) - side(from, corner, b) * side(corner, to, a)
    == side(from, corner, to) * side(a, b, corner)

  keeps_sign(side(from, corner, to), side(a, b, corner))
}

proof fn keeps_sign(factor: Int, n: Int) {
  require factor > 0
  claim (factor * n > 0) == (n > 0) and (factor * n < 0) == (n < 0)
}

// The step, and the number of steps, at which a beam is first behind all three edges. Its depths
// behind them go from u, v and w to x, y and z.
spec fn last_crossing(u: Int, x: Int, v: Int, y: Int, w: Int, z: Int) -> (Int, Int) {
  require max(u, x) >= 0 and max(v, y) >= 0 and max(w, z) >= 0
  require overlap(u, x, v, y) and overlap(v, y, w, z) and overlap(w, z, u, x)
  claim result.1 > 0 and 0 <= result.0 <= result.1
  claim depth(u, x, result.0, result.1) >= 0
  claim depth(v, y, result.0, result.1) >= 0
  claim depth(w, z, result.0, result.1) >= 0

  if u < 0 and (v >= 0 or u * y <= v * x) and (w >= 0 or u * z <= w * x) { return (-u, x - u) }
  if v < 0 and (w >= 0 or v * z <= w * y) { return (-v, y - v) }
  if w < 0 { (-w, z - w) } else { (0, 1) }
}
