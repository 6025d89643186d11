fn at(x: Coordinate, y: Coordinate) -> Point { Point { x, y } }

const crag = Crag { left: at(4, 8), peak: at(6, 4), right: at(8, 8) }

test "a crag hides what's on its other side" {
  expect not can_see([crag], at(0, 6), at(12, 6))
  expect can_see([], at(0, 6), at(12, 6))
}

test "a beam can pass above a crag, pass below it, or stop short of it" {
  expect can_see([crag], at(0, 3), at(12, 3))
  expect can_see([crag], at(0, 9), at(12, 9))
  expect can_see([crag], at(0, 6), at(4, 6))
}

test "a beam that grazes the peak is blocked" { expect not can_see([crag], at(0, 4), at(12, 4)) }

test "one crag in the way is enough" {
  far_off = Crag { left: at(100, 200), peak: at(150, 100), right: at(200, 200) }
  expect not can_see([far_off, crag], at(0, 6), at(12, 6))
}

type Near = Int where 0 <= it <= 12

// On a grid this small, a beam first meets the crag at a fraction whose denominator is at most 36.
test "a beam is blocked just when a walk along it meets rock" (
  x1: Near,
  y1: Near,
  x2: Near,
  y2: Near,
) {
  var meets_rock = false
  for steps in 19..=36 {
    for step in 0..=steps {
      x = x1 * (steps - step) + x2 * step
      y = y1 * (steps - step) + y2 * step
      if 4 * steps + 2 * (x - 6 * steps).abs() <= y <= 8 * steps { meets_rock = true }
    }
  }

  expect crag.blocks(at(x1, y1), at(x2, y2)) == meets_rock
}
