// Which light the binoculars are holding.
import ./sight { Point, valley_height, valley_width }

// Below this magnification, the blinks are too small to read. It can't be much less, or a sweep
// would stop at the valley's edge before the outermost lights were in the ring.
pub const reading_scale = 3.5

// The radius of the ring in the middle of the view, in the valley's units when nothing is
// magnified.
pub const ring_radius = 190.0

// `x` and `y` say what's in the middle of the view, from 0 to 1 across and down the valley.
fn offset(light: Point, x: F64, y: F64) -> (F64, F64) {
  (F64(light.x) - x * F64(valley_width), F64(light.y) - y * F64(valley_height))
}

pub fn is_in_ring(light: Point, scale: F64, x: F64, y: F64) -> Bool {
  (across, down) = offset(light, x, y)
  scale >= reading_scale and across.hypot(down) * scale <= ring_radius
}

// The way to a light from the middle of the view, in degrees clockwise from the right.
pub fn bearing(light: Point, x: F64, y: F64) -> F64 {
  (across, down) = offset(light, x, y)
  down.atan2(across).to_degrees()
}

expect is_in_ring(Point { x: 847, y: 550 }, 4.0, 0.5, 0.5)
expect not is_in_ring(Point { x: 800, y: 598 }, 4.0, 0.5, 0.5)
expect not is_in_ring(Point { x: 800, y: 550 }, 2.0, 0.5, 0.5)
