// The lines of the sketch map, as SVG paths in the valley's own units.
import ../rules/sight { Crag, Point }

pub data Spot { x: F64, y: F64 }

pub fn spot(point: Point) -> Spot { Spot { x: F64(point.x), y: F64(point.y) } }

pub fn Spot.distance_to(self, other: Spot) -> F64 { (other.x - @x).hypot(other.y - @y) }

fn Spot.angle_to(self, other: Spot) -> F64 { (other.y - @y).atan2(other.x - @x) }

fn Spot.moved(self, angle: F64, distance: F64) -> Spot {
  Spot { x: @x + distance * angle.cos(), y: @y + distance * angle.sin() }
}

fn Spot.pair(self) -> Text { "{@x.to_fixed(0)} {@y.to_fixed(0)}" }

// The arrow's tip stops `gap` short of where it points.
pub fn arrow(from: Spot, to: Spot, gap: F64) -> Text {
  back = to.angle_to(from)
  tip = to.moved(back, gap)
  (left, right) = (tip.moved(back - 0.45, 32.0), tip.moved(back + 0.45, 32.0))
  "M{from.pair()}L{tip.pair()}M{left.pair()}L{tip.pair()}L{right.pair()}"
}

// An arrow stops at the edge of a pin, or sooner if it comes from below, where the name would hide
// its head.
pub fn arrow_to_pin(from: Point, pin: Point) -> Text {
  is_from_below = spot(pin).angle_to(spot(from)).sin() > 0.6
  arrow(spot(from), spot(pin), if is_from_below { 92.0 } else { 46.0 })
}

expect arrow_to_pin(Point { x: 50, y: 300 }, Point { x: 50, y: 0 }).starts_with("M50 300L50 92M")

// The ground that a crag hides from a light, as one shape behind each of its edges.
pub fn shadows(light: Point, crag: Crag) -> List<Text> {
  [(crag.left, crag.peak), (crag.peak, crag.right), (crag.right, crag.left)].map(((a, b)) => {
    "M{spot(a).pair()}L{spot(b).pair()}L{far_behind(b, light).pair()}L{far_behind(a, light).pair()}Z"
  })
}

fn far_behind(corner: Point, light: Point) -> Spot {
  spot(corner).moved(spot(light).angle_to(spot(corner)), 9000.0)
}

test "a shadow falls on the side away from the light" {
  crag = Crag {
    left: Point { x: 30, y: 40 },
    peak: Point { x: 50, y: 0 },
    right: Point { x: 70, y: 40 },
  }

  expect shadows(Point { x: 0, y: 0 }, crag)[0] == "M30 40L50 0L9050 0L5430 7240Z"
}
