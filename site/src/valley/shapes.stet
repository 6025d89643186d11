// The outlines of the scenery, as SVG paths. Only the crags have any bearing on the puzzle.
import random
import ../rules/sight { Crag, Point }

// The scenery runs on past the valley's edges, to fill a window of any shape.
pub const far_west = -1600
pub const far_east = 3200
pub const far_below = 2600

pub const hill_count = 6

// Each star is a line of no length, which a round cap turns into a dot.
pub fn stars(seed: Int, count: Int) -> Text {
  var rng = random.new(seed), path = ""
  for _ in 0..count {
    path.add("M{rng.between(-600, 2200)} {rng.between(-700, 300)}h0")
  }

  path
}

pub fn skyline(seed: Int, level: Int) -> Text {
  var rng = random.new(seed), path = "M{far_west} 700", x = far_west, is_peak = false
  while x < far_east {
    rise = min((x - 800).abs(), 900) / 9
    path.add(
      "L{x} {level - rise - (if is_peak { rng.between(25, 75) } else { rng.between(0, 20) })}"
    )
    x += rng.between(35, 95)
    is_peak = not is_peak
  }

  path + "L{far_east} 700Z"
}

// The hills overlap from the back to the front, and each dips toward the middle of the valley.
fn brow(hill: Int, x: Int) -> Int {
  middle = if hill % 2 == 0 { 690 } else { 930 }
  dip = 120.0 * (-(F64(x - middle) / 520.0).powi(2)).exp()
  roll = 15.0 * (F64(x) / 140.0 + F64(hill) * 2.1).sin()
  215 + hill * 112 + (dip + roll).to_int_clamped(-50, 200)
}

pub fn hillside(hill: Int) -> Text {
  var path = "M{far_west} {brow(hill, 800) + 200}"
  for x in far_west..=far_east by 25 { path.add("L{x} {brow(hill, x)}") }

  path + "V{brow(hill, 800) + 200}Z"
}

// The pines grow in clumps along a hill's brow, and leave a clearing round each tent.
pub fn forest(hill: Int, clearings: [Point]) -> Text {
  var rng = random.new(hill), path = ""
  for x in -500..2100 by 6 {
    thickness = (F64(x) / 95.0 + F64(hill * hill)).sin() + (F64(x) / 233.0 + F64(hill)).sin()
    y = brow(hill, x) + 4 + rng.below(7) * rng.below(8)
    is_cleared = clearings.any(site => (site.x - x).abs() < 56 and (site.y + 25 - y).abs() < 55)
    if rng.chance(0.6 + thickness * 0.4) and not is_cleared {
      path.add(pine(x, y, rng.between(14, 25) * (hill + 4) / 4))
    }
  }

  path
}

// Tufts of grass, which are too small to make out without binoculars.
pub fn grass(hill: Int) -> Text {
  var rng = random.stream(9, hill), path = ""
  for _ in 0..130 {
    x = rng.between(-100, 1700)
    path.add("M{x} {brow(hill, x) + rng.between(10, 125)}l-2-4m3 4v-6m1 6l3-4")
  }

  path
}

// These stand on the near shore, at each side of the player.
pub fn near_pines() -> Text {
  var rng = random.new(7), path = ""
  for x in -700..2300 by 46 {
    from_middle = min((x - 800).abs(), 900)
    if from_middle > 430 {
      path.add(pine(x, 1165 - from_middle / 14, (from_middle - 290) * rng.between(28, 50) / 100))
    }
  }

  path
}

// A pine's right half, as percentages of its height across from its trunk and down from its tip.
const boughs = [(12, 30), (5, 29), (20, 58), (10, 56), (28, 88), (3, 86), (3, 100)]

fn pine(x: Int, foot: Int, height: Int) -> Text {
  var path = "M{x} {foot - height}"
  for (across, down) in boughs + boughs.reversed().map(((right, low)) => (-right, low)) {
    path.add(
      "L{hundredths(x * 100 + across * height)} {hundredths((foot - height) * 100 + down * height)}"
    )
  }

  path + "Z"
}

fn hundredths(count: Int) -> F64 { F64(count) / 100.0 }

pub fn outline(crag: Crag) -> Text {
  "M{crag.left.x} {crag.left.y}L{crag.peak.x} {crag.peak.y}L{crag.right.x} {crag.right.y}Z"
}

pub fn moonlit_face(crag: Crag) -> Text {
  facet(crag, [(0, 100), (44, 100), (56, 76), (42, 58), (62, 38), (45, 22)])
}

pub fn gully(crag: Crag) -> Text {
  facet(crag, [(22, 52), (14, 100), (30, 100), (24, 76), (30, 50)])
}

pub fn summit(crag: Crag) -> Text {
  facet(crag, [(0, 30), (24, 24), (40, 36), (60, 25), (80, 33), (100, 26)])
}

// A shape that hangs from the peak. Each corner is a percentage across the crag, and down it.
fn facet(crag: Crag, corners: [(Int, Int)]) -> Text {
  var path = "M{crag.peak.x} {crag.peak.y}"
  for (across, down) in corners {
    foot = crag.left.x + (crag.right.x - crag.left.x) * across / 100
    x = crag.peak.x * 100 + (foot - crag.peak.x) * down
    y = crag.peak.y * 100 + (crag.left.y - crag.peak.y) * down
    path.add("L{hundredths(x)} {hundredths(y)}")
  }

  path + "Z"
}

pub fn pines_below(crag: Crag) -> Text {
  var rng = random.new(crag.peak.x), path = ""
  for x in Int(crag.left.x)..=crag.right.x by 8 {
    path.add(pine(x + rng.between(-3, 3), crag.left.y + rng.between(4, 12), rng.between(16, 32)))
  }

  path
}
