// Lays out a valley's ridges and campsites.
import random { Rng }
import ./sight { Crag, Point }

// Tents stay within these bounds, on the hillsides between the skyline and the lake.
pub const west = 190
pub const east = 1410
pub const top = 380
pub const bottom = 870

const tent_spacing = 175
const camp_radius = 55
const visible_gap = 25

// Each ridge runs down the hillside in a lane of its own. They take turns to leave a pass at the
// top or at the bottom, so a rumor has to wind its way across.
pub fn raise_ridges(edit rng: Rng, count: Int) -> List<Crag> {
  var crags = List<Crag>()
  var starts_high = rng.chance(0.5)
  for lane in 1..=count {
    x = west + (east - west) * lane / (count + 1) + rng.between(-40, 40)
    crags.append(ridge(edit rng, x, if starts_high { top + 70 } else { top + 300 }))
    starts_high = not starts_high
  }

  // Nearer crags come later, so that they're drawn in front.
  crags.sorted_by(crag => crag.left.y)
}

fn ridge(edit rng: Rng, middle: Int, first_base: Int) -> List<Crag> {
  lean = rng.between(16, 36) * (if rng.chance(0.5) { 1 } else { -1 })
  var crags = List<Crag>()
  for step in 0..4 {
    x = middle + lean * (2 * step - 3) / 2 + (if step % 2 == 0 { 14 } else { -14 })
    base = first_base + step * 58
    half_width = rng.between(88, 104) - step * 9
    height = rng.between(135, 160) - step * 15
    crags.push(Crag {
      left: Point { x: x - half_width, y: base },
      peak: Point { x: x + rng.between(-14, 14), y: base - height },
      right: Point { x: x + half_width, y: base },
    })
  }

  crags
}

// Returns the sites from west to east, or none if it can't find room for them all.
pub fn find_campsites(edit rng: Rng, crags: [Crag], count: Int) -> List<Point>? {
  var sites = List<Point>()
  for _ in 0..600 {
    // Each tent is looked for near its own share of the width, so that they fill the valley.
    near = west + (east - west) * (2 * sites.size + 1) / (2 * count)
    x = rng.between(max(west, near - 130), min(east, near + 130))
    site = Point { x, y: rng.between(top, bottom) }
    if sites.all(other => site.is_beyond(tent_spacing, other)) and has_room(crags, site) {
      sites.push(site)
    }

    if sites.size == count { return sites.sorted_by(it => it.x) }
  }

  none
}

// A tent needs open ground round it, and more below, where its name goes.
fn has_room(crags: [Crag], site: Point) -> Bool {
  [-40, 10, 60].all(down => {
    y = site.y + down
    sight.can_see(crags, Point { x: site.x - 55, y }, Point { x: site.x + 55, y })
  })
}

// On the map, an arrow that ran over a third tent would seem to start there.
pub fn passes_over_camp(sites: [Point], from: Point, to: Point) -> Bool {
  passes_within(camp_radius, sites, from, to)
}

// Whether a clear beam comes so near the rock that it might look blocked. Its ends have open ground
// round them, so it would be nearest at a corner.
pub fn skims_rock(crags: [Crag], from: Point, to: Point) -> Bool {
  crags.any(crag => passes_within(visible_gap, [crag.left, crag.peak, crag.right], from, to))
}

fn passes_within(distance: Int, sites: [Point], from: Point, to: Point) -> Bool {
  (across, down) = (to.x - from.x, to.y - from.y)
  length_squared = across * across + down * down
  sites.any(site => {
    along = (site.x - from.x) * across + (site.y - from.y) * down
    aside = (site.y - from.y) * across - (site.x - from.x) * down
    0 < along < length_squared and aside.pow(2) < distance.pow(2) * length_squared
  })
}

test "a beam passes over a camp only if that's near it, and between its ends" {
  (from, to) = (Point { x: 100, y: 100 }, Point { x: 500, y: 100 })
  expect passes_over_camp([Point { x: 300, y: 140 }], from, to)
  expect not passes_over_camp(
    [from, to, Point { x: 300, y: 160 }, Point { x: 700, y: 100 }],
    from,
    to,
  )
}
