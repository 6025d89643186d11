import ../rules/nights { last_night, rumor_for }

// A point is in a shadow if it's on the same side of all four edges. A shadow that's seen edge-on
// covers nothing.
fn covers(path: Str, point: Point) -> Bool {
  corners = path[1..path.size - 1].split('L')
    .list()
    .map(pair => pair.split(' ').list().filter_map(number => number.to_int()))
  sides = List.filled_by(4, i => {
    (from, to) = (corners[i], corners[(i + 1) % 4])
    (to[0] - from[0]) * (point.y - from[1]) - (to[1] - from[1]) * (point.x - from[0])
  })

  sides.any(side => side > 0) != sides.any(side => side < 0)
}

test "on every night, a tent is in shadow just if it's out of sight" {
  truth = rumor_for(each(1..=last_night))
  for chosen in truth.tents {
    cast = truth.crags.flat_map(crag => shadows(chosen.site, crag))
    for other in truth.tents {
      expect cast.any(path => covers(path, other.site))
        != sight.can_see(truth.crags, chosen.site, other.site)
    }
  }
}
