// Sight is judged in the picture, so what's drawn has to be what the rules go by.
import test_tabs { BrowserTab, css }
import ./playing { go_to_night, open_game, pin, read_lights }
import ./rules/nights { last_night, rumor_for }
import ./rules/rumor { Rumor }
import ./rules/sight { Point, can_see }
import ./notebook/strokes
import ./showing { middle }

with test_tabs

// The outermost tents give the drawing's scale, and all else on the screen has to agree with that.
fn expect_drawn(tab: BrowserTab, truth: Rumor, crags: Str, lights: Str) {
  expect tab.count(css(crags)) == truth.crags.size
  for crag in truth.crags {
    corners = [crag.left, crag.peak, crag.right].map(corner => "{corner.x} {corner.y}").join("L")
    expect tab.count(css("{crags}[d='M{corners}Z']")) == 1
  }

  sites = truth.tents.sorted_by(tent => Int(tent.name)).map(tent => tent.site)
  spots = tab.bounding_boxes(css(lights)).map(middle)
  expect spots.size == sites.size
  last = sites.size - 1
  scale = (spots[last].0 - spots[0].0) / F64(sites[last].x - sites[0].x)

  middles = truth.crags.map(crag => Point {
    x: (crag.left.x + crag.right.x) / 2,
    y: (crag.peak.y + crag.left.y) / 2,
  })

  drawn = spots + tab.bounding_boxes(css(crags)).map(middle)
  for i, site in sites + middles {
    across = (drawn[i].0 - spots[0].0) / scale - F64(site.x - sites[0].x)
    down = (drawn[i].1 - spots[0].1) / scale - F64(site.y - sites[0].y)
    expect across.hypot(down) < 1.0
  }
}

test "the valley and the map show just the night's crags and tents, each at its site" {
  set_time_limit(240s)
  tab = open_game()
  for night in 1..=last_night {
    if night == 13 { tab.resize(390, 800) }
    go_to_night(tab, night)
    truth = rumor_for(night)
    expect_drawn(tab, truth, ".lookout .crag", ".lens")
    expect_drawn(tab, truth, ".sketch-map .crag", ".pin")
  }
}

test "every crag casts a chosen tent's shadows, and the tents behind them are marked" {
  set_time_limit(120s)
  tab = open_game()
  go_to_night(tab, last_night)
  read_lights(tab, ["Grouse"])
  tab.click(pin("Grouse"))
  truth = rumor_for(last_night)
  light = truth.tent(:grouse)?.site else panic("the last night has every tent")
  shadows = truth.crags.flat_map(crag => strokes.shadows(light, crag))
  expect tab.count(css(".shadow")) == shadows.size == 36
  for shadow in shadows { expect tab.count(css(".shadow[d='{shadow}']")) == 1 }

  hidden = truth.tents.filter(tent => not can_see(truth.crags, light, tent.site))
  expect 0 < hidden.size < 11
  expect tab.texts(css(".out-of-sight span")) == hidden.map(tent => tent.name.title()).sorted()
}
