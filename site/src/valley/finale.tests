import test_tabs { css, wait }
import ../playing { open_read_night }
import ../rules/nights { last_night }

with test_tabs

test "on every night, the starter's bubble is in the valley, and covers no name and no light" {
  set_time_limit(120s)
  tab = open_read_night(each(1..=last_night), is_solved: true)
  wait(2s)
  for (width, height) in [(390, 800), (640, 360), (1280, 800)] {
    tab.resize(width, height)
    expect tab.texts(css(".confession")) == ["It was me!"]
    valley = tab.bounding_box(css(".camps"))
    for part in tab.bounding_boxes(css(".confession > *")) {
      expect valley.x <= part.x <= valley.x + valley.width - part.width
      expect tab.bounding_boxes(css(".camp .name, .camp .lens")).all(box => not box.overlaps(part))
    }
  }
}
