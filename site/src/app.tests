import test_tabs { becomes_true, css, open_tab }
import ./playing { open_game, pin, read_lights }

with test_tabs

test "the first night has four tents, whose lights blink" {
  tab = open_tab("/")
  expect tab.count(css(".camp")) == 4
  expect becomes_true(3s, () => tab.count(css("[data-tent=acorn] .lit")) == 1)
  expect becomes_true(3s, () => tab.count(css("[data-tent=acorn] .lit")) == 0)
}

test "the largest night fits a phone, and choosing a tent leaves the map where it was" {
  set_time_limit(120s)
  tab = open_game()
  tab.resize(340, 700)
  tab.click("Night 1")
  tab.click(css("[data-night='24']"))
  read_lights(tab, ["Loon"])
  map = tab.bounding_box(css(".sketch-map"))
  tab.click(pin("Loon"))
  expect tab.bounding_box(css(".sketch-map")) == map
  expect not tab.overflows_horizontally(css("html"))
    and not tab.overflows_horizontally(css(".sheet"))
  boxes = tab.bounding_boxes(css(".version"))
  expect boxes.size > 1
  for i in 1..boxes.size { expect boxes[i].y >= boxes[i - 1].y + boxes[i - 1].height }
}

test "random clicks and reloads don't break the page" {
  set_time_limit(180s)
  expect open_game().run_random_steps(40) succeeds
}
