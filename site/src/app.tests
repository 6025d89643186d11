import test_tabs { becomes_true, css, open_tab }

with test_tabs

test "the first night has four tents, whose lights blink" {
  tab = open_tab("/")
  expect tab.count(css(".camp")) == 4
  expect becomes_true(3s, () => tab.count(css("[data-tent=acorn] .lit")) == 1)
  expect becomes_true(3s, () => tab.count(css("[data-tent=acorn] .lit")) == 0)
}
