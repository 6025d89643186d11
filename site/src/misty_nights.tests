// On night 25, Elk told Cedar, who is misted and told Acorn, Birch and Dipper.
import test_tabs { BrowserTab, becomes_true, css, role, wait }
import ./playing { go_to_night, light, open_game, open_read_night, pin }
import ./showing { chosen, spelled }

with test_tabs

fn open_night_25() -> BrowserTab {
  tab = open_game()
  go_to_night(tab, 25)
  tab
}

test "a misted tent shows as misted in the valley, on the map and to a screen reader" {
  set_time_limit(120s)
  tab = open_night_25()
  expect tab.texts(css(".camp:has(.mist) .name")) == ["Cedar"]
  expect tab.texts(css(".pin.misted span")) == ["Cedar"]
  expect tab.is_visible(role(:button, "Cedar, misted"))
  expect tab.is_visible(role(:img, "5 tents, blinking on dark hillsides. Mist hides Cedar."))
  expect tab.has_text(css("aside"), "Mist hides a light from you alone.")
  go_to_night(tab, 24)
  expect tab.count(css(".mist, .misted")) == 0 and not tab.has_text(css("aside"), "Mist")
}

test "holding a misted tent gives no letters and says why, and N passes it over" {
  set_time_limit(240s)
  tab = open_night_25()
  tab.click("Hear the blinks")
  tab.click(light("cedar"))
  wait(1s)
  saved = tab.stored(:local, "progress")
  expect not becomes_true(1m, () => tab.count(css(".letters, .marks, [data-tent=cedar] .lit")) > 0)
  expect tab.is_visible("Cedar tent") and tab.has_text(css(".readout"), "Mist hides its light.")
  expect tab.stored(:local, "progress") == saved and tab.is_visible("0 of 4 lights read")
  expect tab.count(css(".pip")) == 4 and tab.is_visible("Next light")
  tab.click("Quick")
  for name in ["Dipper", "Elk", "Acorn", "Birch"] {
    tab.press("n")
    wait(10s)
    expect tab.is_visible("{name} tent") and tab.is_visible("In your notebook")
  }

  expect tab.is_visible("0 of 4 arrows") and not tab.is_visible("Next light")
}

test "a misted tent can be chosen and joined before any light is read" {
  set_time_limit(120s)
  tab = open_night_25()
  tab.drag(pin("Elk"), pin("Cedar"))
  expect tab.count(css(".arrow[data-to=cedar]")) == 1
  tab.click("Quick")
  tab.click("Look at Acorn")
  tab.click(pin("Cedar"))
  wait(10s)
  expect chosen(tab) == ["Cedar"] and tab.is_visible("1 of 4 lights read")
  tab.click(pin("Acorn"))
  expect tab.count(css(".arrow[data-to=acorn]")) == 1
}

test "once the night is solved, the mist lifts and the light blinks" {
  set_time_limit(120s)
  tab = open_read_night(25, is_solved: true)
  expect tab.count(css(".mist, .misted")) == 0
  expect becomes_true(5s, () => tab.count(css("[data-tent=cedar] .lit")) == 1)
  tab.click(light("cedar"))
  wait(1s)
  expect spelled(tab) == "OUR SLEEPY GUIDE WIPED CLEAN COMETS"
}
