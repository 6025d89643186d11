import test_tabs { BrowserTab, css, wait }
import ./playing { draw, go_to_night, open_game, open_read_night, read_lights, solve_first_night }
import ./showing { stars }

with test_tabs

fn shows_notice(tab: BrowserTab) -> Bool {
  tab.is_visible("Your notes couldn't be read, so the nights start afresh.")
}

fn open_with_save(text: Str) -> BrowserTab {
  tab = open_game()
  tab.store(:local, "progress", text, is_heard: false)
  tab.reload()
  tab
}

test "a save that's cut short brings a notice, and a fresh night that can be played" {
  set_time_limit(120s)
  tab = open_game()
  expect not shows_notice(tab)
  solve_first_night(tab)
  cut = (tab.stored(:local, "progress") else "").first_bytes(40)
  tab.store(:local, "progress", cut, is_heard: false)
  tab.reload()
  expect shows_notice(tab) and tab.is_visible("0 of 4 lights read")
  solve_first_night(tab)
  expect tab.is_visible("Next night") and stars(tab) == 3
  expect shows_notice(tab) and tab.stored(:local, "progress.unread") == cut
}

test "the notice lasts until she dismisses it, and then stays away" {
  set_time_limit(120s)
  tab = open_with_save(`{"latest_night": 99}`)
  expect tab.is_visible("Night 1")
  match each("nothing", "a letter", "another night") {
    "a letter" => read_lights(tab, ["Birch"])
    "another night" => go_to_night(tab, 2)
    else => wait(20s)
  }

  expect shows_notice(tab)
  tab.reload()
  expect shows_notice(tab)
  tab.click("Dismiss")
  expect not shows_notice(tab)
  tab.reload()
  expect not shows_notice(tab)
}

test "the notice can be dismissed when nothing can be saved" {
  set_time_limit(120s)
  tab = open_with_save("")
  tab.set_storage_full(true)
  go_to_night(tab, 2)
  expect shows_notice(tab)
  tab.click(css(".alert button"))
  go_to_night(tab, 3)
  expect not shows_notice(tab)
}

test "dismissing the notice in one tab dismisses it in another" {
  set_time_limit(120s)
  (first, second) = (open_with_save("oops"), open_game())
  expect shows_notice(first) and shows_notice(second)
  second.click("Dismiss")
  expect not shows_notice(first)
}

test "if the save is spoiled while the page is open, her notes are kept, and there's no notice" {
  set_time_limit(120s)
  tab = open_read_night(1)
  tab.store(:local, "progress", "oops")
  draw(tab, "Cedar", "Dipper")
  tab.reload()
  expect tab.is_visible("1 of 3 arrows") and not shows_notice(tab)
}

test "a save that was edited by hand is believed, if it can be read" {
  set_time_limit(120s)
  tab = open_read_night(1, is_solved: true, fields: [`"stars":2`])
  expect not shows_notice(tab)
  expect tab.is_visible("Next night") and stars(tab) == 2
}
