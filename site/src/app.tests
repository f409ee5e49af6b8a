import test_tabs { css, open_tab }
import ./playing { open_night, thump }

with test_tabs

test "sound stays off after a reload" {
  tab = open_tab("/")
  tab.click("Turn the sound off")
  tab.reload()
  tab.click("Turn the sound on")
  expect tab.is_visible("Turn the sound off")
}

test "the rules open and close" {
  tab = open_tab("/")
  tab.click("How to play")
  expect tab.count(css("dialog .legend li")) == 5
  tab.click("Very well")
  expect tab.count(css("dialog")) == 0
}

test "a save that can't be read starts the week afresh" {
  tab = open_night(3)
  tab.store(:local, "progress", each("nonsense", `{"night": 0}`))
  tab.reload()
  expect tab.texts(css(".chapter small")) == ["Monday"]
}

test "every screen fits a phone" {
  set_time_limit(120s)
  tab = open_night(8)
  tab.resize(360, 740)
  thump(tab, 0, 0)
  for screen in ["Pencil in the sofa", "Sunday", "The stairs", "The show"] {
    tab.click(screen)
    expect not tab.overflows_horizontally(css("html"))
  }
}

test "nothing that's pressed at random breaks the page" {
  set_time_limit(120s)
  tab = open_night(each(1, 7, 8))
  tab.run_random_steps(60)
  expect tab.is_visible("Who Is Tapping Upstairs")
}
