import test_tabs { BrowserTab, css, open_blank_tab, open_tab }
import ./playing { accuse, open_night, slips_drawn, thump }

with test_tabs

test "sound stays off after a reload" {
  tab = open_tab("/")
  tab.click("Turn the sound off")
  tab.reload()
  tab.click("Turn the sound on")
  expect tab.is_visible("Turn the sound off")
}

test "the rules open and close" {
  tab = open_tab("/")
  tab.click("How to play")
  expect tab.count(css("dialog .legend li")) == 5
  tab.click("Very well")
  expect tab.count(css("dialog")) == 0
}

test "a save that can't be read starts the week afresh" {
  tab = open_night(3)
  tab.store(:local, "progress", each("nonsense", `{"night": 0}`))
  tab.reload()
  expect tab.texts(css(".chapter small")) == ["Monday"]
}

const notice = "Your saved game couldn’t be read, so the week has started again."

fn open_with_save(text: Str) -> BrowserTab {
  tab = open_blank_tab()
  tab.store(:local, "muted", "true")
  tab.store(:local, "progress", text)
  tab.visit("/")
  tab
}

test "you're told that a save couldn't be read, until there's a new one" {
  tab = open_with_save("nonsense")
  expect tab.texts(css(".chapter small")) == ["Monday"] and tab.is_visible(notice)
  tab.click("Cross off Mr. Tally")
  expect not tab.is_visible(notice)
  tab.reload()
  expect not tab.is_visible(notice) and tab.texts(css(".struck .name")) == ["Mr. Tally"]
  expect tab.stored(:local, "progress.unread") == "nonsense"
}

// This is part way through the first encore, with a thump, a sketch and a neighbor crossed off.
const saved_game: Str = embed "saved_game.json"

test "a game that was saved during an encore opens on the same case, with all its notes" {
  tab = open_night(1)
  tab.store(:local, "progress", saved_game)
  tab.reload()
  expect tab.texts(css(".chapter small")) == ["Encore 1"]
  expect slips_drawn(tab)
    == "1 right, 2 double-tap, 2 right, 3 right, 4 right, 6 right, 9 double-tap, 9 right, 10 right, 13 right, 14 right"
  expect tab.attribute(css(".tile[aria-label^='The cat']"), "id") == "tile-6-3"
  expect tab.count(css(".tick")) == 2 and tab.count(css(".cross")) == 0
  expect tab.texts(css(".struck .name")) == ["Mr. Tally"]
  expect tab.is_visible("drags a heel after turning")
  accuse(tab, ["Miss Crake"])
  expect tab.is_visible("Case closed")

  // Monday has two apologies, and Sunday has one. So does the encore.
  tab.click("The show")
  expect tab.is_visible(
    "You named all eight, and owe 3 apologies for the week. For the encores, you owe 1 apology."
  )
}

test "every screen fits a phone" {
  set_time_limit(120s)
  tab = open_night(8)
  tab.resize(360, 740)
  thump(tab, 0, 0)
  for screen in ["Pencil in the sofa", "Sunday", "The stairs", "The show"] {
    tab.click(screen)
    expect not tab.overflows_horizontally(css("html"))
  }
}

test "nothing that's pressed at random breaks the page" {
  set_time_limit(120s)
  tab = open_night(each(1, 7, 8))
  tab.run_random_steps(60)
  expect tab.is_visible("Who Is Tapping Upstairs")
}
