import json
import test_tabs { css, open_blank_tab, open_tab, wait }
import ./playing {
  accuse, caption, cat_tile, choose_step, open_night, open_with_save, slips_drawn, thump,
}
import ./rules/casebook
import ./rules/floor { tile }
import ./words/cast

with test_tabs

test "README.md's example closes Monday's case" {
  tab = open_tab("/")
  choose_step(tab, "4")
  expect caption(tab) == "Step 4: a dragged heel, just after a left turn."
  tab.click("The stairs")
  choose_step(tab, "4")
  expect caption(tab).ends_with("Noted: Judge Oakum always drags a heel after turning.")
  choose_step(tab, "1")
  expect caption(tab).ends_with("Noted: Judge Oakum always veers toward a wall.")
  tab.click("Go to bed")
  accuse(tab, ["Judge Oakum"])
  expect tab.is_visible("Case closed") and tab.count(css(".ring")) == 6
  expect caption(tab)
    == "Judge Oakum drags a heel after turning (steps 4, 8 and 13) and veers toward a wall (steps 1, 2 and 3), just as on the stairs."
}

test "sound stays off after a reload" {
  tab = open_tab("/")
  tab.click("Turn the sound off")
  tab.reload()
  tab.click("Turn the sound on")
  expect tab.is_visible("Turn the sound off")
}

test "the rules open and close" {
  tab = open_tab("/")
  tab.click("How to play")
  expect tab.count(css("dialog .legend li")) == 5
  expect tab.has_text(css("dialog"), "press Hint") and tab.has_text(css("dialog"), "earn a star")
  expect tab.has_text(css("dialog"), "Pencil it in for me")
  expect tab.has_text(css("dialog"), "even if it only sends you to the stairs")
  tab.click("Very well")
  expect tab.count(css("dialog")) == 0
}

test "a save that can't be read starts the week afresh" {
  tab = open_night(3)
  tab.store(:local, "progress", each("nonsense", `{"night": 0}`))
  tab.reload()
  expect tab.texts(css(".chapter small")) == ["Monday"]
}

const notice = "Your saved game couldn’t be read, so the week has started again."

test "you're told that a save couldn't be read, until there's a new one" {
  tab = open_with_save("nonsense")
  expect tab.texts(css(".chapter small")) == ["Monday"] and tab.is_visible(notice)
  tab.click("Cross off Mr. Tally")
  expect not tab.is_visible(notice)
  tab.reload()
  expect not tab.is_visible(notice) and tab.texts(css(".struck .name")) == ["Mr. Tally"]
  expect tab.stored(:local, "progress.unread") == "nonsense"
}

// This is part way through the first encore, with a thump, a sketch and a neighbor crossed off.
const saved_game: Str = embed "saved_game.json"

test "a game that was saved during an encore opens on the same case, with all its notes" {
  tab = open_night(1)
  tab.store(:local, "progress", saved_game)
  tab.reload()
  expect tab.texts(css(".chapter small")) == ["Encore 1"]
  expect slips_drawn(tab)
    == "1 right, 2 double-tap, 2 right, 3 right, 4 right, 6 right, 9 double-tap, 9 right, 10 right, 13 right, 14 right"
  expect cat_tile(tab) == tile(6, 3)
  expect tab.count(css(".tick")) == 2 and tab.count(css(".cross")) == 0
  expect tab.texts(css(".struck .name")) == ["Mr. Tally"]
  expect tab.is_visible("drags a heel after turning")
  accuse(tab, ["Miss Crake"])
  expect tab.is_visible("Case closed")

  // Monday has two apologies, and Sunday has one. So does the encore.
  tab.click("The show")
  expect tab.is_visible(
    "You named all eight, and owe 3 apologies for the week. For the encores, you owe 1 apology."
  )
}

test "what's done in Encore 44 is saved there, and changes no earlier night" {
  set_time_limit(120s)
  tab = open_night(51)
  before = playing.saved_game(tab)
  thump(tab, 8, 5)
  tab.click("Cross off Mr. Tally")
  tab.reload()
  expect tab.texts(css(".chapter small")) == ["Encore 44"]
  expect tab.texts(css(".struck .name")) == ["Mr. Tally"]
  expect tab.is_visible("After the thump") and not tab.is_visible("Broom")

  tab.click("Pencil in the piano")
  playing.press_tile(tab, 0, 0)
  accuse(tab, casebook.case_for(51).lesson.pupils().map(it => "{cast.name(it)}"))
  after = playing.saved_game(tab)
  expect after.notes(51).is_solved and after.notes(51).sketch.pieces.size == 1
  for night in 1..=50 { expect after.notes(night) == before.notes(night) }
}

test "a thump goes to the night that's showing, though another tab has just left it" {
  tab = open_night(3)
  var elsewhere = playing.saved_game(tab)
  elsewhere.go_to(1)
  tab.store(:local, "progress", json.encode(elsewhere), is_heard: false)
  thump(tab, 8, 5)
  after = playing.saved_game(tab)
  expect after.notes(3).broom == tile(8, 5) and after.notes(1) == elsewhere.notes(1)
}

test "whatever is wrong with a save, the notice is announced, and stays until it's dismissed" {
  text = each(
    "",
    "[]",
    saved_game.first_bytes(saved_game.size / 2),
    saved_game.replace(`"night": 8`, `"night": 0`),
    saved_game.replace("auditor", "burglar"),
  )
  tab = open_with_save(text)
  wait(10m)
  expect tab.has_text(css("[aria-live], [role=alert]"), notice) and tab.count(css("dialog")) == 0
  tab.click(each("Dismiss", "Carry on"))
  tab.click("The stairs")
  expect not tab.is_visible(notice) and tab.stored(:local, "progress") == text
}

test "the notice goes from every tab once a save succeeds, and not before" {
  tab = open_with_save("nonsense")
  other = open_tab("/")
  tab.set_storage_full(true)
  tab.click("Cross off Mr. Tally")
  expect tab.is_visible(notice) and other.is_visible(notice)
  tab.set_storage_full(false)
  thump(tab, 0, 0)
  expect not tab.is_visible(notice) and not other.is_visible(notice)
}

test "there's no notice for a first visit, a good save, or starting the week again" {
  tab = open_blank_tab()
  tab.store(:local, "muted", "true")
  tab.visit("/")
  always(
    () => not tab.is_visible(notice),
    () => {
      tab.store(:local, "progress", saved_game)
      tab.reload()
      for control in ["The show", "Start the week again", "Erase"] { tab.click(control) }
      tab.reload()
    },
  )
  expect tab.is_disabled("Tuesday")
}

test "the notice is in the way of no control, on a phone or a laptop" {
  set_time_limit(120s)
  tab = open_with_save("nonsense")
  (width, height) = each((360, 740), (1280, 800))
  tab.resize(width, height)
  tab.scroll_by(css("h1"), 0.0, 5000.0)
  expect tab.is_visible(notice)
  box = tab.bounding_box(css(".toast"))
  expect box.x >= 0.0 and box.x + box.width <= F64(width)
  expect not tab.bounding_boxes(css(".masthead button, main button")).any(it => it.overlaps(box))
}

test "every screen fits a phone" {
  set_time_limit(120s)
  tab = open_night(8)
  tab.resize(360, 740)
  thump(tab, 0, 0)
  for screen in ["Pencil in the sofa", "Sunday", "The stairs", "The show"] {
    tab.click(screen)
    expect not tab.overflows_horizontally(css("html"))
  }
}

test "nothing that's pressed at random breaks the page" {
  set_time_limit(120s)
  tab = open_night(each(1, 7, 8))
  tab.run_random_steps(60)
  expect tab.is_visible("Who Is Tapping Upstairs")
}
