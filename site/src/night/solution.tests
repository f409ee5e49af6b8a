import test_tabs { css, wait }
import ../playing {
  accuse, circled_tiles, furniture_drawn, open_night, point_at, press_tile, thump, turn_page,
}
import ../rules/casebook { case_for }
import ../rules/floor { tile }

with test_tabs

test "Monday's solution gives the judge's habits, and clears the other seven" {
  tab = open_night(1)
  accuse(tab, ["Judge Oakum"])
  expect tab.texts(css(".line")) == [
    "Judge Oakum drags a heel after turning (steps 4, 8 and 13) and veers toward a wall (steps 1, 2 and 3), just as on the stairs.",
    "Mr. Sallow always veers toward the cat. At step 11, the pupil didn’t.",
    "There’s a dragged heel at step 4, and Miss Crake has no such habit.",
    "The pupil’s own soles are ribbed. That clears Dr. Pym, Admiral Buoy, Bishop Tuck, Mrs. Hush and Mr. Tally.",
  ]
  expect circled_tiles(tab)
    == [tile(3, 1), tile(7, 2), tile(2, 4), tile(0, 5), tile(1, 5), tile(2, 5)]
  tab.click(css("li:nth-child(2) > .line"))
  expect circled_tiles(tab) == [tile(6, 1)]
}

test "the real furniture is hidden until the case is closed, and then replaces the sketch" {
  tab = open_night(4)
  tab.click("Pencil in the sofa")
  press_tile(tab, 0, 0)
  expect tab.count(css(".solid")) == 0
  accuse(tab, ["Mr. Sallow", "Mrs. Hush"])
  expect furniture_drawn(tab, ".solid").has("sofa rows 5-5 columns 6-8")
  expect tab.count(css(".penciled")) == 0 and not tab.is_visible("Broom")

  tab.click(css("li:nth-child(2) > .line"))
  expect playing.caption(tab)
    .starts_with("Only furniture would make Judge Oakum swerve at steps A2 and A5. However")
  expect circled_tiles(tab) == [tile(2, 3), tile(5, 3)] and tab.count(css(".gap")) == 2
  turn_page(tab)
  expect tab.texts(css(".confession cite")) == ["Mrs. Hush"]
}

test "the right pair in the wrong parts is a false accusation" {
  tab = open_night(6)
  thump(tab, 0, 0)
  accuse(tab, ["Judge Oakum", "Miss Crake"])
  expect tab.texts(css(".reason"))
    == ["Judge Oakum always drags a heel after turning. At step A4, the pupil didn’t."]
}

test "solving a night opens the next, and you can look back" {
  tab = open_night(1)
  expect tab.is_disabled("Tuesday") and tab.count(css(".week .head")) == 0
  accuse(tab, ["Judge Oakum"])
  expect tab.count(css(".week .head")) == 1 and tab.count(css(".week .head.judge")) == 1
  tab.click("Sleep until morning")
  expect tab.texts(css(".chapter h2")) == ["Tuesday A Habit, or a Piano?"]
    and tab.is_disabled("Wednesday")
  tab.click("Go to bed")
  expect tab.is_visible("Pause") and tab.is_disabled("Point at a suspect")
  tab.click("Monday")
  expect tab.is_visible("Case closed")
}

test "going back from a duet's second pupil to a solo starts at the first" {
  tab = open_night(4)
  accuse(tab, ["Mr. Sallow", "Mrs. Hush"])
  turn_page(tab)
  tab.click("Tuesday")
  expect tab.texts(css(".confession cite")) == ["Mr. Tally"] and circled_tiles(tab).is_empty()
}

// Stet drops the second click too, if it comes within half a second. A slower double click is left
// to `is_meant`.
test "a double click on Accuse doesn't press the button that takes its place" {
  set_time_limit(120s)
  (night, way_out) = each((1, "Sleep until morning"), (7, "Answer the door"))
  tab = open_night(night)
  tab.resize(390, 800)
  thump(tab, 0, 0)
  point_at(tab, case_for(night).lesson.pupils().map(it => "{cast.name(it)}"))
  button = css(".notebook footer button")
  tab.hover(button)
  pressed = tab.bounding_box(button)
  tab.double_click(button)
  expect tab.count(css("#solution")) == 1 and tab.bounding_box(way_out).overlaps(pressed)

  wait(1s)
  if each(true, false) { tab.click(way_out) } else { tab.press_in(way_out, "enter") }
  expect tab.count(css("#solution")) == 0
}
