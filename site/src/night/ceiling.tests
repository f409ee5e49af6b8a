import test_tabs { BrowserTab, css, wait }
import ../playing { caption, choose_step, circled_steps, open_night, press_tile, slips_drawn }
import ../words/story

with test_tabs

test "the ceiling prints Tuesday's steps, slips and tread" {
  tab = open_night(2)
  expect slips_drawn(tab) == "7 left, 8 left, 10 left, 11 tiptoe, 11 left, 13 right, 15 right"
  expect tab.count(css(".ceiling .blue-print")) == 15 and tab.count(css(".ceiling .ringed")) == 15
  expect tab.attribute(css(".ceiling [data-step='5']"), "transform")
    == "translate(750 350) rotate(270)"
}

fn inks(tab: BrowserTab) -> (Int, Int) {
  (tab.count(css(".ceiling .blue-print")), tab.count(css(".ceiling .pink-print")))
}

test "a replay prints the teacher and then the pupil, and can be paused and wound" {
  tab = open_night(1)
  expect slips_drawn(tab) == "1 right, 2 right, 3 right, 4 drag, 8 drag, 13 drag"
  tab.click("Replay")
  wait(210ms * 17 + 50ms)
  expect inks(tab) == (15, 2)
  tab.click("Pause")
  wait(5s)
  expect inks(tab) == (15, 2)
  tab.type("Beat", "4")
  expect inks(tab) == (4, 0)
  tab.click("Play")
  wait(10s)
  expect inks(tab) == (15, 15) and tab.is_visible("Replay")
}

test "in a duet, the pupils dance together, each in their own shoes" {
  tab = open_night(4)
  tab.type("Beat", "23")
  expect inks(tab) == (20, 6)
  expect tab.count(css(".ceiling .ribbed")) == 3 and tab.count(css(".ceiling .ringed")) == 3
}

test "a replay waits while you're on the stairs" {
  tab = open_night(1)
  tab.click("Replay")
  tab.click("The stairs")
  wait(10s)
  tab.click("Go to bed")
  expect inks(tab) == (0, 0) and tab.is_visible("Pause")
}

test "a footprint is described when it's chosen, by pointer or by keys" {
  tab = open_night(2)
  choose_step(tab, "11")
  expect caption(tab)
    == "Step 11: a tiptoe and a swerve to the left, on a creak, with the cat on the right."
  for key in ["up", "up", "left", "enter"] { tab.press(key) }
  expect caption(tab)
    == "Step 13: a swerve to the right, just after a left turn, with the wall on the right."
  expect tab.attribute(css(".ring"), "transform") == "translate(250 50)"
}

test "choosing a print ends the replay, and choosing a tile without one takes the ring away" {
  tab = open_night(2)
  tab.click("Replay")
  wait(1s)
  choose_step(tab, "11")
  expect tab.is_visible("Replay") and inks(tab) == (15, 15) and circled_steps(tab) == "11"
  press_tile(tab, 0, 5)
  expect circled_steps(tab) == "" and caption(tab) == story.chapter(2).advice
}

test "Friday's prints have the borrowed tread, and the admiral's own double taps" {
  tab = open_night(5)
  expect tab.count(css(".ceiling .ribbed")) == 15
  expect slips_drawn(tab) == "4 double-tap, 6 right, 8 right, 9 right, 10 left, 14 double-tap"
  expect tab.count(
    css(".creak[transform='translate(250 50)'], .creak[transform='translate(850 450)']")
  ) == 2
}

test "the drawing changes with the cat, and changes back" {
  tab = open_night(3)
  playing.thump(tab, 0, 0)
  wait(5s)
  expect slips_drawn(tab) == "2 double-tap, 5 double-tap, 7 right, 9 right, 10 right, 13 right"
  tab.click("Before")
  expect slips_drawn(tab) == "2 double-tap, 5 double-tap, 7 right, 9 right, 10 right"
}

test "a good step lands just on the teacher's" {
  tab = open_night(5)
  tab.type("Beat", "16")
  expect tab.attribute(css(".ceiling .pink-print"), "transform") == "translate(150 250) rotate(0)"
  tab.type("Beat", "30")
  expect tab.count(css(".blue[transform='translate(850 250) rotate(90) translate(4)']")) == 1
  expect tab.attribute(css("[data-step='12']"), "transform") == "translate(850 250) rotate(90)"
  expect tab.attribute(css("[data-step='12'] .shoe"), "transform")
    == "translate(0) rotate(0) translate(4)"
}
