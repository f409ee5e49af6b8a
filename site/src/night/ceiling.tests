import test_tabs { BrowserTab, css }
import ../playing { open_night }

with test_tabs

// Reads a solo's pink prints back from the drawing, and lists the slipped ones, as in "4 drag".
fn slips_drawn(tab: BrowserTab) -> Text {
  var found = List<Text>()
  for number in 1..=tab.count(css(".ceiling .pink-print")) {
    print = ".ceiling [data-step='{number}']"
    for mark in ["drag", "double-tap", "tiptoe"] {
      if tab.count(css("{print} .{mark}")) > 0 { found.push("{number} {mark}") }
    }

    shift = tab.attribute(css("{print} .shoe"), "transform") else panic("the shoe isn't placed")
    if shift.starts_with("translate(-22)") { found.push("{number} left") }
    if shift.starts_with("translate(22)") { found.push("{number} right") }
  }

  found.join(", ")
}

test "the ceiling prints Tuesday's steps, slips and tread" {
  tab = open_night(2)
  expect slips_drawn(tab) == "7 left, 8 left, 10 left, 11 tiptoe, 11 left, 13 right, 15 right"
  expect tab.count(css(".ceiling .blue-print")) == 15 and tab.count(css(".ceiling .ringed")) == 15
  expect tab.attribute(css(".ceiling [data-step='5']"), "transform")
    == "translate(750 350) rotate(270)"
}
