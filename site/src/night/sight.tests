// Whatever points at footprints is in sight together with them.
import test_tabs { css }
import ../playing {
  accuse, caption, circled, expect_in_sight, leave_just, open_studied, phone, rings, thump,
  turn_page, with_mouse,
}

with test_tabs

test "on a small screen, “Show me” shows step 11 and its sentence" {
  set_time_limit(120s)
  device =
    each(phone(844, 390), phone(667, 375), phone(568, 320), phone(320, 568), with_mouse(960, 540))
  tab = open_studied(1, device: device)
  accuse(tab, ["Mr. Sallow"])
  tab.click("Show me")
  expect rings(tab) == "11" and circled(tab) == ["6,1"]
  expect caption(tab) == "Mr. Sallow always veers toward the cat. At step 11, the pupil didn’t."
  expect_in_sight(tab, device, [css(".ceiling"), css(".caption")])
}

test "on a phone that's on its side, a solution's line is shown, but turning the page stays put" {
  set_time_limit(120s)
  device = phone(844, 390)
  tab = open_studied(7, device: device)
  thump(tab, 0, 0)
  accuse(tab, ["Bishop Tuck", "Dr. Pym"])
  tab.click(css("li:nth-child(2) > .exhibit"))
  expect rings(tab) == "A1 A3 A6" and caption(tab).contains("Judge Oakum")
  expect_in_sight(tab, device, [css(".ceiling"), css(".caption")])

  // After a reload, no line has been chosen yet.
  for _ in 0..2 {
    tab.hover(css(".confession"))
    tab.hover(css(".parts"))
    before = tab.bounding_box(css(".parts"))
    turn_page(tab)
    expect (tab.bounding_box(css(".parts")).y - before.y).abs() < 1.0
    expect caption(tab).starts_with("Dr. Pym")
    tab.reload()
  }
}

test "on a small phone, Sunday's hint about the judge is in sight with its rings and its sofa" {
  set_time_limit(120s)
  device = each(phone(320, 568), phone(375, 553), phone(568, 320), phone(740, 340))
  tab = open_studied(7, device: device)
  thump(tab, 0, 0)
  leave_just(tab, ["Judge Oakum", "Bishop Tuck"])
  for _ in 0..3 {
    tab.tap("Hint")
    expect_in_sight(tab, device, [css(".ceiling"), css("#hint"), "Hint"])
  }

  expect rings(tab) == "A1 A3 A6"
  expect_in_sight(tab, device, ["Pencil it in for me", "Cross Judge Oakum off"])
  tab.tap("Pencil it in for me")
  expect tab.attribute(css(".penciled[data-piece=sofa]"), "transform")
    == "translate(350 50) rotate(0)"
  expect_in_sight(tab, device, [css(".ceiling"), css("#hint")])
}
