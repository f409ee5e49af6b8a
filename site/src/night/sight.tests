// Whatever points at footprints is in sight together with them.
import random
import test_tabs { BrowserTab, css, open_tab, wait }
import ../playing {
  Device, accuse, ask, caption, choose_step, circled_steps, circled_tiles, expect_in_sight,
  expect_within, leave_just, nudge, open_night, open_studied, phone, point_at, sketched, thump,
  turn_page, with_mouse,
}
import ../rules/floor { tile }
import ../rules/casebook
import ../words/cast

with test_tabs

test "on a small screen, “Show me” shows step 11 and its sentence" {
  set_time_limit(120s)
  device =
    each(phone(844, 390), phone(667, 375), phone(568, 320), phone(320, 568), with_mouse(960, 540))
  tab = open_studied(1, device: device)
  accuse(tab, ["Mr. Sallow"])
  tab.click("Show me")
  expect circled_steps(tab) == "11" and circled_tiles(tab) == [tile(6, 1)]
  expect caption(tab) == "Mr. Sallow always veers toward the cat. At step 11, the pupil didn’t."
  expect_in_sight(tab, device, [css(".ceiling"), css(".caption")])
}

test "on a phone that's on its side, a solution's line is shown, but turning the page stays put" {
  set_time_limit(120s)
  device = phone(844, 390)
  tab = open_studied(7, device: device)
  thump(tab, 0, 0)
  accuse(tab, ["Bishop Tuck", "Dr. Pym"])
  tab.click(css("li:nth-child(2) > .line"))
  expect circled_steps(tab) == "A1 A3 A6" and caption(tab).contains("Judge Oakum")
  expect_in_sight(tab, device, [css(".ceiling"), css(".caption")])

  // After a reload, no line has been chosen yet.
  for _ in 0..2 {
    tab.hover(css(".confession"))
    tab.hover(css(".parts"))
    before = tab.bounding_box(css(".parts"))
    turn_page(tab)
    expect (tab.bounding_box(css(".parts")).y - before.y).abs() < 1.0
    expect caption(tab).starts_with("Dr. Pym")
    tab.reload()
  }
}

test "a ceiling that shrank for a line stays put for a closer look, and grows back afterward" {
  set_time_limit(120s)
  tab = open_studied(1, device: phone(844, 390))
  full = tab.bounding_box(css(".ceiling"))
  accuse(tab, ["Mr. Sallow"])
  tab.click("Show me")
  shrunk = tab.bounding_box(css(".ceiling"))
  choose_step(tab, "4")
  expect caption(tab).starts_with("Step 4:")
  expect tab.bounding_box(css(".ceiling")) == shrunk and shrunk.width < full.width
  if each(true, false) { tab.click("Broom") } else { tab.press("escape") }
  expect tab.bounding_box(css(".ceiling")).width == full.width
}

test "Escape in a rebuff does what “Show me” does, and that outlasts a visit to the stairs" {
  set_time_limit(120s)
  tab = open_night(1, device: phone(844, 390))
  full = tab.bounding_box(css(".ceiling"))
  accuse(tab, ["Mr. Sallow"])
  tab.press("escape")
  shrunk = tab.bounding_box(css(".ceiling"))
  line = "Mr. Sallow always veers toward the cat. At step 11, the pupil didn’t."
  expect shrunk.width < full.width and circled_steps(tab) == "11" and caption(tab) == line
  for control in ["The stairs", "The ceiling"] { tab.click(control) }

  expect tab.bounding_box(css(".ceiling")).width == shrunk.width
  expect circled_steps(tab) == "11" and caption(tab) == line
}

test "a ceiling that shrank for a line stays put when another tab's thump takes the line away" {
  set_time_limit(120s)
  tab = open_night(1, device: phone(844, 390))
  accuse(tab, ["Mr. Sallow"])
  tab.click("Show me")
  shrunk = tab.bounding_box(css(".ceiling"))
  thump(open_tab("/"), 0, 0)
  expect circled_steps(tab) == "" and tab.bounding_box(css(".ceiling")).width == shrunk.width
}

fn expect_hint_buttons_to_fit(tab: BrowserTab, device: Device) {
  labels: List<Text> = ["Pencil it in for me", "Cross Judge Oakum off"]
  expect_in_sight(tab, device, [css(".ceiling")] + labels)
  for label in labels { expect_within(tab, label, css("#hint")) }

  // A narrower card has no room for them side by side.
  if tab.bounding_box(css("#hint")).width > 370.0 {
    expect tab.bounding_box(labels[0]).y == tab.bounding_box(labels[1]).y
  }
}

// Takes Sunday's hint about the judge to its last step, and has it pencil in the furniture.
fn expect_furniture_hint_in_sight(tab: BrowserTab, device: Device) {
  for control in ["Hint", "Hint", "Hint", "Pencil it in for me"] {
    if device.is_phone {
      tab.tap(control)
    } else {
      tab.click(control)
      wait(1s)
    }

    expect_with_ceiling(tab, device, [css("#hint"), "Hint"])
    if nudge(tab).contains("all those places") { expect_hint_buttons_to_fit(tab, device) }
  }

  expect nudge(tab).contains("all those places") and circled_steps(tab) == "A1 A3 A6"
  expect sketched(tab) == [
    "piano rows 2-3 columns 6-7",
    "sofa rows 1-1 columns 3-5",
    "trunk rows 3-4 columns 1-1 turned",
  ]
  for round in ["Before", "After the thump"] {
    tab.click(round)
    expect tab.count(css(".cross")) == 0 and tab.count(css(".tick")) > 0
  }
}

test "on a small screen, Sunday's hint about the judge is in sight with its rings and furniture" {
  set_time_limit(120s)
  device = each(
    each(phone(320, 568), phone(375, 553), phone(568, 320), phone(740, 340)),
    each(with_mouse(320, 568), with_mouse(390, 800), with_mouse(440, 800), with_mouse(740, 340)),
  )
  tab = open_studied(7, device: device)
  thump(tab, 0, 0)
  leave_just(tab, ["Judge Oakum", "Bishop Tuck"])
  expect_furniture_hint_in_sight(tab, device)
}

test "that hint is in sight in a window that has only just been made small" {
  set_time_limit(120s)
  device = each(with_mouse(320, 568), with_mouse(390, 664), with_mouse(740, 340))
  tab = open_ordeal(:sunday, false)
  leave_just(tab, ["Judge Oakum", "Bishop Tuck"])
  tab.resize(device.width, device.height)
  expect_furniture_hint_in_sight(tab, device)
}

// These are the least that a phone can be, and each side of where the layout changes.
const tight_sizes: List<(Int, Int)> = [
  (320, 568), (568, 320), (568, 569), (569, 568), (601, 602), (960, 961), (960, 320), (961, 320),
  (961, 480), (961, 481), (961, 640), (1920, 320), (1920, 481), (1920, 720),
]

// Those sizes, and some more that are drawn from a phone's upward.
fn devices(is_phone: Bool, seed: Int) -> List<Device> {
  var dice = random.new(seed)
  drawn = List.filled_by(8, index => {
    (long, short) = (dice.between(568, 1400), dice.between(320, 700))
    if index % 3 == 0 { (short, long) } else { (long, short) }
  })

  (tight_sizes + drawn).map(((width, height)) => Device { width, height, is_phone })
}

// Sunday has the most controls, and Encore 501 has one of the longest sentences in 1,500 nights.
table Ordeal | night: Int | column: Int | suspect: Str  | partner: Str? {
  sunday     | 7          | 0           | "Judge Oakum" | "Dr. Pym"
  encore     | 508        | 8           | "Dr. Pym"     | none
}

fn open_ordeal(ordeal: Ordeal, is_phone: Bool) -> BrowserTab {
  tab = open_studied(ordeal.night, device: Device { width: 1280, height: 800, is_phone })
  thump(tab, ordeal.column, 0)
  tab
}

// A ceiling that was shrunk to nothing would be in sight too, so each tile has to be 24 px across.
fn expect_with_ceiling(tab: BrowserTab, device: Device, words: [Text]) {
  expect_in_sight(tab, device, [css(".ceiling")] + words)
  expect tab.bounding_box(css(".ceiling")).width >= 24.0 * F64(floor.columns)
  expect not tab.overflows_horizontally(css("html, .overhead"))
}

test "in any window, each step of a long hint is in sight with the ceiling, its buttons and Hint" {
  set_time_limit(240s)
  (ordeal, is_phone) = (each(Ordeal.sunday, :encore), each(true, false))
  tab = open_ordeal(ordeal, is_phone)
  pupil = casebook.case_for(ordeal.night).lesson.pupils()[0]
  leave_just(tab, [ordeal.suspect, cast.name(pupil)])
  for device in devices(is_phone, ordeal.night) {
    tab.resize(device.width, device.height)
    for _ in 0..3 {
      tab.click("Hint")
      expect_with_ceiling(tab, device, [css("#hint"), "Hint"])
    }

    expect nudge(tab).contains("However it’s arranged")
    tab.click("Pencil it in for me")
    expect_with_ceiling(tab, device, [css("#hint")])
    tab.click("Dismiss the hint")
  }
}

test "on the smallest phones, the hints that have other buttons are in sight with the ceiling" {
  set_time_limit(120s)
  device = each(phone(320, 568), phone(568, 320))
  tab = open_night(7, device: device)
  tab.click("Cross off Bishop Tuck")
  var firsts = List<Text>()
  for _ in 0..3 {
    firsts.push(ask(tab))
    for _ in 0..2 {
      expect_with_ceiling(tab, device, [css("#hint"), "Hint"])
      tab.click("Hint")
    }

    if firsts.size < 3 { tab.click(css("#hint button:not(.icon)")) }
  }

  expect firsts == [
    "You’ve crossed off somebody who still fits.",
    "Look at the soles.",
    "Study Miss Crake on the stairs first.",
  ]
}

test "in any window, a long answer to “Show me” is in sight with the ceiling" {
  set_time_limit(240s)
  (ordeal, is_phone) = (each(Ordeal.sunday, :encore), each(true, false))
  tab = open_ordeal(ordeal, is_phone)
  point_at(tab, [ordeal.suspect, ordeal.partner].filter_map(it => it.map(name => "{name}")))
  for device in devices(is_phone, ordeal.night + 1) {
    tab.resize(device.width, device.height)
    for control in [css(".notebook footer button"), "Show me"] {
      wait(1s)
      tab.click(control)
    }

    expect caption(tab).contains("However it’s arranged")
    expect_with_ceiling(tab, device, [css(".caption")])
  }
}

test "in any window, each line of a solution is in sight with the ceiling" {
  set_time_limit(240s)
  is_phone = each(true, false)
  tab = open_ordeal(:sunday, is_phone)
  accuse(tab, ["Bishop Tuck", "Dr. Pym"])
  lines = tab.texts(css(".line"))
  for device in devices(is_phone, 0) {
    tab.resize(device.width, device.height)
    for index, line in lines {
      tab.click(css("li:nth-child({index + 1}) > .line"))
      expect caption(tab).starts_with(line)
      expect_with_ceiling(tab, device, [css(".caption")])
    }
  }
}
