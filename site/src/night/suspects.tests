import test_tabs { BrowserTab, css, open_tab }
import ../playing {
  accuse, caption, circled_tiles, expect_within, open_night, open_studied, phone, point_at,
  press_tile, saved_game, thump, turn_page,
}
import ../rules/floor { tile }

with test_tabs

test "a false accusation is answered with the footprint that disproves it" {
  tab = open_night(2)
  accuse(tab, ["Mrs. Hush"])
  expect tab.is_visible("You owe an apology")
  tab.click("Show me")
  expect caption(tab)
    .starts_with("Only furniture would make Mrs. Hush swerve at step 13. But step 11 shows")
  expect circled_tiles(tab) == [tile(2, 0), tile(3, 1)]
  expect tab.attribute(css(".gap"), "transform") == "translate(250 150)"
  expect tab.count(css(".bare[transform='translate(250 150)']")) == 1
  expect tab.count(css(".bare[transform='translate(450 150)']")) == 0
}

test "without the broom, the guilty and the innocent give the same answer" {
  tab = open_night(3)
  for name in ["Dr. Pym", "Admiral Buoy"] {
    accuse(tab, [name])
    expect tab.is_visible("It could be. But can you prove it?")
    tab.press("escape")
  }

  thump(tab, 8, 5)
  tab.click("Before")
  tab.click("Accuse Admiral Buoy")
  tab.click("Show me")
  expect caption(tab).starts_with(
    "Only furniture would make Admiral Buoy swerve at step 2 after the thump. But with the cat elsewhere"
  )
  expect circled_tiles(tab) == [tile(0, 1)]
    and tab.attribute("After the thump", "aria-pressed") == "true"
}

test "crossing off a suspect withdraws the finger, and is saved" {
  tab = open_night(1)
  tab.click("Point at Miss Crake")
  tab.click("Cross off Miss Crake")
  expect tab.is_disabled("Point at a suspect")
  tab.reload()
  expect tab.texts(css(".struck .name")) == ["Miss Crake"]
  tab.click("Cross off Miss Crake")
  expect tab.count(css(".struck")) == 0
}

test "crossing off in another tab withdraws the finger too, but only for that part" {
  tab = open_night(6)
  other = open_tab("/")
  point_at(tab, ["Mr. Sallow", "Judge Oakum"])
  other.click("Cross off Judge Oakum")
  expect tab.texts(css(".notebook footer")) == ["Accuse Mr. Sallow and Judge Oakum"]
  other.click("Cross off Mr. Sallow")
  expect tab.texts(css(".notebook footer")) == ["Now name pupil A"]
}

test "a duet needs two different names, and each part has its own crossings-off" {
  tab = open_night(6)
  expect tab.texts(css(".footwear")) == ["own ribbed soles", "borrowed studded soles"]
  tab.click("Cross off Dr. Pym")
  tab.click("Point at Miss Crake")
  tab.click("Now name pupil B")
  expect tab.count(css(".struck")) == 0
  tab.click("Point at Miss Crake")
  tab.click("Now name pupil A")
  tab.click("Point at Mr. Tally")

  tab.click("Study Mr. Tally on the stairs")
  tab.click("Go to bed")
  expect tab.is_visible("Accuse Mr. Tally and Miss Crake")
}

test "a double click on Accuse leaves the rebuff open" {
  (name, rebuff) =
    each(("Bishop Tuck", "You owe an apology"), ("Dr. Pym", "It could be. But can you prove it?"))
  tab = open_night(3)
  tab.click("Point at {name}")
  pressed = tab.bounding_box("Accuse {name}")
  tab.double_click("Accuse {name}")
  expect tab.is_visible(rebuff)

  // The second click was outside the dialog, where a single one would close it.
  box = tab.bounding_box(css("dialog"))
  expect box.x + box.width < pressed.x + pressed.width / 2.0
}

test "a swerve that would need furniture inside the wall is put down to the wall" {
  set_time_limit(120s)

  // In Encore 12, the bishop hops off a creak and away from the wall.
  tab = open_night(19)
  accuse(tab, ["Mr. Sallow"])
  tab.click("Show me")
  expect circled_tiles(tab) == [tile(2, 0)] and tab.count(css(".gap, .bare")) == 0
  expect caption(tab)
    == "Only furniture would make Mr. Sallow swerve at step 2. But it would have to be inside the wall."
}

test "furniture that would reach both swerves is ruled out by the bare tiles" {
  tab = open_night(4)
  tab.click("Pencil in the piano")
  press_tile(tab, 1, 1)
  tab.click("Pencil in the sofa")
  press_tile(tab, 5, 4)
  for middle in ["250 350", "550 350"] {
    expect tab.count(css(".tick[transform='translate({middle})']")) == 1
  }

  accuse(tab, ["Judge Oakum", "Mrs. Hush"])
  expect tab.texts(css(".reason")) == [
    "Only furniture would make Judge Oakum swerve at steps A2 and A5. However it’s arranged, it won’t reach both places and keep off the bare tiles.",
  ]
}

test "one neighbor who's cleared by borrowed shoes is spoken of as one" {
  tab = open_night(5)
  accuse(tab, ["Judge Oakum"])
  expect tab.texts(css(".reason"))
    == ["The pupil’s ribbed soles are borrowed. That clears Judge Oakum, who owns some."]
}

fn expect_not_proved(tab: BrowserTab, shown: Resident, parts: Str) {
  expect tab.texts(css("dialog cite")) == [cast.name(shown)]
  expect tab.count(css("dialog .figure.{shown.name}")) == 1
  expect tab.texts(css(".reason")) == [
    "Somebody else would have left the very same prints{parts}. Thump the ceiling with the broom, and see what changes.",
  ]
}

test "not proved names each part in doubt, and shows whoever was accused of the first" {
  set_time_limit(120s)

  // These are Saturday, Encore 9 and Encore 486.
  (night, lead, partner, shown, parts) = each(
    (6, "Miss Crake", "Judge Oakum", Resident.judge, " as pupil B"),
    (6, "Miss Crake", "Mr. Sallow", Resident.undertaker, " as pupil B"),
    (16, "Dr. Pym", "Judge Oakum", Resident.dentist, " as pupil A"),
    (493, "Admiral Buoy", "Bishop Tuck", Resident.admiral, " as pupil A, and as pupil B"),
  )
  tab = open_night(night)
  accuse(tab, [lead, partner])
  expect_not_proved(tab, shown, parts)
  expect saved_game(tab).notes(night).wronged.is_empty()
}

test "in a solo, not proved names no part" {
  tab = open_night(3)
  suspect = each(Resident.dentist, :admiral)
  accuse(tab, [cast.name(suspect)])
  expect_not_proved(tab, suspect, "")
}

test "not proved goes when a thump from another tab leaves no part in doubt" {
  tab = open_night(6)
  other = open_tab("/")
  accuse(tab, ["Miss Crake", "Judge Oakum"])
  expect tab.count(css("dialog")) == 1
  thump(other, 0, 0)
  expect tab.count(css("dialog")) == 0
  tab.click("Accuse Miss Crake and Judge Oakum")
  expect tab.count(css("#solution")) == 1
}

fn expect_accuse_to_fit(tab: BrowserTab, names: [Text]) {
  label = "Accuse {names.join(" and ")}"
  expect tab.texts(css(".notebook footer button")) == [label]
  expect_within(tab, label, css(".notebook footer"))
  expect not tab.overflows_horizontally(css("html, .notebook, .notebook footer button"))
}

test "on a narrow phone, a duet's Accuse button stays in the notebook, with both names" {
  set_time_limit(120s)
  (night, first, second) =
    each((6, "Miss Crake", "Judge Oakum"), (7, "Judge Oakum", "Admiral Buoy"))
  tab = open_studied(night, device: each(phone(320, 568), phone(360, 640)))
  point_at(tab, [first, second])
  expect_accuse_to_fit(tab, [first, second])
}

test "on the narrowest phone, Accuse fits the notebook with any two names" {
  set_time_limit(240s)
  tab = open_night(4, device: phone(320, 568))
  names = Resident.all.map(it => "{cast.name(it)}")
  for first in names {
    tab.click("Point at {first}")
    turn_page(tab)
    for second in names.filter(it => it != first) {
      tab.click("Point at {second}")
      expect_accuse_to_fit(tab, [first, second])
    }

    turn_page(tab)
  }
}

test "on the narrowest phone, the pupils' tabs fit the notebook with the longest of shoes" {
  set_time_limit(120s)
  tab = open_night(61, device: phone(320, 568))
  expect tab.texts(css(".footwear")) == ["borrowed studded soles", "borrowed studded soles"]
  expect not tab.overflows_horizontally(css("html, .notebook, .parts button"))
}
