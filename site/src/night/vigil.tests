import json
import test_tabs { BrowserTab, css, open_tab, wait }
import ../playing {
  accuse, caption, choose_step, circled_steps, circled_tiles, open_night, thump, turn_page,
}
import ../rules/casebook { case_for }
import ../rules/evidence { Clue, Round }
import ../words/cast
import ../words/reading { expect_borne_out }

with test_tabs

// Presses "Before" and then "After the thump", and reads the rings in each.
fn rings_by_dance(tab: BrowserTab) -> (Text, Text) {
  line = caption(tab)
  tab.click("Before")
  before = circled_steps(tab)
  tab.click("After the thump")
  expect caption(tab) == line
  (before, circled_steps(tab))
}

test "Thursday's rings follow the cat from one dance to the other, for each pupil" {
  tab = open_night(4)
  thump(tab, 3, 0)
  accuse(tab, ["Mr. Sallow", "Mrs. Hush"])
  expect rings_by_dance(tab) == ("A2 A7 A9", "A3 A7 A9")
  expect tab.texts(css(".line[aria-pressed=true]")) == [
    "Mr. Sallow drags a heel after turning (steps A7 and A9) and veers toward the cat (step A2 before the thump, and step A3 after it), just as on the stairs.",
  ]

  turn_page(tab)
  tab.click(css("li:nth-child(1) > .line"))
  expect caption(tab)
    .contains("tiptoes past the cat (step B4 before the thump, and step B3 after it)")
  expect rings_by_dance(tab) == ("B4 B8", "B3 B8")
}

test "Tuesday's tiptoe is circled only where the cat was" {
  tab = open_night(2)
  thump(tab, 8, 5)
  accuse(tab, ["Mr. Tally"])
  expect rings_by_dance(tab) == ("11 13 15", "10 13 15")
}

test "a step that's compared is circled in both dances, but a swerve from the piano isn't a habit" {
  tab = open_night(3)
  thump(tab, 8, 5)
  accuse(tab, ["Admiral Buoy"])
  tab.click("Show me")
  expect rings_by_dance(tab) == ("2", "2")

  accuse(tab, ["Dr. Pym"])
  expect caption(tab).contains(
    "shies away from the cat (steps 7 and 9 before the thump, and steps 2 and 4 after it)"
  )
  expect rings_by_dance(tab) == ("2 5 7 9", "2 4 5")
}

test "a habit that's missing after the thump isn't circled before it" {
  tab = open_night(5)
  thump(tab, 0, 0)
  accuse(tab, ["Dr. Pym"])
  tab.click("Show me")
  expect tab.attribute("After the thump", "aria-pressed") == "true" and circled_steps(tab) == "12"
  expect rings_by_dance(tab) == ("", "12")
}

test "without a thump, no dance is named" {
  tab = open_night(4)
  accuse(tab, ["Mr. Sallow", "Mrs. Hush"])
  expect caption(tab)
    == "Mr. Sallow drags a heel after turning (steps A7 and A9) and veers toward the cat (step A2), just as on the stairs."
  expect circled_steps(tab) == "A2 A7 A9"
  tab.type("Beat", "0")
  expect circled_steps(tab) == ""
}

test "whichever line is chosen, the rings drawn in each dance bear it out" {
  set_time_limit(120s)
  night = each(1..=8)
  case = case_for(night)
  seen = case.evidence(floor.tile(8, 5))
  tab = open_night(night)
  thump(tab, 8, 5)
  accuse(tab, case.lesson.pupils().map(it => "{cast.name(it)}"))
  for part, pupil in case.lesson.pupils() {
    if part == 1 { turn_page(tab) }
    for index, line in lines.solution(seen, part, pupil) {
      tab.click(css("li:nth-child({index + 1}) > .line"))
      expect tab.count(css(".ring")) > 0
      var drawn = List<Clue>()
      for round in Round.all {
        tab.click(if round == :before_broom { "Before" } else { "After the thump" })
        expect tab.texts(css(".line[aria-pressed=true]")) == [line.text]
        spots = circled_tiles(tab)
        prints = seen.clues.filter(it => it.round == round and spots.has(it.print.step.tile))
        expect prints.size == tab.count(css(".ring"))
        drawn += prints
      }

      expect_borne_out(seen, part, line, drawn)
    }
  }
}

test "Monday's replay circles no empty tile, though there's been no thump" {
  tab = open_night(1)
  accuse(tab, ["Judge Oakum"])
  tab.click("Replay")
  wait(210ms * 15 + 50ms)
  expect tab.count(css(".ceiling .pink-print")) == 0 and circled_steps(tab) == ""
  wait(210ms * 5)
  expect tab.count(css(".ceiling .pink-print")) == 5 and circled_steps(tab) == "1 2 3 4"
  wait(5s)
  expect circled_steps(tab) == "1 2 3 4 8 13"
}

test "in any replay, a ring is drawn just when its pink print is" {
  set_time_limit(120s)
  (dance, cited) =
    each(("No thump", [2, 7, 9]), ("Before", [2, 7, 9]), ("After the thump", [3, 7, 9]))
  is_thumped = dance != "No thump"
  tab = open_night(4)
  if is_thumped { thump(tab, 3, 0) }
  accuse(tab, ["Mr. Sallow", "Mrs. Hush"])
  if is_thumped { tab.click(dance) }
  for beat in 0..=30 {
    tab.type("Beat", "{beat}")
    printed = cited.filter(it => tab.count(css(".ceiling .pink-print[data-step='{it}']")) > 0)
    expect circled_steps(tab) == printed.map(it => "A{it}").join(" ")
  }

  expect tab.count(css(".ring")) == 3
}

test "a thump from another tab puts the chosen line away, as one from this tab does" {
  tab = open_night(1)
  other = open_tab("/")
  accuse(tab, ["Mr. Sallow"])
  tab.click("Show me")
  expect circled_steps(tab) == "11"
  thump(each(tab, other), 0, 0)
  expect circled_steps(tab) == "" and not caption(tab).contains("Mr. Sallow")
}

test "a closer look stays when another tab thumps or closes the case" {
  tab = open_night(1)
  other = open_tab("/")
  choose_step(tab, "4")
  thump(other, 0, 0)
  expect circled_steps(tab) == "4"
  accuse(other, ["Judge Oakum"])
  expect circled_steps(tab) == "4" and caption(tab).starts_with("Step 4:")
}

test "a rebuff that's still open takes in a thump from another tab" {
  tab = open_night(1)
  other = open_tab("/")
  accuse(tab, ["Mr. Sallow"])
  thump(other, 0, 0)
  line = "Mr. Sallow always veers toward the cat. At step 11 before the thump, the pupil didn’t."
  expect tab.texts(css(".reason")) == [line]
  tab.click("Show me")
  expect caption(tab) == line and rings_by_dance(tab) == ("11", "")
}

test "a neighbor who's needed for the other part is cleared by that part's prints" {
  set_time_limit(120s)

  // In Encore 22 the judge would fit pupil A, but only he could be pupil B.
  tab = open_night(29)
  accuse(tab, ["Judge Oakum", "Bishop Tuck"])
  tab.click("Show me")
  expect circled_steps(tab) == "B1 B2 B3 B4 B5 B6 B7 B8 B9 B10"
  expect caption(tab)
    == "Only Judge Oakum fits pupil B’s prints, and nobody can dance both parts. (Bare tiles are shaded.)"
  expect tab.count(css(".gap")) == 0 and tab.count(css(".bare")) == 33
}

test "each of Thursday's pages opens on its own pupil's line" {
  tab = open_night(4)
  accuse(tab, ["Mr. Sallow", "Mrs. Hush"])
  turn_page(tab)
  expect caption(tab).starts_with("Mrs. Hush tiptoes past the cat")
    and circled_steps(tab) == "B4 B8"
  expect tab.texts(css(".line[aria-pressed=true]")) == [caption(tab)]
  turn_page(tab)
  expect circled_steps(tab) == "A2 A7 A9"
}

fn expect_own_line(tab: BrowserTab) {
  own = tab.texts(css(".line"))[0]
  expect own.contains(tab.texts(css(".confession cite"))[0])
  expect caption(tab) == own and tab.texts(css(".line[aria-pressed=true]")) == [own]
  letter = tab.texts(css(".notebook [aria-selected=true]"))[0].words().list()[1]
  expect circled_steps(tab).split(' ').list().all(step => step.starts_with(letter))
}

test "whatever the ceiling shows, turning a solution's pages chooses that pupil's line" {
  set_time_limit(120s)
  night = each(4, 6, 7)
  tab = open_night(night)
  thump(tab, 0, 0)
  accuse(tab, case_for(night).lesson.pupils().map(it => "{cast.name(it)}"))
  for control in [css("li:last-child > .line"), css("#tile-1-3"), "Replay", "After the thump"] {
    // Each page is reached both by pointer and by key.
    for by_key in [false, false, true, true] {
      tab.click(control)
      if by_key {
        tab.press_in(css(".notebook [aria-selected=true]"), "right")
      } else {
        turn_page(tab)
      }

      expect_own_line(tab)
    }
  }
}

test "pages that another tab turns into a solution don't keep the other pupil's line" {
  tab = open_night(4)
  accuse(tab, ["Judge Oakum", "Mrs. Hush"])
  tab.click("Show me")
  turn_page(tab)
  accuse(open_tab("/"), ["Mr. Sallow", "Mrs. Hush"])
  expect_own_line(tab)
}

test "when another tab closes the case, a line stays if it's one of the solution's" {
  tab = open_night(1)
  accuse(tab, ["Mr. Sallow"])
  tab.click("Show me")
  accuse(open_tab("/"), ["Judge Oakum"])
  expect circled_steps(tab) == "11" and tab.texts(css(".line[aria-pressed=true]")) == [caption(tab)]
}

test "a rebuff that outlasts the case is still shown, until you next come to the solution" {
  tab = open_night(1)
  accuse(tab, ["Dr. Pym"])
  accuse(open_tab("/"), ["Judge Oakum"])
  tab.click("Show me")
  expect caption(tab) == "The pupil’s own soles are ribbed. That clears Dr. Pym."
  for control in ["The stairs", "The ceiling"] { tab.click(control) }

  expect circled_steps(tab) == "1 2 3 4 8 13" and caption(tab).starts_with("Judge Oakum drags")
}

test "before the case is closed, turning the pages leaves the ceiling alone" {
  tab = open_night(4)
  accuse(tab, ["Judge Oakum", "Mrs. Hush"])
  tab.click("Show me")
  line = caption(tab)
  for _ in 0..2 {
    turn_page(tab)
    expect caption(tab) == line and circled_steps(tab) == "A2 A5"
  }
}

test "when another tab starts the week again, nothing of Monday's solution is left showing" {
  set_time_limit(120s)
  tab = open_night(1)
  untouched = caption(tab)
  accuse(tab, ["Judge Oakum"])

  // The other nights get Monday's notes, so that the show can open.
  var saved = playing.saved_game(tab)
  for night in 2..=7 { _ = saved.swap_notes(night, saved.notes(1)) }

  tab.store(:local, "progress", json.encode(saved))
  tab.click(each(css("li:nth-child({each(1..=4)}) > .line"), css("#tile-2-4")))
  other = open_tab("/")
  for control in ["The show", "Start the week again", "Erase"] { other.click(control) }

  expect caption(tab) == untouched and circled_steps(tab) == ""
}
