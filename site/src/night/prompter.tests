import test_tabs { BrowserTab, css, open_tab, wait }
import ../rules/casebook
import ../rules/floor { tile }
import ../rules/furniture { place }
import ../rules/model { casts_among }
import ../rules/sketch { Sketch }
import ../playing {
  accuse, ask, caption, choose_step, circled_steps, leave_just, nudge, open_night, open_studied,
  press_tile, saved_game, sketched, take_hint, thump, ticks, turn_page,
}

with test_tabs

const reach_for_the_broom = "These prints can tell you no more. Reach for the broom."
const make_your_accusation = "You have all that you need. Make your accusation."

fn counted(tab: BrowserTab) -> Int {
  saved = saved_game(tab)
  saved.notes(saved.night).hinted.size
}

fn struck(tab: BrowserTab) -> List<Text> { tab.texts(css(".struck .name")) }

test "Monday's hints go from the soles to the stairs to a print, and each counts once" {
  set_time_limit(120s)
  tab = open_night(1)
  tab.click("Cross off Dr. Pym")
  expect ask(tab) == "Look at the soles." and counted(tab) == 1
  expect tab.texts(css("#hint .topic")) == ["Hint"]
  expect ask(tab)
    == "The pupil’s own soles are ribbed. That clears Admiral Buoy, Bishop Tuck, Mrs. Hush and Mr. Tally."
  expect circled_steps(tab) == "1"
  tab.click("Cross them off")
  expect struck(tab) == ["Dr. Pym", "Admiral Buoy", "Bishop Tuck", "Mrs. Hush", "Mr. Tally"]

  for step in ["4", "7"] {
    for _ in 0..2 {
      expect ask(tab) == "Study Mr. Sallow on the stairs first." and circled_steps(tab) == ""
    }

    tab.click("Watch Mr. Sallow")
    expect tab.texts(css("#stairwell cite")) == ["Mr. Sallow"]
    choose_step(tab, step)
    tab.click("Go to bed")
  }

  for _ in 0..2 {
    expect ask(tab) == "Think about Mr. Sallow." and circled_steps(tab) == ""
    expect ask(tab) == "Look at the circled prints." and circled_steps(tab) == "11"
    for _ in 0..2 {
      expect ask(tab) == "Mr. Sallow always veers toward the cat. At step 11, the pupil didn’t."
    }

    tab.reload()
  }

  expect counted(tab) == 2
}

test "Tuesday's hint stays while you pencil in the piano and look at a print" {
  set_time_limit(120s)
  tab = open_studied(2)
  leave_just(tab, ["Mrs. Hush", "Mr. Tally"])
  expect ask(tab) == "Pencil in the furniture, and think about Mrs. Hush."
  expect tab.count(css(".ring, .bare, .gap")) == 0
  expect ask(tab) == "Look at the circled prints." and circled_steps(tab) == "11 13"
  expect tab.count(css(".bare")) == casebook.case_for(2).evidence(none).bare_tiles().size

  tab.click("Pencil in the piano")
  press_tile(tab, 4, 1)
  tab.click("Done")
  choose_step(tab, "5")
  expect caption(tab).starts_with("Step 5:") and tab.count(css(".glance .ring")) == 1
  expect nudge(tab) == "Look at the circled prints." and circled_steps(tab) == "5 11 13"

  expect ask(tab)
    == "Only furniture would make Mrs. Hush swerve at step 13. But step 11 shows that the tile is bare."
  expect circled_steps(tab) == "11 13"
    and tab.attribute(css(".gap"), "transform") == "translate(250 150)"
  expect sketched(tab) == ["piano rows 2-3 columns 5-6"]
  expect not struck(tab).has("Mrs. Hush")
  tab.click("Cross Mrs. Hush off")
  expect struck(tab).has("Mrs. Hush") and nudge(tab) == "" and tab.is_focused("Hint")
}

test "on Wednesday, the pupil and his double get the same hint" {
  (left, wronged) = each(("Admiral Buoy", "Dr. Pym"), ("Dr. Pym", "Admiral Buoy"))
  tab = open_studied(3)
  leave_just(tab, [left])
  expect ask(tab) == "You’ve crossed off somebody who still fits."
  expect ask(tab) == "{wronged} still fits." and circled_steps(tab) == ""
}

test "Wednesday's hints put the admiral back, call for the broom, and then clear him" {
  tab = open_studied(3)
  leave_just(tab, ["Dr. Pym"])
  _ = take_hint(tab)
  expect not struck(tab).has("Admiral Buoy") and ask(tab) == reach_for_the_broom
  thump(tab, 0, 0)
  expect nudge(tab) == "" and ask(tab) == "Pencil in the furniture, and think about Admiral Buoy."
  tab.click("Before")
  expect ask(tab) == "Look at the circled prints."
  expect tab.attribute("After the thump", "aria-pressed") == "true" and circled_steps(tab) == "13"
  tab.click("Before")
  expect circled_steps(tab) == "13"
  tab.click("Cross off Admiral Buoy")
  expect ask(tab) == make_your_accusation and counted(tab) == 1
  accuse(tab, ["Dr. Pym"])
  expect tab.count(css("#solution")) == 1 and tab.count(css("#solution .star")) == 0
  expect playing.starred(tab) == ["Monday", "Tuesday"]
}

test "Thursday's hints take one page and then the other" {
  tab = open_studied(4)
  for first in [
    "Look at the soles.",
    "Think about Miss Crake.",
    "Pencil in the furniture, and think about Judge Oakum.",
    "Turn to pupil B.",
  ] {
    expect take_hint(tab) == first
  }

  expect tab.texts(css("#hint .topic")) == ["Hint for pupil A"]
  turn_page(tab)
  for first in [
    "Look at the soles.",
    "Pencil in the furniture, and think about Mr. Tally.",
    make_your_accusation,
  ] {
    expect take_hint(tab) == first
  }

  expect tab.texts(css("#hint .topic")) == ["Hint for pupil B"]
  turn_page(tab)
  accuse(tab, ["Mr. Sallow", "Mrs. Hush"])
  notes = saved_game(tab).notes(4)
  expect notes.is_solved and notes.hinted.size == 5
  expect notes.broom is none and notes.wronged.is_empty() and not tab.is_visible("Hint")
}

test "in Encore 22, want of a partner waits until both pages are otherwise right" {
  set_time_limit(120s)
  tab = open_studied(29)
  leave_just(tab, ["Judge Oakum", "Mr. Sallow", "Bishop Tuck"])
  expect ask(tab) == "Turn to pupil B."
  turn_page(tab)
  leave_just(tab, ["Judge Oakum"])
  expect ask(tab) == "Turn to pupil A."
  turn_page(tab)
  expect ask(tab) == "Think about Judge Oakum." and ask(tab) == "Look at the circled prints."
  expect circled_steps(tab) == "B1 B2 B3 B4 B5 B6 B7 B8 B9 B10" and tab.count(css(".bare")) == 33
  expect ask(tab) == "Only Judge Oakum fits pupil B’s prints, and nobody can dance both parts."
  tab.click("Cross Judge Oakum off")
  expect ask(tab) == reach_for_the_broom
  turn_page(tab)
  expect ask(tab) == reach_for_the_broom and counted(tab) == 1
}

const about_the_judge = "Pencil in the furniture, and think about Judge Oakum."

// Opens Thursday at the second step of a hint about the judge.
fn open_with_rings() -> BrowserTab {
  tab = open_studied(4)
  leave_just(tab, ["Judge Oakum", "Mr. Sallow"])
  expect ask(tab) == about_the_judge and ask(tab) == "Look at the circled prints."
  expect circled_steps(tab) == "A2 A5"
  tab
}

fn expect_no_hint(tab: BrowserTab) {
  expect tab.count(css("#hint button, .ring, .bare, .gap")) == 0

  // A screen reader is listening already.
  expect tab.count(css("#hint [role=status]")) == 1 and nudge(tab) == ""
}

test "a hint goes when you dismiss it, turn the page or leave the ceiling, and then starts again" {
  set_time_limit(120s)
  tab = open_with_rings()
  match each("dismiss", "tabs", "footer", "stairs", "Monday") {
    "dismiss" => {
      tab.click("Dismiss the hint")
      expect tab.is_focused("Hint")
    }
    "tabs" => for _ in 0..2 { turn_page(tab) }
    "footer" => {
      for control in ["Point at Mr. Sallow", "Now name pupil B"] { tab.click(control) }

      expect_no_hint(tab)
      turn_page(tab)
    }
    "stairs" => for control in ["The stairs", "The ceiling"] { tab.click(control) }
    else => for control in ["Monday", "Thursday"] { tab.click(control) }
  }

  expect_no_hint(tab)
  expect ask(tab) == about_the_judge and counted(tab) == 1
}

test "a hint goes when you accuse, even if that isn't proved" {
  set_time_limit(120s)
  tab = open_studied(3)
  leave_just(tab, ["Judge Oakum", "Dr. Pym", "Admiral Buoy"])
  expect ask(tab) == "Look at the soles."
  (name, way_out) = each(("Dr. Pym", "Back to bed"), ("Judge Oakum", "Show me"))
  accuse(tab, [name])
  tab.click(way_out)
  expect nudge(tab) == "" and ask(tab) == "Look at the soles."

  // The rings from "Show me" aren't left to be taken for the hint's.
  expect circled_steps(tab) == "" and not caption(tab).contains("Judge Oakum")
}

test "a hint goes when any tab changes either page's crosses, or thumps" {
  set_time_limit(120s)
  tab = open_with_rings()
  actor = each(tab, open_tab("/"))
  match each("cross", "other page", "thump") {
    "cross" => for _ in 0..2 { actor.click("Cross off Mr. Tally") }
    "other page" => {
      turn_page(actor)
      actor.click("Cross off Mr. Tally")
      turn_page(actor)
    }
    else => thump(actor, 0, 0)
  }

  expect_no_hint(tab)
  expect ask(tab).contains("hink about Judge Oakum.")
}

test "a hint and its rings go when another tab closes the case" {
  tab = open_with_rings()
  accuse(open_tab("/"), ["Mr. Sallow", "Mrs. Hush"])
  expect_no_hint(tab)
  expect tab.count(css("#solution")) == 1 and not tab.is_visible("Hint")
}

test "a hint stays through a replay, tools, Escape, and whatever else another tab does" {
  set_time_limit(120s)
  tab = open_with_rings()
  other = open_tab("/")
  always(
    () => nudge(tab) == "Look at the circled prints.",
    () => {
      for control in ["Broom", "Pencil in the sofa", "Point at Mr. Sallow"] { tab.click(control) }

      for _ in 0..2 { tab.press_in("Replay", "escape") }

      other.click("Pencil in the sofa")
      press_tile(other, 0, 0)
      turn_page(other)
      expect ask(other) == "Look at the soles."
      turn_page(other)
      accuse(other, ["Judge Oakum", "Mrs. Hush"])

      // Each ring waits for its pink print, and the teacher takes twenty beats.
      tab.click("Replay")
      wait(210ms * 21 + 50ms)
      expect circled_steps(tab) == ""
      wait(210ms)
      expect circled_steps(tab) == "A2"
      wait(5s)
    },
  )
  expect circled_steps(tab) == "A2 A5" and counted(tab) == 2
}

test "once another tab has noted the habits, the next press begins the hint itself" {
  tab = open_night(1)
  leave_just(tab, ["Judge Oakum", "Mr. Sallow"])
  expect ask(tab) == "Study Mr. Sallow on the stairs first." and counted(tab) == 1
  other = open_tab("/")
  other.click("Study Mr. Sallow on the stairs")
  for step in ["4", "7"] { choose_step(other, step) }

  expect ask(tab) == "Think about Mr. Sallow." and counted(tab) == 1
}

test "two tabs that take the same hint count it once, and save nothing else" {
  tab = open_studied(2)
  thump(tab, 0, 0)
  tab.click("Cross off Dr. Pym")
  other = open_tab("/")
  before = tab.stored(:local, "progress") else panic("nothing is saved")
  for asker in [tab, other, tab, other] { _ = ask(asker) }

  after = tab.stored(:local, "progress") else panic("nothing is saved")
  expect counted(tab) == 1 and after.replace(`"hinted":[{"shoes":0}]`, `"hinted":[]`) == before
}

const pencil_it_in = "Pencil it in for me"
const about_mrs_hush = "Pencil in the furniture, and think about Mrs. Hush."

fn announced(tab: BrowserTab) -> List<Text> { tab.texts(css("#drawn[role=status]")) }

test "Tuesday's hint pencils in the piano, stays at its step, and saves nothing else" {
  set_time_limit(120s)
  tab = open_studied(2)
  leave_just(tab, ["Mrs. Hush", "Mr. Tally"])
  expect ask(tab) == about_mrs_hush and announced(tab) == [""]
  var wanted = saved_game(tab)
  wanted.notes_for(2).sketch = Sketch.of([place(:piano, tile(4, 1))])

  tab.click(pencil_it_in)
  expect sketched(tab) == ["piano rows 2-3 columns 5-6"] and ticks(tab) == "7 8 10 11"
  expect saved_game(tab) == wanted and announced(tab) == ["The furniture has been drawn."]
  expect nudge(tab) == about_mrs_hush and circled_steps(tab) == "" and tab.is_focused(pencil_it_in)
  expect ask(tab) == "Look at the circled prints." and circled_steps(tab) == "11 13"
  expect announced(tab) == [""]

  tab.click(pencil_it_in)
  expect nudge(tab) == "Look at the circled prints." and circled_steps(tab) == "11 13"
  expect not struck(tab).has("Mrs. Hush") and counted(tab) == 1
  tab.reload()
  expect sketched(tab) == ["piano rows 2-3 columns 5-6"]
}

test "Thursday's hint draws over a sketch that's in its way, and puts the tool down" {
  set_time_limit(120s)
  tab = open_studied(4)
  leave_just(tab, ["Judge Oakum", "Mr. Sallow"])
  tab.click("Pencil in the sofa")
  press_tile(tab, 6, 0)
  tab.click("Pencil in the piano")
  press_tile(tab, 5, 4)
  expect sketched(tab) == ["piano rows 5-6 columns 6-7", "sofa rows 1-1 columns 7-9"]
  match each("pencil", "blocked pencil", "broom") {
    "blocked pencil" => {
      press_tile(tab, 7, 0)
      expect caption(tab).contains("in the way")
    }
    "broom" => tab.click("Broom")
    else => {}
  }

  for _ in 0..3 { tab.click("Hint") }

  in_hand = css("#bedroom [aria-pressed=true]")
  expect tab.texts(css("#hint button:not(.icon)")) == [pencil_it_in, "Cross Judge Oakum off"]
  expect tab.count(in_hand) == 1
  tab.click(pencil_it_in)
  expect sketched(tab) == ["piano rows 1-2 columns 8-9", "sofa rows 5-5 columns 6-8"]
  expect ticks(tab) == "A5 A6 A8 B1" and circled_steps(tab) == "A2 A5"
  expect tab.count(in_hand) == 0 and not caption(tab).contains("in the way")
}

test "in Encore 2, the keyboard draws an ordinary sketch, which another tab shows" {
  set_time_limit(120s)
  tab = open_studied(9)
  leave_just(tab, ["Mrs. Hush", "Mr. Tally"])
  other = open_tab("/")
  tab.press_in("Hint", "enter")
  tab.press("tab")
  tab.press("enter")
  pieces: List<Text> = [
    "piano rows 3-4 columns 4-5",
    "sofa rows 4-6 columns 3-3 turned",
    "trunk rows 2-2 columns 3-4",
  ]
  expect sketched(tab) == pieces and sketched(other) == pieces

  before = (tab.screen(), saved_game(tab))
  tab.press("enter")
  expect (tab.screen(), saved_game(tab)) == before and tab.is_focused(pencil_it_in)

  for control in ["Pencil in the trunk", "Rub out"] { tab.click(control) }

  expect sketched(tab) == pieces[..2]
  tab.click(pencil_it_in)
  expect sketched(tab) == pieces and counted(tab) == 1

  other.click("Pencil in the sofa")
  press_tile(other, 0, 3)
  other.click("Turn")
  expect sketched(tab) == [pieces[0], "sofa rows 4-4 columns 1-3", pieces[2]]
  tab.click(pencil_it_in)
  expect sketched(other) == pieces
}

test "in Encore 22, the button draws a room that suits both of those who still fit" {
  set_time_limit(120s)
  tab = open_studied(29)
  for _ in 0..12 {
    if ask(tab).starts_with("Pencil in") { break }
    if take_hint(tab).starts_with("Turn to") { turn_page(tab) }
  }

  tab.click(pencil_it_in)
  lesson = casebook.case_for(29).lesson
  drawn = saved_game(tab).notes(29).sketch.pieces
  expect casts_among(lesson, drawn, [lesson.room.cat]).size == 2 and tab.count(css(".cross")) == 0
}

fn expect_no_pencil(tab: BrowserTab, first: Str) {
  expect ask(tab) == first
  for _ in 0..3 {
    expect not tab.is_visible(pencil_it_in)
    tab.click("Hint")
  }
}

test "no other hint offers to pencil" {
  set_time_limit(120s)
  match each("shoes", "stairs", "print", "put back", "partner") {
    "shoes" => expect_no_pencil(open_studied(2), "Look at the soles.")
    "stairs" => {
      tab = open_night(2)
      leave_just(tab, ["Mrs. Hush", "Mr. Tally"])
      expect_no_pencil(tab, "Study Mrs. Hush on the stairs first.")
    }
    "print" => {
      tab = open_studied(4)
      leave_just(tab, ["Mr. Sallow", "Miss Crake"])
      expect_no_pencil(tab, "Think about Miss Crake.")
    }
    "put back" => {
      tab = open_studied(2)
      leave_just(tab, ["Mrs. Hush"])
      expect_no_pencil(tab, "You’ve crossed off somebody who still fits.")
    }
    else => {
      tab = open_studied(29)
      leave_just(tab, ["Judge Oakum", "Mr. Sallow", "Bishop Tuck"])
      turn_page(tab)
      leave_just(tab, ["Judge Oakum"])
      turn_page(tab)
      expect_no_pencil(tab, "Think about Judge Oakum.")
    }
  }
}
