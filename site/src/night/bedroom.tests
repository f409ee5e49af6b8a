import random
import test_tabs { BrowserTab, css, open_tab, wait }
import ../playing {
  accuse, caption, cat_tile, choose_step, circled_steps, open_night, press_tile, saved_game,
  sketched, thump,
}
import ../rules/floor { tile }

with test_tabs

fn marks(tab: BrowserTab) -> (Int, Int) { (tab.count(css(".tick")), tab.count(css(".cross"))) }

test "a penciled piano ticks the swerves that it explains, and crosses the prints that deny it" {
  tab = open_night(2)
  tab.click("Pencil in the piano")
  press_tile(tab, 4, 1)
  expect sketched(tab) == ["piano rows 2-3 columns 5-6"] and marks(tab) == (4, 0)
  press_tile(tab, 5, 1)
  expect marks(tab) == (1, 1) and tab.attribute(css(".cross"), "transform") == "translate(650 350)"

  tab.click("Done")
  choose_step(tab, "6")
  expect caption(tab) == "Step 6: a good step. So the piano can’t be where you’ve drawn it."
  tab.reload()
  expect sketched(tab) == ["piano rows 2-3 columns 6-7"]
}

test "a sofa can be turned against the wall, and rubbed out" {
  tab = open_night(4)
  tab.click("Pencil in the sofa")
  expect tab.is_disabled("Rub out")
  press_tile(tab, 8, 5)
  expect sketched(tab) == ["sofa rows 6-6 columns 7-9"]
  tab.click("Turn")
  expect sketched(tab) == ["sofa rows 4-6 columns 7-7 turned"]
  tab.click("Rub out")
  expect tab.count(css(".penciled")) == 0 and marks(tab) == (0, 0)
}

test "a sofa that's drawn or turned into the piano doesn't rub it out" {
  tab = open_night(4)
  tab.click("Pencil in the piano")
  press_tile(tab, 5, 1)
  tab.click("Pencil in the sofa")
  press_tile(tab, 5, 0)
  if each(true, false) { tab.click("Turn") } else { press_tile(tab, 3, 1) }
  expect tab.count(css("svg > .penciled")) == 2
  expect sketched(tab) == ["piano rows 2-3 columns 6-7", "sofa rows 1-1 columns 6-8"]
  expect caption(tab)
    == "Your piano is in the way. Choose another tile for the sofa, or move the piano."

  press_tile(tab, 0, 0)
  expect caption(tab).starts_with("Where is the sofa?")
}

test "Turn lays the sofa down again after another tab has stood it upright" {
  tab = open_night(4)
  other = open_tab("/")
  tab.click("Pencil in the sofa")
  press_tile(tab, 6, 0)
  for control in ["Pencil in the sofa", "Turn"] { other.click(control) }

  for each_tab in [tab, other] {
    expect sketched(each_tab) == ["sofa rows 1-3 columns 7-7 turned"]
  }

  tab.click("Turn")
  for each_tab in [tab, other] { expect sketched(each_tab) == ["sofa rows 1-1 columns 7-9"] }
}

test "a Turn that the piano stops still turns the pencil, and a second one turns that back" {
  tab = open_night(4)
  tab.click("Pencil in the piano")
  press_tile(tab, 3, 1)
  tab.click("Pencil in the sofa")
  press_tile(tab, 3, 0)
  (turns, drawn) = each((1, "sofa rows 1-3 columns 1-1 turned"), (2, "sofa rows 1-1 columns 1-3"))
  for _ in 0..turns { tab.click("Turn") }

  expect sketched(tab) == ["piano rows 2-3 columns 4-5", "sofa rows 1-1 columns 4-6"]
  expect caption(tab).starts_with("Your piano is in the way.") == (turns == 1)
  press_tile(tab, 0, 0)
  expect sketched(tab) == ["piano rows 2-3 columns 4-5", drawn]
}

test "a pencil that's picked up lies as its piece is drawn, and across if it isn't" {
  tab = open_night(4)
  for control in ["Pencil in the sofa", "Turn", "Done", "Pencil in the sofa"] { tab.click(control) }

  press_tile(tab, 0, 0)
  expect sketched(tab) == ["sofa rows 1-1 columns 1-3"]
  for control in ["Rub out", "Turn"] { tab.click(control) }

  press_tile(tab, 8, 5)
  expect sketched(tab) == ["sofa rows 4-6 columns 9-9 turned"]
  for control in ["Done", "Pencil in the sofa"] { tab.click(control) }

  press_tile(tab, 0, 0)
  expect sketched(tab) == ["sofa rows 1-3 columns 1-1 turned"]
}

fn expect_turn_to_answer(tab: BrowserTab) {
  before = saved_game(tab).notes(4).sketch
  was_told = caption(tab).contains("in the way")
  tab.click("Turn")
  after = saved_game(tab).notes(4).sketch
  is_told = caption(tab).contains("in the way")
  sofa = before.outline_of(:sofa) else return
  turned = furniture.place(:sofa, sofa.corner, is_turned: not sofa.is_turned)
  expect after.outline_of(:piano) == before.outline_of(:piano)
  if turned.is_clear_of(before.pieces.filter(it => it != sofa)) {
    expect after.outline_of(:sofa) == turned and not is_told
  } else {
    expect after.outline_of(:sofa) == sofa and (is_told or was_told)
  }
}

test "whatever other tabs draw, Turn turns the sofa, or else you're told what's in the way" {
  set_time_limit(120s)
  var dice = random.new(each(1..=3))
  sofa_tabs = [open_night(4), open_tab("/")]
  piano_tab = open_tab("/")
  for tab in sofa_tabs { tab.click("Pencil in the sofa") }

  piano_tab.click("Pencil in the piano")
  for _ in 0..40 {
    tab = sofa_tabs[dice.below(2)]

    // They keep to one corner, so that they often get in each other's way.
    (column, row) = (dice.below(3), dice.below(3))
    match dice.below(8) {
      0 | 1 => press_tile(tab, column, row)
      2 | 3 => press_tile(piano_tab, column, row)
      4 => if tab.is_enabled("Rub out") and dice.chance(0.3) { tab.click("Rub out") }
      else => expect_turn_to_answer(tab)
    }
  }
}

test "Escape puts the pencil down" {
  tab = open_night(2)
  tab.click("Pencil in the piano")
  tab.press("escape")
  press_tile(tab, 0, 4)
  expect tab.count(css(".penciled")) == 0
}

test "the cat goes where the broom said that it would, and both dances can still be read" {
  tab = open_night(3)
  tab.click("Broom")
  tab.hover(css("#tile-8-5"))
  expect tab.count(css(".paw")) == 3
  expect tab.attribute(css(".paw.chosen"), "transform") == "translate(150 150)"
  press_tile(tab, 8, 5)
  wait(5s)
  expect cat_tile(tab) == tile(1, 1)
  expect (tab.attribute(css(".ceiling .cat"), "style") else "").contains("100px 100px")
  choose_step(tab, "2")
  expect caption(tab).starts_with("Step 2: a double tap and a swerve to the left, on a creak")

  tab.click("Before")
  expect cat_tile(tab) == tile(4, 1)
    and caption(tab).starts_with("Step 2: a double tap, on a creak")
}

test "there's no second thump by pressing again, by reloading, or from another tab" {
  tab = open_night(3)
  other = open_tab("/")
  other.click("Broom")
  tab.click("Broom")
  press_tile(tab, 8, 5)
  press_tile(tab, 0, 0)
  press_tile(other, 0, 0)
  tab.reload()
  expect cat_tile(tab) == tile(1, 1) and cat_tile(other) == tile(1, 1)
  expect not tab.is_visible("Broom") and not other.is_visible("Broom")
}

test "a broom that's put down again isn't spent" {
  tab = open_night(3)
  tab.click("Broom")
  tab.click("Broom")
  press_tile(tab, 8, 5)
  expect cat_tile(tab) == tile(4, 1) and tab.is_visible("Broom")
}

test "Escape puts the broom down after you've crossed somebody off" {
  tab = open_night(3)
  tab.click("Broom")
  tab.click("Cross off Judge Oakum")
  tab.press("escape")
  choose_step(tab, "5")
  expect caption(tab).starts_with("Step 5: a double tap")
  expect cat_tile(tab) == tile(4, 1) and tab.attribute("Broom", "aria-pressed") == "false"
}

fn holds(tab: BrowserTab, tool: Str) -> Bool { tab.attribute(tool, "aria-pressed") == "true" }

test "“Show me” puts the broom down without spending it" {
  tab = open_night(3)
  tab.click("Broom")
  accuse(tab, ["Judge Oakum"])
  tab.click("Show me")
  expect not holds(tab, "Broom") and saved_game(tab).notes(3).can_thump()
  expect circled_steps(tab) == "1"
  expect caption(tab) == "The pupil’s own soles are studded. That clears Judge Oakum."
}

test "“Back to bed” costs no apology, and leaves the pencil in your hand" {
  tab = open_night(3)
  tab.click("Pencil in the piano")
  press_tile(tab, 4, 0)
  expect sketched(tab) == ["piano rows 1-2 columns 5-6"]
  accuse(tab, ["Dr. Pym"])
  tab.click("Back to bed")
  expect saved_game(tab).notes(3).wronged.is_empty() and holds(tab, "Pencil in the piano")
  press_tile(tab, 2, 4)
  expect sketched(tab) == ["piano rows 5-6 columns 3-4"]
}

test "“Before” stays chosen while you're on the stairs, but not through a reload" {
  tab = open_night(3)
  thump(tab, 0, 0)
  for control in ["Before", "The stairs", "The ceiling"] { tab.click(control) }

  expect tab.attribute("Before", "aria-pressed") == "true" and cat_tile(tab) == tile(4, 1)
  tab.reload()
  expect tab.attribute("After the thump", "aria-pressed") == "true" and cat_tile(tab) == tile(8, 3)
}

const tools: List<Text> = ["Broom", "Pencil in the sofa"]

test "Escape puts any tool down from every stop of the Tab key, even under a tooltip" {
  set_time_limit(120s)
  tool = tools[each(0..tools.size)]
  tab = open_night(4)
  tab.focus("Monday")
  for _ in 0..100 {
    // Unlike a real click, this leaves the focus where it is.
    tab.fire_event(tool, "click")
    wait(1s)
    expect holds(tab, tool)
    tab.press("escape")
    expect not holds(tab, tool)
    if tab.is_focused("Point at Mr. Tally") { return }
    tab.press("tab")
  }

  panic("Tab never reached the last control")
}

test "Escape puts any tool down with nothing focused, and from the stairs" {
  tool = tools[each(0..tools.size)]
  tab = open_night(4)
  tab.click(tool)
  tab.click(each(css("h1"), "The stairs"))
  tab.press("escape")
  tab.click("The ceiling")
  expect not holds(tab, tool)
}

test "with a dialog open, Escape only closes the dialog" {
  tool = tools[each(0..tools.size)]
  tab = open_night(6)
  tab.click(tool)
  if each(true, false) {
    tab.click("How to play")
  } else {
    accuse(tab, ["Miss Crake", "Judge Oakum"])
  }

  expect tab.count(css("dialog")) == 1
  tab.press("escape")
  expect tab.count(css("dialog")) == 0 and holds(tab, tool)
  tab.press("escape")
  expect not holds(tab, tool)
}

test "with no tool in hand, Escape puts a line away only from the bedroom" {
  tab = open_night(1)
  accuse(tab, ["Judge Oakum"])
  tab.press("escape")
  expect tab.count(css(".ring")) == 6
  tab.press_in("Replay", "escape")
  expect tab.count(css(".ring")) == 0
}
