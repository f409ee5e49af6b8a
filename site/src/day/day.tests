import test_tabs { BrowserTab, css, open_tab, wait }
import ../playing { accuse, caption, choose_step, slips_drawn }

with test_tabs

fn noted(tab: BrowserTab, resident: Resident) -> List<Text> {
  tab.texts(css("[data-resident={resident.name}] .habits li"))
}

test "a misprint puts its habit in the notebook once, and it's there after a reload" {
  tab = open_tab("/")
  tab.click("The stairs")
  expect noted(tab, :judge) == ["2 habits to find"]
  choose_step(tab, "4")
  choose_step(tab, "5")
  expect caption(tab)
    == "Step 5: a dragged heel, just after a left turn. Noted: Judge Oakum always drags a heel after turning."
  tab.click("Watch Dr. Pym")
  choose_step(tab, "7")
  choose_step(tab, "8")

  tab.reload()
  tab.click("The stairs")
  expect noted(tab, :judge) == ["drags a heel after turning", "1 habit to find"]
  expect noted(tab, :dentist) == ["taps twice on a creak", "shies away from the cat"]
  expect tab.is_visible("3 of 16 habits noted")
}

test "neither a good step nor a swerve from the trunk is a habit" {
  tab = open_tab("/")
  tab.click("The stairs")
  choose_step(tab, "7")
  expect caption(tab) == "Step 7: a good step, with the cat on the left. Nothing to note there."
  choose_step(tab, "11")
  expect caption(tab).starts_with("Step 11: a swerve to the right. That’s only the trunk.")
  expect tab.is_visible("0 of 16 habits noted")
}

test "each neighbor walks down from the top, even if the last one hadn't finished" {
  tab = open_tab("/")
  tab.click("The stairs")
  wait(800ms)
  expect tab.count(css(".sheet .pink-print .ribbed")) == 5
  tab.click("Watch Mrs. Hush")
  expect tab.count(css(".sheet .pink-print")) == 0
  expect tab.is_visible("I have never made a noise in my life.")
  wait(5s)
  expect tab.count(css(".sheet .pink-print .ringed")) == 19
  expect slips_drawn(tab) == "7 tiptoe, 8 left, 11 right, 12 right, 15 left"
}

test "the first one down in the morning is the first of those whom you know least about" {
  tab = open_tab("/")
  tab.click("The stairs")
  for step in ["4", "1"] { choose_step(tab, step) }

  tab.click("Watch Mr. Sallow")
  choose_step(tab, "4")
  tab.click("Go to bed")
  accuse(tab, ["Judge Oakum"])
  tab.click("Sleep until morning")
  expect tab.texts(css("#stairwell cite")) == ["Miss Crake"]
}
