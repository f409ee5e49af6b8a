import test_tabs { BrowserTab, css, open_tab }
import ../playing { accuse, caption, leave_just, open_night, open_studied, take_hint, thump }
import ../rules/casebook

with test_tabs

const answers: List<List<Text>> = [
  ["Judge Oakum"], ["Mr. Tally"], ["Dr. Pym"], ["Mr. Sallow", "Mrs. Hush"], ["Admiral Buoy"],
  ["Miss Crake", "Judge Oakum"], ["Bishop Tuck", "Dr. Pym"],
]

// This one is played with the sound on.
test "a whole week, with one mistake, ends with all eight in their pajamas" {
  set_time_limit(120s)
  tab = open_tab("/")
  accuse(tab, ["Miss Crake"])
  tab.click("Show me")
  for index, names in answers {
    expect tab.is_disabled("The show")
    if index > 0 { tab.click("Go to bed") }
    thump(tab, index, 5)
    accuse(tab, names)
    tab.click(if index < 6 { "Sleep until morning" } else { "Answer the door" })
  }

  expect tab.count(css(".figure.pajamas")) == 8
  expect tab.is_visible("You named all eight, and owe 1 apology for the week.")
  tab.click("Give Admiral Buoy a solo")
  expect tab.is_visible("All jazz hands on deck!") and tab.count(css(".solo .figure.admiral")) == 1
}

test "the finale counts each neighbor who was wronged in either tab, and no mere guess" {
  set_time_limit(120s)
  tab = open_night(7)
  other = open_tab("/")
  accuse(tab, ["Mrs. Hush", "Dr. Pym"])
  accuse(other, ["Bishop Tuck", "Mr. Tally"])
  other.reload()
  accuse(other, ["Bishop Tuck", "Mrs. Hush"])
  expect other.is_visible("You owe an apology")
  tab.reload()
  accuse(tab, ["Bishop Tuck", "Dr. Pym"])
  tab.click("Back to bed")

  thump(tab, 0, 0)
  tab.click("Accuse Bishop Tuck and Dr. Pym")
  tab.click("Answer the door")
  expect tab.is_visible("You named all eight, and owe 2 apologies for the week.")
}

test "an encore is a new case, and leads to another" {
  set_time_limit(120s)
  tab = open_night(8)
  tab.click("Monday")
  tab.click("The show")
  expect tab.is_visible("You named all eight, and never wronged a soul all week.")
  tab.click("Encore! Another case")
  thump(tab, 4, 4)
  accuse(tab, casebook.case_for(8).lesson.pupils().map(it => "{cast.name(it)}"))
  tab.click("Sleep until morning")
  expect tab.texts(css(".chapter small")) == ["Encore 2"]
}

test "the finale adds what an unsolved encore has cost" {
  set_time_limit(120s)
  tab = open_night(8)
  tab.click("The show")
  clean = "You named all eight, and never wronged a soul all week."
  expect caption(tab) == clean
  tab.click("Encore! Another case")
  tab.click("Point at Mr. Tally")
  for _ in 0..2 {
    tab.click("Accuse Mr. Tally")
    tab.click("Show me")
  }

  tab.click("The show")
  expect caption(tab) == "{clean} For the encores, you owe 1 apology."
}

expect reckoning(Totals { week: 1, encores: 2 })
  == "You named all eight, and owe 1 apology for the week. For the encores, you owe 2 apologies."

test "the finale adds the week's hints, and then those of an unsolved encore" {
  set_time_limit(120s)
  tab = open_studied(1)
  for _ in 0..4 { _ = take_hint(tab) }

  accuse(tab, answers[0])
  tab.click("Tuesday")
  leave_just(tab, answers[1])
  tab.click("Hint")
  accuse(tab, answers[1])
  for index in 2..7 {
    tab.click(css(".week button:nth-child({index + 1})"))
    thump(tab, 0, 0)
    accuse(tab, answers[index])
  }

  expect playing.starred(tab)
    == ["Tuesday", "Wednesday", "Thursday", "Friday", "Saturday", "Sunday"]
  tab.click("The show")
  week = "You named all eight, and never wronged a soul all week. You took 3 hints in the week."
  expect caption(tab) == week
  tab.click("Encore! Another case")
  tab.click("Hint")
  tab.click("The show")
  expect caption(tab) == "{week} For the encores, you took 1 hint."
}

test "the hints come after all of the apologies, and a week without any isn't mentioned" {
  set_time_limit(120s)
  tab = open_night(8)
  for _ in 0..2 { _ = take_hint(tab) }

  tab.click("The ceiling")
  accuse(tab, ["Judge Oakum"])
  tab.click("Show me")
  tab.click("The show")
  expect caption(tab)
    == "You named all eight, and never wronged a soul all week. For the encores, you owe 1 apology. For the encores, you took 2 hints."
}

expect help_had(Totals { week: 1, encores: 0 }) == " You took 1 hint in the week."

test "starting again asks first, and then erases the week" {
  set_time_limit(120s)
  tab = open_night(8)
  tab.click("The show")
  tab.click("Start the week again")
  tab.click("Cancel")
  expect not tab.is_disabled("Tuesday")
  tab.click("Start the week again")
  tab.click("Erase")
  expect tab.texts(css(".chapter small")) == ["Monday"] and tab.is_disabled("Tuesday")
  expect tab.is_visible("Broom")
}

test "a tab that was at the show when the week was erased still gets Sunday's solution" {
  set_time_limit(120s)
  tab = open_night(8)
  other = open_tab("/")
  other.click("The show")
  tab.click("The show")
  tab.click("Start the week again")
  tab.click("Erase")
  for names in answers[..6] {
    thump(tab, 0, 0)
    accuse(tab, names)
    tab.click("Sleep until morning")
    tab.click("Go to bed")
  }

  thump(other, 0, 0)
  accuse(other, answers[6])
  expect other.count(css("#solution")) == 1
  other.click("Answer the door")
  expect other.count(css(".figure.pajamas")) == 8
}
