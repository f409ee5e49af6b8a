import test_tabs { BrowserTab, css }
import ./playing { accuse, open_night, open_with_save, saved_game, starred, thump, turn_page }

with test_tabs

fn has_starred_solution(tab: BrowserTab) -> Bool {
  expect tab.count(css("#solution")) == 1
  tab.texts(css("#solution .star")) == ["Earned a star"]
}

test "a star comes once the case is closed, and neither a guess nor the broom loses it" {
  tab = open_night(6)
  accuse(tab, ["Miss Crake", "Judge Oakum"])
  tab.click("Back to bed")
  thump(tab, 0, 0)
  expect not starred(tab).has("Saturday")
  tab.click("Accuse Miss Crake and Judge Oakum")
  expect has_starred_solution(tab) and starred(tab).has("Saturday")
  turn_page(tab)
  expect has_starred_solution(tab)
}

test "an encore's solution has a star, unless the first step of a hint was seen" {
  set_time_limit(120s)
  is_hinted = each(true, false)
  tab = open_night(8)
  if is_hinted { tab.click("Hint") }
  thump(tab, 0, 0)
  accuse(tab, ["Miss Crake"])
  expect has_starred_solution(tab) == not is_hinted
}

const save_from_before_hints = """
  \{"night": 2, "sightings": [\{"resident": "judge", "habit": "hugs_walls"}], "nights": [
    [1, \{"broom": null, "is_solved": true, "wronged": ["undertaker"], "sketch": \{"pieces": []},
      "strikes": [\{"part": 0, "resident": "auditor"}]}],
    [2, \{"broom": \{"column": 8, "row": 5}, "is_solved": true, "wronged": [], "strikes": [],
      "sketch": \{"pieces": [
        \{"piece": "piano", "corner": \{"column": 4, "row": 1}, "is_turned": false}]}}]]}
  """

test "a game from before there were hints keeps its notes, and has a star where it's due" {
  tab = open_with_save(save_from_before_hints)
  expect tab.count(css(".toast")) == 0 and starred(tab) == ["Tuesday"]
  expect has_starred_solution(tab) and tab.is_visible("After the thump")
  expect not tab.is_visible("Hint")
  tab.click("Monday")
  expect not has_starred_solution(tab) and not tab.is_visible("Hint")
  tab.click("Wednesday")
  expect tab.is_visible("Hint") and tab.is_visible("veers toward a wall")

  // Going to another night has saved the game again.
  (monday, tuesday) = (saved_game(tab).notes(1), saved_game(tab).notes(2))
  expect monday.wronged == [:undertaker] and monday.strikes.map(it => it.resident) == [:auditor]
  expect tuesday.sketch.pieces.size == 1 and monday.hinted.is_empty() and tuesday.hinted.is_empty()
}
