import test_tabs { css, open_tab }

with test_tabs

test "the notebook lists every neighbor, with their tread" {
  tab = open_tab("/")
  tab.click("The stairs")
  expect tab.texts(css(".entry:has(.ribbed) .name")) == ["Judge Oakum", "Mr. Sallow", "Miss Crake"]
  expect tab.texts(css(".entry:has(.studded) .name")) == ["Dr. Pym", "Admiral Buoy", "Bishop Tuck"]
  expect tab.texts(css(".entry:has(.ringed) .name")) == ["Mrs. Hush", "Mr. Tally"]
}
