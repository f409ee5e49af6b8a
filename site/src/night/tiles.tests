import test_tabs { BrowserTab, css }
import ../art/grid
import ../playing { open_night }

with test_tabs

fn button(spot: Tile) -> Text { css("#tile-{spot.column}-{spot.row}") }

// The tile that something is drawn on, if it's drawn.
fn drawn_on(tab: BrowserTab, selector: Str) -> Tile? {
  if tab.count(css(selector)) == 0 { return none }
  placing = tab.attribute(css(selector), "transform") else panic("it isn't placed")
  floor.tiles().first_where(it => placing.starts_with(grid.at(it))) else panic("it's on no tile")
}

fn has_cat(tab: BrowserTab, spot: Tile) -> Bool { tab.name_of(button(spot)).starts_with("The cat") }

test "Enter sends the cat to the lit paw, whether or not the pointer has left the ceiling" {
  tab = open_night(3)
  tab.click("Broom")
  tab.focus(button(tile(0, 0)))
  tab.hover(button(tile(8, 5)))
  (leaves, paw) = each((false, tile(1, 1)), (true, tile(8, 3)))
  if leaves { tab.hover(css("h1")) }
  expect drawn_on(tab, ".paw.chosen") == paw
  tab.press("enter")
  expect has_cat(tab, paw)
}
