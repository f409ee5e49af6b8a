import test_tabs { BrowserTab, css }
import ../art/grid
import ../playing { open_night }
import ../rules/casebook

with test_tabs

fn button(spot: Tile) -> Text { css("#tile-{spot.column}-{spot.row}") }

// The tile that something is drawn on, if it's drawn.
fn drawn_on(tab: BrowserTab, selector: Str) -> Tile? {
  if tab.count(css(selector)) == 0 { return none }
  placing = tab.attribute(css(selector), "transform") else panic("it isn't placed")
  floor.tiles().first_where(it => placing.starts_with(grid.at(it))) else panic("it's on no tile")
}

fn has_cat(tab: BrowserTab, spot: Tile) -> Bool { tab.name_of(button(spot)).starts_with("The cat") }

test "Enter sends the cat to the lit paw, whether or not the pointer has left the ceiling" {
  tab = open_night(3)
  tab.click("Broom")
  tab.focus(button(tile(0, 0)))
  tab.hover(button(tile(8, 5)))
  (leaves, paw) = each((false, tile(1, 1)), (true, tile(8, 3)))
  if leaves { tab.hover(css("h1")) }
  expect drawn_on(tab, ".paw.chosen") == paw
  tab.press("enter")
  expect has_cat(tab, paw)
}

// On Wednesday, each of these sends the cat to a different haunt.
table Corner   | spot: Tile {
  top_left     | tile(0, 0)
  top_right    | tile(5, 0)
  bottom_right | tile(8, 5)
}

expect Set.of(Corner.all.map(it => casebook.case_for(3).lesson.refuge(it.spot))).size == 3

type Move = point(Corner) | point_away | focus(Corner) | focus_away | visit_stairs
type Blow = enter | space | click | tap(Corner)

// Makes these moves with the broom in hand, and then thumps if that's possible.
fn expect_lands_where_drawn(moves: [Move], blow: Blow) {
  tab = open_night(3)
  tab.click("Broom")
  var pointer: Tile? = none, focus: Tile? = none, broom: Tile? = none
  for index, move in moves {
    match move {
      :point(corner) => {
        // It's a new point each time, so the pointer may move within one tile.
        tab.point_at(button(corner.spot), 10.0 + F64(index), 10.0)
        pointer = corner.spot
        broom = pointer
      }
      :point_away => {
        tab.hover(css("h1"))
        pointer = none
        broom = focus
      }
      :focus(corner) => {
        tab.focus(button(corner.spot))
        if focus != corner.spot { broom = corner.spot }
        focus = corner.spot
      }
      :focus_away => {
        tab.focus("Broom")
        focus = none
        broom = pointer
      }
      :visit_stairs => {
        tab.press_in("The stairs", "enter")
        tab.click("The ceiling")
        (pointer, focus, broom) = (none, none, none)
      }
    }

    expect drawn_on(tab, ".broom") == broom
  }

  paw = drawn_on(tab, ".paw.chosen")
  match blow {
    :enter if focus is not none => tab.press("enter")
    :space if focus is not none => tab.press("space")
    :click if pointer is not none => {
      tab.pointer_down()
      expect drawn_on(tab, ".broom") == broom
      tab.pointer_up()
    }
    :tap(corner) => {
      tab.tap(button(corner.spot))
      expect drawn_on(tab, ".thump") == corner.spot
      return
    }
    else => return
  }

  expect drawn_on(tab, ".thump") == broom
  expect paw is some(spot) and has_cat(tab, spot)
}

type Moves = List<Move> where it.size <= 8

test "the broom lands where it's drawn, and a finger thumps the tile that it taps" (
  moves: Moves,
  blow: Blow,
) {
  set_time_limit(120s)
  expect_lands_where_drawn(moves, blow)
}

test "that holds for each way to thump, whichever of the pointer and the focus moved last" {
  set_time_limit(120s)
  moves: List<Move> = [:point(:bottom_right), :focus(:top_left), :point(:bottom_right)]
  blow = each(Blow.enter, :space, :click, :tap(:top_left), :tap(:top_right), :tap(:bottom_right))
  expect_lands_where_drawn(moves[..each(2, 3)], blow)
}

test "a pencil draws where its outline is shown, but a closer look is at the tile that's pressed" {
  tab = open_night(3)
  tab.click("Pencil in the piano")
  tab.focus(button(tile(0, 0)))
  tab.hover(button(tile(4, 0)))
  shown = tab.attribute(css(".preview .penciled"), "transform")
  tab.press("enter")
  expect tab.attribute(css("svg > .penciled"), "transform") == shown

  tab.press("escape")
  tab.press("enter")
  expect playing.caption(tab).starts_with("Step 3:")
}
