import random
import test_tabs { BrowserTab, css, wait }
import ../art/grid
import ../playing {
  caption, cat_tile, furniture_drawn, open_night, open_studied, sketched, whereabouts,
}
import ../rules/casebook
import ../rules/furniture

with test_tabs

fn button(spot: Tile) -> Text { css("#tile-{spot.column}-{spot.row}") }

// The tile that something is drawn on, if it's drawn.
fn drawn_on(tab: BrowserTab, selector: Str) -> Tile? {
  if tab.count(css(selector)) == 0 { return none }
  placing = tab.attribute(css(selector), "transform") else panic("it isn't placed")
  floor.tiles().first_where(it => placing.starts_with(grid.at(it))) else panic("it's on no tile")
}

test "the arrows stop at the walls, and the Tab key comes back to the tile that it left" {
  tab = open_night(1)
  tab.focus(button(tile(0, 0)))
  for key in ["left", "up"] { tab.press(key) }

  expect tab.is_focused(button(tile(0, 0)))
  for _ in 0..10 { tab.press("right") }

  expect tab.is_focused(button(tile(8, 0)))
  tab.press("tab")
  expect tab.is_focused("Replay")
  tab.press("shift+tab")
  expect tab.is_focused(button(tile(8, 0)))
}

test "Enter sends the cat to the lit paw, whether or not the pointer has left the ceiling" {
  tab = open_night(3)
  tab.click("Broom")
  tab.focus(button(tile(0, 0)))
  tab.hover(button(tile(8, 5)))
  (leaves, paw) = each((false, tile(1, 1)), (true, tile(8, 3)))
  if leaves { tab.hover(css("h1")) }
  expect drawn_on(tab, ".paw.chosen") == paw
  tab.press("enter")
  expect cat_tile(tab) == paw
}

// On Wednesday, each of these sends the cat to a different haunt.
table Corner   | spot: Tile {
  top_left     | tile(0, 0)
  top_right    | tile(5, 0)
  bottom_right | tile(8, 5)
}

expect Set.of(Corner.all.map(it => casebook.case_for(3).lesson.refuge(it.spot))).size == 3

type Move = point(Corner) | point_away | focus(Corner) | focus_away | visit_stairs
type Moves = List<Move> where it.size <= 8
type Blow = enter | space | click

fn expect_to_land(tab: BrowserTab, blow: Blow, broom: Tile?) {
  expect drawn_on(tab, ".broom") == broom
  paw = drawn_on(tab, ".paw.chosen")
  if blow == :click {
    tab.pointer_down()
    expect drawn_on(tab, ".broom") == broom
    tab.pointer_up()
  } else {
    tab.press(blow.name)
  }

  expect drawn_on(tab, ".thump") == broom
  expect cat_tile(tab) == paw
}

test "the broom follows the pointer and the focus, and lands where it's drawn" (
  moves: Moves,
  blow: Blow,
) {
  set_time_limit(120s)
  tab = open_night(3)
  tab.click("Broom")
  var pointer: Tile? = none, focus: Tile? = none, broom: Tile? = none
  for move in moves {
    match move {
      :point(corner) => {
        if pointer == corner.spot { continue }
        tab.hover(button(corner.spot))
        (pointer, broom) = (corner.spot, corner.spot)
      }
      :point_away => {
        tab.hover(css("h1"))
        (pointer, broom) = (none, focus)
      }
      :focus(corner) => {
        if focus == corner.spot { continue }
        tab.focus(button(corner.spot))
        (focus, broom) = (corner.spot, corner.spot)
      }
      :focus_away => {
        tab.focus("Broom")
        (focus, broom) = (none, pointer)
      }
      :visit_stairs => {
        tab.press_in("The stairs", "enter")
        tab.click("The ceiling")
        (pointer, focus, broom) = (none, none, none)
      }
    }

    expect drawn_on(tab, ".broom") == broom
  }

  presser = if blow == :click { pointer } else { focus }
  if presser is not none { expect_to_land(tab, blow, broom) }
}

// These need Chromium, which is too slow for generated moves.
fn with_pointer_and_focus_apart() -> BrowserTab {
  tab = open_night(3)
  tab.click("Broom")
  tab.focus(button(tile(1, 0)))
  tab.point_at(button(tile(8, 5)), 10.0, 10.0)
  tab.press("left")
  tab
}

test "an arrow key takes the broom from a resting pointer, until that stirs" {
  set_time_limit(120s)
  tab = with_pointer_and_focus_apart()
  (stirs, broom) = each((false, tile(0, 0)), (true, tile(8, 5)))
  if stirs { tab.point_at(button(tile(8, 5)), 14.0, 10.0) }
  expect_to_land(tab, each(Blow.enter, :space, :click), broom)
}

test "a finger thumps the tile that it taps, wherever the broom is drawn" {
  set_time_limit(120s)
  tab = with_pointer_and_focus_apart()
  if each(true, false) { tab.point_at(button(tile(8, 5)), 14.0, 10.0) }
  spot = each(Corner.top_left, :top_right, :bottom_right).spot
  tab.tap(button(spot))
  expect drawn_on(tab, ".thump") == spot
}

test "coming back from another window doesn't take the broom from the pointer" {
  tab = open_night(3)
  tab.click("Broom")
  tab.focus(button(tile(0, 0)))
  tab.hover(button(tile(8, 5)))
  tab.fire_event(button(tile(0, 0)), "focus")
  expect_to_land(tab, :click, tile(8, 5))
}

test "a pencil draws where its outline is shown, but a closer look is at the tile that's pressed" {
  tab = open_night(3)
  tab.click("Pencil in the piano")
  tab.focus(button(tile(0, 0)))
  tab.hover(button(tile(4, 0)))
  previewed = furniture_drawn(tab, ".preview .penciled")
  tab.press("enter")
  expect previewed.size == 1 and sketched(tab) == previewed

  tab.press("escape")
  tab.press("enter")
  expect caption(tab).starts_with("Step 3:")
}

test "a double click or tap with the broom still plays the second dance" {
  tab = open_night(3)
  tab.click("Broom")
  corner = button(tile(0, 0))
  by_finger = each(false, true)
  if by_finger {
    for _ in 0..2 { tab.tap(corner) }
  } else {
    tab.double_click(corner)
  }

  expect tab.is_visible("Pause") and tab.count(css(".ceiling .pink-print")) == 0
  expect caption(tab).starts_with("THUMP.") and cat_tile(tab) == tile(8, 3)

  // A click that comes later is meant.
  wait(1s)
  if by_finger { tab.tap(corner) } else { tab.click(corner) }
  expect tab.is_visible("Replay") and caption(tab).starts_with("Step 3:")
}

test "with any tool, on any kind of tile, a double click does just what one click does" {
  set_time_limit(120s)
  tool = each("Broom", "Pencil in the piano", "Replay")

  // These have a print, the cat and nothing.
  spot = each(tile(0, 0), tile(4, 1), tile(3, 4))
  tab = open_night(3)
  untouched = tab.stored(:local, "progress")
  var outcomes = List<(Text, Text?)>()
  for is_double in [false, true] {
    tab.store(:local, "progress", untouched)
    tab.reload()
    tab.click(tool)
    if is_double { tab.double_click(button(spot)) } else { tab.click(button(spot)) }
    outcomes.push((tab.screen(), tab.stored(:local, "progress")))
  }

  expect outcomes[0] == outcomes[1]
}

// In this window, the ceiling's last row is off the screen.
fn with_pointer_at_top_right(tool: Str) -> BrowserTab {
  tab = open_studied(3)
  tab.resize(900, 700)
  tab.click(tool)
  tab.focus(button(tile(0, 0)))
  tab.scroll_by(button(tile(0, 3)), 0.0, -2000.0)
  tab.hover(button(tile(7, 0)))
  tab
}

test "an arrow key that scrolls the page doesn't hand the tool to a resting pointer" {
  set_time_limit(120s)
  tool = each("Broom", "Pencil in the piano")
  tab = with_pointer_at_top_right(tool)
  for _ in 0..5 { tab.press("down") }

  expect tab.bounding_box(css("h1")).y < 0.0
  tab.press("enter")
  if tool == "Broom" {
    expect drawn_on(tab, ".thump") == tile(0, 5) and cat_tile(tab) == tile(8, 3)
  } else {
    expect sketched(tab) == ["piano rows 5-6 columns 1-2"]
  }
}

test "a broom that the pointer is aiming stays under it when the wheel scrolls" {
  set_time_limit(120s)
  tab = with_pointer_at_top_right("Broom")
  tab.scroll_by(button(tile(7, 0)), 0.0, tab.bounding_box(button(tile(7, 0))).height)
  expect_to_land(tab, :click, tile(7, 1))
  expect cat_tile(tab) == tile(1, 1)
}

fn hovered(tab: BrowserTab) -> Tile? {
  if tab.count(css(".tile:hover")) == 0 { return none }
  id = tab.attribute(css(".tile:hover"), "id")
  floor.tiles().first_where(it => id == "tile-{it.column}-{it.row}")
}

type Gesture = point | point_away | wheel | arrows | click | enter

// A pencil is aimed as the broom is, and it can land again and again.
test "however the page scrolls, a tool is where the mouse or a key last put it, and lands there" {
  set_time_limit(120s)
  (seed, width, height) = each((1, 900, 700), (2, 900, 400), (3, 1280, 360))
  var dice = random.new(seed)
  tab = open_night(3)
  tab.resize(width, height)
  tab.click("Pencil in the piano")
  var focus = tile(0, 0), is_by_mouse = false
  tab.focus(button(focus))
  for _ in 0..40 {
    gesture = Gesture.all[dice.below(Gesture.all.size)]
    match gesture {
      :point | :wheel => {
        spot = floor.tiles()[dice.below(floor.tiles().size)]
        if spot == hovered(tab) { continue }
        tab.hover(button(spot))
        is_by_mouse = true
        if gesture == :wheel {
          if dice.chance(0.5) {
            tab.click(button(spot))
            focus = spot
          }

          tab.scroll_by(button(spot), 0.0, F64(dice.between(-4, 4) * 45))
        }
      }
      :point_away => tab.hover(css(".legend"))
      :arrows => {
        (key, heading) = if focus.row < 3 { ("down", Heading.south) } else { ("up", Heading.north) }
        for _ in 0..dice.between(3, 6) {
          tab.press(key)
          if focus.next(heading).is_in_room() {
            (focus, is_by_mouse) = (focus.next(heading), false)
          }
        }
      }
      :click | :enter => {}
    }

    pointed = hovered(tab)
    aim = if is_by_mouse { pointed else focus } else { focus }
    piano = whereabouts(furniture.place(:piano, aim))
    expect furniture_drawn(tab, ".preview .penciled") == [piano]
    if gesture == :enter {
      tab.press("enter")
      expect sketched(tab) == [piano]
    } else if gesture == :click and pointed is not none {
      tab.pointer_down()
      tab.pointer_up()
      expect sketched(tab) == [piano]
      if aim == pointed { (focus, is_by_mouse) = (aim, true) }
    }
  }
}

test "a pointer that comes into the window takes the broom with its very first move" {
  set_time_limit(120s)
  tab = open_night(3)
  tab.press_in("Broom", "enter")
  tab.focus(button(tile(0, 0)))
  tab.point_at(button(tile(8, 5)), 10.0, 10.0)
  expect_to_land(tab, :click, tile(8, 5))
}
