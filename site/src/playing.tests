// Steps that the page tests share.
import json
import test_tabs { BrowserTab, css, open_blank_tab }
import ./rules/casebook { Night, case_for }
import ./rules/floor { Tile, tile }
import ./rules/furniture { Piece, Placed }
import ./rules/habits { Resident }
import ./rules/hints
import ./rules/progress { Progress }
import ./words/cast
import ./words/story

pub data Device { width: Int, height: Int, is_phone: Bool }

pub fn phone(width: Int, height: Int) -> Device { Device { width, height, is_phone: true } }

pub fn with_mouse(width: Int, height: Int) -> Device { Device { width, height, is_phone: false } }

// Opens the page with every earlier night solved. They all get a copy of Monday's notes, since
// composing hundreds of encores is slow.
pub fn open_night(night: Night, device: Device? = none) -> BrowserTab {
  var saved = Progress(), solved = Progress().notes(1)
  solved.thump(tile(0, 0))
  expect solved.accuse(case_for(1), [:judge]) == :proved
  for earlier in 1..night { _ = saved.swap_notes(earlier, solved) }

  saved.go_to(night)
  tab = open_blank_tab()
  if device is some(screen) {
    if screen.is_phone { tab.add_touch_screen() }
    tab.resize(screen.width, screen.height)
  }

  tab.visit("/")

  // Sound would move every test from the simulated browser to Chromium.
  tab.store(:local, "muted", "true")
  tab.store(:local, "progress", json.encode(saved))
  tab
}

// Opens a night as `open_night` does, with every habit noted.
pub fn open_studied(night: Night, device: Device? = none) -> BrowserTab {
  tab = open_night(night, device: device)
  var saved = saved_game(tab)
  for sighting in hints.every_habit() { saved.note(sighting) }

  tab.store(:local, "progress", json.encode(saved))
  tab
}

// Opens the page with this text already saved, whether or not it's a game.
pub fn open_with_save(text: Str) -> BrowserTab {
  tab = open_blank_tab()
  tab.store(:local, "muted", "true")
  tab.store(:local, "progress", text)
  tab.visit("/")
  tab
}

pub fn saved_game(tab: BrowserTab) -> Progress {
  json.decode<Progress>(tab.stored(:local, "progress") else panic("nothing is saved"))
}

// Each of these is wholly on the screen, and none lies over another.
pub fn expect_in_sight(tab: BrowserTab, device: Device, targets: [Text]) {
  boxes = targets.map(it => tab.bounding_box(it))
  for index, box in boxes {
    expect box.y >= 0.0 and box.y + box.height <= F64(device.height)
    expect box.x >= 0.0 and box.x + box.width <= F64(device.width)
    expect not boxes[..index].any(it => it.overlaps(box))
  }
}

pub fn expect_within(tab: BrowserTab, inner: Str, outer: Str) {
  (part, whole) = (tab.bounding_box(inner), tab.bounding_box(outer))
  expect part.x >= whole.x and part.x + part.width <= whole.x + whole.width
  expect part.y >= whole.y and part.y + part.height <= whole.y + whole.height
}

pub fn choose_step(tab: BrowserTab, label: Str) {
  tab.click(css(".tile[aria-label^='Step {label}:']"))
}

pub fn caption(tab: BrowserTab) -> Text { tab.texts(css(".caption")).join("") }

// Columns and rows count from 0, as in the casebook.
pub fn press_tile(tab: BrowserTab, column: Int, row: Int) { tab.click(css("#tile-{column}-{row}")) }

pub fn thump(tab: BrowserTab, column: Int, row: Int) {
  tab.click("Broom")
  press_tile(tab, column, row)
}

pub fn point_at(tab: BrowserTab, names: [Text]) {
  for part, name in names {
    if part == 1 { tab.click("Now name pupil B") }
    tab.click("Point at {name}")
  }
}

// Crosses off everybody else on the open page.
pub fn leave_just(tab: BrowserTab, names: [Text]) {
  struck = tab.texts(css(".struck .name"))
  for name in Resident.all.map(it => "{cast.name(it)}") {
    if not names.has(name) and not struck.has(name) { tab.click("Cross off {name}") }
  }
}

// The step of a hint that's showing, which is empty if there's none.
pub fn nudge(tab: BrowserTab) -> Text { tab.texts(css("#hint [role=status] .nudge")).join("") }

pub fn ask(tab: BrowserTab) -> Text {
  tab.click("Hint")
  nudge(tab)
}

// Takes every step of a hint, and presses any button that follows it. Returns the first step.
pub fn take_hint(tab: BrowserTab) -> Text {
  first = ask(tab)
  for _ in 0..2 { tab.click("Hint") }

  button = css("#hint button:not(.icon, .pencil)")
  if tab.count(button) > 0 { tab.click(button) }
  first
}

// Turns to the other pupil's page of the notebook.
pub fn turn_page(tab: BrowserTab) { tab.click(css(".notebook [role=tab][aria-selected=false]")) }

pub fn accuse(tab: BrowserTab, names: [Text]) {
  point_at(tab, names)
  tab.click("Accuse {names.join(" and ")}")
}

// The tile that a screen reader says the cat is on.
pub fn cat_tile(tab: BrowserTab) -> Tile {
  button = css(".tile[aria-label^='The cat']")
  expect tab.name_of(button).starts_with("The cat")
  id = tab.attribute(button, "id")
  floor.tiles().first_where(it => id == "tile-{it.column}-{it.row}") else panic("it's on no tile")
}

fn marked(tab: BrowserTab, mark: Str) -> List<Tile> {
  floor.tiles().filter(
    it => tab.count(
      css(".{mark}[transform='translate({it.column * 100 + 50} {it.row * 100 + 50})']")
    ) > 0
  )
}

// The tiles that have a ring around them, in reading order.
pub fn circled_tiles(tab: BrowserTab) -> List<Tile> { marked(tab, "ring") }

fn step_on(tab: BrowserTab, spot: Tile) -> Text? {
  label = try tab.attribute(css("#tile-{spot.column}-{spot.row}"), "aria-label")
  "{try label.cut(':').0.strip_prefix("Step ")}"
}

fn steps_on(tab: BrowserTab, spots: [Tile]) -> Text {
  steps = spots.map(spot => step_on(tab, spot) else panic("a mark has no print by it"))
  steps.sorted_by(it => (it.size, it[..])).join(" ")
}

// The steps that are circled, in the order that they're danced, as in "A2 A7".
pub fn circled_steps(tab: BrowserTab) -> Text { steps_on(tab, circled_tiles(tab)) }

pub fn ticks(tab: BrowserTab) -> Text { steps_on(tab, marked(tab, "tick")) }

// Says where a piece stands as a player would, so its rows and columns count from 1.
pub fn whereabouts(placed: Placed) -> Text {
  (row, column) = (placed.corner.row, placed.corner.column)
  rows = "rows {row + 1}-{row + placed.height()}"
  columns = "columns {column + 1}-{column + placed.width()}"
  "{placed.piece.name} {rows} {columns}{if placed.is_turned { " turned" } else { "" }}"
}

fn transform_of(placed: Placed) -> Text {
  x = placed.corner.column * 100 + placed.width() * 50
  y = placed.corner.row * 100 + placed.height() * 50
  "translate({x} {y}) rotate({if placed.is_turned { -90 } else { 0 }})"
}

// Reads back the whereabouts of each piece that's drawn in this way.
pub fn furniture_drawn(tab: BrowserTab, selector: Str) -> List<Text> {
  Piece.all.filter_map(piece => {
    outline = css("{selector}[data-piece={piece.name}]")
    if tab.count(outline) == 0 { return none }
    transform = tab.attribute(outline, "transform")
    placed = furniture.placements(piece).first_where(it => transform == transform_of(it))
    whereabouts(placed else panic("the {piece.name} is off the grid"))
  })
}

pub fn sketched(tab: BrowserTab) -> List<Text> { furniture_drawn(tab, "svg > .penciled") }

// The nights whose buttons have a star, which a screen reader has to be told of too.
pub fn starred(tab: BrowserTab) -> List<Text> {
  days = List.filled_by(7, index => story.chapter(index + 1).day)
  described = days.filter(
    day => tab.attribute(day, "aria-describedby") is some(id)
      and tab.texts(css("[aria-label={day}] #{id}")) == ["Earned a star"]
  )
  expect tab.count(css(".week .star")) == described.size
  described
}

// Reads one person's pink prints back from the drawing, and lists the slipped ones, as in "4 drag".
pub fn slips_drawn(tab: BrowserTab) -> Text {
  var found = List<Text>()
  for number in 1..=tab.count(css(".sheet .pink-print")) {
    print = ".sheet [data-step='{number}']"
    for mark in ["drag", "double-tap", "tiptoe"] {
      if tab.count(css("{print} .{mark}")) > 0 { found.push("{number} {mark}") }
    }

    shift = tab.attribute(css("{print} .shoe"), "transform") else panic("the shoe isn't placed")
    if shift.starts_with("translate(-22)") { found.push("{number} left") }
    if shift.starts_with("translate(22)") { found.push("{number} right") }
  }

  found.join(", ")
}
