// The buttons that lie over the ceiling's tiles.
import browser
import ../art/tile_button { TileButton }
import ../rules/evidence { Clue }
import ../rules/floor { Heading, Tile, tile }
import ../state/game
import ../words/prints { describe, step_label }
import ./vigil { vigil }

table arrow_heading(key: Str) -> Heading? {
  "ArrowUp"    => :north
  "ArrowRight" => :east
  "ArrowDown"  => :south
  "ArrowLeft"  => :west
  else         => none
}

// The Tab key stops at only one tile, and the arrows move among them.
pub view Tiles(bed: vigil) {
  var cursor = tile(0, 0)
  var focused: Tile? = none
  var pointed: Tile? = none
  var has_just_thumped = false

  // Whether the pointer has moved since the focus did. A scroll moves neither, though it changes
  // which tile is pointed at.
  var is_pointer_aiming = false

  // Nothing is heard of the pointer or the focus while you're on the stairs.
  task forget_aim { bed.aim_at(none) }

  fn take_aim() {
    bed.aim_at(if @is_pointer_aiming { @pointed else @focused } else { @focused else @pointed })
  }

  fn focus_on(spot: Tile?) {
    // Going to another window and coming back doesn't move the focus.
    if spot == @focused or (spot is none and not document.has_focus()) { return }
    @focused = spot
    @is_pointer_aiming = spot is none
    take_aim()
  }

  fn point_at(spot: Tile?, has_moved: Bool = false) {
    @pointed = spot
    if has_moved { @is_pointer_aiming = true }
    take_aim()
  }

  // A tool lands where it's drawn. A finger has already left the tile when its tap is heard, so
  // that lands on the tile itself.
  fn target(pressed: Tile) -> Tile {
    is_aimed = bed.tool != :eyes and (pressed == @pointed or pressed == @focused)
    if is_aimed and bed.aim is some(aim) { aim } else { pressed }
  }

  // A thump puts the broom down, so the rest of a double click would be taken for a closer look.
  fn click(spot: Tile, event: PointerEvent) {
    // A browser may not count a finger's taps.
    is_second_tap = event.touch and bed.is_shaking and spot == game.broom
    if @has_just_thumped and (event.click_count > 1 or is_second_tap) { return }
    @has_just_thumped = bed.tool == :broom
    bed.press(target(spot))
  }

  fn move_cursor(event: KeyEvent) {
    next = @cursor.next(arrow_heading(event.key) else return)
    event.prevent_default()
    if next.is_in_room() { Window.focus("tile-{next.column}-{next.row}") }
  }

  <div role="group" aria-label="Ceiling tiles" on.keydown={move_cursor(event)}>
    for spot in floor.tiles() key spot {
      <TileButton
        id="tile-{spot.column}-{spot.row}"
        spot={spot}
        label="{contents(spot, bed.clues, bed.cat)}. Row {spot.row + 1}, column {spot.column + 1}"
        tabindex={if spot == @cursor { 0 } else { -1 }}
        on.focus={
          @cursor = spot
          focus_on(spot)
        }
        on.blur={focus_on(none)}
        on.pointerenter={point_at(spot, has_moved: is_arrival(event))}
        on.pointermove={point_at(spot, has_moved: event.dx != 0.0 or event.dy != 0.0)}
        on.pointerleave={point_at(none)}
        // Taking the focus would move the tool just before it lands.
        on.mousedown={if target(spot) != spot { event.prevent_default() }}
        // The focus that a click gives doesn't take the tool from the pointer.
        on.pointerup={if spot == bed.aim { @is_pointer_aiming = true }}
        on.click={click(spot, event)}
      />
    }
  </div>
}

// A tile may slide under a pointer that's at rest, so only a distance shows that it has moved. But
// there's no distance for a finger that comes down, or for a mouse that comes into the window.
fn is_arrival(event: PointerEvent) -> Bool {
  entry = browser.event_of(event.handle)?.as<MouseEvent>()
  event.touch or event.pen or (entry is some(mouse) and mouse.related_target is none)
}

fn contents(spot: Tile, clues: [Clue], cat: Tile) -> Text {
  if spot == cat { return "The cat" }
  clue = clues.first_where(it => it.print.step.tile == spot) else return "No print"
  "Step {step_label(game.seen, clue)}: {describe(clue.print)}, facing {clue.print.step.heading.name}"
}
