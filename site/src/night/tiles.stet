// The buttons that lie over the ceiling's tiles.
import browser
import ../art/tile_button { TileButton }
import ../rules/evidence { Clue }
import ../rules/floor { Heading, Tile, tile }
import ../state/game
import ../words/prints { describe, step_label }
import ./aim { Motion, aim }
import ./vigil { vigil }

table arrow_heading(key: Str) -> Heading? {
  "ArrowUp"    => :north
  "ArrowRight" => :east
  "ArrowDown"  => :south
  "ArrowLeft"  => :west
  else         => none
}

// The Tab key stops at only one tile, and the arrows move among them.
pub view Tiles(bed: vigil, aim: aim) {
  var tab_stop = tile(0, 0)
  var has_just_thumped = false

  // A closer look isn't aimed.
  fn target(pressed: Tile) -> Tile {
    if bed.hand.tool == :eyes { pressed } else { aim.target(pressed) }
  }

  // A thump puts the broom down, so the rest of a double click would be taken for a closer look.
  fn click(spot: Tile, event: PointerEvent) {
    // A browser may not count a finger's taps.
    is_second_tap = event.touch and bed.is_shaking and spot == game.broom
    if @has_just_thumped and (event.click_count > 1 or is_second_tap) { return }
    @has_just_thumped = bed.hand.tool == :broom
    bed.press(target(spot))
  }

  fn move_focus(event: KeyEvent) {
    next = @tab_stop.next(arrow_heading(event.key) else return)
    event.prevent_default()
    if next.is_in_room() { Window.focus("tile-{next.column}-{next.row}") }
  }

  <div role="group" aria-label="Ceiling tiles" on.keydown={move_focus(event)}>
    for spot in floor.tiles() key spot {
      <TileButton
        id="tile-{spot.column}-{spot.row}"
        spot={spot}
        label="{contents(spot, bed.dance.clues, bed.dance.cat)}. Row {spot.row + 1}, column {spot.column + 1}"
        tabindex={if spot == @tab_stop { 0 } else { -1 }}
        on.focus={
          @tab_stop = spot
          aim.follow(:focus(spot))
        }
        // Going to another window doesn't move the focus.
        on.blur={if document.has_focus() { aim.follow(:focus_away) }}
        on.pointerenter={aim.follow(entering(spot, event))}
        on.pointermove={aim.follow(moving_over(spot, event.dx, event.dy))}
        on.pointerleave={aim.follow(:point_away)}
        on.pointerup={aim.follow(:release(spot))}
        // Taking the focus would move the tool just before it lands.
        on.mousedown={if target(spot) != spot { event.prevent_default() }}
        on.click={click(spot, event)}
      />
    }
  </div>
}

// A tile may slide under a pointer that's at rest, so only a distance shows that it has moved.
// This isn't given the whole event, since that would have the page measure the tile at every move.
fn moving_over(spot: Tile, dx: F64, dy: F64) -> Motion {
  if dx != 0.0 or dy != 0.0 { :point(spot) } else { :slide(spot) }
}

// There's no distance for a finger that comes down, or for a mouse that comes into the window.
fn entering(spot: Tile, event: PointerEvent) -> Motion {
  entry = browser.event_of(event.handle)?.as<MouseEvent>()
  has_arrived = event.touch or event.pen or (entry is some(mouse) and mouse.related_target is none)
  if has_arrived { :point(spot) } else { :slide(spot) }
}

fn contents(spot: Tile, clues: [Clue], cat: Tile) -> Text {
  if spot == cat { return "The cat" }
  clue = clues.first_where(it => it.print.step.tile == spot) else return "No print"
  "Step {step_label(game.seen, clue)}: {describe(clue.print)}, facing {clue.print.step.heading.name}"
}
