// The buttons that lie over the ceiling's tiles.
import ../art/tile_button { TileButton }
import ../rules/evidence { Clue }
import ../rules/floor { Heading, Tile, tile }
import ../state/game
import ../words/prints { describe, step_label }
import ./vigil { vigil }

table arrow_heading(key: Str) -> Heading? {
  "ArrowUp"    => :north
  "ArrowRight" => :east
  "ArrowDown"  => :south
  "ArrowLeft"  => :west
  else         => none
}

// The Tab key stops at only one tile, and the arrows move among them.
pub view Tiles(bed: vigil) {
  var cursor = tile(0, 0)

  fn move_cursor(event: KeyEvent) {
    next = @cursor.next(arrow_heading(event.key) else return)
    event.prevent_default()
    if next.is_in_room() { Window.focus("tile-{next.column}-{next.row}") }
  }

  <div role="group" aria-label="Ceiling tiles" on.keydown={move_cursor(event)}>
    for spot in floor.tiles() key spot {
      <TileButton
        id="tile-{spot.column}-{spot.row}"
        spot={spot}
        label="{contents(spot, bed.clues, bed.cat)}. Row {spot.row + 1}, column {spot.column + 1}"
        tabindex={if spot == @cursor { 0 } else { -1 }}
        on.focus={
          @cursor = spot
          bed.aim_at(spot)
        }
        on.blur={bed.aim_at(none)}
        on.pointerenter={bed.aim_at(spot)}
        on.pointerleave={bed.aim_at(none)}
        on.click={bed.press(spot)}
      />
    }
  </div>
}

fn contents(spot: Tile, clues: [Clue], cat: Tile) -> Text {
  if spot == cat { return "The cat" }
  clue = clues.first_where(it => it.print.step.tile == spot) else return "No print"
  "Step {step_label(game.seen, clue)}: {describe(clue.print)}, facing {clue.print.step.heading.name}"
}
