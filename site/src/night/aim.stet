// Where a tool is aimed. It's drawn at whichever of the pointer and the focus moved last, or at the
// other if that one has left the ceiling, and it lands where it's drawn.
import ../rules/floor { Tile }

pub type Motion =
  | point(Tile)
  // A scroll has slid this tile under a pointer that's at rest.
  | slide(Tile)
  | point_away
  | focus(Tile)
  | focus_away
  // The pointer has let go of this tile, whose press gave it the focus.
  | release(Tile)

pub helper aim() {
  var pointed: Tile? = none
  var focused: Tile? = none
  var is_pointer_leading = false

  pub live spot: Tile? = if @is_pointer_leading {
    @pointed else @focused
  } else {
    @focused else @pointed
  }

  pub fn follow(motion: Motion) {
    match motion {
      :point(spot) => (@pointed, @is_pointer_leading) = (spot, true)
      :slide(spot) => @pointed = spot
      :point_away => @pointed = none
      // Coming back from another window doesn't move the focus.
      :focus(spot) => if spot != @focused { (@focused, @is_pointer_leading) = (spot, false) }
      :focus_away => @focused = none
      // The focus that a click gives doesn't take the tool from the pointer.
      :release(spot) => if spot == @spot { @is_pointer_leading = true }
    }
  }

  // Where the tool lands if this tile is pressed. A finger has already left the tile when its tap
  // is heard, so that lands on the tile itself.
  pub fn target(pressed: Tile) -> Tile {
    is_aimed = pressed == @pointed or pressed == @focused
    if is_aimed and @spot is some(spot) { spot } else { pressed }
  }
}
