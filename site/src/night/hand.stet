// The tool that's in your hand, and what the pencil draws.
import ../rules/floor { Tile }
import ../rules/furniture { Piece, Placed, place }
import ../state/game

pub type Tool = eyes | pencil(Piece) | broom

pub helper hand() {
  var held = Tool.eyes

  // Another tab may have used the broom or closed the case.
  live is_usable = if @held == :broom { game.notes.can_thump() } else { not game.notes.is_solved }
  pub live tool: Tool = if @is_usable { @held } else { :eyes }

  // Which way the pencil draws.
  var is_turned = false

  // The piece that has just stopped the pencil from drawing.
  pub var obstacle: Piece? = none

  // Picking up the tool that's in your hand puts it down.
  pub fn pick_up(wanted: Tool) {
    @held = if @tool == wanted { :eyes } else { wanted }
    @obstacle = none
    if wanted is :pencil(piece) {
      @is_turned = game.sketch.outline_of(piece)?.is_turned else false
    }
  }

  pub fn put_down() { @held = :eyes }

  // What the pencil would draw on this tile.
  pub fn outline_at(piece: Piece, spot: Tile) -> Placed {
    place(piece, spot, is_turned: @is_turned)
  }

  pub fn draw(piece: Piece, spot: Tile) { @obstacle = game.pencil_in(outline_at(piece, spot)) }

  // This goes by how the piece is drawn, since another tab may have turned it.
  pub fn turn(piece: Piece) {
    drawn = game.sketch.outline_of(piece) else {
      @is_turned = not @is_turned
      return
    }

    was_stopped = @obstacle is not none and @is_turned != drawn.is_turned
    in_the_way = game.pencil_in(place(piece, drawn.corner, is_turned: not drawn.is_turned))

    // A turn that's stopped still turns the pencil, so a second one turns that back.
    (@is_turned, @obstacle) = if was_stopped and in_the_way is not none {
      (drawn.is_turned, none)
    } else {
      (not drawn.is_turned, in_the_way)
    }
  }
}
