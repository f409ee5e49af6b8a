// How you're looking at tonight's ceiling. None of this is saved.
import browser
import ../rules/evidence { Clue }
import ../rules/floor { Tile }
import ../rules/furniture { Piece, Placed, place }
import ../sound
import ../state/game
import ../words/lines { Line }
import ./dance
import ./sight { bring_into_sight }

pub type Tool = eyes | pencil(Piece) | broom

pub helper vigil(starts_playing: Bool) {
  pub live dance = dance.dance(starts_playing)

  pub var line: Line? = none

  // Whether the ceiling is making room for a line's sentence. This outlasts the line if you choose
  // a print, so that the ceiling doesn't move under your finger.
  pub var is_presenting = false

  var examined: Tile? = none

  pub live examined_clue: Clue? =
    @dance.clues.first_where(clue => clue.print.step.tile == @examined)

  var held = Tool.eyes

  // Another tab may have used the broom or closed the case.
  live is_usable = if @held == :broom { game.notes.can_thump() } else { not game.notes.is_solved }
  pub live tool: Tool = if @is_usable { @held } else { :eyes }
  var is_turned = false

  // The piece that has just stopped the pencil from drawing.
  pub var obstacle: Piece? = none

  // What the pencil would draw on this tile.
  pub fn outline_at(piece: Piece, spot: Tile) -> Placed {
    place(piece, spot, is_turned: @is_turned)
  }

  pub fn put_rings_away() {
    @examined = none
    @line = none
    @is_presenting = false
  }

  // Picking up the tool that's in your hand puts it down.
  pub fn pick_up(wanted: Tool) {
    @held = if @tool == wanted { :eyes } else { wanted }
    @obstacle = none
    put_rings_away()
    if wanted is :pencil(piece) {
      @is_turned = game.sketch.outline_of(piece)?.is_turned else false
    }
  }

  // A tooltip would keep Escape from any handler in the markup, so this hears it first.
  task listen_for_escape {
    window.on_keydown(event => if event.key == "Escape" { escape() }, capture: true)
  }

  fn escape() {
    if @tool != :eyes and Window.find("dialog[open]", "id").is_empty() { pick_up(:eyes) }
  }

  // This goes by how the piece is drawn, since another tab may have turned it.
  pub fn turn(piece: Piece) {
    drawn = game.sketch.outline_of(piece) else {
      @is_turned = not @is_turned
      return
    }

    was_stopped = @obstacle is not none and @is_turned != drawn.is_turned
    @is_turned = not drawn.is_turned
    @obstacle = game.pencil_in(place(piece, drawn.corner, is_turned: @is_turned))

    // A turn that's stopped still turns the pencil, so a second one turns that back.
    if was_stopped and @obstacle is not none { (@is_turned, @obstacle) = (drawn.is_turned, none) }
  }

  pub fn press(spot: Tile) {
    @dance.replay.finish()
    @line = none
    match @tool {
      :eyes => @examined = spot
      :pencil(piece) => @obstacle = game.pencil_in(outline_at(piece, spot))
      :broom => strike(spot)
    }
  }

  // Circles the footprints that an argument rests on.
  pub fn choose(line: Line) {
    @held = :eyes
    @examined = none
    @dance.show(line.round())
    @line = line
  }

  pub fn present(line: Line) {
    choose(line)
    @is_presenting = true
    bring_into_sight("caption")
  }

  // A line is worded for the dances that there had been, and another tab may thump after that.
  task put_line_away {
    restart on game.broom

    @line = none
  }

  // Another tab may start the week again while a line of the solution is showing.
  task put_solution_away {
    run while not game.notes.is_solved

    put_rings_away()
  }

  fn strike(spot: Tile) {
    game.thump(spot)
    sound.thump()
    @held = :eyes
    @dance.start_again()
    shake()
  }

  pub live is_shaking = shake.running

  action shake() {
    restart if running

    await sleep(400ms)
  }
}
