// How you're looking at tonight's ceiling. None of this is saved.
import ../rules/evidence { Clue }
import ../rules/floor { Tile }
import ../sound
import ../state/game
import ../words/lines { Line }
import ./dance
import ./hand { Tool }
import ./sight { bring_into_sight }

pub helper vigil(starts_playing: Bool) {
  pub live dance = dance.dance(starts_playing)
  pub live hand = hand.hand()

  pub var line: Line? = none

  // Whether the ceiling is making room for a line's sentence. This outlasts the line if you choose
  // a print, so that the ceiling doesn't move under your finger.
  pub var is_presenting = false

  var examined: Tile? = none

  pub live examined_clue: Clue? =
    @dance.clues.first_where(clue => clue.print.step.tile == @examined)

  pub fn put_rings_away() {
    @examined = none
    @line = none
    @is_presenting = false
  }

  pub fn pick_up(wanted: Tool) {
    @hand.pick_up(wanted)
    put_rings_away()
  }

  // Leaves nothing in your hand, and nothing pointed out.
  pub fn put_everything_away() { pick_up(:eyes) }

  pub fn press(spot: Tile) {
    @dance.replay.finish()
    @line = none
    match @hand.tool {
      :eyes => @examined = spot
      :pencil(piece) => @hand.draw(piece, spot)
      :broom => strike(spot)
    }
  }

  // Circles the footprints that an argument rests on.
  pub fn choose(line: Line) {
    @hand.put_down()
    @examined = none
    @dance.show(line.round())
    @line = line
  }

  pub fn present(line: Line) {
    choose(line)
    @is_presenting = true
    bring_into_sight("caption")
  }

  // A line is worded for the dances that there had been, and another tab may thump after that.
  task put_line_away {
    restart on game.broom

    @line = none
  }

  // Another tab may start the week again while a line of the solution is showing.
  task put_solution_away {
    run while not game.notes.is_solved

    put_rings_away()
  }

  fn strike(spot: Tile) {
    game.thump(spot)
    sound.thump()
    @hand.put_down()
    @dance.start_again()
    shake()
  }

  pub live is_shaking = shake.running

  action shake() {
    restart if running

    await sleep(400ms)
  }
}
