// How you're looking at tonight's ceiling. The dance, your hand and the spotlight each keep their
// own state, and what's here changes several of them at once. None of this is saved.
import ../rules/evidence { Clue }
import ../rules/floor { Tile }
import ../sound
import ../state/game
import ../words/lines { Line }
import ./dance
import ./hand { Tool }
import ./sight { bring_into_sight }
import ./spotlight
import ./suspects { lineup }

pub helper vigil(starts_playing: Bool, lineup: lineup) {
  pub live dance = dance.dance(starts_playing)
  pub live hand = hand.hand()
  pub live spotlight = spotlight.spotlight(lineup, on.stray: choose_own_line())

  pub live examined_clue: Clue? =
    @dance.clues.first_where(clue => clue.print.step.tile == @spotlight.examined)

  // Nothing is pointed out while there's a tool in your hand.
  pub fn pick_up(wanted: Tool) {
    @hand.pick_up(wanted)
    @spotlight.clear()
  }

  pub fn put_everything_away() { pick_up(:eyes) }

  pub fn press(spot: Tile) {
    @dance.replay.finish()
    match @hand.tool {
      :eyes => @spotlight.examine(spot)
      :pencil(piece) => @hand.draw(piece, spot)
      :broom => strike(spot)
    }
  }

  // Circles the footprints that a line rests on.
  fn choose(line: Line) {
    @hand.put_down()
    @dance.show(line.round())
    @spotlight.circle(line)
  }

  pub fn choose_own_line() { choose(lineup.solution[0]) }

  // Chooses a line, and brings it into sight.
  pub fn present(line: Line) {
    choose(line)
    @spotlight.make_room()
    bring_into_sight("caption")
  }

  fn strike(spot: Tile) {
    game.thump(spot)
    sound.thump()
    @hand.put_down()
    @dance.start_again()
    shake()
  }

  pub live is_shaking = shake.running

  action shake() {
    restart if running

    await sleep(400ms)
  }
}
