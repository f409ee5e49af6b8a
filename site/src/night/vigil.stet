// How you're looking at tonight's ceiling. None of this is saved.
import ../rules/evidence { Clue }
import ../rules/floor { Tile }
import ../state/game
import ../state/playback
import ../state/scene

pub helper vigil(starts_playing: Bool) {
  pub live clues = game.seen.clues
  pub live cat = game.case.lesson.room.cat

  // The teacher shows each part in turn, and then the pupils dance theirs together.
  pub live length = @clues.size + (@clues.map(clue => clue.number).max() else 0)

  pub live replay =
    playback.playhead(@length, 210ms, starts_playing, is_in_sight: scene.time == :night)

  var examined: Tile? = none
  pub live examined_clue: Clue? = @clues.first_where(clue => clue.print.step.tile == @examined)

  pub fn press(spot: Tile) {
    @replay.finish()
    @examined = spot
  }
}
