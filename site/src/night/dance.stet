// Which of tonight's dances the ceiling is showing, and how far its replay has got.
import ../rules/evidence { Round }
import ../rules/floor { Tile }
import ../sound
import ../state/game
import ../state/playback
import ../state/scene

pub helper dance(starts_playing: Bool) {
  var chosen_round = Round.after_broom
  pub live round: Round = if game.broom is none { :before_broom } else { @chosen_round }
  pub live clues = game.seen.clues.filter(clue => clue.round == @round)

  // Where the broom landed, if that's the round that's showing.
  pub live thump: Tile? = if @round == :after_broom { game.broom } else { none }
  pub live cat = @thump.map(spot => game.case.lesson.refuge(spot)) else game.case.lesson.room.cat

  // The teacher shows each part in turn, and then the pupils dance theirs together.
  pub live length = @clues.size + (@clues.map(clue => clue.number).max() else 0)

  pub live replay = playback.playhead(
    @length,
    210ms,
    starts_playing,
    is_in_sight: scene.time == :night,
    on.beat: hear(value),
  )

  // The steps whose pink prints the replay has reached.
  pub live repeated = @clues.filter(clue => clue.number <= @replay.beat - @clues.size)

  fn hear(beat: Int) {
    if @clues.get(beat - 1) is some(clue) { sound.teacher_step(clue.print) }
    for clue in @clues.filter(it => it.number == beat - @clues.size) {
      sound.pupil_step(clue.print)
    }
  }

  pub fn show(wanted: Round) {
    @chosen_round = wanted
    @replay.finish()
  }

  // After a thump the teacher's prints stay, and the pupils start again.
  pub fn start_again() {
    @chosen_round = :after_broom
    @replay.play_from(@clues.size)
  }
}
