// How you're looking at tonight's ceiling. None of this is saved.
import browser
import ../rules/evidence { Clue, Round }
import ../rules/floor { Tile }
import ../rules/furniture { Piece, Placed, place }
import ../sound
import ../state/game
import ../state/playback
import ../state/scene
import ../words/lines { Line }
import ./sight { bring_into_sight }

pub type Tool = eyes | pencil(Piece) | broom

pub helper vigil(starts_playing: Bool) {
  var chosen_round = Round.after_broom
  pub live round: Round = if game.broom is none { :before_broom } else { @chosen_round }
  pub live clues = game.seen.clues.filter(clue => clue.round == @round)

  // Where the broom landed, if that's the round that's showing.
  pub live thump: Tile? = if @round == :after_broom { game.broom } else { none }
  pub live cat = @thump.map(spot => game.case.lesson.refuge(spot)) else game.case.lesson.room.cat

  // The teacher shows each part in turn, and then the pupils dance theirs together.
  pub live length = @clues.size + (@clues.map(clue => clue.number).max() else 0)

  pub live replay = playback.playhead(
    @length,
    210ms,
    starts_playing,
    is_in_sight: scene.time == :night,
    on.beat: hear(value),
  )

  // The steps whose pink prints the replay has reached.
  pub live repeated = @clues.filter(clue => clue.number <= @replay.beat - @clues.size)

  pub var line: Line? = none

  // Whether the ceiling is making room for a line's sentence. This outlasts the line if you choose
  // a print, so that the ceiling doesn't move under your finger.
  pub var is_presenting = false

  var examined: Tile? = none
  pub live examined_clue: Clue? = @clues.first_where(clue => clue.print.step.tile == @examined)

  var held = Tool.eyes

  // Another tab may have used the broom or closed the case.
  live is_usable = if @held == :broom { game.notes.can_thump() } else { not game.notes.is_solved }
  pub live tool: Tool = if @is_usable { @held } else { :eyes }
  var is_turned = false

  // The piece that has just stopped the pencil from drawing.
  pub var obstacle: Piece? = none

  fn hear(beat: Int) {
    if @clues.get(beat - 1) is some(clue) { sound.teacher_step(clue.print) }
    for clue in @clues.filter(it => it.number == beat - @clues.size) {
      sound.pupil_step(clue.print)
    }
  }

  // What the pencil would draw on this tile.
  pub fn outline_at(piece: Piece, spot: Tile) -> Placed {
    place(piece, spot, is_turned: @is_turned)
  }

  pub fn put_rings_away() {
    @examined = none
    @line = none
    @is_presenting = false
  }

  // Picking up the tool that's in your hand puts it down.
  pub fn pick_up(wanted: Tool) {
    @held = if @tool == wanted { :eyes } else { wanted }
    @obstacle = none
    put_rings_away()
    if wanted is :pencil(piece) {
      @is_turned = game.sketch.outline_of(piece)?.is_turned else false
    }
  }

  // A tooltip would keep Escape from any handler in the markup, so this hears it first.
  task listen_for_escape {
    window.on_keydown(event => if event.key == "Escape" { escape() }, capture: true)
  }

  fn escape() {
    if @tool != :eyes and Window.find("dialog[open]", "id").is_empty() { pick_up(:eyes) }
  }

  // This goes by how the piece is drawn, since another tab may have turned it.
  pub fn turn(piece: Piece) {
    drawn = game.sketch.outline_of(piece) else {
      @is_turned = not @is_turned
      return
    }

    was_stopped = @obstacle is not none and @is_turned != drawn.is_turned
    @is_turned = not drawn.is_turned
    @obstacle = game.pencil_in(place(piece, drawn.corner, is_turned: @is_turned))

    // A turn that's stopped still turns the pencil, so a second one turns that back.
    if was_stopped and @obstacle is not none { (@is_turned, @obstacle) = (drawn.is_turned, none) }
  }

  pub fn press(spot: Tile) {
    @replay.finish()
    @line = none
    match @tool {
      :eyes => @examined = spot
      :pencil(piece) => @obstacle = game.pencil_in(outline_at(piece, spot))
      :broom => strike(spot)
    }
  }

  pub fn show(wanted: Round) {
    @chosen_round = wanted
    @replay.finish()
  }

  // Circles the footprints that an argument rests on.
  pub fn choose(line: Line) {
    @held = :eyes
    @examined = none
    show(line.round())
    @line = line
  }

  pub fn present(line: Line) {
    choose(line)
    @is_presenting = true
    bring_into_sight("caption")
  }

  // A line is worded for the dances that there had been, and another tab may thump after that.
  task put_line_away {
    restart on game.broom

    @line = none
  }

  // Another tab may start the week again while a line of the solution is showing.
  task put_solution_away {
    run while not game.notes.is_solved

    put_rings_away()
  }

  // The teacher's prints stay, and the pupils start again.
  fn strike(spot: Tile) {
    game.thump(spot)
    sound.thump()
    @held = :eyes
    @chosen_round = :after_broom
    @replay.play_from(@clues.size)
    shake()
  }

  pub live is_shaking = shake.running

  action shake() {
    restart if running

    await sleep(400ms)
  }
}
