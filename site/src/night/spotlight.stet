// What the ceiling is pointing out, apart from a hint's rings.
import ../rules/floor { Tile }
import ../state/game
import ../state/scene
import ../words/lines { Line }
import ./suspects { lineup }

type Subject = nothing | closer_look(Tile) | line(Line)

// `on.stray` asks for the pupil's own line, in place of one that isn't in the solution.
pub helper spotlight(lineup: lineup, on.stray) {
  var subject = Subject.nothing
  pub live examined: Tile? = if @subject is :closer_look(spot) { spot } else { none }
  pub live line: Line? = if @subject is :line(line) { line } else { none }

  // Whether the ceiling is making room for a line's sentence. This outlasts the line if you choose
  // a print, so that the ceiling doesn't move under your finger.
  pub var is_presenting = false

  pub fn examine(spot: Tile) { @subject = :closer_look(spot) }

  pub fn circle(line: Line) { @subject = :line(line) }

  pub fn make_room() { @is_presenting = true }

  pub fn clear() {
    @subject = :nothing
    @is_presenting = false
  }

  live is_solution_showing = game.notes.is_solved and scene.time == :night

  // How the case stood when `keep_up` last looked.
  var known = (game.broom, game.notes.is_solved)

  // Any tab may change tonight's case under what's pointed out.
  task keep_up {
    restart on game.broom, game.notes.is_solved, @is_solution_showing

    (old_broom, was_solved) = @known
    @known = (game.broom, game.notes.is_solved)
    if was_solved and not game.notes.is_solved {
      // The week has been started again.
      clear()
    } else if @line is some(line) {
      if old_broom != game.broom {
        // A line is worded for the dances that there had been.
        @subject = :nothing
      } else if @is_solution_showing and not lineup.solution.has(line) {
        // This answered a false accusation, and may be about the other pupil.
        on.stray()
      }
    }
  }
}
