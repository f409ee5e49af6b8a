// The saved game, and tonight's case.
import storage
import ../rules/casebook { Night }
import ../rules/cases { Case, Verdict }
import ../rules/floor { Tile }
import ../rules/furniture { Piece, Placed }
import ../rules/habits { Resident }
import ../rules/hints { Hint }
import ../rules/progress { Notes, Progress, Sighting, Strike }
import ../rules/sketch { Sketch }

live saved = storage.slot("progress", Progress())

pub live is_save_unreadable = @saved.is_unreadable

pub live night = @saved.value.night
pub live frontier = @saved.value.frontier()
pub live has_named_everyone = @saved.value.has_named_everyone()
pub live apologies = @saved.value.apologies()
pub live hints_taken = @saved.value.hints_taken()
pub live sightings = @saved.value.sightings

pub live case = casebook.case_for(@night)
pub live notes = @saved.value.notes(@night)
pub live broom = @notes.broom
pub live seen = @case.evidence(@broom)

// Once the case is closed, the real furniture takes the place of your sketch.
pub live sketch = if @notes.is_solved { Sketch() } else { @notes.sketch }
pub live revealed: List<Placed> = if @notes.is_solved { @case.lesson.room.furniture } else { [] }

pub fn has_star(wanted: Night) -> Bool { @saved.value.notes(wanted).has_star() }

pub fn go_to(wanted: Night) { @saved.change(it => it.go_to(wanted)) }

pub fn note(sighting: Sighting) { @saved.change(it => it.note(sighting)) }

// A change is made to the newest save, in which another tab may have gone to another night. So it's
// handed the night and the case that this tab is showing, since it can't read them for itself.
fn change_tonight<R: Owned>(change: pure fn(edit Progress, Night, Case) -> R) -> R {
  (tonight, mystery) = (@night, @case)
  @saved.change(it => change(edit it, tonight, mystery))
}

fn change_notes<R: Owned>(change: pure fn(edit Notes) -> R) -> R {
  change_tonight((it, night, _) => change(edit it.notes_for(night)))
}

// Returns the piece that's in the way, if there is one.
pub fn pencil_in(placed: Placed) -> Piece? { change_notes(notes => notes.sketch.draw(placed)) }

pub fn rub_out(piece: Piece) { change_notes(notes => notes.sketch.rub_out(piece)) }

pub fn thump(spot: Tile) { change_notes(notes => notes.thump(spot)) }

pub fn toggle(strike: Strike) { change_notes(notes => notes.toggle(strike)) }

pub fn ask_for_hint(part: Int) -> Hint {
  change_tonight((it, night, case) => hints.ask(edit it, night, case, part))
}

pub fn follow_hint(part: Int, hint: Hint) {
  change_notes(notes => hints.follow(edit notes, part, hint))
}

pub fn pencil_in_all() {
  change_tonight((it, night, case) => hints.pencil_in_all(edit it, night, case))
}

pub fn accuse(accused: [Resident]) -> Verdict {
  change_tonight((it, night, case) => it.notes_for(night).accuse(case, accused))
}

pub fn start_over() { @saved.set(Progress()) }
