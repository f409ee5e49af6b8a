// The saved game, and tonight's case.
import storage
import ../rules/casebook { Night }
import ../rules/cases { Verdict }
import ../rules/floor { Tile }
import ../rules/furniture { Piece, Placed }
import ../rules/habits { Resident }
import ../rules/hints { Hint }
import ../rules/progress { Progress, Sighting, Strike }
import ../rules/sketch { Sketch }

live saved = storage.slot("progress", Progress())

pub live is_save_unreadable = @saved.is_unreadable

pub live night = @saved.value.night
pub live frontier = @saved.value.frontier()
pub live has_named_everyone = @saved.value.has_named_everyone()
pub live apologies = @saved.value.apologies()
pub live hints_taken = @saved.value.hints_taken()
pub live sightings = @saved.value.sightings

pub live case = casebook.case_for(@night)
pub live notes = @saved.value.notes(@night)
pub live broom = @notes.broom
pub live seen = @case.evidence(@broom)

// Once the case is closed, the real furniture takes the place of your sketch.
pub live sketch = if @notes.is_solved { Sketch() } else { @notes.sketch }
pub live revealed: List<Placed> = if @notes.is_solved { @case.lesson.room.furniture } else { [] }

pub fn has_star(wanted: Night) -> Bool { @saved.value.notes(wanted).has_star() }

pub fn go_to(wanted: Night) { @saved.change(it => it.go_to(wanted)) }

pub fn note(sighting: Sighting) { @saved.change(it => it.note(sighting)) }

// Returns the piece that's in the way, if there is one.
pub fn pencil_in(placed: Placed) -> Piece? {
  tonight = @night
  @saved.change(it => it.notes_for(tonight).sketch.draw(placed))
}

pub fn rub_out(piece: Piece) {
  tonight = @night
  @saved.change(it => it.notes_for(tonight).sketch.rub_out(piece))
}

pub fn thump(spot: Tile) {
  tonight = @night
  @saved.change(it => it.notes_for(tonight).thump(spot))
}

pub fn toggle(strike: Strike) {
  tonight = @night
  @saved.change(it => it.notes_for(tonight).toggle(strike))
}

pub fn ask_for_hint(part: Int) -> Hint {
  (tonight, mystery) = (@night, @case)
  @saved.change(it => hints.ask(edit it, tonight, mystery, part))
}

pub fn follow_hint(part: Int, hint: Hint) {
  tonight = @night
  @saved.change(it => hints.follow(edit it.notes_for(tonight), part, hint))
}

pub fn pencil_in_all() {
  (tonight, mystery) = (@night, @case)
  @saved.change(it => hints.pencil_in_all(edit it, tonight, mystery))
}

pub fn accuse(accused: [Resident]) -> Verdict {
  (tonight, mystery) = (@night, @case)
  @saved.change(it => it.notes_for(tonight).accuse(mystery, accused))
}

pub fn start_over() { @saved.set(Progress()) }
