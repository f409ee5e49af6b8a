// The saved game, and tonight's case.
import storage
import ../rules/casebook
import ../rules/cases { Verdict }
import ../rules/floor { Tile }
import ../rules/furniture { Piece, Placed }
import ../rules/habits { Resident }
import ../rules/progress { Progress, Sighting, Strike }

live saved = storage.slot("progress", Progress())

pub live night = @saved.value.night
pub live sightings = @saved.value.sightings

pub live case = casebook.case_for(@night)
pub live notes = @saved.value.notes(@night)
pub live broom = @notes.broom
pub live seen = @case.evidence(@broom)

pub fn note(sighting: Sighting) { @saved.change(it => it.note(sighting)) }

pub fn pencil_in(placed: Placed) {
  tonight = @night
  @saved.change(it => it.page_for(tonight).sketch.draw(placed))
}

pub fn rub_out(piece: Piece) {
  tonight = @night
  @saved.change(it => it.page_for(tonight).sketch.rub_out(piece))
}

pub fn thump(spot: Tile) {
  tonight = @night
  @saved.change(it => it.page_for(tonight).thump(spot))
}

pub fn toggle(strike: Strike) {
  tonight = @night
  @saved.change(it => it.page_for(tonight).toggle(strike))
}

pub fn accuse(accused: [Resident]) -> Verdict {
  (tonight, mystery) = (@night, @case)
  @saved.change(it => it.page_for(tonight).accuse(mystery, accused))
}
