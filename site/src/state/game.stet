// The saved game, and tonight's case.
import storage
import ../rules/casebook
import ../rules/progress { Progress, Sighting }

live saved = storage.slot("progress", Progress())

pub live night = @saved.value.night
pub live sightings = @saved.value.sightings

pub live case = casebook.case_for(@night)
pub live notes = @saved.value.notes(@night)
pub live broom = @notes.broom
pub live seen = @case.evidence(@broom)

pub fn note(sighting: Sighting) { @saved.change(it => it.note(sighting)) }
