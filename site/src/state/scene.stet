// Whether you're on the stairs or in bed, and who is coming down.
import ../rules/habits { Resident }
import ./game

pub type Time = day | night

pub var time = Time.night
pub var on_stairs = Resident.judge

pub fn go_to(next: Time) {
  @time = next
  Window.scroll_into_view("masthead")
}

pub fn watch(resident: Resident) {
  @on_stairs = resident
  @time = :day
  Window.scroll_into_view("stairwell")
}

// The first one down in the morning is whoever you know least about.
pub fn begin_day() {
  stranger = Resident.all.min_by(resident => game.sightings.count(it => it.resident == resident))
  @on_stairs = stranger else panic("the building is empty")
  go_to(:day)
}
