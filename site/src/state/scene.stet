// Whether you're on the stairs or in bed, and who is coming down.
import ../rules/habits { Resident }

pub type Time = day | night

pub var time = Time.night
pub var on_stairs = Resident.judge

pub fn go_to(next: Time) {
  @time = next
  Window.scroll_into_view("masthead")
}

pub fn watch(resident: Resident) {
  @on_stairs = resident
  @time = :day
  Window.scroll_into_view("stairwell")
}
