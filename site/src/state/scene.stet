// Whether you're in bed, on the stairs or at the show.
import ../rules/casebook { Night }
import ../rules/habits { Resident }
import ./game

pub type Time = day | night

pub var time = Time.night
pub var on_stairs = Resident.judge

var is_door_open = false
pub live is_at_show = @is_door_open and game.has_named_everyone

// A door that was open any sooner would start the show in place of Sunday's solution.
tested claim if @is_door_open { game.has_named_everyone }

// Another tab may start the week again.
task shut_door {
  run while not game.has_named_everyone

  @is_door_open = false
}

pub fn open_door() {
  @is_door_open = true
  go_to(:night)
}

pub fn visit(night: Night) {
  @is_door_open = false
  game.go_to(night)
}

pub fn go_to(next: Time) {
  @time = next
  Window.scroll_into_view("masthead")
}

pub fn watch(resident: Resident) {
  @on_stairs = resident
  @time = :day
  Window.scroll_into_view("stairwell")
}

// The first one down in the morning is whoever you know least about.
pub fn begin_day() {
  stranger = Resident.all.min_by(resident => game.sightings.count(it => it.resident == resident))
  @on_stairs = stranger else panic("the building is empty")
  @is_door_open = false
  go_to(:day)
}
