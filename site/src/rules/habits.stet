// The neighbors, and the habits that give them away.
import json { Json }
import ./floor { Side }

// A way for a footprint to differ from a good one.
pub type Slip = drag | double_tap | tiptoe | swerve_left | swerve_right

pub fn swerve(toward: Side) -> Slip {
  if toward == :left { :swerve_left } else { :swerve_right }
}

// What there is about a step that might set a habit off.
pub data Cues { turn: Side? = none, cat: Side? = none, wall: Side? = none, is_creaky: Bool = false }

pub type Habit =
  | drags_after_turns
  | swings_wide
  | hugs_walls
  | shies_from_cats
  | leans_to_cats
  | tiptoes_past_cats
  | tests_creaks
  | dodges_creaks

pub Habit is Json

// The notebook read backward, from a slip to the habits that could be behind it.
spec fn calls_for(habit: Habit, cues: Cues, slip: Slip) -> Bool {
  match slip {
    :drag => habit == :drags_after_turns and cues.turn is not none
    :double_tap => habit == :tests_creaks and cues.is_creaky
    :tiptoe => habit == :tiptoes_past_cats and cues.cat is not none
    :swerve_left => (habit == :hugs_walls and cues.wall == :left)
      or (habit == :leans_to_cats and cues.cat == :left)
      or (habit == :shies_from_cats and cues.cat == :right)
      or (habit == :dodges_creaks and cues.is_creaky)
    :swerve_right => (habit == :hugs_walls and cues.wall == :right)
      or (habit == :leans_to_cats and cues.cat == :right)
      or (habit == :shies_from_cats and cues.cat == :left)
      or (habit == :swings_wide and cues.turn == :left)
  }
}

pub fn Habit.slip(self, cues: Cues) -> Slip? {
  claim every slip: Slip { (result == slip) == calls_for(self, cues, slip) }

  match self {
    :drags_after_turns if cues.turn is not none => :drag
    :swings_wide if cues.turn == :left => :swerve_right
    :hugs_walls => swerve(try cues.wall)
    :shies_from_cats => swerve((try cues.cat).other())
    :leans_to_cats => swerve(try cues.cat)
    :tiptoes_past_cats if cues.cat is not none => :tiptoe
    :tests_creaks if cues.is_creaky => :double_tap
    :dodges_creaks if cues.is_creaky => :swerve_left
    else => none
  }
}

pub type Tread = ribbed | studded | ringed

pub table Resident | tread: Tread | first_habit: Habit | second_habit: Habit {
  judge            | :ribbed      | :drags_after_turns | :hugs_walls
  undertaker       | :ribbed      | :drags_after_turns | :leans_to_cats
  headmistress     | :ribbed      | :tests_creaks      | :hugs_walls
  dentist          | :studded     | :tests_creaks      | :shies_from_cats
  admiral          | :studded     | :tests_creaks      | :swings_wide
  bishop           | :studded     | :drags_after_turns | :dodges_creaks
  librarian        | :ringed      | :tiptoes_past_cats | :dodges_creaks
  auditor          | :ringed      | :tiptoes_past_cats | :swings_wide
}

pub Resident is Json

pub fn Resident.habits(self) -> List<Habit> { [@first_habit, @second_habit] }

pub fn Resident.makes(self, slip: Slip, cues: Cues) -> Bool {
  @first_habit.slip(cues) == slip or @second_habit.slip(cues) == slip
}

// The habit, if any, that has this neighbor make this slip.
pub fn Resident.habit_behind(self, slip: Slip, cues: Cues) -> Habit? {
  @habits().first_where(habit => habit.slip(cues) == slip)
}
