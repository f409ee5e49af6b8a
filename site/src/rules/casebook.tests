import ./cases { verdict }
import ./habits { Resident }
import ./model

test "every night can be won wherever the broom lands" {
  case = case_for(each(1..=nights_in_week))
  expect case.lesson.has_reachable_haunts()
  for broom in floor.tiles() {
    expect verdict(case.evidence(broom), case.lesson.pupils()) == :proved
  }
}

test "on every night, deduction clears just the neighbors that brute force does" {
  set_time_limit(120s)
  model.expect_fair(case_for(each(1..=nights_in_week)))
}

test "everybody dances, and somebody is left to name until Sunday" {
  expect Set.of(week.flat_map(lesson => lesson.pupils())).size == Resident.all.size
  expect Set.of(week[..6].flat_map(lesson => lesson.pupils())).size < Resident.all.size
}

test "the broom is needed on Wednesday, and from Friday on" {
  expect week.map(lesson => cases.is_settled(lesson, none))
    == [true, true, false, true, false, false, false]
}
