import ./cases { verdict }
import ./floor { Tile }
import ./habits { Resident }
import ./model

test "every night can be won wherever the broom lands" {
  case = case_for(each(1..=nights_in_week))
  expect case.lesson.has_reachable_haunts()
  for broom in floor.tiles() {
    expect verdict(case.evidence(broom), case.lesson.pupils()) == :proved
  }
}

test "on every night, deduction clears just the neighbors that brute force does" {
  set_time_limit(120s)
  model.expect_fair(case_for(each(1..=nights_in_week)))
}

test "everybody dances, and somebody is left to name until Sunday" {
  expect Set.of(week.flat_map(lesson => lesson.pupils())).size == Resident.all.size
  expect Set.of(week[..6].flat_map(lesson => lesson.pupils())).size < Resident.all.size
}

test "the broom is needed on Wednesday, and from Friday on" {
  expect week.map(lesson => cases.is_settled(lesson, none))
    == [true, true, false, true, false, false, false]
}

fn spots(tiles: [Tile]) -> Text { tiles.map(it => "{it.column},{it.row}").join(" ") }

// Writes out a whole lesson on one line.
fn notation(lesson: Lesson) -> Text {
  var items = List<Text>()
  for part in lesson.parts {
    (start, moves) = (part.steps[0].tile, part.steps[1..].map(it => it.heading))
    expect part.steps == phrase(start, moves)
    shoes = if part.borrowed is some(tread) { " in {tread.name}" } else { "" }
    letters = moves.map(it => "{it.letter}").join("")
    items.push("{part.pupil.name}{shoes} {spots([start])} {letters}")
  }

  for placed in lesson.room.furniture {
    turned = if placed.is_turned { " turned" } else { "" }
    items.push("{placed.piece.name} {spots([placed.corner])}{turned}")
  }

  items.push("creaks {spots(lesson.room.creaks)}")
  items.push("cat {spots([lesson.room.cat])}")
  items.push("haunts {spots(lesson.haunts)}")
  items.join("; ")
}

const pinned: Str = embed "nights.txt"

// A saved game holds only a night's number. If this fails, somebody's thump, sketch and
// crossings-off now belong to another case, so don't mend it by rewriting nights.txt.
test "every night is still the case that saved games were played on" {
  set_time_limit(120s)
  lines = pinned.lines()
  (number, some(lesson)) = lines[each(0..lines.size)].cut_text(": ") else panic("it has no night")
  night = number.to_int() else panic("that isn't a night")
  expect notation(case_for(night).lesson) == lesson
}
