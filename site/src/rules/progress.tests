import ./casebook { case_for }
import ./floor { tile }

test "a night opens only when those before it are solved, and Sunday names everyone" {
  var progress = Progress()
  for night in 1..=nights_in_week {
    progress.go_to(night + 1)
    expect progress.night == night and not progress.has_named_everyone()
    case = case_for(night)
    progress.notes_for(night).thump(tile(4, 3))
    expect progress.notes_for(night).accuse(case, case.lesson.pupils()) == :proved
    progress.go_to(night + 1)
  }

  expect progress.has_named_everyone() and progress.apologies() == Totals { week: 0, encores: 0 }
  expect json.try_decode<Progress>(json.encode(progress)) == progress
}

test "a false accusation costs one apology, and an unproved one costs none" {
  var progress = Progress()
  for accused in [Resident.bishop, :bishop, :judge, :admiral, :dentist] {
    _ = progress.notes_for(3).accuse(case_for(3), [accused])
  }

  expect progress.apologies() == Totals { week: 2, encores: 0 } and not progress.notes(3).is_solved
}

test "the encores' apologies are added up apart from Sunday's, solved or not" {
  var progress = Progress()
  for night in 7..=9 {
    case = case_for(night)
    wrong = case.lesson.pupils().map(it => Resident.all[(Int(it) + 1) % 8])
    progress.notes_for(night).thump(tile(0, 0))
    _ = progress.notes_for(night).accuse(case, wrong)
    if night < 9 {
      expect progress.notes_for(night).accuse(case, case.lesson.pupils()) == :proved
    }
  }

  expect progress.apologies() == Totals { week: 1, encores: 2 }
}

test "the encores' hints are added up apart from Sunday's" {
  var progress = Progress()
  for night in [1, 7, 8, 9, 60] { progress.notes_for(night).count_hint(:shoes(0)) }

  progress.notes_for(8).count_hint(:neighbor(0, :judge))
  expect progress.hints_taken() == Totals { week: 2, encores: 4 }
}

test "each night has its own single thump" {
  var progress = Progress()
  progress.notes_for(1).thump(tile(0, 0))
  progress.notes_for(1).thump(tile(5, 5))
  expect progress.notes(1).broom == tile(0, 0) and progress.notes(2).can_thump()
}
