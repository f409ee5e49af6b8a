import json
import random
import ./casebook { case_for }
import ./floor { Tile, tile }
import ./footprints { Room }
import ./furniture { Placed, is_covered, is_layout_of, place }
import ./lessons { Lesson, trodden }
import ./model { casts_among }
import ./samples { sample_nights }

pub fn every_habit() -> List<Sighting> {
  Resident.all.flat_map(resident => resident.habits().map(habit => Sighting { resident, habit }))
}

pub fn all_but(left: [Resident], part: Int = 0) -> List<Strike> {
  Resident.all.filter(it => not left.has(it)).map(resident => Strike { part, resident })
}

test "the shoes clear just those whom you've left" {
  seen = case_for(1).evidence(none)
  expect choose(seen, [Strike { part: 0, resident: :dentist }], [], 0)
    == :shoes([:admiral, :bishop, :librarian, :auditor])
}

test "it takes both of a neighbor's own habits to be told more about them" {
  seen = case_for(1).evidence(none)
  strikes = all_but([:judge, :undertaker, :headmistress])
  unseen = Sighting { resident: :undertaker, habit: each(:drags_after_turns, :leans_to_cats) }
  expect choose(seen, strikes, every_habit().filter(it => it != unseen), 0) == :study(:undertaker)
  expect choose(seen, strikes, every_habit(), 0) is :think_about(:undertaker, :missing(_, _))
}

test "whichever of two who fit is crossed off is put back, and the first if both are" {
  seen = case_for(3).evidence(none)
  expect choose(seen, all_but([:admiral]), [], 0) == :put_back(:dentist)
  expect choose(seen, all_but([:dentist]), [], 0) == :put_back(:admiral)
  expect choose(seen, all_but([]), [], 0) == :put_back(:dentist)
  expect choose(seen, all_but([:dentist, :admiral]), [], 0) == :broom
}

test "following a hint twice does no more than following it once" {
  var notes = Progress().notes(1)
  notes.strikes = [Strike { part: 1, resident: :judge }, Strike { part: 0, resident: :judge }]
  for _ in 0..2 {
    follow(edit notes, 0, :put_back(:judge))
    follow(edit notes, 1, :shoes([:judge, :bishop]))
    expect notes.strikes
      == [Strike { part: 1, resident: :judge }, Strike { part: 1, resident: :bishop }]
  }
}

test "each page's shoes count once, and so does each neighbor on each page, whatever the reason" {
  var progress = Progress()
  case = case_for(4)
  for part in [0, 1, 0, 1] {
    progress.notes_for(4).strikes = []
    expect ask(edit progress, 4, case, part) is :shoes(_)
    progress.notes_for(4).strikes = all_but([:undertaker, :auditor], part: part)
    expect ask(edit progress, 4, case, part) is :shoes(_) | :put_back(:librarian)
  }

  expect progress.notes(4).hinted == [Topic.shoes(0), :shoes(1), :neighbor(1, :librarian)]

  progress.notes_for(4).strikes = all_but([:undertaker, :judge])
  expect ask(edit progress, 4, case, 0) == :study(:judge) and progress.notes(4).hinted.size == 4
  for sighting in every_habit() { progress.note(sighting) }

  expect ask(edit progress, 4, case, 0) is :think_about(:judge, _)
  expect progress.notes(4).hinted.size == 4 and progress.notes(3).hinted.is_empty()
  expect json.try_decode<Progress>(json.encode(progress)) == progress
}

test "a neighbor who's hinted at on both pages counts twice" {
  var progress = Progress()
  progress.notes_for(6).strikes = all_but([:headmistress, :judge]) + all_but([], part: 1)
  expect ask(edit progress, 6, case_for(6), 0) == :study(:judge)
  expect ask(edit progress, 6, case_for(6), 1) == :put_back(:judge)
  expect progress.notes(6).hinted.size == 2
}

test "turning the page, the broom and the accusation are free" {
  (night, left, hint) = each(
    (4, [Resident.undertaker].list(), Hint.turn_page),
    (3, [Resident.dentist, :admiral].list(), Hint.broom),
    (1, [Resident.judge].list(), Hint.accuse),
  )
  var progress = Progress()
  progress.notes_for(night).strikes = all_but(left)
  before = progress
  expect ask(edit progress, night, case_for(night), 0) == hint and progress == before
}

test "a hint that's asked for just after the case is closed doesn't count" {
  var progress = Progress()
  expect progress.notes_for(1).accuse(case_for(1), [:judge]) == :proved
  expect ask(edit progress, 1, case_for(1), 0) is :shoes(_) and progress.notes(1).hinted.is_empty()
}

// README.md's list of hints, read from the top.
fn by_the_list(found: [Finding], strikes: [Strike], noted: [Sighting], part: Int) -> Hint {
  (here, there) = (found.filter(it => it.part == part), found.filter(it => it.part != part))
  if early_hint(here, strikes, noted) is some(hint) { return hint }
  if early_hint(there, strikes, noted) is not none { return :turn_page }
  if left_on(here, strikes).first_where(it => it.objection is some(:no_partner(_))) is some(it) {
    return hint_about(it, noted)
  }

  if left_on(there, strikes).any(it => it.objection is some(:no_partner(_))) { return :turn_page }
  if [here, there].any(page => page.count(it => it.objection is none) > 1) { return :broom }
  :accuse
}

fn early_hint(page: [Finding], strikes: [Strike], noted: [Sighting]) -> Hint? {
  left = left_on(page, strikes)
  for resident in Resident.all {
    fits = page.any(it => it.suspect == resident and it.objection is none)
    if fits and not left.any(it => it.suspect == resident) { return :put_back(resident) }
  }

  shod = left.filter(it => it.objection is some(:wrong_shoes))
  if not shod.is_empty() { return :shoes(shod.map(it => it.suspect)) }

  by_print = left.filter(it => it.objection is some(:missing(_, _) | :foreign(_, _)))
  by_furniture = left.filter(it => it.objection is some(:no_room(_)))
  hint_about(try (by_print + by_furniture).first(), noted)
}

fn left_on(page: [Finding], strikes: [Strike]) -> List<Finding> {
  page
    .filter(
      it => not strikes.any(strike => (strike.part, strike.resident) == (it.part, it.suspect))
    )
    .sorted_by(it => Int(it.suspect))
}

fn hint_about(finding: Finding, noted: [Sighting]) -> Hint {
  if noted.count(it => it.resident == finding.suspect) < 2 { return :study(finding.suspect) }
  :think_about(finding.suspect, finding.objection else panic("they aren't cleared"))
}

// Starts from a notebook that's filled in at random, and does whatever it's told.
fn expect_led_to_the_end(case: Case, seed: Int) {
  var rng = random.new(seed), notes = Progress().notes(1)
  parts = case.lesson.parts.size
  strikes = List.filled_by(parts, part => all_but([], part: part)).flat_map(it => it)
  notes.strikes = rng.sample(strikes, rng.between(0, strikes.size))
  var noted = rng.sample(every_habit(), rng.between(0, 16)), part = rng.below(parts)
  spot = tile(rng.below(floor.columns), rng.below(floor.rows))
  if rng.below(4) == 0 { notes.thump(spot) }

  for _ in 0..100 {
    seen = case.evidence(notes.broom)
    hint = choose(seen, notes.strikes, noted, part)
    expect hint == by_the_list(findings(seen), notes.strikes, noted, part)
    match hint {
      :study(suspect) => noted = every_habit().filter(it => noted.has(it) or it.resident == suspect)
      :turn_page => part = 1 - part
      :broom => {
        expect notes.can_thump()
        notes.thump(spot)
      }
      :accuse => {
        left = strikes.filter(it => not notes.strikes.has(it))
        expect left.map(it => it.part) == List.filled_by(parts, it => it)
        expect notes.accuse(case, left.map(it => it.resident)) == :proved
        expect notes.wronged.is_empty()
        return
      }
      else => follow(edit notes, part, hint)
    }
  }

  panic("the hints go round in circles")
}

test "the hints go by README.md's list, and close every case" {
  set_time_limit(120s)
  night = each(sample_nights)
  case = case_for(night)
  for seed in 0..3 { expect_led_to_the_end(case, night * 3 + seed) }
}

type Weeknight = Int where 1 <= it <= 7

test "they do so from any notebook, wherever the broom lands" (night: Weeknight, seed: Int) {
  set_time_limit(120s)
  expect_led_to_the_end(case_for(night), seed)
}

fn penciled(case: Case, broom: Tile? = none) -> List<Placed> {
  var progress = Progress()
  if broom is some(spot) { progress.notes_for(1).thump(spot) }
  pencil_in_all(edit progress, 1, case)
  progress.notes(1).sketch.pieces
}

fn expect_fitting(lesson: Lesson, drawn: [Placed], cats: [Tile]) {
  expect is_layout_of(drawn, lesson.pieces()) and not casts_among(lesson, drawn, cats).is_empty()
  expect not trodden(lesson.parts).any(spot => is_covered(drawn, spot))

  // The piano has no Turn button, so you couldn't turn it back.
  expect not drawn.any(it => it.piece == :piano and it.is_turned)
}

test "the penciled furniture fits every print, and moves only if a thump rules it out" {
  set_time_limit(120s)
  case = case_for(each(sample_nights))
  lesson = case.lesson
  first = penciled(case)
  expect_fitting(lesson, first, [lesson.room.cat])
  for haunt in lesson.haunts {
    cats = [lesson.room.cat, haunt]
    second = penciled(case, floor.tiles().first_where(it => lesson.refuge(it) == haunt))
    expect_fitting(lesson, second, cats)
    expect (second == first) == not casts_among(lesson, first, cats).is_empty()
  }
}

test "in Encore 22 the real furniture would tell who danced, and the penciled furniture doesn't" {
  case = case_for(29)
  lesson = case.lesson
  expect casts_among(lesson, lesson.room.furniture, [lesson.room.cat]) == [lesson.pupils()]
  expect casts_among(lesson, penciled(case), [lesson.room.cat]).size == 2
}

test "two rooms that print the same ceiling get the same sketch" {
  case = case_for(8)
  room = Room { ..case.lesson.room, furniture: penciled(case) }
  twin = Case.check(Lesson { ..case.lesson, room }) else panic("the twin isn't fair")
  expect room != case.lesson.room and twin.evidence(none) == case.evidence(none)
  expect penciled(twin) == penciled(case)
}

test "penciling replaces tonight's sketch, and nothing else" {
  var progress = Progress()
  for night in [2, 4] {
    expect progress.notes_for(night).sketch.draw(place(:piano, tile(5, 4))) is none
    expect ask(edit progress, night, case_for(night), 0) is :shoes(_)
  }

  var wanted = copy progress
  wanted.notes_for(4).sketch = Sketch.of([place(:piano, tile(7, 0)), place(:sofa, tile(5, 4))])
  for _ in 0..2 {
    pencil_in_all(edit progress, 4, case_for(4))
    expect progress == wanted
  }
}
