import random
import ../rules/casebook { case_for }
import ../rules/floor { compass, phrase, tile }
import ../rules/footprints { Room }
import ../rules/furniture { place }
import ../rules/habits { Tread }
import ../rules/lessons { Lesson, Part, trodden }
import ../rules/samples { sample_nights }
import ./reading { expect_borne_out }

test "every solution deals with each neighbor once, and every line of it cites a footprint" {
  set_time_limit(120s)
  lesson = case_for(each(1..=40)).lesson
  for haunt in lesson.haunts {
    seen = lesson.evidence(haunt)
    for part, pupil in lesson.pupils() {
      argument = solution(seen, part, pupil)
      named = argument.flat_map(line => line.about)
      expect named[0] == pupil and named.size == 8 and Set.of(named).size == 8
      for line in argument {
        expect not line.cited.is_empty() and Set.of(line.cited).size == line.cited.size
        expect line.cited.all(clue => seen.clues.has(clue))
      }
    }
  }
}

// Reads the whole solution, and the answer to each false accusation.
fn expect_every_line_borne_out(lesson: Lesson, refuge: Tile?) {
  seen = lesson.evidence(refuge)
  findings = deduction.findings(seen)
  for part, pupil in lesson.pupils() {
    rebuffs = findings
      .filter(it => it.part == part)
      .filter_map(it => against(seen, part, it.suspect, try it.objection))
    for line in solution(seen, part, pupil) + rebuffs {
      expect_borne_out(seen, part, line, seen.clues.filter(it => line.cited.has(it)))
      expect line.cited.any(it => it.round == line.round())
    }
  }
}

test "every line cites just the prints that bear it out, and puts each in its own dance" {
  set_time_limit(120s)
  lesson = case_for(each(sample_nights)).lesson
  expect_every_line_borne_out(lesson, none)
  for haunt in lesson.haunts { expect_every_line_borne_out(lesson, haunt) }
}

type Weeknight = Int where 1 <= it <= 7

test "every line is borne out, whoever dances and wherever the creaks and the cat are" (
  night: Weeknight,
  seed: Int,
) {
  set_time_limit(120s)
  var lesson = case_for(night).lesson, rng = random.new(seed)
  for part, pupil in rng.sample(Resident.all, lesson.parts.size) {
    tread = rng.choice(Tread.all)
    lesson.parts[part].pupil = pupil
    lesson.parts[part].borrowed = if tread == pupil.tread { none } else { tread }
  }

  cats = rng.sample(floor.tiles().filter(it => not trodden(lesson.parts).has(it)), 2)
  lesson.room.cat = cats[0]
  lesson.room.creaks = rng.sample(trodden(lesson.parts), 2)
  expect_every_line_borne_out(lesson, cats[1])
}

fn line_about(suspect: Resident, lesson: Lesson) -> Text {
  argument = solution(lesson.evidence(none), 0, lesson.parts[0].pupil)
  argument.filter(line => line.about.has(suspect)).map(line => line.text).join("")
}

test "a cat between the dancer and the wall can't be on a piano" {
  room = Room { furniture: [place(:piano, tile(6, 0))], creaks: [tile(1, 4)], cat: tile(2, 5) }
  lead = Part { pupil: :dentist, steps: phrase(tile(1, 4), compass("E")) }
  expect line_about(:admiral, Lesson { room, parts: [lead], haunts: [] })
    == "Only furniture would make Admiral Buoy swerve at step 2. But it can’t be arranged to reach that tile and keep off the bare ones."
}

test "a suspect can be cleared by what the other part needs" {
  room = Room { furniture: [place(:piano, tile(6, 0))], creaks: [tile(1, 4)], cat: tile(2, 3) }
  lead = Part { pupil: :dentist, steps: phrase(tile(1, 4), compass("E")) }
  partner = Part { pupil: :judge, steps: phrase(tile(7, 2), compass("ES")) }
  var duet = Lesson { room, parts: [lead, partner], haunts: [] }
  expect line_about(:admiral, duet)
    == "Only furniture would make Admiral Buoy swerve at step A2. Put it there, and nobody else fits pupil B’s prints."
  expect_every_line_borne_out(duet, none)

  duet.parts[0] = Part { pupil: :undertaker, steps: phrase(tile(1, 1), compass("E")) }
  expect line_about(:judge, duet)
    == "Only Judge Oakum fits pupil B’s prints, and nobody can dance both parts."
}

test "a line about a partner who never slips still has prints to circle" {
  room = Room { furniture: [], creaks: [tile(5, 3)], cat: tile(6, 4) }
  lead = Part { pupil: :undertaker, steps: phrase(tile(1, 1), compass("E")) }
  partner = Part { pupil: :judge, steps: phrase(tile(5, 3), compass("E")) }
  duet = Lesson { room, parts: [lead, partner], haunts: [] }
  expect line_about(:judge, duet).starts_with("Only Judge Oakum fits pupil B’s prints")
  expect_every_line_borne_out(duet, tile(8, 5))
}
