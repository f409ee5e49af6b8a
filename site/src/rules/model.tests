// A slow and obvious solver to compare deduction with. It has every possible cast dance among every
// possible layout, and sees which of them print the same ceiling.
import ./cases { Case, verdict }
import ./deduction { findings }
import ./fitting { fitting_layout }
import ./floor { Tile }
import ./footprints { Room }
import ./furniture { Placed }
import ./habits { Resident }
import ./lessons { Lesson, Part, trodden }

fn every_layout(lesson: Lesson) -> List<List<Placed>> {
  used = trodden(lesson.parts)
  var layouts: List<List<Placed>> = [[]]
  for piece in lesson.pieces() {
    free = furniture.placements(piece).filter(it => not used.any(spot => it.covers(spot)))
    layouts =
      layouts.flat_map(layout => free.filter(it => it.is_clear_of(layout)).map(it => layout + [it]))
  }

  layouts
}

fn doubles(lesson: Lesson, part: Part, cats: [Tile], layout: [Placed]) -> List<Resident> {
  var found = Resident.all.list()
  found.retain(it => if part.borrowed is some(tread) {
    it.tread != tread
  } else {
    it.tread == part.pupil.tread
  })

  for cat in cats {
    real = Room { ..lesson.room, cat }
    imagined = Room { ..real, furniture: layout.list() }
    for step in part.steps {
      found.retain(it => imagined.footprint(it, step) == real.footprint(part.pupil, step))
      if found.is_empty() { return found }
    }
  }

  found
}

fn possible(lesson: Lesson, layouts: [List<Placed>], cats: [Tile]) -> Set<List<Resident>> {
  var found = Set<List<Resident>>()
  for layout in layouts {
    for lead in doubles(lesson, lesson.parts[0], cats, layout) {
      if lesson.parts.get(1) is some(second) {
        for partner in doubles(lesson, second, cats, layout).filter(it => it != lead) {
          found.add([lead, partner])
        }
      } else {
        found.add([lead])
      }
    }
  }

  found
}

// Each possible lead with each possible partner, whether or not they're possible together.
fn likely_casts(casts: [List<Resident>]) -> List<List<Resident>> {
  mixed = casts.flat_map(one => casts.map(other => one[..1] + other[1..]))
  Set.of(mixed.filter(cast => not cast[1..].has(cast[0]))).keys()
}

// The casts that would have printed the same ceiling among this furniture, with the cat on each of
// these tiles in turn.
pub fn casts_among(lesson: Lesson, layout: [Placed], cats: [Tile]) -> List<List<Resident>> {
  possible(lesson, [layout.list()], cats).keys()
}

pub fn expect_fair(case: Case) {
  lesson = case.lesson
  layouts = every_layout(lesson)
  before = possible(lesson, layouts, [lesson.room.cat])
  for finding in findings(lesson.evidence(none)) {
    expect (finding.objection is none)
      == before.keys().any(cast => cast[finding.part] == finding.suspect)
  }

  expect cases.parts_in_doubt(lesson.evidence(none))
    == List
      .filled_by(lesson.parts.size, part => part)
      .filter(part => Set.of(before.keys().map(it => it[part])).size > 1)

  for accused in likely_casts(before.keys()) {
    found = verdict(lesson.evidence(none), accused)
    expect (found is :refuted(_)) == not before.has(accused)
    expect (found == :proved) == (before.has(accused) and before.size == 1)
  }

  // In each case that's tried, one layout suits every cast that fits, so a hint has to draw that.
  drawn = fitting_layout(lesson.evidence(none)) else panic("nothing is drawn")
  expect casts_among(lesson, drawn, [lesson.room.cat]).size == before.size

  for haunt in lesson.haunts {
    after = possible(lesson, layouts, [lesson.room.cat, haunt])
    expect after.keys() == [lesson.pupils()]
  }
}
