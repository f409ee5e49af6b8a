// All that you've done and noted, which is what the page saves.
import json { Json }
import ./casebook { Night, nights_in_week }
import ./cases { Case, Verdict }
import ./fairness
import ./floor { Tile }
import ./habits { Habit, Resident }
import ./sketch { Sketch }

// A neighbor whom you've crossed off for one part.
pub data Strike { part: Int, resident: Resident }

// What a hint that counts was about.
pub type Topic = shoes(part: Int) | neighbor(part: Int, resident: Resident)

pub type Notes {
  pub readonly broom: Tile? = none,
  pub readonly is_solved: Bool = false,
  pub readonly wronged: List<Resident> = [],
  pub readonly hinted: List<Topic> = [],
  pub sketch: Sketch = Sketch(),
  pub strikes: List<Strike> = [],
}

pub Notes is Json

pub type Field = hinted(List<Topic>) | sketch(Sketch) | strikes(List<Strike>)

// These notes with one field replaced. Only this file can build a Notes, even in a claim.
pub spec fn Notes.but(self, field: Field) -> Notes {
  match field {
    :hinted(hinted) => Notes { ..self, hinted }
    :sketch(sketch) => Notes { ..self, sketch }
    :strikes(strikes) => Notes { ..self, strikes }
  }
}

pub fn Notes.can_thump(self) -> Bool { @broom is none and not @is_solved }

pub fn Notes.has_star(self) -> Bool { @is_solved and @hinted.is_empty() and @wronged.is_empty() }

pub fn Notes.thump(edit self, spot: Tile) {
  // The broom lands only once in a lesson.
  claim if old @broom is not none { identical(self, old self) }
  claim if old @broom is none and not @is_solved { @broom == spot }
  claim if old @is_solved { identical(self, old self) }
  claim identical(self, Notes { ..old self, broom: @broom })

  if @can_thump() { @broom = spot }
}

pub fn Notes.accuse(edit self, case: Case, accused: [Resident]) -> Verdict {
  require accused.size == case.lesson.parts.size
  claim @broom == old @broom
  claim if @is_solved { old @is_solved or accused == case.lesson.pupils() }
  claim if @broom is not none and accused == case.lesson.pupils() { @is_solved }
  claim result == cases.verdict(case.evidence(@broom), accused)

  // A false accusation costs one apology, unless that neighbor is owed one for tonight already.
  // "Not proved" costs nothing, and nor does closing the case.
  claim match result {
    :refuted(finding) if not (old @wronged).has(finding.suspect) =>
      @wronged == old @wronged + [finding.suspect]
    else => @wronged == old @wronged
  }

  claim @is_solved == (old @is_solved or result == :proved)
  claim identical(self, Notes { ..old self, is_solved: @is_solved, wronged: @wronged })

  // Nobody ever has to apologize for the truth.
  claim if accused == case.lesson.pupils() { @wronged == old @wronged }

  proof fairness.only_the_innocent_are_wronged(case, @broom, accused)
  verdict = cases.verdict(case.evidence(@broom), accused)
  match verdict {
    :proved => {
      proof fairness.the_innocent_are_safe(case, @broom, accused)
      @is_solved = true
    }
    :refuted(finding) => if not @wronged.has(finding.suspect) { @wronged.push(finding.suspect) }
    :unproved => {}
  }

  verdict
}

pub fn Notes.toggle(edit self, strike: Strike) {
  claim every other: Strike {
    @strikes.has(other) == ((old @strikes).has(other) != (other == strike))
  }

  claim identical(self, Notes { ..old self, strikes: @strikes })

  if @strikes.has(strike) { @strikes.retain(it => it != strike) } else { @strikes.push(strike) }
}

pub fn Notes.cross_off(edit self, strike: Strike) {
  claim every other: Strike {
    @strikes.has(other) == ((old @strikes).has(other) or other == strike)
  }

  claim identical(self, Notes { ..old self, strikes: @strikes })

  if not @strikes.has(strike) { @toggle(strike) }
}

pub spec fn is_counted(topic: Topic, before: Notes, after: Notes) -> Bool {
  is_free = before.is_solved or before.hinted.has(topic)
  after.hinted == if is_free { before.hinted } else { before.hinted + [topic] }
}

// A tab may ask just after another has closed the case, and that costs nothing.
pub fn Notes.count_hint(edit self, topic: Topic) {
  claim is_counted(topic, old self, self)
  claim identical(self, Notes { ..old self, hinted: @hinted })

  if not @is_solved and not @hinted.has(topic) { @hinted.push(topic) }
}

pub data Sighting { resident: Resident, habit: Habit }

pub type Progress {
  pub readonly night: Night = 1,
  pub readonly sightings: List<Sighting> = [],
  nights: Map<Night, Notes> = Map(),
}

pub Progress is Json

pub fn Progress.new() -> Progress { Progress {} }

pub fn Progress.notes(self, night: Night) -> Notes { @nights.get(night) else Notes {} }

pub fn Progress.notes_for(edit self, night: Night) -> edit Notes {
  @nights.get_or_insert(night, Notes {})
}

// Whether the game is as it was, apart from this night's notes.
pub spec fn keeps_all_but(night: Night, before: Progress, after: Progress) -> Bool {
  identical(after, Progress { ..before, nights: after.nights }) and every other: Night {
    if other != night { after.notes(other) == before.notes(other) }
  }
}

// `notes_for` returns a place, so it can't have claims of its own. They're here instead, since all
// that a caller can do with the place is to read what's there and leave something else.
pub fn Progress.swap_notes(edit self, night: Night, take written: Notes) -> Notes {
  // What you do on one night goes into that night's notes, and changes no other night's.
  claim result == (old self).notes(night) and @notes(night) == written
  claim keeps_all_but(night, old self, self)

  replace(edit @notes_for(night), written)
}

pub fn Progress.note(edit self, sighting: Sighting) {
  claim identical(self, Progress { ..old self, sightings: @sightings })

  if not @sightings.has(sighting) { @sightings.push(sighting) }
}

// The first night that's still unsolved. No later one is open yet.
pub fn Progress.frontier(self) -> Night {
  claim not @notes(result).is_solved and every earlier in 1..result { @notes(earlier).is_solved }

  var night = 1
  while @notes(night).is_solved { night += 1 }

  night
}

pub fn Progress.go_to(edit self, night: Night) {
  // A night opens once those before it are solved. Coming and going never gives a broom back.
  spec is_open = every earlier in 1..night { (old self).notes(earlier).is_solved }
  claim identical(self, Progress { ..old self, night: if is_open { night } else { old @night } })

  if night <= @frontier() { @night = night }
}

pub fn Progress.has_named_everyone(self) -> Bool { @frontier() > nights_in_week }

pub data Totals { week: Int, encores: Int }

spec fn are_totals(totals: Totals, progress: Progress, count: fn(Notes) -> Int) -> Bool {
  totals.week == range_list(1, 8).sum(night => count(progress.notes(night)))
    and totals.encores == progress.nights.keys()
      .sum(night => if night >= 8 { count(progress.notes(night)) } else { 0 })
}

// A night counts whether or not you solved it.
fn Progress.add_up(self, count: fn(Notes) -> Int) -> Totals {
  claim are_totals(result, self, count)

  var week = 0
  for night in 1..=nights_in_week { week += count(@notes(night)) }

  encores = @nights.keys().filter(night => night > nights_in_week)
  Totals { week, encores: encores.sum(night => count(@notes(night))) }
}

// You owe one for each night on which you wronged each neighbor.
pub fn Progress.apologies(self) -> Totals {
  claim are_totals(result, self, notes => notes.wronged.size)

  // No wrong is forgotten.
  claim every night: Night { @notes(night).wronged.size <= result.week + result.encores }

  @add_up(notes => notes.wronged.size)
}

pub fn Progress.hints_taken(self) -> Totals {
  claim are_totals(result, self, notes => notes.hinted.size)

  @add_up(notes => notes.hinted.size)
}
