import ../rules/casebook { case_for }

test "every solution deals with each neighbor once, and every line of it cites a footprint" {
  set_time_limit(120s)
  lesson = case_for(each(1..=40)).lesson
  for haunt in lesson.haunts {
    seen = lesson.evidence(haunt)
    for part, pupil in lesson.pupils() {
      argument = solution(seen, part, pupil)
      named = argument.flat_map(exhibit => exhibit.about)
      expect named[0] == pupil and named.size == 8 and Set.of(named).size == 8
      for exhibit in argument {
        expect not exhibit.cited.is_empty() and once_each(exhibit.cited) == exhibit.cited
        expect exhibit.cited.all(clue => seen.clues.has(clue))
      }
    }
  }
}
