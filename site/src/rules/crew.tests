import ./helpers { failing }

fn full_crew(report: Report) -> Crew? {
  possible_crews(report).first_where(crew => Station.all.all(station => crew.covers(station)))
}

test "one move can leave a gap that a second move fills" {
  var report = failing([:marco])
  report.training[(:priya, :fry)] = true
  expect full_crew(report) is none

  report.training[(:sam, :salads)] = true
  crew = full_crew(report) else panic("every station can be covered")
  expect crew.people_at(:fry) == [:priya] and crew.people_at(:salads) == [:sam]
  expect crew.people_at(:counter) == [:june] and crew.moves() == 2
}

test "one move is preferred to two" {
  var report = failing([:marco])
  report.training[(:priya, :fry)] = true
  report.training[(:sam, :salads)] = true
  report.training[(:sam, :fry)] = true
  expect full_crew(report)?.moves() == 1
}

test "if nobody comes in, the only crew is empty" {
  expect possible_crews(failing(Person.all.map(person => person.check))) == [Crew {}]
}
