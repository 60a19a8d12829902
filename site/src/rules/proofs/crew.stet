part of crew

spec fn Crew.has_first(self, count: Int, report: Report) -> Bool {
  every person: Person {
    @posts.has(person) == (Int(person) < count and report.is_present(person))
  }
}

// Starts with one crew, and lets each of the first `count` take its place by beating it.
spec fn champion(crews: [Crew], start: Int, count: Int) -> Int {
  require 0 <= start < crews.size and 0 <= count <= crews.size
  claim 0 <= result < crews.size and crews[result].is_as_good_as(crews[start])
  claim every at in 0..count { not crews[at].beats(crews[result]) }

  if count == 0 { return start }
  holder = champion(crews, start, count - 1)
  if crews[count - 1].beats(crews[holder]) { count - 1 } else { holder }
}
