part of crew

spec fn Crew.has_first(self, count: Int, report: Report) -> Bool {
  every person: Person {
    @posts.has(person) == (Int(person) < count and report.is_present(person))
  }
}

// Starts with one crew, and lets each of the first `count` take its place by beating it.
spec fn champion(crews: [Crew], start: Int, count: Int) -> Int {
  require 0 <= start < crews.size and 0 <= count <= crews.size
  claim 0 <= result < crews.size and crews[result].is_as_good_as(crews[start])
  claim every at in 0..count { not crews[at].beats(crews[result]) }

  if count == 0 { return start }
  holder = champion(crews, start, count - 1)
  if crews[count - 1].beats(crews[holder]) { count - 1 } else { holder }
}

// Whether this crew covers the stations that `rival` gives to the first `count` people, with no
// more moves.
spec fn Crew.keeps_up_with(self, rival: Crew, count: Int) -> Bool {
  @moves() <= Person.all.count(person => Int(person) < count and rival.has_moved(person))
    and every person, station in rival.posts {
      if Int(person) < count { @covers(station) }
    }
}

spec fn Crew.extends(self, smaller: Crew, person: Person, station: Station) -> Bool {
  @covers(station) and @covers_all_of(smaller) and @moves() <= moves_with(smaller, person, station)
}

spec fn moves_with(crew: Crew, person: Person, station: Station) -> Int {
  crew.moves() + Int(station != person.station)
}

spec fn extends_each(after: [Crew], before: [Crew], person: Person, report: Report) -> Bool {
  every smaller in before {
    every station: Station {
      if report.can_work(person, station) {
        any larger in after { larger.extends(smaller, person, station) }
      }
    }
  }
}

proof fn one_still_keeps_up(
  before: [Crew],
  after: [Crew],
  person: Person,
  report: Report,
  rival: Crew,
) {
  require rival.is_trained(report) and report.is_present(person)
  require any crew in before { crew.keeps_up_with(rival, Int(person)) }
  require extends_each(after, before, person, report)
  claim any crew in after { crew.keeps_up_with(rival, Int(person) + 1) }

  station = rival.posts.get(person) else person.station
  if before.first_where(crew => crew.keeps_up_with(rival, Int(person))) is some(smaller) {
    prove report.can_work(person, station)
    prove any crew in after { crew.extends(smaller, person, station) }
  }
}

proof fn one_is_as_good(crews: [Crew], kept: [Crew], rival: Crew) {
  require any crew in crews { crew.keeps_up_with(rival, Person.all.size) }
  require every crew in crews {
    any other in kept { other.is_as_good_as(crew) }
  }

  claim any other in kept { other.is_as_good_as(rival) }

  if crews.first_where(each => each.keeps_up_with(rival, Person.all.size)) is some(crew)
      and kept.first_where(each => each.is_as_good_as(crew)) is some(other) {
    prove other.is_as_good_as(rival)
  }
}

// The stations that are covered once someone joins this crew at `station`.
spec fn stations_with(crew: Crew, station: Station) -> [Station] {
  Station.all.filter(each => each == station or crew.covers(each))
}

spec fn are_well_filed(best: Map<List<Station>, Crew>, person: Person, report: Report) -> Bool {
  every stations, crew in best {
    crew.is_trained(report)
      and crew.has_first(Int(person) + 1, report)
      and every station in stations { crew.covers(station) }
  }
}

spec fn has_filed(
  best: Map<List<Station>, Crew>,
  crew: Crew,
  person: Person,
  station: Station,
) -> Bool {
  best.get(stations_with(crew, station)) is some(filed)
    and filed.moves() <= moves_with(crew, person, station)
}

spec fn has_tried(
  best: Map<List<Station>, Crew>,
  crew: Crew,
  stations: [Station],
  person: Person,
  report: Report,
) -> Bool {
  every station in stations {
    if report.can_work(person, station) { has_filed(best, crew, person, station) }
  }
}

proof fn filed_crew_extends(
  best: Map<List<Station>, Crew>,
  crew: Crew,
  station: Station,
  person: Person,
  report: Report,
) {
  require are_well_filed(best, person, report) and has_filed(best, crew, person, station)
  claim any larger in best.values() { larger.extends(crew, person, station) }

  stations = stations_with(crew, station)
  if best.get(stations) is some(larger) {
    prove every each: Station { stations.has(each) == (each == station or crew.covers(each)) }
    prove every each in stations { larger.covers(each) }
    prove larger.extends(crew, person, station)
  }
}
