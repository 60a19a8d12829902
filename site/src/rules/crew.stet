// Who works where.
import ../franchise/kitchen { Person, Station }
import ./report { Report }

part proofs/crew

// Each person has one entry at most, so nobody can cover two stations at once.
pub data Crew { posts: Map<Person, Station> = Map() }

pub fn Crew.covers(self, station: Station) -> Bool {
  claim result == any _, post in @posts { post == station }

  @posts.any((_, post) => post == station)
}

pub fn Crew.covers_all_of(self, other: Crew) -> Bool {
  other.posts.all((_, station) => @covers(station))
}

pub fn Crew.people_at(self, station: Station) -> List<Person> {
  Person.all.filter(person => @posts.get(person) == station)
}

// How many people are away from their usual station.
pub fn Crew.moves(self) -> Int { Person.all.count(person => @has_moved(person)) }

fn Crew.has_moved(self, person: Person) -> Bool {
  @posts.get(person) is some(post) and post != person.station
}

pub fn Crew.is_trained(self, report: Report) -> Bool {
  @posts.all((person, post) => report.can_work(person, post))
}

pub spec fn Crew.has_everyone(self, report: Report) -> Bool {
  every person: Person { @posts.has(person) == not report.failed.has(person.check) }
}

pub const usual_crew = Crew { posts: Map.of(Person.all, person => (person, person.station)) }

pub proof fn usual_crew_will_do(report: Report) {
  claim if report.is_clean() { usual_crew.is_trained(report) }
  claim every station: Station { usual_crew.covers(station) }
}

// For each set of stations that today's people could cover, the crew that does so with the fewest
// moves. The menu depends only on that set, so a crew is left out if another covers more
// stations with no more moves.
pub fn possible_crews(report: Report) -> List<Crew> {
  claim not result.is_empty()
  claim every crew in result { crew.is_trained(report) and crew.has_everyone(report) }

  // Whatever stations today's people could cover, one of these covers them with no more moves.
  claim every rival: Crew {
    if rival.is_trained(report) {
      any crew in result { crew.is_as_good_as(rival) }
    }
  }

  var crews: List<Crew> = [Crew {}]
  for at, person in Person.all {
    invariant every crew in crews { crew.is_trained(report) and crew.has_first(at, report) }
    invariant every rival: Crew {
      if rival.is_trained(report) {
        any crew in crews { crew.keeps_up_with(rival, at) }
      }
    }

    if not report.is_present(person) { continue }
    spec before = crews
    crews = with_person(crews, person, report)
    prove every rival: Crew {
      if rival.is_trained(report) {
        any crew in crews { crew.keeps_up_with(rival, at + 1) }
      }
    } by {
      one_still_keeps_up(before, crews, person, report, rival)
    }
  }

  kept = unbeaten(crews)
  prove every rival: Crew {
    if rival.is_trained(report) {
      any crew in kept { crew.is_as_good_as(rival) }
    }
  } by {
    one_is_as_good(crews, kept, rival)
  }

  kept
}

fn unbeaten(crews: [Crew]) -> List<Crew> {
  claim every kept in result {
    any crew in crews { identical(kept, crew) }
  }

  claim every crew in crews {
    any kept in result { kept.is_as_good_as(crew) }
  }

  prove every at in 0..crews.size { 0 <= champion(crews, at, crews.size) < crews.size }
  crews.filter(crew => not crews.any(rival => rival.beats(crew)))
}

fn Crew.beats(self, other: Crew) -> Bool { @is_as_good_as(other) and not other.is_as_good_as(self) }

fn Crew.is_as_good_as(self, other: Crew) -> Bool {
  @moves() <= other.moves() and @covers_all_of(other)
}

fn with_person(crews: [Crew], person: Person, report: Report) -> List<Crew> {
  proved require every crew in crews { crew.is_trained(report) }
  proved require report.is_present(person)
  proved require every crew in crews { crew.has_first(Int(person), report) }
  claim every crew in result {
    crew.is_trained(report) and crew.has_first(Int(person) + 1, report)
  }

  claim crews.is_empty() or not result.is_empty()
  claim extends_each(result, crews, person, report)

  var best = Map<List<Station>, Crew>()
  for at, crew in crews {
    invariant are_well_filed(best, person, report)
    invariant every done in crews[..at] { has_tried(best, done, Station.all, person, report) }

    for tried, station in Station.all {
      invariant are_well_filed(best, person, report)
      invariant every done in crews[..at] { has_tried(best, done, Station.all, person, report) }
      invariant has_tried(best, crew, Station.all[..tried], person, report)

      if not report.can_work(person, station) { continue }
      var larger = copy crew
      larger.posts[person] = station
      covered = Station.all.filter(each => larger.covers(each))
      prove covered == stations_with(crew, station) by {
        filter_same(
          Station.all,
          each => larger.covers(each),
          each => each == station or crew.covers(each),
        )
      }

      prove larger.moves() == moves_with(crew, person, station) by {
        count_differs_at(
          Person.all,
          Int(person),
          each => larger.has_moved(each),
          each => crew.has_moved(each),
        )
      }

      if best.get(covered) is some(rival) and rival.moves() <= larger.moves() { continue }
      best[covered] = larger
    }
  }

  prove every crew in crews {
    every station: Station {
      if report.can_work(person, station) {
        any larger in best.values() { larger.extends(crew, person, station) }
      }
    }
  } by {
    filed_crew_extends(best, crew, station, person, report)
  }

  best.values()
}
