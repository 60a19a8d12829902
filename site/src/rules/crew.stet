// Who works where.
import ../franchise/kitchen { Person, Station }
import ./report { Report }

// Each person has one entry at most, so nobody can cover two stations at once.
pub data Crew { posts: Map<Person, Station> = Map() }

pub fn Crew.covers(self, station: Station) -> Bool { @posts.any((_, post) => post == station) }

pub fn Crew.people_at(self, station: Station) -> List<Person> {
  Person.all.filter(person => @posts.get(person) == station)
}

// How many people are away from their usual station.
pub fn Crew.moves(self) -> Int { @posts.count((person, post) => post != person.station) }

pub fn Crew.is_trained(self, report: Report) -> Bool {
  @posts.all((person, post) => report.can_work(person, post))
}

// For each set of stations that today's people could cover, the crew that does so with the fewest
// moves. The menu depends only on that set, so a crew is left out if another covers more
// stations with no more moves.
pub fn possible_crews(report: Report) -> List<Crew> {
  claim every crew in result { crew.is_trained(report) }

  var crews: List<Crew> = [Crew {}]
  for person in Person.all {
    if report.is_present(person) { crews = with_person(crews, person, report) }
  }

  crews.filter(crew => not crews.any(rival => rival != crew and rival.is_as_good_as(crew)))
}

fn Crew.is_as_good_as(self, other: Crew) -> Bool {
  @moves() <= other.moves() and other.posts.all((_, station) => @covers(station))
}

fn with_person(crews: [Crew], person: Person, report: Report) -> List<Crew> {
  proved require every crew in crews { crew.is_trained(report) }
  claim every crew in result { crew.is_trained(report) }

  var best = Map<List<Station>, Crew>()
  for crew in crews {
    for station in Station.all {
      if not report.can_work(person, station) { continue }
      var larger = copy crew
      larger.posts[person] = station
      covered = Station.all.filter(each => larger.covers(each))
      if best.get(covered) is some(rival) and rival.moves() <= larger.moves() { continue }
      best[covered] = larger
    }
  }

  best.values()
}
