import ../franchise/checks { Check }
import ../franchise/kitchen { Person }
import ./backups { best_lineup }
import ./crew { Crew }
import ./lineup { Lineup }
import ./report { Report }

pub fn failing(checks: [Check]) -> Report { Report { failed: Set.of(checks) } }

// The best lineup if everyone who came in stays at their usual station.
pub fn with_usual_crew(report: Report) -> Lineup {
  present = Person.all.filter(person => report.is_present(person))
  crew = Crew { posts: Map.of(present, person => (person, person.station)) }
  if not crew.is_trained(report) { panic("everyone can work their usual station") }
  best_lineup(report, crew)
}
