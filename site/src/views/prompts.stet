// The words of each follow-up: what's asked, why, and what the answer was.
import ../franchise/kitchen { Machine, Person, Station, Stock }
import ../franchise/menu { Course }
import ../franchise/policy { stand_in, swap_discount }
import ../rules/questions { Question, absent_candidates, candidates, dishes_needing, stock_behind }
import ../rules/report { Report }
import ../words { dish_names, people_names, stock_names, the }

pub fn prompt(question: Question) -> Text {
  match question {
    :stock(check) => "{check.failure}. What's good to use?"
    :training(station) => "Who here is trained for {station.label}?"
    :spare(machine) => "Can you use {the(machine)}?"
    :reserve(item) => "Do you have {item.label}?"
    :call_in(station) => "Who else could cover {station.label}, if you called them in?"
  }
}

pub fn reason(question: Question, report: Report) -> Text {
  match question {
    :stock(_) =>
      "Tick only what you've seen. A dish comes off if any of its ingredients is missing."
    :training(station) => training_reason(station, report)
    :spare(machine) => "It could help with the {dish_names(dishes_needing(report, machine))}."
    :reserve(item) => reserve_reason(item)
    :call_in(_) =>
      "This changes what calling them in is worth. Until they come, they get no station."
  }
}

fn training_reason(station: Station, report: Report) -> Text {
  regulars = Person.all.filter(person => person.station == station)
  here = regulars.filter(person => report.is_present(person))
  if here.is_empty() {
    return "With {people_names(regulars)} out, {station.label} needs someone."
  }

  "Moving {people_names(here)} would leave nobody on {station.label}."
}

fn reserve_reason(item: Stock) -> Text {
  if Course.all.first_where(each => stand_in(each) == item) is some(course) {
    return "A meal that loses its {course.name} can come with {item.label} instead, for ${swap_discount} less."
  }

  machine =
    Machine.all.first_where(each => each.supply == item) else panic("nothing uses that reserve")
  "You can't run {the(machine)} without it."
}

pub fn answer_text(question: Question, report: Report) -> Text {
  match question {
    :stock(check) => {
      missing = stock_behind(check).filter(item => not report.has(item))
      if missing.is_empty() { "All of it" } else { "No {stock_names(missing, last_joint: "or")}" }
    }
    :training(station) => trained_names(candidates(report, station), station, report)
    :call_in(station) => trained_names(absent_candidates(report, station), station, report)
    :spare(machine) => {
      stated = report.spares.get(machine) else 0
      if stated == 0 { "No" } else { "Yes, for {stated.with_noun("portion", "portions")} an hour" }
    }
    :reserve(item) => if report.has(item) { "Yes" } else { "No" }
  }
}

fn trained_names(people: [Person], station: Station, report: Report) -> Text {
  trained = people.filter(person => report.training.get((person, station)) == true)
  if trained.is_empty() { "Nobody" } else { people_names(trained) }
}
