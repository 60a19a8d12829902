// What says which report the page, a summary or a printed sheet is from.
import locale
import ../morning

pub fn begun_text(began_at: Moment, carried_from: Moment?) -> Text {
  begun = "Report begun on {date_and_time(began_at)}"
  earlier = carried_from else return "{begun}."
  "{begun}, and carried over from the one begun on {date_and_time(earlier)}."
}

// The month is a word, so that nobody has to guess which number is the day.
fn date_and_time(at: Moment) -> Text {
  day = locale.local_date(at) else panic("a browser knows its own time zone")
  "{day.day} {locale.month_name(day.month)} {day.year} at {locale.moment_time(at)}"
}

// On paper, each sheet of the children has the stamp at its top.
pub view Stamped(children: view()) {
  <div class="sheets">
    <div class="stamp">
      <p>
        if morning.report.is_sample { <strong>"Sample. "</strong> }
        {begun_text(morning.began_at, morning.carried_from)}
      </p>
    </div>
    children()
  </div>
}
