// What says which report a summary or a printed sheet is from.
import locale
import ../morning

// The month is a word, so that nobody has to guess which number is the day.
pub fn begun_text(began_at: Moment) -> Text {
  day = locale.local_date(began_at) else panic("a browser knows its own time zone")
  date = "{day.day} {locale.month_name(day.month)} {day.year}"
  "Report begun on {date} at {locale.moment_time(began_at)}."
}

// On paper, each sheet of the children has the stamp at its top.
pub view Stamped(children: view()) {
  <div class="sheets">
    <div class="stamp">
      <p>
        if morning.report.is_sample { <strong>"Sample. "</strong> }
        {begun_text(morning.began_at)}
      </p>
    </div>
    children()
  </div>
}
