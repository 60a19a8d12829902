// Dates and times of day on the lead's own clock.
import locale
import time { TimeOfDay }

pub fn time_text(at: Moment) -> Text { locale.moment_time(at) }

// The month is a word, so that nobody has to guess which number is the day.
pub fn date_and_time_text(at: Moment) -> Text {
  day = locale.local_date(at) else panic("a browser knows its own time zone")
  "{day.day} {locale.month_name(day.month)} {day.year} at {time_text(at)}"
}

pub fn time_of_day(at: Moment) -> TimeOfDay {
  wall = at + offset(at)
  TimeOfDay.from_ms_since_midnight((wall - wall.round_down(24h)).ms())
}

// The moment nearest to `now` at which the clock shows this time. Of two as near, it's the later.
pub fn nearest(wanted: TimeOfDay, now: Moment) -> Moment {
  wall = time.date(now + offset(now)).at(wanted)

  // On a night when the clocks change, a time may come twice or not at all.
  offsets = [offset(now - 24h), offset(now + 24h)]
  candidates = [-24h, 0s, 24h].flat_map(days => offsets.map(ahead => wall + days - ahead))
  matches = candidates.filter(at => time_of_day(at) == wanted)
  matches.min_by(at => ((at - now).abs(), at < now)) else panic("every time comes within a day")
}

// The moment at which the clock shows this time, on the day after the one that `from` is in.
pub fn next_day_at(wanted: TimeOfDay, from: Moment) -> Moment {
  next_day = time.date(from + offset(from) + 24h)
  locale.moment_at(next_day, wanted) else panic("a browser knows its own time zone")
}

fn offset(at: Moment) -> Duration {
  locale.utc_offset(at) else panic("a browser knows its own time zone")
}
