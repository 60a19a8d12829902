import messages
import ./franchise/kitchen { Stock }
import ./rules/schedule { Change }

with Intl = messages.English { offset: 0s }

// This is what release 1 saved.
const no_hot_water = `{"began_at":"2027-03-01T09:00:00Z","opens_at":"2027-03-01T09:40:00Z","report":{"failed":["hot_water"],"stock":[],"training":[],"spares":[]}}`

fn report_in(text: Str) -> Report { read_morning(text, Clock.now()).report }

test "a report from release 1 is still read" {
  expect report_in(no_hot_water) == Report { failed: Set.of([Check.hot_water]) }
}

test "a report from release 1 has no repair started" {
  expect read_morning(no_hot_water, Clock.now()).repairs == Map<Check, Work>()
}

test "a report from release 1 wasn't carried over" {
  expect read_morning(no_hot_water, Clock.now()).carried_from is none
}

test "a report that release 6 carried over loses just its answers about stock" {
  text = `{"began_at":"2027-03-01T09:00:00Z","opens_at":"2027-03-01T09:40:00Z","report":{"failed":["delivery"],"passed":["hood"],"stock":[["chicken",true]],"training":[],"spares":[["press",35]],"is_lost":false,"is_sample":false},"marks":2,"repairs":[],"carried_from":"2027-02-22T09:00:00Z"}`
  var morning = read_morning(text, Clock.now())
  expect morning.report.stock.is_empty() and morning.report.spares.get(:press) == 35
  expect morning.report.failed.keys() == [:delivery] and morning.report.passed.keys() == [:hood]
  morning.record(:stock(Map.of_pairs([(Stock.chicken, true)])))
  expect report_in(text_of(morning)).has(:chicken)
  expect report_in(text.replace(`,"carried_from":"2027-02-22T09:00:00Z"`, "")).has(:chicken)
}

test "only a report that was carried over has the field that release 6 can't read" {
  var morning = Morning(Clock.now() - 24h, [:oven])
  expect not text_of(morning).contains("has_own_stock")
  _ = morning.carry_over(morning.age_at(Clock.now()), Clock.now())
  expect text_of(morning).ends_with(`,"has_own_stock":true}`)
}

test "a morning reads back as it was saved" (
  report: Report,
  changes: List<(Check, Change)>,
  is_carried: Bool,
) {
  var morning = Morning(Clock.now() - 24h, [])
  if is_carried {
    _ = morning.carry_over(morning.age_at(Clock.now()), Clock.now())
  }

  morning.report = copy report
  for (check, change) in changes {
    morning.change_repair(check, change, morning.age_at(Clock.now()))
  }

  expect read_morning(text_of(morning), Clock.now() + 1h)
    == Morning { ..morning, report: Report { ..report, is_old: false } }
}

test "a report is lost if its list of failures is missing or misspelled" {
  replacement = each("", `"failed":null,`, `"fbiled":["hot_water"],`)
  expect report_in(no_hot_water.replace(`"failed":["hot_water"],`, replacement)).is_lost
}

test "a failure isn't lifted by cutting out or overwriting a stretch of the text" {
  // One cut gives just what unticking the check would have saved, which no reader could tell apart.
  unticked = no_hot_water.replace(`"hot_water"`, "")
  for from in 0..no_hot_water.size {
    for to in from..=no_hot_water.size {
      for filler in ["", "x", `"`, ",", "]", "}"] {
        damaged = "{no_hot_water[..from]}{filler}{no_hot_water[to..]}"
        report = report_in(damaged)
        expect (report.is_lost or report.failed.has(:hot_water)) == (damaged != unticked)
      }
    }
  }
}

test "no cut or overwrite in a sample's text loses its label and keeps its passes" {
  sample = text_of(Morning(Clock.now(), [:oven]))
  for from in 0..sample.size {
    for to in from..=sample.size {
      for filler in ["", "x", `"`, ",", "]", "}"] {
        report = report_in("{sample[..from]}{filler}{sample[to..]}")
        expect report.is_sample or report.passed.is_empty()
      }
    }
  }
}
