// This is what release 1 saved.
const no_hot_water = `{"began_at":"2027-03-01T09:00:00Z","opens_at":"2027-03-01T09:40:00Z","report":{"failed":["hot_water"],"stock":[],"training":[],"spares":[]}}`

// A cutoff that never comes, so that only the twelve hours count.
const far_off = Moment.epoch() + 24h * 365 * 100

fn report_in(text: Str) -> Report {
  read_morning(text, Clock.now())?.report else panic("any text gives a morning")
}

test "a report from release 1 is still read" {
  expect report_in(no_hot_water) == Report { failed: Set.of([Check.hot_water]) }
}

test "a report from release 1 has no repair started" {
  expect read_morning(no_hot_water, Clock.now())?.repairs == Map<Check, Work>()
}

test "a report from release 1 wasn't carried over" {
  expect read_morning(no_hot_water, Clock.now()) is some(Morning { carried_from: none, .. })
}

test "a report that release 6 carried over loses just its answers about stock" {
  text = `{"began_at":"2027-03-01T09:00:00Z","opens_at":"2027-03-01T09:40:00Z","report":{"failed":["delivery"],"passed":["hood"],"stock":[["chicken",true]],"training":[],"spares":[["press",35]],"is_lost":false,"is_sample":false},"marks":2,"repairs":[],"carried_from":"2027-02-22T09:00:00Z"}`
  var morning = read_morning(text, Clock.now()) else panic("any text gives a morning")
  expect morning.report.stock.is_empty() and morning.report.spares.get(:press) == 35
  expect morning.report.failed.keys() == [:delivery] and morning.report.passed.keys() == [:hood]
  morning.record(:stock(Map.of_pairs([(Stock.chicken, true)])))
  expect report_in(json.encode(morning)).has(:chicken)
  expect report_in(text.replace(`,"carried_from":"2027-02-22T09:00:00Z"`, "")).has(:chicken)
}

test "a morning reads back as it was saved" (
  report: Report,
  changes: List<(Check, Change)>,
  is_carried: Bool,
) {
  var morning = Morning(Clock.now() - 24h, [])
  if is_carried { _ = morning.carry_over(Clock.now(), far_off, Clock.now()) }
  morning.report = copy report
  for (check, change) in changes { morning.change_repair(check, change, Clock.now(), far_off) }
  expect read_morning(json.encode(morning), Clock.now() + 1h)
    == Morning { ..morning, report: Report { ..report, is_old: false } }
}

test "a report is lost if its list of failures is missing or misspelled" {
  replacement = each("", `"failed":null,`, `"fbiled":["hot_water"],`)
  expect report_in(no_hot_water.replace(`"failed":["hot_water"],`, replacement)).is_lost
}

test "a failure isn't lifted by cutting out or overwriting a stretch of the text" {
  // One cut gives just what unticking the check would have saved, which no reader could tell apart.
  unticked = no_hot_water.replace(`"hot_water"`, "")
  for from in 0..no_hot_water.size {
    for to in from..=no_hot_water.size {
      for filler in ["", "x", `"`, ",", "]", "}"] {
        damaged = "{no_hot_water[..from]}{filler}{no_hot_water[to..]}"
        report = report_in(damaged)
        expect (report.is_lost or report.failed.has(:hot_water)) == (damaged != unticked)
      }
    }
  }
}

test "no cut or overwrite in a sample's text loses its label and keeps its passes" {
  sample = json.encode(Morning(Clock.now(), [:oven]))
  for from in 0..sample.size {
    for to in from..=sample.size {
      for filler in ["", "x", `"`, ",", "]", "}"] {
        report = report_in("{sample[..from]}{filler}{sample[to..]}")
        expect report.is_sample or report.passed.is_empty()
      }
    }
  }
}

test "a repair is forgotten however its failure is lifted, and kept until then" {
  now = Clock.now()
  var morning = Morning(now, [:pests, :oven])
  for check in [Check.pests, :oven] { morning.change_repair(check, :estimate(5), now, far_off) }
  morning.set_failed(:pests, true)
  morning.set_passed(:pests, false)
  expect morning.schedule_at(now, far_off).work(:pests).minutes == 5

  match each(0..3) {
    0 => morning.set_failed(:pests, false)
    1 => morning.set_passed(:pests, true)
    else => morning.mark_repaired(:pests)
  }

  morning.change_repair(:pests, :start, now, far_off)  // This is from a tab that hadn't heard.
  expect morning.repairs.keys() == [:oven]
}
