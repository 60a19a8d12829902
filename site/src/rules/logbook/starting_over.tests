test "carrying over keeps failures, training and spares, and no pass, stock or repair" (
  given: Report,
  changes: List<(Check, Change)>,
) {
  (yesterday, now) = (Clock.now() - 23h, Clock.now())
  var morning = Morning { ..Morning(yesterday, []), report: Report { ..given, is_lost: false } }
  for (check, change) in changes {
    morning.change_repair(check, change, morning.age_without_cutoff(yesterday))
  }

  before = copy morning
  start =
    morning.carry_over(morning.age_without_cutoff(now), now + 90m) else panic("that report is old")
  expect morning == Morning {
    began_at: now,
    opens_at: now + 90m,
    report: Report {
      failed: given.failed,
      training: given.training,
      spares: given.spares,
      is_sample: given.is_sample,
    },
    marks: before.marks,
    carried_from: yesterday,
  }

  expect morning.undo(start) and morning == before
}

test "only a report that's old and isn't lost is carried over" {
  now = Clock.now()
  (age, is_old) =
    each((-12h, true), (-1m, false), (12h - 1s, false), (12h, true), (24h * 400, true))
  var morning = Morning(now - age, [:oven])
  morning.report.is_lost = each(false, true)
  before = copy morning
  is_carried = morning.carry_over(morning.age_without_cutoff(now), now) is not none
  expect is_carried == (is_old and not before.report.is_lost)
  expect is_carried or morning == before
}

type Deed =
  | mark_pests(Bool)
  | pass_pests(Bool)
  | change_oven(Change)
  | begin(has_pests: Bool)
  | undo(which: u8)

data Offer { start: Start, is_overtaken: Bool = false }

test "whatever else is done, Undo is refused once a check has been marked" (deeds: List<Deed>) {
  var morning = Morning(Clock.now(), []), offers = List<Offer>()
  for deed in deeds {
    match deed {
      :mark_pests(has_failed) => {
        morning.set_failed(:pests, has_failed)
        for edit offer in offers { offer.is_overtaken = true }
      }
      :pass_pests(has_passed) => {
        morning.set_passed(:pests, has_passed)
        for edit offer in offers { offer.is_overtaken = true }
      }
      :change_oven(change) => {
        before = copy morning.repairs
        morning.change_repair(:oven, change, morning.age_without_cutoff(Clock.now()))
        if morning.repairs == before { continue }
        for edit offer in offers { offer.is_overtaken = true }
      }
      :begin(has_pests) => {
        failed: List<Check> = if has_pests { [:pests, :oven] } else { [:oven] }
        offers.push(Offer { start: morning.start_over(Clock.now(), failed) })
      }
      :undo(which) => if not offers.is_empty() {
        offer = offers.remove(Int(which) % offers.size)
        may_undo = not offer.is_overtaken and morning.report == offer.start.fresh.report
        expected = if may_undo { copy offer.start.previous } else { copy morning }
        expect morning.undo(offer.start) == may_undo and morning == expected
      }
    }
  }
}
