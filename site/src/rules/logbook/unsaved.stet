// What's safe to do with changes that the browser wouldn't save.
part of logbook

// Another tab has saved `theirs` in place of `base`, while this one had changes that it couldn't
// save. Of those, only the failures are sure to be safe in any report, so only they are added.
pub fn Morning.joined(self, base: Morning, theirs: Morning) -> Morning {
  claim every check: Check {
    result.report.failed.has(check)
      == (theirs.report.failed.has(check)
        or (@report.failed.has(check)
          and (@began_at != base.began_at or not base.report.failed.has(check))))
  }

  claim adds_only_failures(result, theirs)

  unsaved = @report.failures()
    .filter(check => @began_at != base.began_at or not base.report.failed.has(check))
  var both = copy theirs
  for at, check in unsaved {
    invariant adds_only_failures(both, theirs)
    invariant every other: Check {
      both.report.failed.has(other) == (theirs.report.failed.has(other) or unsaved[..at].has(other))
    }

    both.set_failed(check, true)
  }

  both
}

// Whether this morning differs from `base` in more than new failures. Joining it to `base` itself
// adds just those, so if that gives something else, the rest of the difference would be dropped.
pub fn Morning.loses_changes_in_joining(self, base: Morning) -> Bool { @joined(base, base) != self }

// It passes no check and confirms no stock, and doesn't make a lost or old report good, or a sample
// real.
spec fn adds_only_failures(after: Morning, before: Morning) -> Bool {
  after.began_at == before.began_at
    and after.report.is_lost == before.report.is_lost
    and after.report.is_sample == before.report.is_sample
    and (every check in after.report.passed { before.report.passed.has(check) })
    and (every item, is_good in after.report.stock { before.report.stock.get(item) == is_good })
}

// Whether it would be unsafe to go by the saved report, while the latest can't take its place.
pub fn lacks_bad_news(saved: Report, latest: Report) -> Bool {
  // One that's left has every failure, and never opens the doors or sells more than the latest
  // would.
  claim result or every check in latest.failed { saved.failed.has(check) }
  claim result or Plan(saved).takings() <= Plan(latest).takings()
  claim result or not Plan(saved).is_open() or Plan(latest).is_open()

  // None is given up for news that's all good.
  claim if latest.has_all_of(saved) { not result }

  if latest.failed.any(check => not saved.failed.has(check)) { return true }
  if not saved.is_current() { return false }
  has_less = not latest.is_current()
    or saved.passed.any(check => check.is_essential and not latest.passed.has(check))
    or Stock.all.any(item => saved.has(item) and not latest.has(item))
    or saved.training.any((post, is_trained) => is_trained and latest.training.get(post) != true)
    or saved.spares.any((spare, portions) => (latest.spares.get(spare) else 0) < portions)
  proof if not has_less { having_more_never_hurts(saved, latest) }
  has_less
}

// This is shorter, so it may fit where the whole morning doesn't.
pub fn Morning.without_passes(self) -> Morning {
  claim identical(result.report.failed, @report.failed) and not Plan(result.report).is_open()

  Morning { ..self, report: Report { ..@report, passed: Set() } }
}
