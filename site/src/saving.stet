// Keeps this tab's morning and the saved one the same, as far as the browser allows. It doesn't use
// a `storage.slot`, since one whose save has failed no longer hears the other tabs.
import storage
import widgets/toasts
import ./rules/logbook { Morning, lacks_bad_news }
import ./saved_text { left_by_releases_1_and_2, read_morning, storage_key, text_of }

var opened_at = Clock.now()

// What this tab last read or wrote. :unsent is the area that outlasts a killed browser.
var seen = Storage.get(:unsent, storage_key)

pub var latest = match (@seen, left_by_releases_1_and_2()) {
  (some(text), _) | (none, some(text)) => morning_in(text)
  else => Morning(@opened_at, [])
}

// It's false while this tab has a change that the browser has refused.
pub var is_saved = true

live other_tabs = storage.watch(storage_key, on.outside_change: catch_up())

// Changes the newest morning, even if this tab hadn't heard of it, and saves that if it can.
pub fn change<R: Owned>(make_change: pure fn(edit Morning) -> R) -> R {
  take_in()
  outcome = make_change(edit @latest)
  save()
  outcome
}

// Takes in what another tab has saved, and tries again to save whatever this one couldn't.
pub fn catch_up() {
  take_in()
  if not @is_saved { save(is_retry: true) }
}

// Brings `latest` up to date with any change that was made outside this tab.
fn take_in() {
  base = copy @seen
  @seen = Storage.get(:unsent, storage_key)
  if @seen == base { return }

  theirs = morning_in(@seen)
  if @seen is none { record_loss(theirs) }
  if @is_saved { @latest = theirs } else { join(morning_in(base), theirs) }
}

// Without this, a reload would take an erased report for a first visit.
fn record_loss(lost: Morning) { _ = write(text_of(lost)) }

// Goes over to the morning that has replaced `base`, and brings along the unsaved failures.
fn join(base: Morning, theirs: Morning) {
  if @latest.loses_changes_in_joining(base) { warn_of_dropped_changes() }
  @latest = @latest.joined(base, theirs)
  @is_saved = @latest == theirs
}

fn warn_of_dropped_changes() {
  toasts.show(
    "The report changed outside this tab. Your failures were kept, but not your other unsaved changes.",
    kind: :warning,
    duration: 0s,
  )
}

// If this fails, other tabs and a reload go by what was saved before. So that's withdrawn if it
// lacks bad news.
fn save(is_retry: Bool = false) {
  @is_saved = write(text_of(@latest))
  if @is_saved { return }
  saved = morning_in(@seen)

  // A retry leaves a lost report alone, or two tabs would go on withdrawing each other's.
  if is_retry and saved.report.is_lost { return }
  if lacks_bad_news(saved.report_at(saved.age_at(Clock.now())), @latest.report) { withdraw() }
}

// Makes what's saved say Wait. Storage that's full usually takes a shorter text, so each try here
// is shorter than the last.
fn withdraw() {
  // This keeps the failures and the answers.
  if write(text_of(@latest.without_passes())) { return }

  // This reads as a lost report. It's new each time, so that a tab that left one hears of the next.
  if write("unsaved {Random.below(1_000_000).zero_pad(6)}") { return }

  // This looks like a first visit after a reload. If it fails too, there's nothing left to try.
  _ = write(none)
}

fn write(text: Str?) -> Bool {
  if @seen != text and not Storage.set(:unsent, storage_key, text) { return false }
  @seen = text
  true
}

// A report that has vanished is lost, like one that can't be read.
fn morning_in(text: Str?) -> Morning { read_morning(text else "", @opened_at) }
