// Keeps this tab's morning and the saved one the same, as far as the browser allows. It doesn't use
// a `storage.slot`, since one whose save has failed no longer hears the other tabs.
import storage
import widgets/toasts
import ./local_time { cutoff }
import ./rules/logbook { Morning, lacks_bad_news }
import ./saved_text { left_by_releases_1_and_2, read_morning, storage_key, text_of }

var opened_at = Clock.now()

// What this tab last read or wrote. :unsent is the area that outlasts a killed browser.
var seen = Storage.get(:unsent, storage_key)

pub var latest = match (@seen, left_by_releases_1_and_2()) {
  (some(text), _) | (none, some(text)) => morning_in(text)
  else => Morning(@opened_at, [])
}

// It's false while this tab has a change that the browser has refused.
pub var is_saved = true

live other_tabs = storage.watch(storage_key, on.outside_change: catch_up())

// Changes the newest morning, even if this tab hadn't heard of it, and saves that if it can.
pub fn change<R: Owned>(make_change: pure fn(edit Morning) -> R) -> R {
  take_in()
  outcome = make_change(edit @latest)
  save()
  if not @is_saved { withdraw() }
  outcome
}

// Takes in what another tab has saved, and tries again to save whatever this one couldn't.
pub fn catch_up() {
  take_in()
  if @is_saved { return }
  save()

  // A lost report can stay, or two tabs would go on withdrawing each other's.
  if not @is_saved and not morning_in(@seen).report.is_lost { withdraw() }
}

fn take_in() {
  text = Storage.get(:unsent, storage_key)
  if text == @seen { return }
  (base, theirs) = (morning_in(@seen), morning_in(text))
  @seen = text

  // Without this, a reload would take an erased report for a first visit.
  if text is none { _ = write(text_of(theirs)) }

  if @is_saved {
    @latest = theirs
    return
  }

  has_only_new_failures = @latest.joined(base, base) == @latest
  if not has_only_new_failures {
    toasts.show(
      "The report changed outside this tab. Your failures were kept, but not your other unsaved changes.",
      kind: :warning,
      duration: 0s,
    )
  }

  @latest = @latest.joined(base, theirs)
  @is_saved = @latest == theirs
}

fn save() { @is_saved = write(text_of(@latest)) }

// Other tabs and a reload go by what's saved, so that mustn't open the doors if it lacks bad news.
// Storage that's full usually takes a shorter text, and this leaves as much there as it will.
fn withdraw() {
  saved = morning_in(@seen)
  if not lacks_bad_news(saved.report_at(Clock.now(), cutoff(saved.began_at)), @latest.report) {
    return
  }

  // This reads as a lost report. It's new each time, so that a tab that left one hears of the next.
  note = "unsaved {Random.below(1_000_000).zero_pad(6)}"
  _ = write(text_of(@latest.without_passes())) or write(note) or write(none)
}

fn write(text: Str?) -> Bool {
  if @seen != text and not Storage.set(:unsent, storage_key, text) { return false }
  @seen = text
  true
}

// A report that has vanished is lost, like one that can't be read.
fn morning_in(text: Str?) -> Morning { read_morning(text else "", @opened_at) }
