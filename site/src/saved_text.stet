// A morning as the text that the browser keeps. All that's only there for earlier releases is in
// this file, and README.md numbers them.
import json { Json }
import ./franchise/checks { Check }
import ./rules/logbook { Morning }
import ./rules/report { Report }
import ./rules/schedule { Work }

pub const storage_key = "morning"

// Releases 1 and 2 kept the text in another area.
pub fn left_by_releases_1_and_2() -> Text? { Storage.get(:local, storage_key) }

// A field that an earlier release didn't save is read as its default. In the report, that's
// `is_lost` before release 2, and `passed` and `is_sample` before release 4.
data SavedMorning {
  began_at: Moment,
  opens_at: Moment,
  report: Report,
  marks: Int = 0,                     // This came with release 3.
  repairs: Map<Check, Work> = Map(),  // This came with release 5.
  carried_from: Moment? = none,       // This came with release 6.
  // Since release 7, this is true of every report that's carried over. It's left out of the others,
  // so that release 6 can still read them.
  has_own_stock: Bool? = none,
}

SavedMorning is Json { is_saved = true }

pub fn text_of(morning: Morning) -> Text { json.encode(SavedMorning(morning)) }

// Text that can't be read gives a lost report, and never a clean one. So the loss is saved along
// with the next change, and lasts until the lead starts over.
pub fn read_morning(text: Str, now: Moment) -> Morning {
  claim result.report.is_lost or json.decode_strict<SavedMorning>(text).restored() == result

  lost = Morning { ..Morning(now, []), report: Report { is_lost: true } }
  if is_missing_a_field(text) { return lost }
  json.decode_strict<SavedMorning>(text).restored() catch _ { lost }
}

// All of a Report's fields have defaults, so the decoder can't tell that one was cut out.
fn is_missing_a_field(text: Str) -> Bool {
  // Every release has saved these.
  if not ["failed", "stock", "training", "spares"].all(name => has_field(text, name)) {
    return true
  }

  // Release 4 added these two together, and passes without the label could be a sample's.
  has_field(text, "passed") and not has_field(text, "is_sample")
}

fn has_field(text: Str, name: Str) -> Bool { text.contains("\"{name}\":") }

fn SavedMorning.new(morning: Morning) -> SavedMorning {
  // Today's stock is never taken for release 6's, and nothing else is left out.
  claim identical(result.restored(), morning)

  Morning { began_at, opens_at, report, marks, repairs, carried_from } = morning
  has_own_stock = carried_from.map(_ => true)
  SavedMorning { began_at, opens_at, report, marks, repairs, carried_from, has_own_stock }
}

// Release 6 carried stock over, so in a report that it carried, any such answer may be another
// day's.
fn SavedMorning.restored(self) -> Morning {
  claim if @carried_from is none or @has_own_stock == true {
    identical(result.report, @report)
  } else {
    result.report.stock.is_empty()
      and identical(result.report, Report { ..@report, stock: result.report.stock })
  }

  claim result.began_at == @began_at and result.opens_at == @opens_at and result.marks == @marks
  claim identical(result.repairs, @repairs) and result.carried_from == @carried_from

  is_from_release_6 = @carried_from is not none and @has_own_stock != true
  Morning {
    began_at: @began_at,
    opens_at: @opens_at,
    report: if is_from_release_6 { Report { ..@report, stock: Map() } } else { @report },
    marks: @marks,
    repairs: @repairs,
    carried_from: @carried_from,
  }
}
