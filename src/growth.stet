// The CSV that `growth` prints.
import decimal
import ./archive { Series }
import ./buffer { Buffer }
import ./digits { max_cell_bytes, max_hundredths_bytes }
import ./growth_tally { Totals }
import ./lean { Chance, Lean }
import ./rates { Reading, Study }
import ./reprints
import ./screen
import ./sheet
import ./significance { ExactSignificance }
import ./studies { Design }
import ./tally { Hundredths }

pub const detail_header =
  "series,period,first_edition,first_rate,later_edition,later_rate,revision,status\n"

pub const summary_header =
  "series,compared,pending,rebased,no_rate,up,down,reversed,mean,mean_size,p,lean\n"

fn studies_of(source: Series, design: Design) -> List<Study> {
  proved require source.is_whole()
  claim any Series.reprints(_) returned editions {
    reprints.are_given(editions, source.entries())
      and studies.are_studies(result, editions, source.periods, design)
  }

  editions = source.reprints()
  proof archive.series_has_ages(source, editions)
  studies.of(editions, source.periods, design)
}

// All that a series' row needs, apart from the other series.
pub data Summary { totals: Totals = Totals {}, chance: Chance? = none }

pub fn Summary.of(source: Series, design: Design) -> Summary {
  proved require source.is_whole()

  // It sums up the studies that `add_details` gives rows to.
  claim any studies_of(given, asked) returned all {
    identical(given, source) and asked == design and result.totals.cover(all)
  }

  claim (result.chance is none) == (result.totals.up + result.totals.down == 0)
  claim if result.chance is some(p) { p.is_sign_test(result.totals.up, result.totals.down) }

  totals = Totals.of(studies_of(source, design))
  Summary { totals, chance: Chance.of(totals.up, totals.down) }
}

// Which way each series leans, if it does.
pub fn leans(all: [Summary], significance: ExactSignificance) -> List<Lean?> {
  claim result.size == all.size

  // No series leans against the way that most of its rates went.
  claim every at, way in result {
    Totals { up, down, .. } = all[at].totals
    (way != :low or up > down) and (way != :high or down > up)
  }

  // An uneven split leans exactly when the rule flags it.
  claim any screen.flags(chances, threshold) returned flagged {
    chances == all.map(summary => summary.chance)
      and threshold == significance
      and every at, way in result {
        (way is not none) == (flagged[at] and all[at].totals.up != all[at].totals.down)
      }
  }

  flags = screen.flags(all.map(summary => summary.chance), significance)
  List.filled_by(all.size, at => {
    if flags[at] { Lean.of(all[at].totals.up, all[at].totals.down) } else { none }
  })
}

pub fn add_summary(edit out: Buffer, name: Str, summary: Summary, verdict: Lean?) {
  totals = summary.totals
  out.add(sheet.label_of(name))
  out.make_room(7 * max_cell_bytes + 2 * max_hundredths_bytes)
  digits.add_number(edit out, totals.compared)
  Totals { pending, rebased, no_rate, up, down, reversed, .. } = totals
  for count in [pending, rebased, no_rate, up, down, reversed] { digits.add_cell(edit out, count) }
  add_amount(edit out, totals.mean())
  add_amount(edit out, totals.mean_size())
  out.add(",")
  if summary.chance is some(p) { out.add(decimal.text(p.millionths(), 6)) }
  out.add(",")
  if verdict is some(way) { out.add(way.name) }
  out.add("\n")
}

// Adds a row for each period that has a first estimate.
pub fn add_details(edit out: Buffer, source: Series, design: Design) {
  proved require source.is_whole()

  claim add_rows.calls.size == 1
  claim before add_rows(_, _, given) {
    any studies_of(series, asked) returned all {
      identical(series, source) and asked == design and given == all
    }
  }

  add_rows(edit out, sheet.label_of(source.name), studies_of(source, design))
}

fn add_rows(edit out: Buffer, label: [u8], all: [Study]) {
  // Each study gets one row, in order.
  claim add_detail.calls.size == all.size
  claim before add_detail(_, _, study) { all.get(add_detail.calls.size) == study }

  for study in all { add_detail(edit out, label, study) }
}

inline fn add_detail(edit out: Buffer, label: [u8], study: Study) {
  out.add(label)
  out.make_room(3 * (max_cell_bytes + max_hundredths_bytes))
  digits.add_month(edit out, study.period)
  add_reading(edit out, study.first)
  if study.later is some(later) { add_reading(edit out, later) } else { out.add(",,") }
  match study.status() {
    :pending => out.add(",,pending\n")
    :rebased => out.add(",,rebased\n")
    :no_rate => out.add(",,no_rate\n")
    :compared(both) => {
      add_amount(edit out, both.revision())
      out.add(",compared\n")
    }
  }
}

inline fn add_reading(edit out: Buffer, reading: Reading) {
  out.add_word(',', 1)
  digits.add_date(edit out, reading.edition.date)
  add_amount(edit out, reading.rate)
}

// Adds a comma, and the amount if there is one.
inline fn add_amount(edit out: Buffer, amount: Hundredths?) {
  out.add_word(',', 1)
  found = amount else return
  out.add_word('-', Int(found.units < 0))
  digits.add_size(edit out, found)
}
