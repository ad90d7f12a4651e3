// Gathers the scans of the input into whole series, or refuses it for its first fault.
import ./calendar
import ./edition { Edition }
import ./inputs { Scan }
import ./origins { Origins, Spot }
import ./reprints { Reprint, are_chained, entries_in }
import ./request { Request }
import ./runs
import ./scanner { Fault, Stage, Track }
import ./selection { Selection }
import ./sheet { InputError, Kind, Place, Problem }
import ./span { Span }

// Once the archive has been read, a series' editions are in order of date.
pub type Series {
  pub readonly name: Text,
  pub readonly periods: Span = span.empty,
  pub readonly ages: Span = span.empty,
  editions: List<reprints.Log> = [],
  runs: List<runs.Log> = [],
  scans: List<Size> = [],  // the scan that each log came from
  covered: List<(Int, Int)> = [],
  refusal: Refusal? = none,
}

pub spec fn Series.entries(self) -> [reprints.Entry] { entries_in(@editions) }

pub fn Series.reprints(self) -> List<Reprint> {
  claim reprints.are_given(result, @entries())

  reprints.all_in(@editions)
}

// Whether it has only editions that were asked for. A sheared table is always read whole.
pub spec fn Series.has_only(self, kind: Kind, wanted: Selection) -> Bool {
  every log in @editions {
    every entry in log.entries {
      kind is :sheared or wanted.is_met_by(@name, entry.heading.edition)
    }
  }
}

pub spec fn Series.spans_its_figures(self) -> Bool {
  reprints.lie_within(@entries(), @periods, @ages)
}

// Whether its editions are in order, and its spans have all their figures.
pub spec fn Series.is_whole(self) -> Bool {
  reprints.are_in_order(@entries()) and @spans_its_figures()
}

pub proof fn series_has_ages(source: Series, all: [Reprint]) {
  require source.is_whole(), reprints.are_given(all, source.entries())
  claim reprints.are_rising(all) and reprints.have_ages(all, source.ages)

  reprints.months_rise(all)
  prove every index in 0..all.size {
    every period: Int {
      reprints.printed(all, index, period) == reprints.entered(source.entries(), index, period)
    }
  }
}

spec fn Series.can_be_merged(self) -> Bool {
  @spans_its_figures() and every log in @editions { are_chained(log.entries) }
}

pub fn Series.edition_count(self) -> Size { @editions.sum(log => log.count) }

// The period rows of a sheared series, in order.
pub fn Series.period_rows(self) -> List<runs.Row> {
  var rows = @runs.flat_map(log => log.rows())
  if not runs.are_orderly(@runs) { rows.sort_by_int(row => row.heading.period) }
  rows
}

// `other` is an earlier row that this one conflicts with.
data Refusal { stage: Stage, spot: Spot, problem: Problem, other: Spot? = none }

fn Refusal.of(fault: Fault, origins: Origins) -> Refusal {
  Refusal { stage: fault.stage, spot: origins.spot(fault.row), problem: fault.problem }
}

fn keep_first(edit first: Refusal?, take found: Refusal) {
  if first is some(kept) and (Int(kept.stage), kept.spot) <= (Int(found.stage), found.spot) {
    return
  }

  first = found
}

fn Refusal.error(self, request: Request) -> InputError {
  see = @other.map(spot => " (see {place_of(spot, request).text()})") else ""
  place_of(@spot, request).error(@problem.message + see)
}

fn place_of(spot: Spot, request: Request) -> Place {
  Place { file: request.inputs[spot.file].name, line: spot.line }
}

// Returns the series in the order in which they first appear.
pub fn read(kind: Kind, request: Request) -> List<Series> {
  claim if succeeds {
    every series in result { series.has_only(kind, request.wanted) and series.is_whole() }
  }

  (scans, bad_header) = inputs.scan(kind, request)
  var refusal = bad_header.map(((spot, problem)) => Refusal { stage: :labels, spot, problem })
  var origins = List<Origins>(), tracks = List<(Spot, Size, Box<Track>)>()
  for scan in take scans {
    invariant every each in tracks { each.2.is_sound(kind, request.wanted) }

    if scan.fault is some(fault) { keep_first(edit refusal, Refusal.of(fault, scan.origins)) }
    for track in take scan.tracks {
      invariant every each in tracks { each.2.is_sound(kind, request.wanted) }

      first_row = track.first_row else panic("a track has rows")
      tracks.push((scan.origins.spot(first_row), origins.size, track))
    }

    origins.push(take scan.origins)
  }

  if refusal is some(first) { fail first.error(request) }

  tracks.sort_by(each => each.0)
  var all = gathered(kind, request.wanted, edit tracks, origins)
  all.parallel_each((at, edit series) => {
    invariant every index, each in all {
      each.has_only(kind, request.wanted)
        and if index < at { each.is_settled() } else { each.can_be_merged() }
    }

    // Without this step, the proof needs the longer search.
    prove identical(series, all[at]) and all[at].can_be_merged()
    series.put_in_order(origins)
    series.check_periods(origins)
  })

  for series in all {
    if series.refusal is some(first) { fail first.error(request) }
  }

  all
}

spec fn Series.is_settled(self) -> Bool { @refusal is not none or @is_whole() }

// Whether it has a track's editions, and is refused if that was.
spec fn Series.has_taken(self, track: Track) -> Bool {
  @name == track.name
    and (track.fault is none or @refusal is not none)
    and any log in @editions { log.entries == track.editions.entries }
}

// Moves each track's logs to the series of its name.
fn gathered(
  kind: Kind,
  wanted: Selection,
  edit tracks: [(Spot, Size, Box<Track>)],
  origins: [Origins],
) -> List<Series> {
  proved require every each in tracks { each.2.is_sound(kind, wanted) }
  claim every series in result { series.has_only(kind, wanted) and series.can_be_merged() }
  claim every each in old tracks {
    any series in result { series.has_taken(each.2) }
  }

  var all = List<Series>(), indexes = Map<Text, Size>()
  for at, edit (_, scan, track) in tracks {
    invariant every later in at..tracks.size { identical(tracks[later], (old tracks)[later]) }
    invariant every earlier in 0..at {
      indexes.get((old tracks)[earlier].2.name) is some(index)
        and index < all.size
        and all[index].has_taken((old tracks)[earlier].2)
    }

    invariant every series in all { series.has_only(kind, wanted) and series.can_be_merged() }
    invariant every name, index in indexes { index < all.size and all[index].name == name }

    index: Size = indexes.get_or_insert(track.name, all.size)
    if index == all.size { all.push(Series { name: track.name }) }

    // A header also has columns for the periods that only later editions reach.
    periods = if wanted.as_of is none { track.periods } else { track.filled }
    all[index].add(kind, edit track, periods, scan, origins[scan])
  }

  all
}

fn Series.add(
  edit self,
  kind: Kind,
  edit track: Track,
  periods: Span,
  scan: Size,
  origins: Origins,
) {
  proved require @can_be_merged(), are_chained(track.editions.entries)
  proved require reprints.lie_within(track.editions.entries, periods, track.ages)
  claim @name == old @name and identical(@editions, old @editions + [old track.editions])
  claim @can_be_merged()
  claim (@refusal is none) == (old @refusal is none and old track.fault is none)

  if track.fault is some(fault) { keep_first(edit @refusal, Refusal.of(fault, origins)) }
  @periods = @periods.union(periods)
  @ages = @ages.union(track.ages)

  // Widening the spans loses no figure of either part.
  prove reprints.lie_within(@entries(), @periods, @ages)
  prove reprints.lie_within(track.editions.entries, @periods, @ages)

  spec joined = @entries() + track.editions.entries
  proof reprints.both_lie_within(@entries(), track.editions.entries, @periods, @ages)
  @editions.push(replace(edit track.editions, reprints.Log()))
  prove @entries() == joined
  @scans.push(scan)
  if kind is :sheared {
    @runs.push(replace(edit track.runs, runs.Log()))
    @covered.extend(track.covered)
  }
}

fn Series.put_in_order(edit self, origins: [Origins]) {
  proved require @can_be_merged()
  claim @is_settled()
  claim old @refusal is none or @refusal is not none
  claim every kind: Kind, wanted: Selection {
    if (old self).has_only(kind, wanted) { @has_only(kind, wanted) }
  }

  if reprints.are_orderly(@editions) { return }

  merged = reprints.merged(@editions, @periods)
  if not merged.is_orderly { keep_first(edit @refusal, @first_conflict(origins)) }
  @editions = [merged]
}

fn Series.first_conflict(self, origins: [Origins]) -> Refusal {
  var rows = List<(Spot, Edition)>()
  for index, log in @editions {
    for each in log.reprints() {
      rows.push((origins[@scans[index]].spot(each.heading.row), each.heading.edition))
    }
  }

  rows.sort_by(row => row.0)
  (first_spot, first) = rows[0]
  var by_month = Map<Int, Spot>()
  for (spot, published) in rows {
    if by_month.get(published.month()) is some(other) {
      return @conflict(spot, other, "has two editions in {calendar.month_text(published.month())}")
    }

    // An empty base beside a stated one could mean either "unchanged" or "unknown".
    if (published.base is none) != (first.base is none) {
      return @conflict(spot, first_spot, "needs a base year in every edition or in none")
    }

    by_month[published.month()] = spot
  }

  panic("editions that can't be put in order have a conflict")
}

fn Series.conflict(self, spot: Spot, other: Spot, message: Str) -> Refusal {
  Refusal { stage: :schedule, spot, problem: Problem("'{@name}' {message}"), other }
}

// Refuses a sheared series that has two rows for a period, or a figure with nowhere to go back to.
fn Series.check_periods(edit self, origins: [Origins]) {
  claim identical(self, Series { ..old self, refusal: @refusal })
  claim old @refusal is none or @refusal is not none

  if @runs.all(log => log.periods.is_empty()) { return }

  months = @reprints().map(each => Int(each.month()))
  are_all_dated = @covered.all(((start, end)) => first_missing(months, start, end) is none)
  if are_all_dated and runs.are_orderly(@runs) { return }

  var rows = List<(Spot, runs.Row)>(), by_period = Map<Int, Spot>(), first = copy @refusal
  for index, log in @runs {
    for row in log.rows() {
      rows.push((origins[@scans[index]].spot(row.heading.row), row))
    }
  }

  rows.sort_by(row => row.0)
  for (spot, row) in rows {
    period = row.heading.period
    if by_period.get(period) is some(other) {
      problem = Problem("the period already has a row")
      keep_first(edit first, Refusal { stage: :rows, spot, problem, other })
    }

    by_period[period] = spot
    if are_all_dated { continue }
    row.each_run(run => {
      age = (first_missing(months, run.start, run.end) else return) - period
      problem = Problem("the figure of age {age} is from a month that has no edition")
      keep_first(edit first, Refusal { stage: :figures, spot, problem })
    })
  }

  @refusal = first
}

// The first number in `start..end` that a rising list lacks.
fn first_missing(months: [Int], start: Int, end: Int) -> Int? {
  later = months[months.partition_point(month => month < start)..]
  missing = start + later.size.partition_point(index => later[index] == start + index)
  if missing < end { missing } else { none }
}
