// The rates that `growth` compares, and how it sums them up. The drawn tests try it both with and
// without --carry.
import random { Rng }
import server/scenarios { run_command }
import ../main { printed, refused, with_tool }
import ../model { Options, Release }
import ../significance { ExactSignificance, usual_significance }
import ../studies { Design }
import ./trials { Trial, any_options, any_trial, is_table }

pub fn any_design(edit rng: Rng) -> Design {
  months = [1, 1, 1, 1, 2, 2, 3, 3, 5, 12, 15, Int.max_value()]
  (lag, after) = (months[rng.below(months.size)], months[rng.below(months.size)])
  Design { lag, after, carry: each(false, true) }
}

pub fn any_releases(edit rng: Rng) -> List<Release> {
  if each(false, true) { model.any_press_archive(edit rng) } else { model.any_archive(edit rng) }
}

pub fn details_of(texts: [Text], options: Options, design: Design) -> Text {
  Trial.of(texts, options).answer(:growth_details(design))
}

// One file, or a file for each edition in any order, with only the columns that it needs.
pub fn any_layout(edit rng: Rng, releases: [Release]) -> List<Text> {
  if rng.below(2) == 0 { return [model.archive_text(releases)] }

  var files = List<Text>()
  for series in releases.chunks_by(release => release.name) {
    starts_late = rng.below(2) == 0
    var own = series.map(release => {
      first = release.figures.find_where(figure => figure is not none) else 0
      model.archive_text([release], model.width_of([release]), if starts_late { first } else { 0 })
    })

    if rng.below(2) == 0 { rng.shuffle(edit own) }
    files.append(own)
  }

  files
}

const monthly_growth = """
  series,edition,base,2024-01,2024-02,2024-03,2024-04,2024-05,2024-06,2024-07,2024-08
  output,2024-02-15,2015,1000,,,,,,,
  output,2024-03-15,2015,1000,1010,,,,,,
  output,2024-04-15,2015,1000,1020,1019,,,,,
  output,2024-06-14,2015,1000,1005,1010,1030,1040,,,
  output,2024-07-15,2020,500,503,505,515,520,525,,
  output,2024-08-15,2020,500,503,505,515,520,526,530,
  output,2024-09-02,2020,500,503,505,515,520,525,531,533
  "trade, net",2024-03-08,,40,-20,,,,,,
  "trade, net",2024-04-05,,40,10,0,,,,,
  "trade, net",2024-06-07,,40,10,5,,,,,

  """

test "growth --detail shows each period's rates and status" with scenarios {
  with_tool(() => {
    expect run_command("growth - --lag 1 --after 2 --detail", input: monthly_growth) == printed("""
      series,period,first_edition,first_rate,later_edition,later_rate,revision,status
      output,2024-01,2024-02-15,,2024-04-15,,,no_rate
      output,2024-02,2024-03-15,1.00,2024-06-14,0.50,-0.50,compared
      output,2024-03,2024-04-15,-0.10,2024-06-14,0.50,0.60,compared
      output,2024-04,2024-06-14,1.98,2024-08-15,1.98,,rebased
      output,2024-05,2024-06-14,0.97,2024-08-15,0.97,,rebased
      output,2024-06,2024-07-15,0.96,2024-09-02,0.96,0.00,compared
      output,2024-07,2024-08-15,0.76,,,,pending
      output,2024-08,2024-09-02,0.38,,,,pending
      "trade, net",2024-02,2024-03-08,,2024-06-07,-75.00,,no_rate
      "trade, net",2024-03,2024-04-05,,2024-06-07,-50.00,,no_rate

      """)
  })
}

test "growth rounds halves away from zero, is exact, and ignores forecasts" with scenarios {
  table = """
    series,edition,base,2024-01,2024-02,2024-03
    halves,2024-03-01,,20000,20001,
    halves,2024-04-01,,20000,19999,
    tiny,2024-03-01,,1000000,1000040,
    tiny,2024-04-01,,1000000,999960,
    huge,2024-03-01,,1,9223372036854775807,
    huge,2024-04-01,,9223372036854775807,1,
    ahead,2024-02-29,,100,110,999
    ahead,2024-03-01,,100,120,150
    ahead,2024-04-30,,100,120,144

    """
  with_tool(() => {
    expect run_command("growth - --lag 1 --after 1 --detail", input: table) == printed("""
      series,period,first_edition,first_rate,later_edition,later_rate,revision,status
      halves,2024-02,2024-03-01,0.01,2024-04-01,-0.01,-0.02,compared
      tiny,2024-02,2024-03-01,0.00,2024-04-01,0.00,0.00,compared
      huge,2024-02,2024-03-01,922337203685477580600.00,2024-04-01,-100.00,-922337203685477580700.00,compared
      ahead,2024-02,2024-02-29,10.00,2024-03-01,20.00,10.00,compared
      ahead,2024-03,2024-03-01,25.00,2024-04-30,20.00,-5.00,compared

      """)
  })
}

test "growth's detail rows agree with the model, under any options" (seed: u64) {
  var rng = random.new(seed)
  releases = any_releases(edit rng)
  options = any_options(edit rng, releases[rng.below(releases.size)])
  design = any_design(edit rng)
  expect details_of(any_layout(edit rng, releases), options, design)
    == model.growth_details(model.chosen(releases, options), design.lag, design.after, design.carry)
}

test "once a period isn't pending, no later edition changes its detail row" (seed: u64) {
  var rng = random.new(seed)
  releases = any_releases(edit rng)
  earlier = model.chosen(releases, Options { as_of: releases[rng.below(releases.size)].date() })
  design = any_design(edit rng)
  then = details_of([model.archive_text(earlier, model.width_of(earlier))], Options {}, design)
  now = details_of([model.archive_text(releases)], Options {}, design)
  for row in then.lines() { expect row.ends_with(",pending") or now.lines().has(row) }
}

test "growth only compares the bases of the first and the later edition" with scenarios {
  table = """
    series,edition,base,2023-01,2023-02,2023-03,2023-04,2023-05,2023-06,2023-07,2023-08,2023-09,2023-10,2023-11,2023-12,2024-01,2024-02,2024-03,2024-04,2024-05
    prices,2024-02-20,2015,200,200,250,250,250,250,250,250,250,250,250,250,210,,,,
    prices,2024-03-20,2015,200,200,250,250,250,250,250,250,250,250,250,250,211,220,,,
    prices,2024-04-19,2020,100,100,125,125,125,125,125,125,125,125,125,125,106,110,130,,
    prices,2024-05-20,2015,400,400,500,500,500,500,500,500,500,500,500,500,420,442,520,530,
    prices,2024-06-20,2015,,,500,500,500,500,500,500,500,500,500,500,420,442,520,530,540
    prices,2024-07-19,20x5,1.5,,,,,,,,,,,,,,,,

    """
  with_tool(() => {
    expect run_command("growth - --as-of 2024-06-30 --detail", input: table) == printed("""
      series,period,first_edition,first_rate,later_edition,later_rate,revision,status
      prices,2024-01,2024-02-20,5.00,2024-05-20,5.00,0.00,compared
      prices,2024-02,2024-03-20,10.00,2024-06-20,,,no_rate
      prices,2024-03,2024-04-19,4.00,,,,pending
      prices,2024-04,2024-05-20,6.00,,,,pending
      prices,2024-05,2024-06-20,8.00,,,,pending

      """)
  })
}

test "a series that's only rebased shows no revision to growth" (seed: u64) {
  var rng = random.new(seed)
  var releases = any_releases(edit rng)
  for edit release in releases {
    scale = (release.base else 2000) - 1999
    for period, edit figure in release.figures { figure = figure.map(_ => 100 * scale + period) }
  }

  details = details_of([model.archive_text(releases)], Options {}, any_design(edit rng))
  for row in details.lines() {
    expect row.ends_with(",compared") == row.ends_with(",0.00,compared")
  }
}

test "figures for future periods never affect growth" (seed: u64) {
  var rng = random.new(seed)
  releases = any_releases(edit rng)
  var with_future = copy releases
  for index, release in releases {
    for period in release.month + 1..model.periods {
      with_future[index].figures[period] = if rng.below(2) == 0 { rng.below(99) } else { none }
    }
  }

  design = any_design(edit rng)
  expect details_of([model.archive_text(with_future)], Options {}, design)
    == details_of([model.archive_text(releases)], Options {}, design)
}

test "growth sums up each series" with scenarios {
  with_tool(() => {
    expect run_command("growth - --lag 1 --after 2", input: monthly_growth) == printed("""
      series,compared,pending,rebased,no_rate,up,down,reversed,mean,mean_size,p,lean
      output,3,2,2,1,1,1,1,0.03,0.37,1.000000,
      "trade, net",0,0,0,2,0,0,0,,,,

      """)
  })
}

test "a series' counts, means and lean follow from its detail rows" (seed: u64) {
  var rng = random.new(seed)
  releases = any_releases(edit rng)
  options = any_options(edit rng, releases[rng.below(releases.size)])
  (files, design) = (any_layout(edit rng, releases), any_design(edit rng))
  details = details_of(files, options, design)
  thousandths = 125 * (1 + rng.below(7))
  significance = ExactSignificance.read("0.{thousandths}") else panic("it's below 1")
  expect Trial.of(files, options).answer(:growth(design, significance))
    == model.growth_summary(model.chosen(releases, options), details, thousandths)
}

test "growth only counts the series that have a p-value" with scenarios {
  table = """
    series,edition,base,2024-01,2024-02,2024-03,2024-04,2024-05,2024-06,2024-07,2024-08,2024-09
    up,2024-03-15,,1000,1000,,,,,,,
    up,2024-04-15,,1000,1010,1010,,,,,,
    up,2024-05-15,,1000,1010,1020,1020,,,,,
    up,2024-06-15,,1000,1010,1020,1030,1030,,,,
    up,2024-07-15,,1000,1010,1020,1030,1040,1040,,,
    up,2024-08-15,,1000,1010,1020,1030,1040,1050,1050,,
    up,2024-09-15,,1000,1010,1020,1030,1040,1050,1060,,
    down,2024-03-15,,1000,1000,,,,,,,
    down,2024-04-15,,1000,990,990,,,,,,
    down,2024-05-15,,1000,990,980,980,,,,,
    down,2024-06-15,,1000,990,980,970,970,,,,
    down,2024-07-15,,1000,990,980,970,960,960,,,
    down,2024-08-15,,1000,990,980,970,960,950,950,,
    down,2024-09-15,,1000,990,980,970,960,950,940,,
    mixed,2024-03-15,,1000,1000,,,,,,,
    mixed,2024-04-15,,1000,1010,1010,,,,,,
    mixed,2024-05-15,,1000,1010,1000,1000,,,,,
    mixed,2024-06-15,,1000,1010,1000,1000,,,,,
    never,2024-03-15,,1000,1000,,,,,,,
    never,2024-04-15,,1000,1000,1000,,,,,,
    never,2024-05-15,,1000,1000,1000,,,,,,
    new,2024-03-15,,,,,,,,,,

    """
  with_tool(() => {
    expect run_command("growth - --lag 1 --after 1", input: table) == printed("""
      series,compared,pending,rebased,no_rate,up,down,reversed,mean,mean_size,p,lean
      up,6,0,0,0,6,0,0,0.98,0.98,0.031250,low
      down,6,0,0,0,0,6,0,-1.03,1.03,0.031250,high
      mixed,3,0,0,0,1,1,0,0.00,0.66,1.000000,
      never,2,0,0,0,0,0,0,0.00,0.00,,
      new,0,0,0,0,0,0,0,,,,

      """)
  })
}

test "growth allows for the number of series" with scenarios {
  table = """
    series,edition,base,2024-01,2024-02,2024-03,2024-04,2024-05,2024-06,2024-07,2024-08,2024-09
    four,2024-03-15,,1000,1000,,,,,,,
    four,2024-04-15,,1000,1010,1010,,,,,,
    four,2024-05-15,,1000,1010,1020,1020,,,,,
    four,2024-06-15,,1000,1010,1020,1030,1030,,,,
    four,2024-07-15,,1000,1010,1020,1030,1040,,,,
    five,2024-03-15,,1000,1000,,,,,,,
    five,2024-04-15,,1000,990,990,,,,,,
    five,2024-05-15,,1000,990,980,980,,,,,
    five,2024-06-15,,1000,990,980,970,970,,,,
    five,2024-07-15,,1000,990,980,970,960,960,,,
    five,2024-08-15,,1000,990,980,970,960,950,,,
    eight,2024-03-15,,1000,1000,,,,,,,
    eight,2024-04-15,,1000,1010,1010,,,,,,
    eight,2024-05-15,,1000,1010,1020,1020,,,,,
    eight,2024-06-15,,1000,1010,1020,1030,1030,,,,
    eight,2024-07-15,,1000,1010,1020,1030,1040,1040,,,
    eight,2024-08-15,,1000,1010,1020,1030,1040,1050,1050,,
    eight,2024-09-15,,1000,1010,1020,1030,1040,1050,1060,1060,
    eight,2024-10-15,,1000,1010,1020,1030,1040,1050,1060,1070,1070
    eight,2024-11-15,,1000,1010,1020,1030,1040,1050,1060,1070,1080
    one,2024-03-15,,1000,1000,,,,,,,
    one,2024-04-15,,1000,1010,,,,,,,

    """
  with_tool(() => {
    expect run_command("growth - --lag 1 --after 1 --significance 0.125", input: table)
      == printed("""
        series,compared,pending,rebased,no_rate,up,down,reversed,mean,mean_size,p,lean
        four,4,0,0,0,4,0,0,0.99,0.99,0.125000,
        five,5,0,0,0,0,5,0,-1.02,1.02,0.062500,high
        eight,8,0,0,0,8,0,0,0.97,0.97,0.007813,low
        one,1,0,0,0,1,0,0,1.00,1.00,1.000000,

        """)
  })
}

test "one benchmark revision triggers a lean in growth only with a long --after" {
  // The series is flat, until the edition of month 8 gives it a trend.
  releases = List.filled_by(model.periods, month => Release {
    name: "x",
    month,
    day: 15,
    base: none,
    figures: List<Int?>.filled_by(model.periods, period => {
      if period > month { none } else if month < 8 { 1000 } else { 1000 + 10 * period }
    }),
  })

  (after, ending) = each((3, ",0.250000,\n"), (6, ",0.031250,low\n"))
  trial = Trial.of([model.archive_text(releases)])
  expect trial.answer(:growth(Design { lag: 1, after }, usual_significance)).ends_with(ending)
}

test "growth refuses a bad figure in an edition that it doesn't compare" with scenarios {
  table = """
    series,edition,base,2024-01,2024-02
    a,2024-03-15,,100,101
    a,2024-04-15,,100,102
    a,2024-05-15,,100,1e+05

    """
  with_tool(() => {
    expect run_command("growth - --detail --lag 1 --after 1", input: table)
      == refused(1, "-:4: the figure under 2024-02 isn't an integer below 2^63 in size")
  })
}

test "growth refuses just what report does, in the same words" (seed: u64) {
  (trial, design) = (any_trial(seed, 30), Design { lag: 1, after: 1, carry: each(false, true) })
  answer = if each(true, false) {
    trial.answer(:growth_details(design))
  } else {
    trial.answer(:growth(design, usual_significance))
  }

  _ = trial.plain_output(:report(12, 0.05)) catch e {
    expect answer == e.message
    return
  }

  expect is_table(answer)
}
