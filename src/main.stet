// The command line, and the exit codes.
import cli
import io
import system
import ./commands
import ./request { Input, Request }
import ./selection { Selection }
import ./sheet { InputError }
import ./significance { ExactSignificance, FloatSignificance, usual_significance }
import ./studies { Design, Interval }

// Lines up the editions of monthly series by how old each estimate was when it was published.
// Each FILE is CSV, or - for standard input. A table of editions has a row for each edition of each
// series, under a header such as series,edition,base,2024-01,2024-02
type Command =
  | report(file: Files, Selection, ReportOptions)  // print typical revisions, and flag leans
  | growth(file: Files, Selection, GrowthOptions)  // print revisions to growth rates, as CSV
  | known(file: Files, Selection)  // print the latest figure for each period, as CSV
  | shear(file: Files, Selection)  // print each period's estimates by age, as CSV
  | unshear(file: Files)  // turn what shear printed back into editions

data ReportOptions {
  max_age: Size = 12,                      // pool the ages over this in one row
  significance: FloatSignificance = 0.05,  // flag a series whose p-value is at most this
}

data GrowthOptions {
  detail: Bool,  // print a row for each period, and not for each series
  carry: Bool,  // take a figure that an edition leaves blank from the last one that printed it
  lag: Interval = 12,  // a rate is the growth over this many months
  after: Interval = 3,  // compare each first rate with the one this many months later
  significance: ExactSignificance = usual_significance,  // the false discovery rate for leans
}

// The options above that take no value, which `reject_repeats` doesn't cover.
const flags = ["--detail", "--carry"]

type Files = List<cli.FileOrDash> where it.size > 0

Command is cli.Cli

ReportOptions is cli.Cli {
  max_age as "--max-age MONTHS", significance as "--significance P"
}

GrowthOptions is cli.Cli {
  lag as "--lag MONTHS", after as "--after MONTHS", significance as "--significance P"
}

fn request_for(files: Files, wanted: Selection) -> Request {
  Request { inputs: files.map(file => Input { name: file.text(), path: file.path() }), wanted }
}

fn run(command: Command) {
  match command {
    :report(files, wanted, options) =>
      commands.revision_report(request_for(files, wanted), options.max_age, options.significance)
    :growth(files, wanted, options) => {
      design = Design { lag: options.lag, after: options.after, carry: options.carry }
      if options.detail {
        commands.growth_details(request_for(files, wanted), design)
      } else {
        commands.growth_summary(request_for(files, wanted), design, options.significance)
      }
    }
    :known(files, wanted) => commands.latest_figures(request_for(files, wanted))
    :shear(files, wanted) => commands.shear(request_for(files, wanted))
    :unshear(files) => commands.unshear(request_for(files, Selection {}))
  }
}

fn report_error(exit_code: u8, message: Str) -> u8 {
  io.report(exit_code, "triangles: {system.unquoted_line(message)}")
}

// No option may be given twice.
fn read_command() -> Command {
  command = cli.read<Command>("triangles", reject_repeats: true)
  words = Env.args()
  options = words[..words.find_where(word => word == "--") else words.size]
  for flag in flags {
    if options.count(word => word == flag) > 1 {
      fail cli.invalid("triangles", "{system.unquoted_line(flag)} was given twice")
    }
  }

  command
}

fn main() -> u8 {
  command = read_command() catch e { return cli.report(e) }
  run(command) catch failure {
    return match failure {
      InputError(e) => report_error(1, e.message)
      io.Error(e) => report_error(2, "{e}")
    }
  }

  0
}
