// shifts ROSTER PUNCHES
//
// Reads the two files and any corrections, and prints how the week differed from the roster.
import cli
import io
import printf
import system
import tzdata
import zone { Zone }
import ./corrections { Correction }
import ./input { BadFile }
import ./matching
import ./report
import ./settings { Settings }
import ./targets { Targets }
import ./timesheet

// Rebuilds worked shifts from clock punches, and shows how they differed from the roster.
// ROSTER is CSV with the columns badge, post, start, end and, if you like, name.
// PUNCHES is CSV with the columns badge and time. Times look like 2027-01-04 06:00.
// Corrections are CSV with the columns badge, action, time, reason and, for took, from.
// The actions are void, in, out, took and no-swap.
data Options {
  roster: cli.File,
  punches: cli.File,
  corrections: cli.File?,  // settle the week with what really happened
  timesheet: Bool,  // print the rebuilt work as CSV, in place of the report
  zone: Text?,  // the site's time zone, such as Europe/Berlin, if it isn't this computer's
  grace: Size = 5,  // don't list differences this short
  margin: Size = 0,  // count work at most this far before or after a shift as part of it
  double_tap: Size = 5,  // a punch this soon after another may be a double tap
  longest: Hours = 18,  // the longest stretch to believe, unless the roster has one like it
}

type Hours = u16 where it > 0

Options is cli.Cli {
  roster as "ROSTER",
  punches as "PUNCHES",
  corrections as "--corrections FILE",
  zone as "--zone NAME",
  grace as "--grace MINUTES",
  margin as "--margin MINUTES",
  double_tap as "--double-tap MINUTES",
  longest as "--longest HOURS"
}

type Failure = bad_rows(List<Text>) | cannot_start(Text) | output_lost(Text)

fn site_zone(name: Text?) -> Zone {
  if name is some(given) {
    return tzdata.load(given)
      else fail Failure.cannot_start("there's no time zone called '{given}'")
  }

  zone.local(system.time_zone()) catch _ {
    fail Failure.cannot_start("this computer's time zone is unknown, so give one with --zone")
  }
}

fn read(file: cli.File) -> Text {
  io.read_text(file.path()) catch e { fail Failure.cannot_start(e.unquoted()) }
}

fn bad_rows(file: cli.File, bad: BadFile) -> Failure {
  :bad_rows(bad.mistakes.map(mistake => "{file.text()}:{mistake.line}: {mistake.message}"))
}

fn run(options: Options) {
  site = site_zone(options.zone)
  roster_text = read(options.roster)
  punches_text = read(options.punches)
  corrections_text = if options.corrections is some(file) { read(file) } else { "" }
  roster = input.roster(roster_text, site) catch e { fail bad_rows(options.roster, e) }
  punches = input.punches(punches_text, site) catch e { fail bad_rows(options.punches, e) }
  var corrections = List<Correction>()
  if options.corrections is some(file) {
    corrections = input.correction_list(corrections_text, site, Targets(roster, punches)) catch e {
      fail bad_rows(file, e)
    }
  }

  settings = Settings {
    double_tap: options.double_tap,
    longest: Int(options.longest) * 60,
    margin: options.margin,
  }

  matched = matching.reconcile(roster, punches, settings, corrections)
  output = if options.timesheet {
    timesheet.text(matched, site, with_corrections: options.corrections is not none)
  } else {
    report.text(matched, site, options.grace)
  }

  io.with_stdout(add => add(output)) catch e {
    fail Failure.output_lost("the output is incomplete: {e.text()}")
  }
}

fn complain(exit_code: u8, messages: [Text]) -> u8 {
  for message in messages {
    io.print_error("shifts: {printf.replace_control_chars(message)}")
  }

  exit_code
}

fn main() -> u8 {
  options = cli.read<Options>("shifts") catch e { return cli.report(e) }
  run(options) catch failure {
    return match failure {
      :bad_rows(messages) => complain(1, messages)
      :cannot_start(message) => complain(2, [message])
      :output_lost(message) => complain(3, [message])
    }
  }

  0
}
