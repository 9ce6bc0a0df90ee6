// Reads the roster, the clock's punches and the corrections from CSV. A row that's skipped could be
// somebody's pay, so one bad row refuses the whole file.
import csv
import unicode
import zone { Zone }
import ./corrections { Action, Correction }
import ./spans { Minute, Span }
import ./targets { Targets }
import ./times

// `name` is empty if the roster doesn't give one.
pub data Shift { badge: Text, name: Text, post: Text, span: Span }
pub data Punch { badge: Text, time: Minute }

pub data Mistake { line: Int, message: Text }

// Holds every mistake that was found, so that they can all be mended in one go.
pub data BadFile { mistakes: List<Mistake> }

pub data BadRow { message: Text }

data Row { line: Int, names: [Text], cells: [Text] } where names.size == cells.size

fn Row.get(self, column: Str) -> Str? { @cells[try @names.find_where(name => name == column)] }

// The columns are badge, post, start and end, and name if there is one.
pub fn roster(text: Str, site: Zone) -> List<Shift> {
  var shifts = List<Shift>()
  each_row(
    text,
    ["badge", "post", "start", "end"],
    ["name"],
    row => shifts.push(read_shift(row, site)),
  )
  shifts
}

// The columns are badge and time.
pub fn punches(text: Str, site: Zone) -> List<Punch> {
  var found = List<Punch>()
  each_row(text, ["badge", "time"], [], row => found.push(read_punch(row, site)))
  found
}

// The columns are badge, action, time and reason, and from if there is one.
pub fn correction_list(text: Str, site: Zone, take targets: Targets) -> List<Correction> {
  var found = List<Correction>()
  each_row(
    text,
    ["badge", "action", "time", "reason"],
    ["from"],
    row => found.push(read_correction(row, site, edit targets)),
  )
  found
}

fn read_shift(row: Row, site: Zone) -> Shift {
  badge = cell(row, "badge")
  post = cell(row, "post")
  start = time_cell(row, "start", site)
  end_text = cell(row, "end")
  end = times.parse_end(end_text, start, site) catch e { fail bad_time("end", end_text, e) }
  if end <= start { fail BadRow { message: "the end isn't after the start" } }
  Shift { badge, name: unicode.trim(row.get("name") else ""), post, span: Span { start, end } }
}

fn read_punch(row: Row, site: Zone) -> Punch {
  Punch { badge: cell(row, "badge"), time: time_cell(row, "time", site) }
}

fn read_correction(row: Row, site: Zone, edit targets: Targets) -> Correction {
  badge = cell(row, "badge")
  action = read_action(row)
  time = time_cell(row, "time", site)

  // A row uses up its target even with no reason, so that a later clash is named in the same run.
  targets.admit(badge, action, time)
  Correction { line: row.line, badge, action, time, reason: cell(row, "reason") }
}

fn read_action(row: Row) -> Action {
  word = cell(row, "action")
  match word {
    "void" => :void
    "in" => :mark(:entry)
    "out" => :mark(:exit)
    "took" => {
      from = unicode.trim(row.get("from") else "")
      if from.is_empty() {
        fail BadRow { message: "took needs a badge in the 'from' column" }
      }

      :took(from)
    }
    "no-swap" => :no_swap
    else => fail BadRow { message: "the action '{word}' isn't void, in, out, took or no-swap" }
  }
}

fn cell(row: Row, column: Str) -> Text {
  value = unicode.trim(row.get(column) else panic("each_row checked the header"))
  if value.is_empty() { fail BadRow { message: "the {column} is blank" } }
  value
}

fn time_cell(row: Row, column: Str, site: Zone) -> Minute {
  text = cell(row, column)
  times.parse(text, site) catch e { fail bad_time(column, text, e) }
}

fn bad_time(column: Str, text: Str, error: times.TimeError) -> BadRow {
  BadRow { message: "the {column} '{text}' {error.advice}" }
}

fn each_row(text: Str, required: [Str], optional: [Str], handle: fn(Row) fails BadRow) {
  var mistakes = List<Mistake>()
  {
    var reader = csv.reader(text, csv.guess_separator(text))
    var names = List<Text>()
    if next_filled_row(edit reader) {
      names = reader.row.map(name => unicode.trim(name).lower_ascii())
    }

    for message in header_problems(names, required, optional) {
      mistakes.push(Mistake { line: reader.line, message })
    }

    has_columns = mistakes.is_empty()
    while has_columns and next_filled_row(edit reader) {
      {
        if reader.row.size != names.size {
          fail BadRow { message: "a row has a different number of cells than the header" }
        }

        handle(Row { line: reader.line, names, cells: reader.row })
      } catch e {
        mistakes.push(Mistake { line: reader.line, message: e.message })
      }
    }
  } catch e {
    mistakes.push(Mistake { line: e.line, message: "{e.kind.message()}" })
  }

  if not mistakes.is_empty() { fail BadFile { mistakes } }
}

// Spreadsheets save their unused rows as bare separators.
fn next_filled_row(edit reader: csv.Reader) -> Bool {
  while reader.next() {
    if not reader.row.all(value => value.is_blank()) { return true }
  }

  false
}

fn header_problems(names: [Text], required: [Str], optional: [Str]) -> List<Text> {
  var problems = List<Text>()
  for column in required {
    if not names.any(name => name == column) {
      problems.push("the header has no '{column}' column")
    }
  }

  used = names.filter(name => required.has(name) or optional.has(name))
  if Set.of(used).size < used.size { problems.push("two columns have the same name") }
  problems
}
