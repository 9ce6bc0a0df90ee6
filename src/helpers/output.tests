// Reads back what's printed.
import zone { Zone }
import ../matching { Matched }
import ../report
import ../timesheet

// The rows under one of the report's titles, without the spaces that line them up.
pub fn rows_under(title: Str, shown: Str) -> List<Text> {
  (_, some(rest)) = shown.cut_text("\n{title}\n") else return []
  rest.cut_text("\n\n").0.lines().map(line => line.words().list().join(" "))
}

// What's printed about the week itself: the cells of the timesheet without the corrections' line
// numbers, and the sections of the report after its heading and its list of corrections.
pub data Findings { timesheet: List<List<Text>>, sections: List<Text> }

pub fn findings(matched: Matched) -> Findings {
  sections = report.text(matched, Zone.new_utc(), 5).split_text("\n\n").map(section => "{section}")
  Findings {
    timesheet: cells_of(timesheet.text(matched, Zone.new_utc())),
    sections: sections[1..].filter(section => not section.starts_with("Corrections\n")),
  }
}

// This is only for CSV that has no quotes.
pub fn cells_of(shown: Str) -> List<List<Text>> {
  shown.lines().map(line => line.split(',').map(cell => "{cell}"))
}
