import ./helpers/shorthand { minutes, span, span_list }
import ./timecard { Role }

fn unknown(shift: Str, punches: Str, roles: [Role], longest: Size = 18 * 60) -> List<Span> {
  possibly_worked(doubts(Timecard(minutes(punches), roles)), span(shift), span(shift), longest)
}

test "a missing punch leaves the time on its side unknown, as far as the next punch" {
  expect unknown("6-14", "6:20", [:unpaired(:exit)]) == span_list("6:20-14")
  expect unknown("6-14", "13:45", [:unpaired(:entry)]) == span_list("6-13:45")
  expect unknown("6-14", "6 10 14", [:unpaired(:exit), :entry, :exit]) == span_list("6-10")
  expect unknown("6-14", "6 10 10:30", [:entry, :exit, :unpaired(:either)]) == span_list("10-14")
}

test "a lone punch is near a shift for two hours on either side, however short the longest stretch" {
  expect unknown("6-14", "4 10 14", [:unpaired(:either), :entry, :exit], 60) == span_list("6-10")
  expect unknown("6-14", "3:59 10 14", [:unpaired(:either), :entry, :exit], 60).is_empty()
  expect unknown("6-14", "6 10 16", [:entry, :exit, :unpaired(:either)], 60) == span_list("10-14")
  expect unknown("6-14", "6 10 16:01", [:entry, :exit, :unpaired(:either)], 60).is_empty()
}

test "a distant punch leaves a shift unknown only if one stretch could hold both" {
  expect unknown("6-14", "22", [:unpaired(:either)]) == span_list("6-14")
  expect unknown("6-14", "25", [:unpaired(:either)]).is_empty()
  expect unknown("30-38", "14", [:unpaired(:exit)]).is_empty()
  roles: [Role] = [:unpaired(:either), :entry, :exit]
  expect unknown("30-38", each("20 30:30 38", "22 30:30 38"), roles) == span_list("30-30:30")
  expect unknown("30-38", "19:59 30:30 38", roles).is_empty()
}

test "absences leave out what was worked and what's unknown" {
  expect absences(span("6-14"), span_list("6:20-10"), span_list("11-14"))
    == span_list("6-6:20 10-11")
}

test "a shift is missed unless the person came for it" {
  expect is_missed(span("14-22"), [], [])
  expect is_missed(span("14-22"), span_list("6-15:59"), [])
  expect not is_missed(span("14-22"), span_list("6-16"), [])
  expect not is_missed(span("14-22"), span_list("14-14:30"), [])
  expect not is_missed(span("14-22"), [], span_list("14-22"))
}
