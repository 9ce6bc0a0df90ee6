fn utc() -> Zone { Zone.new_utc() }

fn roster_mistakes(text: Str) -> List<Text> {
  _ = roster(text, utc()) catch e { return e.mistakes.map(each => "{each.line}: {each.message}") }
  []
}

test "a roster is read by its column names" {
  expect roster("post,end,start,badge,rate\nGate,06:00,1970-01-01 22:00,007,12\n", utc())
    == [Shift { badge: "007", name: "", post: "Gate", span: Span { start: 1320, end: 1800 } }]
}

test "a spreadsheet's export is read as it is" {
  text = "\u{feff}Badge; Time \r\n 7 ;1970-01-01 1:05\r\n;\r\n\r\n8;1970-01-01 00:00:59\r\n"
  expect punches(text, utc()) == [Punch { badge: "7", time: 65 }, Punch { badge: "8", time: 0 }]
}

test "a header with no rows is an empty list" { expect punches("badge,time\n", utc()).is_empty() }

test "every bad row is named" {
  text = """
    badge,post,start,end
    ,Gate,2027-01-04 06:00,14:00
    1,Gate,2027-01-04 06:00,14:00
    1,Gate,Monday,14:00
    1,Gate,2027-01-04 06:00,2027-01-04 06:00
    1,Gate,2027-01-04 06:00,25:00
    1,Gate
    """
  expect roster_mistakes(text) == [
    "2: the badge is blank",
    "4: the start 'Monday' isn't a date and time like 2027-01-04 06:00",
    "5: the end isn't after the start",
    "6: the end '25:00' isn't a date and time like 2027-01-04 06:00",
    "7: a row has a different number of cells than the header",
  ]
}

test "a line of spaces is a blank row, and extra columns may share a name" {
  text = each("badge,time\n7,1970-01-01 01:05\n  \n", "badge,time,x,x\n7,1970-01-01 01:05,,\n")
  expect punches(text, utc()) == [Punch { badge: "7", time: 65 }]
}

test "a short row doesn't hide the bad rows after it" {
  expect roster_mistakes("badge,post,start,end\n1,Gate\n,Gate,2027-01-04 06:00,14:00\n")
    == ["2: a row has a different number of cells than the header", "3: the badge is blank"]
}

test "a missing column is named" {
  expect roster_mistakes("badge,start,end\n1,2,3\n") == ["1: the header has no 'post' column"]
  expect punches("", utc()) fails BadFile { .. }
}

test "a column that's read can't be there twice" {
  extra = each("Start", "name,name")
  expect roster_mistakes("\nbadge,post,start,end,{extra}\n")
    == ["2: two columns have the same name"]
}

table Line     | cells: Str                        | is_bad: Bool {
  good         | "1,Gate,2027-01-04 06:00,14:00"   | false
  empty        | ""                                | false
  spaces       | "  "                              | false
  narrow_blank | ","                               | false
  wide_blank   | ", ,,,,"                          | false
  narrow       | "1,Gate"                          | true
  wide         | "1,Gate,2027-01-04 06:00,14:00,x" | true
  no_time      | "1,Gate,Monday,14:00"             | true
}

test "in any mix of rows, just the bad ones are named, or else just the good ones are read" (
  lines: List<Line>,
) {
  top = each("", " ", ",,,")
  text = "{top}\nbadge,post,start,end\n{lines.map(line => line.cells).join("\n")}"
  var bad = List<Text>()
  for at, line in lines {
    if line.is_bad { bad.push("{at + 3}") }
  }

  expect roster_mistakes(text).map(mistake => "{mistake.cut(':').0}") == bad
  if bad.is_empty() {
    expect roster(text, utc()).size == lines.count(line => line is :good)
  }
}

test "damaged input is read or refused, and never panics" (position: u16, new_byte: u8?) {
  var bytes = copy "badge,name,post,start,end\n1,\"A, B\",Gate,9999-12-31 22:00,23:00\n".bytes
  index = Int(position) % bytes.size
  if new_byte is some(byte) { bytes[index] = byte } else { bytes.truncate(index) }
  _ = roster_mistakes(bytes.utf8_lossy())
}
