// Runs the real main on a simulated machine, with files that are written in a few words.
import server/scenarios { run_command, write_file }
import ../main

pub fn with_tool(scene: fn()) { scenarios.run(main.main, autostart: false, scene) }

pub const ann_at_desk = "101,Ann,Desk,2027-01-04 09:00,17:00"
pub const ann_at_gate = "101,Ann,Gate,2027-01-04 06:00,14:00"

pub const double_shift: [Str] = [
  "101,Ann,Gate,2027-01-04 06:00,14:00",
  "101,Ann,Desk,2027-01-04 14:00,22:00",
]

pub const days_and_nights: [Str] = [
  "101,Ann,Ward,2027-01-04 07:00,19:00",
  "101,Ann,Ward,2027-01-05 07:00,19:00",
  "102,Bob,Ward,2027-01-04 19:00,07:00",
  "102,Bob,Ward,2027-01-05 19:00,07:00",
]

// A shift is a roster row, and punches are written as "101 08:58 12:00". They're on 4 January,
// until a word such as "5:" gives another day.
pub fn write_week(shifts: [Str], taps: [Str]) {
  roster_text = "badge,name,post,start,end\n{shifts.join("\n")}\n"
  var punches_text = "badge,time\n"
  for line in taps {
    (badge, some(times)) = line.cut(' ') else panic("punches follow a badge")
    var day = "4"
    for word in times.words() {
      if word.strip_suffix(":") is some(next) {
        day = next
      } else {
        punches_text.add("{badge},2027-01-{day.pad_start(2, '0')} {word}\n")
      }
    }
  }

  write_file("roster.csv", roster_text)
  write_file("punches.csv", punches_text)
}

// Returns what the command prints for these shifts and punches.
pub fn run_week(shifts: [Str], taps: [Str], options: Str = "") -> Text {
  write_week(shifts, taps)
  ran = run_command("roster.csv punches.csv --zone UTC {options}")
  expect ran.exit_code == 0 and ran.stderr == ""
  ran.stdout
}

pub fn timesheet_of(rows: [Str]) -> Text {
  "badge,name,kind,start,end,minutes,post,rostered_badge,unpaired_punch\n{rows.join("\n")}\n"
}

// The header for corrections that include a `took`.
pub const with_from = "badge,action,time,from,reason"

pub fn write_corrections(rows: [Str], header: Str = "badge,action,time,reason") {
  write_file("corrections.csv", "{header}\n{rows.join("\n")}\n")
}

// The option that reads what `write_corrections` wrote.
pub const corrected = "--corrections corrections.csv"

pub fn corrected_timesheet(rows: [Str]) -> Text {
  "badge,name,kind,start,end,minutes,post,rostered_badge,unpaired_punch,corrections\n"
    + rows.map(row => "{row}\n").join("")
}
