import ./helpers/shorthand { reconciled, show_minute, show_span }
import ./helpers/generated_weeks { holds }

// Unconfirmed time has a ? after it.
fn gaps(roster: [Str], punches: [Str], corrections: [Str] = []) -> List<Text> {
  survey(reconciled(roster, punches, corrections)).flat_map(
    post => post.empty.map(span => "{post.name} {show_span(span)}")
      + post.unconfirmed.map(span => "{post.name} {show_span(span)}?")
  )
}

test "a gap across a handover is one spell" {
  expect gaps(["ann gate 6-14", "bob gate 14-22"], ["ann 6 13:50", "bob 14:20 22"])
    == ["gate 13:50-14:20"]
}

test "a post isn't empty when nobody is due, or while anybody is there" {
  expect gaps(["ann gate 6-10", "ann gate 16-20"], ["ann 6 10 16 20"]).is_empty()
  expect gaps(["ann gate 6-14", "bob gate 6-14"], ["ann 6 10 10:30 14"]) == ["gate 10-10:30"]
  expect gaps(["ann gate 6-14"], ["bob 6 10", "cy 10:15 14"]) == ["gate 10-10:15"]
}

test "a double booking leaves one of its posts empty" {
  expect gaps(["ann desk 6-14", "ann gate 6-14"], ["ann 6 14"]) == ["gate 6-14"]
}

test "time after a lone entry is unconfirmed, and time before it is empty" {
  expect gaps(["ann gate 6-14"], ["ann 6:20"]) == ["gate 6-6:20", "gate 6:20-14?"]
}

test "a stray punch may have been cover" {
  expect gaps(["ann gate 6-14", "ann gate 30-38"], ["bob 6"]) == ["gate 30-38", "gate 6-14?"]
  expect gaps(["ann gate 6-14", "bob desk 6-14"], ["bob 6"]) == ["desk 6-14?", "gate 6-14"]
}

test "one stray punch doesn't explain two days" {
  roster: [Str] = ["ann gate 6-18", "bob gate 18-30", "ann gate 30-42", "bob gate 42-54"]
  expect gaps(roster, ["zed 6"]) == ["gate 24-54", "gate 6-24?"]
}

test "a lone punch just before one's own shift isn't a stray" {
  expect gaps(["ann gate 6-14", "bob desk 6-14"], ["bob 5:50"]) == ["desk 6-14?", "gate 6-14"]
}

test "a lone in or out may have been cover, on the side where its partner is missing" {
  expect gaps(["ann gate 6-14"], ["bob 10"], ["bob in 10"]) == ["gate 6-10", "gate 10-14?"]
  expect gaps(["ann gate 6-14"], ["bob 10"], ["bob out 10"]) == ["gate 10-14", "gate 6-10?"]
}

test "a lone in is a stray just after one's own shift, but not just before it" {
  roster: [Str] = ["ann gate 6-22", "bob desk 6-14"]
  expect gaps(roster, [], ["bob in 5:50"]) == ["desk 6-14?", "gate 6-22"]
  expect gaps(roster, ["bob 6 14"], ["bob in 15"]) == ["gate 6-15", "gate 15-22?"]
}

test "a swapped shift isn't empty while a punch of the partner's is missing" {
  roster: [Str] = ["ann gate 14-22", "bob desk 22-24", "bob gate 54-62"]
  expect gaps(roster, ["bob 14 19 24", "ann 54 62"]) == ["desk 22-24?", "gate 19-22?"]
}

type ShiftHours = Int where 4 <= it <= 24
type WeekMinute = Int where 0 <= it <= 144 * 60

test "a stray punch leaves unconfirmed all that it could have covered, and nothing days away" (
  hours: ShiftHours,
  stray: WeekMinute,
  other: WeekMinute,
) {
  lines = List.filled_by(6, at => "p{at} gate {at * hours}-{(at + 1) * hours}")
  roster = lines.map(line => line[..])
  post = survey(reconciled(roster, ["zed {show_minute(stray)}"]))[0]

  // Nobody works longer than 18 hours, or than a shift and two hours at each end.
  if (other - stray).abs() > max(18, hours + 4) * 60 {
    expect not post.unconfirmed.any(span => holds(span, other))
  }

  // Whatever the missing punch turns out to be, what was called empty stays so. That's only
  // promised for a stray within two hours of the gap.
  for partner in [other, stray + hours * 60] {
    mended = survey(reconciled(roster, ["zed {show_minute(stray)} {show_minute(partner)}"]))[0]
    if stray <= (6 * hours + 2) * 60 {
      expect spans.without(post.empty, mended.empty + mended.unconfirmed).is_empty()
    }
  }
}
