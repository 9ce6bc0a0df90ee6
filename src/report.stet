// The report for the supervisor: how the week differed from the roster.
import unicode { Align }
import zone { Zone }
import ./account { Credit, ShiftId }
import ./corrections { unvoided_punches }
import ./lapses { Lapse }
import ./matching { Matched }
import ./posts { Post }
import ./spans { Minute, Span }
import ./times { duration }
import ./week { Person, PersonId, Slot, Week, ids_by_badge }

data Report { matched: read Matched, site: read Zone, grace: Size }

type Rows = List<List<Text>>

// Rows that are yet to be put in order of time.
type TimedRows = List<(Minute, List<Text>)>

pub fn text(matched: Matched, site: Zone, grace: Size) -> Text {
  report = Report { matched, site, grace }
  lapsed = lapses.find(matched, grace)
  surveyed = posts.survey(matched)
  findings = [
    section("Missing punches", report.missing_punches()),
    section("Likely swaps", report.likely_swaps()),
    section("Cover", report.cover()),
    section("Missed shifts", report.lapse_rows(lapsed.filter(lapse => lapse.kind is :missed))),
    section(
      "Late, early or away",
      report.lapse_rows(lapsed.filter(lapse => lapse.kind is not :missed)),
    ),
    section("Unscheduled work", report.unscheduled_work()),
    section("Empty posts", report.empty_spells(surveyed)),
    section("Double bookings on the roster", report.double_bookings()),
  ].join("")
  nothing = if findings.is_empty() { "\nNo differences from the roster to list.\n" } else { "" }
  corrections = section("Corrections", report.corrections())
  report.heading()
    + corrections
    + findings
    + nothing
    + post_totals(surveyed)
    + report.person_totals()
}

fn section(title: Str, rows: Rows) -> Text {
  if rows.is_empty() { "" } else { "\n{title}\n{indented_table(rows, [])}" }
}

fn indented_table(rows: Rows, alignments: [Align]) -> Text {
  unicode.format_table(rows, alignments).lines().map(line => "  {line.trim_end()}\n").join("")
}

fn in_time_order(rows: TimedRows) -> Rows {
  rows.sorted_by(((time, _)) => time).map(((_, row)) => row)
}

fn who(person: Person) -> Text {
  if person.name.is_empty() { person.badge } else { "{person.name} ({person.badge})" }
}

fn Report.when(self, span: Span) -> Text { times.friendly_span(span, @site) }

// Shows what each file covers, since an export that stops early looks like a lot of missed shifts.
fn Report.heading(self) -> Text {
  week = @matched.week
  edges = week.slots.map(slot => slot.span.start) + week.slots.map(slot => slot.span.end)
  punches = week.people.flat_map(person => person.clock)
  double_taps = week.people.sum(person => person.account.card.double_taps.size)
  "Roster:  {week.slots.size.with_noun("shift", "shifts")}{@period(edges)}\n"
    + "Clock:   {punches.size.with_noun("punch", "punches")}{@period(punches)}\n"
    + "Ignored: {double_taps.with_noun("double tap", "double taps")}\n"
}

fn Report.period(self, minutes: [Minute]) -> Text {
  first = minutes.min() else return ""
  last = minutes.max() else return ""
  ", {times.exact(first, @site)} to {times.exact(last, @site)}"
}

fn Report.corrections(self) -> Rows {
  var rows = List<(Int, List<Text>)>()
  people = @matched.week.people
  ids = ids_by_badge(people)
  for person in people {
    punched = unvoided_punches(person.clock, person.corrections)
    for each in person.corrections {
      done = match each.action {
        :void => "void"
        :mark(direction) if punched.has(each.time) => "marked {direction.label}"
        :mark(direction) => "added {direction.label}"
        :took(from) => "took from {who(people[ids[from]])}"
        :no_swap => "no-swap"
      }

      when = times.friendly(each.time, @site)
      rows.push((each.line, ["{each.line}.", when, who(person), done, each.reason]))
    }
  }

  rows.sorted_by(((line, _)) => line).map(((_, row)) => row)
}

fn Report.missing_punches(self) -> Rows {
  var rows = TimedRows()
  for person in @matched.week.people {
    for punch in person.account.card.unpaired {
      problem = match punch.missing {
        :exit => "clocked in, but no exit"
        :entry => "clocked out, but no entry"
        :either => "punched once, in or out"
      }

      rows.push((punch.time, [times.friendly(punch.time, @site), who(person), problem]))
    }
  }

  in_time_order(rows)
}

// Each swap takes two rows.
fn Report.likely_swaps(self) -> Rows {
  var rows = Rows()
  for at, swap in @matched.swaps.sorted_by(swap => swap.first) {
    rows.push(@swap_row("{at + 1}.", swap.first))
    rows.push(@swap_row("", swap.second))
  }

  rows
}

fn Report.swap_row(self, label: Str, shift: ShiftId) -> List<Text> {
  week = @matched.week
  slot = week.slots[shift]
  partner = @matched.traded_to[shift]
  worked = duration(spans.total(credited(week, partner, shift)))
  [
    label,
    @when(slot.span),
    slot.post,
    "{who(week.people[partner])} worked {worked} of it for {who(week.people[slot.owner])}",
  ]
}

fn credited(week: Week, person: PersonId, shift: ShiftId) -> List<Span> {
  credits = week.people[person].account.credits
  spans.merged(credits.filter(credit => credit.shift == shift).map(credit => credit.span))
}

// Each covered shift has a row, and then one for each piece of cover.
fn Report.cover(self) -> Rows {
  week = @matched.week
  var helpers = List.filled(week.slots.size, List<PersonId>())
  for id, person in week.people {
    for credit in person.account.credits {
      is_cover = @matched.basis(id, credit.shift) is :cover
      if is_cover and spans.total(credited(week, id, credit.shift)) > @grace {
        helpers[credit.shift].push_unique(id)
      }
    }
  }

  var rows = Rows()
  for shift, slot in week.slots {
    if helpers[shift].is_empty() { continue }
    kind = if helpers[shift].size > 1 { "split cover" } else { "cover" }
    rows.push([@when(slot.span), slot.post, "{kind} for {who(week.people[slot.owner])}"])
    var pieces = TimedRows()
    for id in helpers[shift] {
      for span in credited(week, id, shift) {
        hours = times.hours(span, @site)
        pieces.push(
          (span.start, ["", "", "  {hours} {who(week.people[id])}, {duration(span.length())}"])
        )
      }
    }

    rows.append(in_time_order(pieces))
  }

  rows
}

fn Report.lapse_rows(self, lapsed: [Lapse]) -> Rows {
  week = @matched.week
  lapsed.map(lapse => {
    slot = week.slots[lapse.shift]
    length = duration(lapse.span.length())
    what = match lapse.kind {
      :missed => shortfall(slot)
      :late => "{length} late, in at {times.time_of_day(lapse.span.end, @site)}"
      :left_early => "left {length} early, at {times.time_of_day(lapse.span.start, @site)}"
      :away => "away for {length}, {times.hours(lapse.span, @site)}"
    }

    [@when(slot.span), slot.post, who(week.people[lapse.person]), what]
  })
}

fn shortfall(slot: Slot) -> Text {
  open = spans.total(slot.open)
  if open == 0 { return "covered" }
  if open == slot.span.length() { "not covered" } else { "{duration(open)} not covered" }
}

fn Report.double_bookings(self) -> Rows {
  week = @matched.week
  lapses.double_bookings(@matched).sorted_by(clash => clash.first).map(clash => {
    first = week.slots[clash.first]
    second = week.slots[clash.second]
    other = "also due at {second.post}, {@when(second.span)}"
    [@when(first.span), first.post, who(week.people[first.owner]), other]
  })
}

fn Report.unscheduled_work(self) -> Rows {
  var rows = TimedRows()
  for person in @matched.week.people {
    credits = person.account.credits_with_margins()
    for span in spans.merged(person.account.spare) {
      if span.length() <= @grace { continue }
      note = unscheduled_note(@matched.week, person, credits, span)
      rows.push((span.start, [@when(span), who(person), duration(span.length()), note]))
    }
  }

  in_time_order(rows)
}

fn unscheduled_note(week: Week, person: Person, credits: [Credit], span: Span) -> Text {
  for credit in credits {
    if credit.span.end == span.start { return "stayed on after {week.slots[credit.shift].post}" }
    if credit.span.start == span.end { return "came early for {week.slots[credit.shift].post}" }
  }

  if person.shifts.is_empty() { "not on the roster" } else { "" }
}

fn Report.empty_spells(self, surveyed: [Post]) -> Rows {
  var rows = TimedRows()
  for post in surveyed {
    for (spells, verdict) in [
      (post.empty, "empty"),
      (post.unconfirmed, "unconfirmed: a punch is missing"),
    ] {
      for span in spells.filter(span => span.length() > @grace) {
        rows.push((span.start, [@when(span), post.name, duration(span.length()), verdict]))
      }
    }
  }

  in_time_order(rows)
}

fn amount_cell(minutes: Int) -> Text {
  if minutes == 0 { "-" } else { duration(minutes) }
}

// The totals include the spells that were too short to list.
fn post_totals(surveyed: [Post]) -> Text {
  var rows: Rows = [["", "Empty", "Unconfirmed"]]
  for post in surveyed {
    rows.push([
      post.name,
      amount_cell(spans.total(post.empty)),
      amount_cell(spans.total(post.unconfirmed)),
    ])
  }

  "\nTotals by post\n{indented_table(rows, [:left, :right, :right])}"
}

fn Report.person_totals(self) -> Text {
  week = @matched.week
  var rows: Rows = [["", "Rostered", "Worked", "Own shifts", "Others'", "Unscheduled"]]
  for id, person in week.people {
    account = person.account
    credits = account.credits_with_margins()
    own = credits.filter(credit => week.slots[credit.shift].owner == id)
    others = credits.filter(credit => week.slots[credit.shift].owner != id)
    minutes = [
      person.shifts.sum(shift => week.slots[shift].span.length()),
      spans.total(account.card.stretches),
      own.sum(credit => credit.span.length()),
      others.sum(credit => credit.span.length()),
      spans.total(account.spare),
    ]
    var row: List<Text> = [who(person)]
    for amount in minutes { row.push(amount_cell(amount)) }

    unpaired = account.card.unpaired.size
    if unpaired > 0 {
      row.push(unpaired.with_noun("punch missing", "punches missing"))
    }

    rows.push(row)
  }

  "\nTotals by person\n{indented_table(rows, [:left, :right, :right, :right, :right, :right])}"
}
