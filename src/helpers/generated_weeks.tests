// Small crowded weeks where anything can happen, for the tests that generate their inputs.
import ../input { Punch, Shift }
import ../matching { Matched }
import ../settings { Settings }
import ../spans { Span }
import ../week { Person }

pub type Badge = ann | bob | cy
pub type Place = gate | desk
pub type Block = Int where 0 <= it <= 11  // four hours each
pub type Blocks = Int where 1 <= it <= 3

pub table Slip | minutes: Int {
  exact        | 0
  early        | -10
  tap          | 2
  late         | 45
}

pub table Lunch | minutes: Int {
  short         | 30
  long          | 90
}

pub type Forgotten = nothing | entry | lunch_out | lunch_in | exit

pub type Event =
  | roster(Badge, Place, Block, Blocks)
  | work(Badge, Block, Blocks, Slip, Slip)
  | punch(Badge, Block, Slip)
  | trade(Badge, Badge, Block, Block)
  | trade_days_for_nights(Badge, Badge, Slip)  // two 12-hour shifts each
  | day(Badge, Place, Block, Blocks, Slip, Lunch, Forgotten)  // rostered, and worked with a lunch
  | trade_with_lunch(Badge, Badge, Block, Block, Lunch, Forgotten)  // the first of them may forget

pub data Files { roster: List<Shift> = [], punches: List<Punch> = [] }

fn Files.add_shift(edit self, badge: Badge, place: Place, first: Int, blocks: Int) {
  span = Span { start: first * 240, end: (first + blocks) * 240 }
  @roster.push(Shift { badge: badge.name, name: "", post: place.name, span })
}

fn Files.add_punch(edit self, badge: Badge, block: Int, slip: Slip = :exact) {
  @punches.push(Punch { badge: badge.name, time: block * 240 + slip.minutes })
}

fn Files.add_work_with_lunch(
  edit self,
  badge: Badge,
  first: Int,
  blocks: Int,
  slip: Slip,
  lunch: Lunch,
  forgotten: Forgotten,
) {
  middle = first * 240 + blocks * 120
  for (which, time) in [
    (Forgotten.entry, first * 240 + slip.minutes),
    (Forgotten.lunch_out, middle),
    (Forgotten.lunch_in, middle + lunch.minutes),
    (Forgotten.exit, (first + blocks) * 240),
  ] {
    if which != forgotten { @punches.push(Punch { badge: badge.name, time }) }
  }
}

pub fn files_of(events: [Event]) -> Files {
  var files = Files {}
  for event in events.first_items(12) {
    match event {
      :roster(badge, place, first, blocks) => files.add_shift(badge, place, first, blocks)
      :work(badge, first, blocks, arrival, departure) => {
        files.add_punch(badge, first, arrival)
        files.add_punch(badge, first + blocks, departure)
      }
      :punch(badge, block, slip) => files.add_punch(badge, block, slip)
      :trade(one, other, first, second) => {
        for (owner, worker, block) in [(one, other, first), (other, one, second)] {
          files.add_shift(owner, :gate, block, 2)
          files.add_punch(worker, block)
          files.add_punch(worker, block + 2)
        }
      }
      :trade_days_for_nights(one, other, arrival) => {
        for (owner, worker, block) in [
          (one, other, 0),
          (other, one, 3),
          (one, other, 6),
          (other, one, 9),
        ] {
          files.add_shift(owner, :gate, block, 3)
          files.add_punch(worker, block, arrival)
          files.add_punch(worker, block + 3)
        }
      }
      :day(badge, place, first, blocks, arrival, lunch, forgotten) => {
        files.add_shift(badge, place, first, blocks)
        files.add_work_with_lunch(badge, first, blocks, arrival, lunch, forgotten)
      }
      :trade_with_lunch(one, other, first, second, lunch, forgotten) => {
        files.add_shift(one, :gate, first, 2)
        files.add_shift(other, :gate, second, 2)
        files.add_work_with_lunch(one, second, 2, :exact, lunch, forgotten)
        files.add_work_with_lunch(other, first, 2, :late, lunch, :nothing)
      }
    }
  }

  files
}

pub fn Files.matched(self, settings: Settings = Settings {}) -> Matched {
  matching.reconcile(@roster, @punches, settings)
}

pub fn holds(span: Span, minute: Int) -> Bool { span.start <= minute < span.end }

// Every edge in these weeks is at one of these minutes, so they stand for all the rest.
pub fn Files.sample_minutes(self) -> List<Int> {
  usual = List
    .filled_by(15, block => block)
    .flat_map(block => Slip.all.map(slip => block * 240 + slip.minutes))
  Set.of(usual + @punches.map(punch => Int(punch.time))).keys()
}

pub fn count_minutes(span: Span, is_counted: fn(Int) -> Bool) -> Int {
  var count = 0
  for minute in span.start..span.end {
    if is_counted(minute) { count += 1 }
  }

  count
}

pub fn is_clocked_in(person: Person, minute: Int) -> Bool {
  person.account.card.stretches.any(stretch => holds(stretch, minute))
}

// The unbroken spells of minutes in the span that pass the test.
pub fn spells(span: Span, is_wanted: fn(Int) -> Bool) -> List<Span> {
  var found = List<Span>()
  for minute in span.start..span.end {
    if not is_wanted(minute) { continue }
    if edit found.last_where(spell => spell.end == minute) is some(last) {
      last.end = minute + 1
    } else {
      found.push(Span { start: minute, end: minute + 1 })
    }
  }

  found
}
