// What there is in the roster and the clock's file for corrections to refer to. Each correction
// uses up its target, so that no two of them can contradict each other.
import ./corrections { Action }
import ./input { BadRow, Punch, Shift }
import ./spans { Minute }

// A badge and a time.
type Key = (Text, Minute)

pub type Targets {
  badges: Set<Text>,
  punches_left: Map<Key, Int>,
  shifts: Map<Key, Int>,
  marked: Set<Key> = Set(),
  named: Set<Key> = Set(),
}

pub fn Targets.new(roster: [Shift], punches: [Punch]) -> Targets {
  var badges = Set<Text>(), punches_left = Map<Key, Int>(), shifts = Map<Key, Int>()
  for shift in roster {
    badges.add(shift.badge)
    shifts.increment((shift.badge, shift.span.start))
  }

  for punch in punches {
    badges.add(punch.badge)
    punches_left.increment((punch.badge, punch.time))
  }

  Targets { badges, punches_left, shifts }
}

// Fails if the correction can't be obeyed along with the earlier ones.
pub fn Targets.admit(edit self, badge: Str, action: Action, time: Minute) {
  // A `took` names its shift whoever it's for.
  if action is :took(from) { @name_shift((from, time)) }
  if not @badges.has(badge) {
    refuse("the badge '{badge}' is in neither the roster nor the punches")
  }

  match action {
    :void => @strike_punch((badge, time))
    :mark(_) => @mark_minute((badge, time))
    :took(from) => if from == badge { refuse("nobody can take a shift from themselves") }
    :no_swap => @name_shift((badge, time))
  }
}

fn Targets.strike_punch(edit self, key: Key) {
  edit left = @punches_left.get_or_insert(key, 0)
  if left == 0 {
    refuse("badge '{key.0}' has no punch left to void in that minute")
  }

  left -= 1
}

fn Targets.mark_minute(edit self, key: Key) {
  if @marked.has(key) {
    refuse("badge '{key.0}' already has an in or an out in that minute")
  }

  @marked.add(key)
}

fn Targets.name_shift(edit self, key: Key) {
  count = @shifts.get(key) else 0
  if count == 0 {
    refuse("the roster has no shift for badge '{key.0}' that starts then")
  }

  if count > 1 {
    refuse("the roster has {count} shifts for badge '{key.0}' that start then")
  }

  if @named.has(key) { refuse("an earlier row names the same shift") }
  @named.add(key)
}

fn refuse(take message: Text) { fail BadRow { message } }
