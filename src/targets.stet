// What there is in the roster and the clock's file for corrections to refer to. Each correction
// uses up its target, so that no two of them can contradict each other.
import ./corrections { Action }
import ./input { BadRow, Punch, Shift }
import ./spans { Minute }

// A badge and a time.
type Key = (Text, Minute)

pub type Targets { badges: Set<Text>, punches_left: Map<Key, Int>, marked: Set<Key> = Set() }

pub fn Targets.new(roster: [Shift], punches: [Punch]) -> Targets {
  var badges = Set.of(roster.map(shift => shift.badge)), punches_left = Map<Key, Int>()
  for punch in punches {
    badges.add(punch.badge)
    punches_left.increment((punch.badge, punch.time))
  }

  Targets { badges, punches_left }
}

// Fails if the correction can't be obeyed along with the earlier ones.
pub fn Targets.admit(edit self, badge: Str, action: Action, time: Minute) {
  if not @badges.has(badge) {
    refuse("the badge '{badge}' is in neither the roster nor the punches")
  }

  match action {
    :void => @strike_punch((badge, time))
    :mark(_) => @mark_minute((badge, time))
  }
}

fn Targets.strike_punch(edit self, key: Key) {
  edit left = @punches_left.get_or_insert(key, 0)
  if left == 0 {
    refuse("badge '{key.0}' has no punch left to void in that minute")
  }

  left -= 1
}

fn Targets.mark_minute(edit self, key: Key) {
  if @marked.has(key) {
    refuse("badge '{key.0}' already has an in or an out in that minute")
  }

  @marked.add(key)
}

fn refuse(take message: Text) { fail BadRow { message } }
