// What the supervisor knows that the roster and the clock don't show, and how it changes them.
import ./input { Shift }
import ./spans { Minute }
import ./timecard { Direction, Mark }

pub type Action =
  | void              // strikes out one of the clock's punches
  | mark(Direction)   // `in` or `out`, which adds a punch if the clock has none left in that minute
  | took(from: Text)  // makes that badge's shift the person's own
  | no_swap

// `line` is its line in the file, which is how the output refers to it.
pub data Correction { line: Int, badge: Text, action: Action, time: Minute, reason: Text }

// The badge and the start of the roster's shift that this is about, if it's about one.
fn Correction.named_shift(self) -> (Text, Minute)? {
  match @action {
    :took(from) => (from, @time)
    :no_swap => (@badge, @time)
    :void | :mark(_) => none
  }
}

// Gives each shift that a correction names to that correction's person, and settles it.
pub fn corrected_roster(roster: [Shift], corrections: [Correction]) -> List<Shift> {
  var by_shift = Map<(Text, Minute), Correction>()
  for correction in corrections {
    if correction.named_shift() is some(key) { by_shift[key] = correction }
  }

  roster.map(shift => {
    correction = by_shift.get((shift.badge, shift.span.start)) else return shift
    Shift { ..shift, badge: correction.badge, settled_by: correction.line }
  })
}

// Here and below, the punches and the corrections are all one person's.
pub fn unvoided_punches(clock: [Minute], corrections: [Correction]) -> List<Minute> {
  var punches = copy clock
  for correction in corrections {
    if correction.action is :void {
      _ = punches.remove(punches.find(correction.time) else panic("each void has a punch left"))
    }
  }

  punches
}

pub fn corrected_punches(clock: [Minute], corrections: [Correction]) -> List<Minute> {
  var punches = unvoided_punches(clock, corrections)
  for correction in corrections {
    if correction.action is :mark(_) { punches.push_unique(correction.time) }
  }

  punches.sorted()
}

pub fn marks_of(corrections: [Correction]) -> List<Mark> {
  corrections.filter_map(each => if each.action is :mark(direction) {
    Mark { time: each.time, direction }
  } else {
    none
  })
}
