// What the supervisor knows that the roster and the clock don't show, and how it changes them.
import ./spans { Minute }
import ./timecard { Direction, Mark }

pub type Action =
  | void             // strikes out one of the clock's punches
  | mark(Direction)  // `in` or `out`, which adds a punch if the clock has none left in that minute

// `line` is its line in the file, which is how the output refers to it.
pub data Correction { line: Int, badge: Text, action: Action, time: Minute, reason: Text }

// Here and below, the punches and the corrections are all one person's.
pub fn unvoided_punches(clock: [Minute], corrections: [Correction]) -> List<Minute> {
  var punches = copy clock
  for correction in corrections {
    if correction.action is :void {
      _ = punches.remove(punches.find(correction.time) else panic("each void has a punch left"))
    }
  }

  punches
}

pub fn corrected_punches(clock: [Minute], corrections: [Correction]) -> List<Minute> {
  var punches = unvoided_punches(clock, corrections)
  for correction in corrections {
    if correction.action is :mark(_) { punches.push_unique(correction.time) }
  }

  punches.sorted()
}

pub fn marks_of(corrections: [Correction]) -> List<Mark> {
  corrections.filter_map(each => if each.action is :mark(direction) {
    Mark { time: each.time, direction }
  } else {
    none
  })
}
