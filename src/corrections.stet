// What the supervisor knows that the roster and the clock don't show, and how it changes them.
import ./spans { Minute }

pub type Action =
  | void  // strikes out one of the clock's punches

// `line` is its line in the file, which is how the output refers to it.
pub data Correction { line: Int, badge: Text, action: Action, time: Minute, reason: Text }

// Applies one person's corrections to the punches that the clock has for them.
pub fn corrected_punches(clock: [Minute], corrections: [Correction]) -> List<Minute> {
  var punches = copy clock
  for correction in corrections {
    _ = punches.remove(punches.find(correction.time) else panic("each void has a punch left"))
  }

  punches.sorted()
}
