// What the supervisor knows that the roster and the clock don't show, and how it changes them.
import ./input { Shift }
import ./spans { Minute, Span }
import ./timecard { Direction, Mark }

pub type Action =
  | void              // strikes out one of the clock's punches
  | mark(Direction)   // `in` or `out`, which adds a punch if the clock has none left in that minute
  | took(from: Text)  // makes that badge's shift the person's own
  | no_swap

// `line` is its line in the file, which is how the output refers to it.
pub data Correction { line: Int, badge: Text, action: Action, time: Minute, reason: Text }

// The `took` or `no-swap` that has had the last word on a shift.
pub data Settlement { line: Int, is_took: Bool }

// One of the roster's shifts, and whose it is once the corrections are obeyed.
pub data CorrectedShift { badge: Text, post: Text, span: Span, settled_by: Settlement? = none }

// The badge and the start of the roster's shift that this is about, if it's about one.
fn Correction.named_shift(self) -> (Text, Minute)? {
  match @action {
    :took(from) => (from, @time)
    :no_swap => (@badge, @time)
    :void | :mark(_) => none
  }
}

spec fn Correction.is_about(self, shift: Shift) -> Bool {
  @time == shift.span.start and match @action {
    :took(from) => from == shift.badge
    :no_swap => @badge == shift.badge
    :void | :mark(_) => false
  }
}

// Gives each shift that a correction names to that correction's person, and settles it.
pub fn corrected_roster(roster: [Shift], corrections: [Correction]) -> List<CorrectedShift> {
  claim result.size == roster.size
  claim every at, shift in roster {
    if corrections.any(each => each.is_about(shift)) {
      any each in corrections {
        each.is_about(shift)
          and result[at] == CorrectedShift {
            badge: each.badge,
            post: shift.post,
            span: shift.span,
            settled_by: Settlement { line: each.line, is_took: each.action is :took(_) },
          }
      }
    } else {
      result[at] == CorrectedShift { badge: shift.badge, post: shift.post, span: shift.span }
    }
  }

  var by_shift = Map<(Text, Minute), Correction>()
  for correction in corrections {
    if correction.named_shift() is some(key) { by_shift[key] = correction }
  }

  roster.map(shift => {
    Shift { badge, post, span, .. } = shift
    correction = by_shift.get((badge, span.start)) else return CorrectedShift { badge, post, span }
    settled_by = Settlement { line: correction.line, is_took: correction.action is :took(_) }
    CorrectedShift { badge: correction.badge, post, span, settled_by }
  })
}

spec fn times_voided(corrections: [Correction], time: Int) -> Int {
  corrections.count(each => each.action is :void and each.time == time)
}

spec fn has_mark(corrections: [Correction], time: Int) -> Bool {
  corrections.any(each => each.action is :mark(_) and each.time == time)
}

// How many punches one person has in a minute where the clock had `punched`. Each void strikes one
// out, and an `in` or an `out` only adds one if none is left.
pub spec fn times_corrected(punched: Int, corrections: [Correction], time: Int) -> Int {
  max(punched - times_voided(corrections, time), Int(has_mark(corrections, time)))
}

// The marks include each of these ins and outs.
pub spec fn are_among(corrections: [Correction], marks: [Mark]) -> Bool {
  every each in corrections {
    if each.action is :mark(direction) { marks.has(Mark { time: each.time, direction }) }
  }
}

// Here and below, the punches and the corrections are all one person's.
pub fn unvoided_punches(clock: [Minute], corrections: [Correction]) -> List<Minute> {
  claim every time: Int {
    result.count(punch => punch == time)
      == clock.count(punch => punch == time) - times_voided(corrections, time)
  }

  var punches = copy clock
  for correction in corrections {
    if correction.action is :void {
      _ = punches.remove(punches.find(correction.time) else panic("each void has a punch left"))
    }
  }

  punches
}

pub fn corrected_punches(clock: [Minute], corrections: [Correction]) -> List<Minute> {
  claim every time: Int {
    result.count(punch => punch == time)
      == times_corrected(clock.count(punch => punch == time), corrections, time)
  }

  var punches = unvoided_punches(clock, corrections)
  spec unvoided = punches
  for at, correction in corrections {
    invariant every time: Int {
      punches.count(punch => punch == time)
        == max(unvoided.count(punch => punch == time), Int(has_mark(corrections[..at], time)))
    }

    if correction.action is :mark(_) { punches.push_unique(correction.time) }
  }

  punches.sorted()
}

pub fn marks_of(corrections: [Correction]) -> List<Mark> {
  claim are_among(corrections, result)

  corrections.filter_map(each => if each.action is :mark(direction) {
    Mark { time: each.time, direction }
  } else {
    none
  })
}
