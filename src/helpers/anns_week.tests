// Weeks at the gate in which only Ann has shifts and punches, unless a test adds more.
import ../input { Punch, Shift }
import ../spans { Minute, Span }
import ./generated_weeks { Files }

pub fn gate_shift(badge: Str, span: Span) -> Shift { Shift { badge, name: "", post: "gate", span } }

pub fn anns_files(shifts: [Span], punches: [Minute]) -> Files {
  Files {
    roster: shifts.map(span => gate_shift("ann", span)),
    punches: punches.map(time => Punch { badge: "ann", time }),
  }
}
