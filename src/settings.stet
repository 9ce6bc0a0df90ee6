// The allowances for reading punches, all in minutes.

pub data Settings {
  // A punch this soon after another may be the same one again.
  double_tap: Size = 5,
  // No stretch is longer than this, unless the roster has one like it.
  longest: Size = 18 * 60,
  // A stretch that runs at most this far outside a shift counts as part of it.
  margin: Size = 0,
}

// A punch this close to the start or the end of a shift is probably about that shift.
pub const near = 2 * 60

// Being away this long in the middle of a shift is only a break, which nobody comes in to cover.
pub const longest_break = 60

// Two punches this close together may be the two ends of a break, if a long one.
pub const longest_lunch = 2 * 60

// Two of one person's shifts that are at most this far apart are a double shift, where going out
// and straight back in is expected.
pub const widest_changeover = 15

// If they're at most this far apart, one long stretch through both is a long day, and not two
// forgotten punches.
pub const widest_gap_worked_through = 60

// If they're apart by at most this, the gap is a rostered break, across which it takes less to
// believe a trade.
pub const widest_rostered_break = 2 * 60
