// A reading says what became of each burst, and is what following the plans leads to.
part of pairing

// A burst that ends a stretch does so with its first tap, so anything more falls to its second.
table Usage       | ends_stretch: Bool | starts_stretch: Bool | is_flagged: Bool {
  entry           | false              | true                 | false
  flag            | false              | false                | true
  exit            | true               | false                | false
  exit_then_entry | true               | true                 | false
  exit_then_flag  | true               | false                | true
}

// There's one usage for each burst.
type Reading = List<Usage>

// Nobody goes straight back in away from the edge of a shift, and no stretch ends at a second tap.
spec fn Usage.suits(self, burst: Burst, shifts: [Span]) -> Bool {
  not @ends_stretch
    or (not burst.is_second_tap and (self is :exit or is_at_edge(burst.time, shifts)))
}

spec fn is_reading_of(reading: [Usage], bursts: [Burst], shifts: [Span]) -> Bool {
  reading.size == bursts.size and every at, usage in reading { usage.suits(bursts[at], shifts) }
}

// Each burst has a discount on the stretch that it may start.
fn cheapest_reading(evidence: Evidence, discounts: [Int]) -> Reading {
  claim is_reading_of(result, evidence.bursts, evidence.expected.shifts)

  plans = plan(evidence, discounts)
  var reading = Reading(), is_reentry = false
  while reading.size < evidence.bursts.size {
    invariant if is_reentry {
      reading.size < evidence.bursts.size and not evidence.bursts[reading.size].is_second_tap
    }

    move = plans.move_at(reading.size, is_reentry)
    reading.push(usage_of(move, is_reentry))
    if move is :pair { reading.push(:exit) }
    is_reentry = move is :pair_and_reenter
  }

  reading
}

fn Plans.move_at(self, at: Size, is_reentry: Bool) -> Move {
  chosen = (if is_reentry { @reentry[at] } else { @fresh[at] })
    else panic("a move is only chosen if it can be followed")
  chosen.move
}

table usage_of(move: Move, is_reentry: Bool) -> Usage {
  :leave_unpaired            | false => :flag
  :leave_unpaired            | true  => :exit_then_flag
  :pair or :pair_and_reenter | false => :entry
  :pair or :pair_and_reenter | true  => :exit_then_entry
}

fn count_flags(reading: [Usage]) -> Int { reading.count(usage => usage.is_flagged) }
