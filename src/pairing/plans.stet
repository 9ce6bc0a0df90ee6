// Finds the cheapest reading of the bursts, by dynamic programming from the last to the first.
part of pairing

// How to read a burst that no earlier punch is paired with. A stretch ends at the next burst, whose
// second tap may begin another, as when someone clocks out of one shift and into the next.
type Move = leave_unpaired | pair | pair_and_reenter

// The first move in the cheapest reading of the remaining bursts, and the cost of that reading.
data Plan { move: Move, cost: Int }

// For each burst, the best plan that starts from its first tap, and the best that starts a stretch
// at its second tap. If that tap is an `in`, its plan may leave it unpaired.
data Plans { fresh: List<Plan?>, reentry: List<Plan?> }

// Nobody goes straight back in away from the edge of a shift, and no stretch ends at a second tap.
spec fn Plans.suit(self, bursts: [Burst], shifts: [Span]) -> Bool {
  if @fresh.size != bursts.size or @reentry.size != bursts.size { return false }
  (every at, burst in bursts {
    if @reentry[at] is not none { is_at_edge(burst.time, shifts) }
  })
    and every at in 1..bursts.size {
      if bursts[at].is_second_tap {
        (if @reentry[at - 1] is some(again) { again.move is :leave_unpaired })
          and if @fresh[at - 1] is some(chosen) { chosen.move is :leave_unpaired }
      }
    }
}

// Each burst has a place, and a discount on the stretch that it may start.
fn plan(
  punches: [Minute],
  bursts: [Burst],
  places: [Place],
  discounts: [Int],
  expected: Expected,
  settings: Settings,
) -> Plans {
  claim result.suit(bursts, expected.shifts)

  nothing: Plan? = none
  var plans = Plans {
    fresh: List.filled(bursts.size, nothing),
    reentry: List.filled(bursts.size, nothing),
  }

  for at, burst in reverse bursts {
    var best = Plan { move: :leave_unpaired, cost: places[at].alone + plans.cost_from(at + 1) }

    if at + 1 < bursts.size
        and not are_changeover_taps(burst, bursts[at + 1], expected.shifts, settings)
        and plans.after_exit(at + 1, bursts[at + 1]) is some(onward) {
      rest = places[at].as_entry + places[at + 1].as_exit - discounts[at] + onward.cost
      end = bursts[at + 1].time
      if is_vouched_for(bursts, at) {
        best = onward
      } else if burst.direction is not some(:exit)
          and stretch_cost(Span { start: burst.time, end }, expected, settings) is some(cost) {
        if cost + rest <= best.cost { best = Plan { move: onward.move, cost: cost + rest } }
      }

      if burst.may_reenter(expected.shifts) {
        again = stretch_cost(Span { start: punches[burst.first + 1], end }, expected, settings)
        plans.reentry[at] = again.map(cost => Plan { move: onward.move, cost: cost + rest })
      }
    }

    plans.fresh[at] = best
    if burst.direction is some(:entry) {
      may_go_out_first = burst.may_be_marked_second(punches) and burst.may_reenter(expected.shifts)
      plans.reentry[at] = if may_go_out_first { best } else { none }
    }
  }

  plans
}

fn Plans.cost_from(self, at: Size) -> Int {
  if at == @fresh.size { return 0 }
  (@fresh[at] else panic("later bursts are planned first")).cost
}

// The better way to go on once this burst has ended a stretch. Returns none if it can't end one.
fn Plans.after_exit(self, at: Size, burst: Burst) -> Plan? {
  cost = @cost_from(at + 1)
  must_reenter = burst.direction is some(:entry)
  if @reentry[at] is some(again) and (must_reenter or again.cost < cost) {
    return Plan { move: :pair_and_reenter, cost: again.cost }
  }

  if must_reenter { none } else { Plan { move: :pair, cost } }
}
