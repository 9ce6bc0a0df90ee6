// Finds the cheapest reading of the bursts, by dynamic programming from the last to the first.
part of pairing

// All that one person's readings are judged by. There's one place for each burst.
data Evidence {
  punches: [Minute],
  bursts: [Burst],
  places: [Place],
  expected: Expected,
  settings: Settings,
}

// How to read a burst that no earlier punch is paired with. A stretch ends at the next burst, whose
// second tap may begin another, as when someone clocks out of one shift and into the next.
type Move = leave_unpaired | pair | pair_and_reenter

// The first move in the cheapest reading of the remaining bursts, and the cost of that reading.
data Plan { move: Move, cost: Int }

// For each burst, the best plan that starts from its first tap, and the best that starts a stretch
// at its second tap. If that tap is an `in`, its plan may leave it unpaired.
data Plans { fresh: List<Plan?>, reentry: List<Plan?> }

// Nobody goes straight back in away from the edge of a shift, and each stretch has a burst to end
// at that isn't a second tap.
spec fn Plans.suit(self, bursts: [Burst], shifts: [Span]) -> Bool {
  if @fresh.size != bursts.size or @reentry.size != bursts.size { return false }
  every at, burst in bursts {
    (if @reentry[at] is not none { is_at_edge(burst.time, shifts) })
      and if at + 1 == bursts.size or bursts[at + 1].is_second_tap {
        (if @reentry[at] is some(again) { again.move is :leave_unpaired })
          and if @fresh[at] is some(chosen) { chosen.move is :leave_unpaired }
      }
  }
}

// Each burst has a discount on the stretch that it may start.
fn plan(evidence: Evidence, discounts: [Int]) -> Plans {
  claim result.suit(evidence.bursts, evidence.expected.shifts)

  nothing: Plan? = none
  var plans = Plans {
    fresh: List.filled(evidence.bursts.size, nothing),
    reentry: List.filled(evidence.bursts.size, nothing),
  }

  for at in reverse 0..evidence.bursts.size {
    alone = evidence.places[at].alone
    unpaired = Plan { move: :leave_unpaired, cost: alone + plans.cost_from(at + 1) }
    paired = plans.pair_with_next(evidence, at, discounts[at])
    fresh = plan_from_first_tap(evidence, at, paired, unpaired)
    plans.fresh[at] = fresh
    plans.reentry[at] = plan_from_second_tap(evidence, at, paired, fresh)
  }

  plans
}

// The best plan that pairs this burst with the next, if there is one. Its cost leaves out the
// stretch's hours, which depend on the tap that starts it.
fn Plans.pair_with_next(self, evidence: Evidence, at: Size, discount: Int) -> Plan? {
  Evidence { bursts, places, expected, settings, .. } = evidence
  next = try bursts.get(at + 1)
  if are_changeover_taps(bursts[at], next, expected.shifts, settings) { return none }
  onward = try @after_exit(at + 1, next)
  Plan { ..onward, cost: places[at].as_entry + places[at + 1].as_exit - discount + onward.cost }
}

// Adds the cost of the hours from `start` to the next burst. Returns none if they're too many.
fn with_hours(evidence: Evidence, at: Size, paired: Plan, start: Minute) -> Plan? {
  stretch = Span { start, end: evidence.bursts[at + 1].time }
  cost = try stretch_cost(stretch, evidence.expected, evidence.settings)
  Plan { ..paired, cost: paired.cost + cost }
}

fn plan_from_first_tap(evidence: Evidence, at: Size, paired: Plan?, unpaired: Plan) -> Plan {
  burst = evidence.bursts[at]
  if burst.direction is some(:exit) { return unpaired }
  ends = paired else return unpaired

  // The hours from an `in` to an `out` may be too many to have a cost. Every reading has that
  // stretch, so leaving its cost out favors none of them.
  if is_vouched_for(evidence.bursts, at) { return ends }
  whole = with_hours(evidence, at, ends, burst.time) else return unpaired
  if whole.cost <= unpaired.cost { whole } else { unpaired }
}

// The best plan once the first tap has ended a stretch. `fresh` is the best from the first tap.
fn plan_from_second_tap(evidence: Evidence, at: Size, paired: Plan?, fresh: Plan) -> Plan? {
  burst = evidence.bursts[at]
  if not burst.may_reenter(evidence.expected.shifts) { return none }

  // An `in` can't end a stretch, so it has to mean the second tap. That's then in the same minute
  // as the first, and has the same plan.
  if burst.direction is some(:entry) {
    return if burst.may_be_marked_second(evidence.punches) { fresh } else { none }
  }

  with_hours(evidence, at, try paired, evidence.punches[burst.first + 1])
}

fn Plans.cost_from(self, at: Size) -> Int {
  if at == @fresh.size { return 0 }
  (@fresh[at] else panic("later bursts are planned first")).cost
}

// The better way to go on once this burst has ended a stretch. Returns none if it can't end one.
fn Plans.after_exit(self, at: Size, burst: Burst) -> Plan? {
  cost = @cost_from(at + 1)
  must_reenter = burst.direction is some(:entry)
  if @reentry[at] is some(again) and (must_reenter or again.cost < cost) {
    return Plan { move: :pair_and_reenter, cost: again.cost }
  }

  if must_reenter { none } else { Plan { move: :pair, cost } }
}
