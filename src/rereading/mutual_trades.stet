// A trade is mutual if it takes both people's other readings to make one of its swaps.
part of rereading

// Whether a swap is mutual, given each person's rereadings that brought it about.
fn is_mutual(firsts: [Rereading], seconds: [Rereading]) -> Bool {
  not firsts.is_empty() and not seconds.is_empty()
}

// Whether some other rereading offers the opposite of one of this one's trades. Nobody has spare
// time for the hours of a shift that they missed, so one person's can't match each other.
fn Rereading.could_be_mutual(self, offered: OfferedTrades, week: Week) -> Bool {
  @trades(week, offered.hours).any(((own, other)) => offered.trades.has((other, own)))
}

// The hours of the shifts that the rereadings leave missed, and every trade that they offer.
data OfferedTrades { hours: List<Span>, trades: Set<(Span, Span)> }

fn offered_trades(rereadings: [Rereading], week: Week) -> OfferedTrades {
  hours =
    Set.of(rereadings.flat_map(each => each.after.missed.map(id => week.slots[id].span))).keys()
  var trades = Set<(Span, Span)>()
  for each in rereadings { trades.extend(each.trades(week, hours)) }

  OfferedTrades { hours, trades }
}

// The hours of each shift that the rereading could give in a swap, and of the one that it could
// get.
fn Rereading.trades(self, week: Week, hours: [Span]) -> List<(Span, Span)> {
  hours
    .filter(other => fills_most(@after.spare, other))
    .flat_map(
      other => @after.missed
        .filter(own => week.slots[own].may_be_swapped() and @brings_about(own, other))
        .map(own => (week.slots[own].span, other))
    )
}
