// A slow model of the scores. It shares no code with scoring.stet or standings.stet, on purpose.
import ../rules/network { Clerk }
import ../rules/parcels { Kind, kind_of }
import ../rules/turns { Turn }

// A clerk's total, worked out from README.md's rules and the record alone.
pub fn plain_score(clerk: Clerk, record: [Turn]) -> Int {
  var total = 0, rewards = List<Int>()
  for kind in Kind.all {
    takers = record.filter(turn => kind_of(turn.kept) == kind).map(turn => turn.clerk())
    thirds = List
      .filled_by(takers.size, at => at)
      .filter(at => takers[..at].count(it => it == takers[at]) == 2)
    if thirds.first() is some(at) and takers[at] == clerk { total += 5 }

    // Every parcel is charged as a stray, and the three best sets get that back with their worth.
    held = takers.count(taker => taker == clerk)
    total -= held
    first = match kind {
      :letter | :tea => 1
      :book | :plant => 2
      :clock | :gem => 3
    }

    rewards.push(held + List.filled_by(held, earlier => min(first + earlier, 5)).sum())
  }

  total + rewards.sorted().last_items(3).sum()
}
