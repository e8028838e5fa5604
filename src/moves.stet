// Tells whether a growing group may just be where a full pool is moving to. Whatever such a pool
// gains in one place it loses in others, so the group is judged together with those. More rounds
// tell it from a leak, since what shrinks runs out and a leak doesn't.
import ./groups { Group }
import ./history { History }
import ./trend

// A row of the table, or ignored descriptors that would make one.
pub data Place { group: Group, is_ignored: Bool }

// What a pool may be moving out of, in each judged round. `falling` adds up the places that ever
// fall, and `shrinking` those that are still shrinking at the end.
pub type Sources { falling: List<Size>, shrinking: List<Size> } where falling.size == shrinking.size

// `place_of` has the place that each group is counted in.
pub fn Sources.new(history: History, warmup: Size, place_of: Map<Group, Place>) -> Sources {
  from = min(warmup + 1, history.rounds + 1)
  var falling = Set<Place>(), shrinking = Set<Place>()
  for place, counts in history.counts_by(holding => place_of.get(holding.group)) {
    if ever_falls(counts[from..]) { falling.add(place) }
    if is_shrinking(counts[from..]) { shrinking.add(place) }
  }

  Sources {
    falling: totals_in(history, place_of, falling)[from..],
    shrinking: totals_in(history, place_of, shrinking)[from..],
  }
}

fn totals_in(history: History, place_of: Map<Group, Place>, places: Set<Place>) -> List<Size> {
  history.totals_where(held => place_of.get(held.group) is some(place) and places.has(place))
}

// Whether they may account for the growth of the place that had these counts in the judged rounds.
pub fn Sources.may_feed(self, counts: [Size]) -> Bool {
  require counts.size >= trend.min_rounds, counts.size == @falling.size

  // This is exact, however a pool is stirred, but any noise defeats it.
  if never_rises(together(counts, @falling, is_among: ever_falls(counts))) { return true }

  // This sees through noise.
  with_shrinking = together(counts, @shrinking, is_among: is_shrinking(counts))
  trend.judge(with_shrinking) is not :leaking
    or trend.judge_among(counts, with_shrinking) is not :leaking
}

// `is_among` says that the totals include the counts already.
fn together(counts: [Size], totals: [Size], is_among: Bool) -> List<Size> {
  require counts.size == totals.size

  List.filled_by(counts.size, i => if is_among { totals[i] } else { Size(totals[i] + counts[i]) })
}

// One that has run out can't account for growth in the last quarter. Under noise, it takes most of
// that quarter to be below the floor of the first, which seldom happens by chance.
fn is_shrinking(counts: [Size]) -> Bool {
  if counts.size < trend.min_rounds { return false }
  last = counts[counts.size * 3 / 4..]
  first_floor = trend.floor(counts[..counts.size / 4])
  ever_falls(last)
    and (never_rises(last) or 2 * last.count(count => count < first_floor) > last.size)
}

fn ever_falls(counts: [Size]) -> Bool { not counts.is_sorted() }

fn never_rises(counts: [Size]) -> Bool {
  every i in 1..counts.size { counts[i] <= counts[i - 1] }
}
