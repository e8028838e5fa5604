// What's proved of the findings as a whole, above all about pools. Nothing here is run.
part proofs/theorems

import ./findings { find }
import ./groups { Group, Row }
import ./history { History, are_counts, holdings }
import ./holders { Holder }
import ./ignore { Ignored, no_folders }
import ./moves { Surroundings }
import ./rows { Place, are_places }
import ./trend

// Whatever happened during warm-up, a server that then has as many descriptors of each kind and
// folder in every round is found steady, even if they move between its processes. What it has in
// ignored folders may do anything.
pub proof fn full_pools_are_steady(history: History, warmup: Size, ignored: Ignored) {
  require history.rounds >= warmup + 24
  require every round in warmup + 1..history.seen.size {
    is_permutation(
      groups_in(history.seen[round], ignored),
      groups_in(history.seen[history.rounds], ignored),
    )
  }

  claim every finding in find(history, warmup, ignored) { finding.trend is some(:steady) } by {
    counts_stay_level(
      history,
      warmup,
      ignored,
      rows.assign(history, ignored),
      finding.row,
      finding.counts,
    )
  }
}

// No row of a full pool is called a leak, however its descriptors move, whatever else grows, and
// whichever folders are ignored.
pub proof fn full_pool_is_no_leak(
  history: History,
  warmup: Size,
  ignored: Ignored,
  in_pool: fn(Place) -> Bool,
) {
  claim every finding in find(history, warmup, ignored) {
    if in_pool(Place { row: finding.row })
        and moves.is_full_pool(
          in_pool,
          history,
          warmup,
          rows.places(history, rows.assign(history, ignored)),
        ) {
      finding.trend is not some(:leaking)
    }
  } by {
    if rows.assign(history, ignored) returns row_of {
      if rows.places(history, row_of) returns place_of {
        if Surroundings(history, warmup, place_of) returns around {
          prove are_counts(
            finding.counts,
            history.seen,
            held => row_of.get(held.group) == finding.row,
          )
          row_is_a_place(history, row_of, place_of, finding.row, finding.counts)
          moves.full_pool_is_fed(
            around,
            history,
            place_of,
            in_pool,
            Place { row: finding.row },
            finding.counts,
          )
        }
      }
    }
  }
}

// A server that has as many descriptors in all, in every round after warm-up, isn't said to leak,
// however they move between kinds, folders and processes, and whichever folders are ignored.
pub proof fn level_total_is_no_leak(history: History, warmup: Size, ignored: Ignored) {
  require every round in warmup + 1..history.seen.size {
    holdings(history.seen[round]).size == holdings(history.latest).size
  }

  claim every finding in find(history, warmup, ignored) { finding.trend is not some(:leaking) }

  full_pool_is_no_leak(history, warmup, ignored, _ => true)
}

// Nor is one that has as many outside the ignored folders, however fast those fill.
pub proof fn ignored_growth_is_no_leak(history: History, warmup: Size, ignored: Ignored) {
  require every round in warmup + 1..history.seen.size {
    holdings(history.seen[round]).count(held => not ignored.covers(held.group))
      == holdings(history.latest).count(held => not ignored.covers(held.group))
  }

  claim every finding in find(history, warmup, ignored) { finding.trend is not some(:leaking) }

  table_has_all_but_the_ignored(history, warmup, ignored)
}

// The total that rows are judged against is of every descriptor that isn't ignored. So with no
// folder to ignore, it's the server's.
pub proof fn table_has_all_but_the_ignored(history: History, warmup: Size, ignored: Ignored) {
  claim if rows.assign(history, ignored) returns row_of {
    if rows.places(history, row_of) returns place_of {
      if Surroundings(history, warmup, place_of) returns around {
        are_counts(around.table, history.seen, held => row_of.has(held.group))
          and are_counts(around.table, history.seen, held => not ignored.covers(held.group))
          and if ignored == no_folders { are_counts(around.table, history.seen, _ => true) }
      }
    }
  }

  if rows.assign(history, ignored) returns row_of {
    if rows.places(history, row_of) returns place_of {
      if Surroundings(history, warmup, place_of) returns around {
        table_is_the_rows(history, ignored, row_of, place_of, around.table)
      }
    }
  }
}

// Unless another place falls, ignored or not, a trend goes by the row's own counts alone.
pub proof fn only_a_fall_casts_doubt(history: History, warmup: Size, ignored: Ignored) {
  claim every finding in find(history, warmup, ignored) {
    if finding.trend is some(found)
        and moves.no_other_falls(
          Place { row: finding.row },
          history,
          warmup,
          rows.places(history, rows.assign(history, ignored)),
        ) {
      found == trend.judge(finding.counts[warmup + 1..])
    }
  } by {
    if rows.assign(history, ignored) returns row_of {
      if rows.places(history, row_of) returns place_of {
        if Surroundings(history, warmup, place_of) returns around {
          row_is_a_place(history, row_of, place_of, finding.row, finding.counts)
          moves.only_a_fall_feeds(
            around,
            history,
            place_of,
            Place { row: finding.row },
            finding.counts,
          )
        }
      }
    }
  }
}

// The group of each descriptor that isn't ignored.
pub spec fn groups_in(holders: [Holder], ignored: Ignored) -> [Group] {
  holdings(holders).map(held => held.group).filter(group => not ignored.covers(group))
}
