// Names what grew most in a process that ran out of descriptors before it could be judged.
import ./groups { Row }
import ./history { History }
import ./ignore { no_folders }
import ./rows

// One process's count in a row, at the baseline and at the end.
pub data Growth { row: Row, from: Size, to: Size } where from < to

// The row that gained most in this process, if any gained. Ties go to the first by name. Nothing
// is ignored here, since every descriptor uses up the limit.
pub fn largest(history: History, pid: Int) -> Growth? {
  process = (try history.latest.first_where(holder => holder.id.pid == pid)).id
  row_of = rows.assign(history, no_folders)
  by_row = history.counts_by(holding => {
    if holding.process == process { row_of.get(holding.group) } else { none }
  })

  grown = by_row.filter_map((row, counts) => {
    (from, to) = (counts[0], counts[history.rounds])
    if from < to { some(Growth { row, from, to }) } else { none }
  })

  grown.min_by(growth => (growth.from - growth.to, growth.row.name()))
}
