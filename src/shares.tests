import ./findings
import ./samples { history_of_steps, process }

// What a descriptor's number is in use for.
table Use | folder: Str | target: Str {
  closed  | ""          | ""
  a       | "/d"        | "/d/a"
  b       | "/d"        | "/d/b"
  a_gone  | "/d"        | "/d/a (deleted)"
  other   | "/e"        | "/e/a"
}

fn Use.group(self) -> Group {
  Group { kind: if self is :a_gone { :deleted_file } else { :file }, folder: @folder }
}

fn Use.row(self) -> Row { Row { kind: @group().kind, folder: @folder } }

// Two processes have four numbers each.
type Place = Int where 0 <= it < 8
type Warmup = Int where 0 <= it <= 3

const names: List<Text> = ["search", "upload", "purge"]

fn holders_in(count: [Use]) -> List<Holder> {
  var holders = List.filled_by(2, pid => process(pid, []))
  for place, used in count {
    if used is :closed { continue }
    open = Descriptor { number: place % 4, group: used.group(), target: used.target }
    holders[place / 4].descriptors.push(open)
  }

  holders
}

// A plain model, which has every count from the baseline on, and goes back through them.
fn line_of(place: Int, counts: [List<Use>], warmup: Int) -> Text? {
  var first = counts.size - 1
  while first > 0 {
    (earlier, later) = (counts[first - 1][place], counts[first][place])
    if earlier != later and (earlier, later) != (Use.a, Use.a_gone) { break }
    first -= 1
  }

  if first <= 3 * warmup { none } else { names[(first - 1) % 3] }
}

// Each of the baseline and three rounds' steps changes two places.
test "the shares are those of a plain model" (changes: [[(Place, Use); 2]; 10], warmup: Warmup) {
  var counts = List<List<Use>>(), now = List.filled(8, Use.closed)
  for in_step in changes {
    for (place, used) in in_step { now[place] = used }
    counts.push(now)
  }

  history = history_of_steps(3, ["search", "upload", "purge"], (round, step) => {
    holders_in(counts[3 * round + step - 2])
  })

  for finding in findings.find(history, warmup) {
    places = List.filled_by(8, place => place).filter(place => now[place].row() == finding.row)
    by_line = places.group_by(place => line_of(place, counts, warmup))
    var expected = List<(Text?, Int)>()
    for size in reverse 1..=8 {
      for name in names {
        if by_line.get(some(name))?.size == size { expected.push((name, size)) }
      }
    }

    if by_line.get(none) is some(older) { expected.push((none, older.size)) }
    expect finding.shares.map(share => (share.step, Int(share.count))) == expected
    expect finding.shares.sum(share => share.count) == finding.counts[3]
    for share in finding.shares {
      expect by_line[share.step].any(place => now[place].target == share.example)
    }
  }
}
