// Returns the distinct folders that files in these folders are counted in.
fn merged(folders: [Text], known: [Text] = []) -> List<Text> {
  seen = Set.of(folders.map(folder => Group { kind: :file, folder }))
  Set.of(merge(seen, known).values().map(row => copy row.folder)).keys()
}

fn jobs(count: Size) -> List<Text> { List.filled_by(count, i => "/tmp/job-{i}") }

test "seven new subfolders stay apart, and eight are merged" {
  expect merged(jobs(7)) == jobs(7)
  expect merged(jobs(8)) == ["/tmp/*"]
}

test "what's below a swarm keeps its name, unless it's a swarm too" {
  expect merged(jobs(8).map(job => "{job}/out")) == ["/tmp/*/out"]
  expect merged(List.filled_by(20, i => "/cache/{i}/{i * 7}")) == ["/cache/*/*"]
}

test "the parent, and folders that were in use at the start, stay out of a swarm" {
  others: List<Text> = ["/tmp", "/tmp/db", "/tmp/db/wal", "/", ""]
  expect merged(jobs(8) + others, known: ["/tmp/db/wal"]) == ["/tmp/*"] + others
}

test "a swarm of one kind leaves other kinds alone" {
  pipes = Group { kind: :named_pipe, folder: "/tmp/job-0" }
  seen = Set.of(jobs(8).map(folder => Group { kind: :file, folder }) + [pipes])
  expect merge(seen, [])[pipes] == Row { kind: :named_pipe, folder: "/tmp/job-0" }
}

test "every group is counted somewhere, as its own kind" (seen: Set<Group>, known: List<Text>) {
  row_of = merge(seen, known)
  for group in seen { expect row_of[group].kind == group.kind }
}
