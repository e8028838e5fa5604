import ./history { Descriptor }
import ./samples { files, process }

// Each process is its name, its parent and whether it has an endpoint. Their pids count from 1.
fn listeners_in(tree: [(Str, Int, Bool)]) -> List<Int> {
  holders = List.filled_by(tree.size, index => {
    (name, parent, listens) = tree[index]
    open =
      files("/run", if listens { 1 } else { 0 }).map(file => Descriptor { ..file, role: :endpoint })
    Holder { ..process(index + 1, open), parent, is_shell: name == "sh" }
  })

  among(holders, shell_pid: 1).map(id => id.pid)
}

test "the server is found below any shells, and its workers and its logger aren't it" {
  expect listeners_in([("app", 0, true), ("app", 1, true)]) == [1]
  expect listeners_in([("sh", 0, false), ("app", 1, true), ("tee", 1, false), ("app", 2, true)])
    == [2]
  expect listeners_in([("sh", 0, false), ("sh", 1, false), ("app", 2, true)]) == [3]
}

test "a worker isn't the server, even if it has an endpoint and its parent doesn't" {
  expect listeners_in([("sh", 0, false), ("app", 1, false), ("sh", 2, false), ("app", 3, true)])
    .is_empty()
}

test "a shell that has the endpoint is the server itself" {
  expect listeners_in([("sh", 0, true), ("sleep", 1, true)]) == [1]
}
