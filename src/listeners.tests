import ./groups { Group }
import ./holders { Descriptor, IoCounts }
import ./samples { process }

// What a process listens on.
type Door = socket | pipe | other_pipe | nothing

// Each process is its name, its parent and what it listens on. Their pids count from 1.
fn tree_of(tree: [(Str, Int, Door)]) -> List<Holder> {
  List.filled_by(tree.size, index => {
    (name, parent, door) = tree[index]
    group = Group { kind: if door is :socket { :unix_socket } else { :named_pipe } }
    open: List<Descriptor> = [Descriptor { number: 0, group, target: door.name, role: :endpoint }]
    Holder {
      ..process(index + 1, open.filter(_ => door is not :nothing)),
      parent,
      is_shell: name == "sh",
    }
  })
}

fn server_in(holders: [Holder]) -> Server {
  var server = Server()
  server.add_early_look(holders)
  server
}

fn Server.pids(self) -> List<Int> { @processes.map(id => id.pid).sorted() }

fn listeners_in(tree: [(Str, Int, Door)]) -> List<Int> { server_in(tree_of(tree)).pids() }

test "the server is found below anything, and its workers and its logger aren't it" {
  (door, wrapper) = (each(Door.socket, Door.pipe), each("sh", "timeout"))
  expect listeners_in([("app", 0, door), ("app", 1, door)]) == [1]
  expect listeners_in([
    (wrapper, 0, :nothing),
    ("app", 1, door),
    ("tee", 1, :nothing),
    ("app", 2, door),
  ]) == [2]
  expect listeners_in([
    ("sh", 0, :nothing),
    (wrapper, 1, :nothing),
    ("sh", 2, :nothing),
    ("app", 3, door),
  ]) == [4]
}

test "a worker isn't the server, even if it has an endpoint and its parent doesn't" {
  expect listeners_in([("app", 0, :socket), ("sh", 1, :nothing), ("app", 2, :socket)]) == [1]
}

test "a shell that has the endpoint is the server itself" {
  expect listeners_in([("sh", 0, :pipe), ("sleep", 1, :pipe)]) == [1]
}

test "a detached process is the server too, unless it has just inherited a pipe" {
  expect listeners_in([("sh", 0, :pipe), ("sleep", 0, :pipe)]) == [1]
  expect listeners_in([("sh", 0, :pipe), ("app", 0, each(Door.socket, Door.other_pipe))]) == [1, 2]
  expect listeners_in([("sh", 0, :nothing), ("app", 0, :pipe)]) == [2]
}

test "processes side by side are all the server" {
  door = each(Door.socket, Door.pipe)
  expect listeners_in([("sh", 0, :nothing), ("app", 1, door), ("app", 1, door)]) == [2, 3]
}

test "a shell's pipe doesn't hide a server that listens on a socket, or the wrapper that runs it" {
  expect listeners_in([("sh", 0, :pipe), ("app", 1, :socket), ("app", 2, :socket)]) == [1, 2]
  expect listeners_in([("sh", 0, :pipe), ("timeout", 1, :pipe), ("app", 2, :socket)]) == [1, 2]
}

// The server's pids, once the last process of the tree has read these totals by each count.
fn after_reading(tree: [(Str, Int, Door)], totals: [Int]) -> List<Int> {
  counts = totals.map(bytes_read => {
    var holders = tree_of(tree)
    holders[tree.size - 1].io_counts = IoCounts { bytes_read, bytes_written: 0 }
    holders
  })

  var server = server_in(counts[0])
  for round in 1..counts.size { server.add_round(counts[round - 1], counts[round]) }
  server.pids()
}

test "a process with the pipe is the server once it has read in two rounds in a row" {
  tree: List<(Str, Int, Door)> = [("sh", 0, :pipe), (each("app", "sh"), 1, :pipe)]
  expect after_reading(tree, [5, 6, 7]) == [1, 2]
  expect after_reading(tree, [5, 5, 6, 7, 7]) == [1, 2]
  expect after_reading(tree, [5, 6, 6, 7, 7]) == [1]
  expect after_reading([("sh", 0, :pipe), ("app", 1, :nothing)], [5, 6, 7]) == [1]
}

test "a worker that takes the requests stands for the program above it, and may be replaced" {
  (door, worker) = (each(Door.socket, Door.pipe), each("app", "sh"))
  expect after_reading([("app", 0, door), (worker, 1, :pipe)], [5, 6, 7]) == [1]
  expect after_reading([("sh", 0, :pipe), ("app", 1, door), (worker, 2, :pipe)], [5, 6, 7])
    == [1, 2]
}

test "a wrapper above the shell doesn't make a worker of the server" {
  expect after_reading([("timeout", 0, :pipe), ("sh", 1, :pipe), ("app", 2, :pipe)], [5, 6, 7])
    == [1, 3]
}

type Position = Int where 0 <= it <= 5

// A process whose `parent` isn't before it has been detached.
data Member { parent: Position, is_shell: Bool, door: Door }

// The positions above this one, nearest first.
fn above(tree: [Member], at: Int) -> List<Int> {
  parent = Int(tree[at].parent)
  if parent < at { List.filled(1, parent) + above(tree, parent) } else { [] }
}

// The program that a process works for, in a plain model that walks up the tree.
fn program_of(tree: [Member], at: Int) -> Int {
  var program = at
  for higher in above(tree, at) {
    if tree[higher].is_shell and tree[higher].door is :pipe | :other_pipe { break }
    if tree[higher].door is not :nothing { program = higher }
  }

  program
}

test "the server is what a plain model of the whole rule finds" (tree: [Member; 6], reads: Bool) {
  all = List.filled_by(6, at => at)
  topmost = all.filter(at => {
    tree[at].door is not :nothing and above(tree, at).all(higher => tree[higher].door is :nothing)
  })

  helpers = topmost.filter(at => {
    at != topmost[0]
      and above(tree, at).is_empty()
      and tree[at].door is not :socket
      and tree[at].door == tree[topmost[0]].door
  })

  // Only the last process may read.
  serving = all.filter(at => {
    tree[at].door is :socket or (at == 5 and reads and tree[at].door is not :nothing)
  })

  expected = topmost.filter(at => not helpers.has(at)) + serving.map(at => program_of(tree, at))
  var listed = List<(Str, Int, Door)>()
  for at, Member { parent, is_shell, door } in tree {
    listed.push(
      (if is_shell { "sh" } else { "app" }, if parent < at { parent + 1 } else { 0 }, door)
    )
  }

  expect after_reading(listed, if reads { [5, 6, 7] } else { [5, 5, 5] })
    == Set.of(expected.map(at => at + 1)).keys().sorted()
}
