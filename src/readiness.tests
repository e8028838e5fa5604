import exec { FakeExec, FakeStreams, Script, Scripts }
import file_details
import system { FakeDisk }
import tasks
import unix
import ./fake_server {
  FakeProc, listener, looks_in_start_timeout, looks_per_count, plan, see, set_commands, supervised,
}
import ./groups { Kind, Role }
import ./verdict { Verdict }
import ./watch

with Exec, Scripts = FakeExec.new(),
  Net = FakeStreams.new(),
  Observer = FakeProc {},
  Fs, Disk, FileInfo, FileControl = FakeDisk.new()

test "the first round waits for the server to open an endpoint" {
  set_commands(Script {})
  see([listener(open: 0)], looks_in_start_timeout / 2)
  expect watch.watch(plan).history.baseline[0].descriptors.size == 3
}

test "a socket that never listens only delays the first round" {
  set_commands()
  see([listener(open: 2, role: :future_endpoint)], looks_in_start_timeout)
  ready = each(none, some(Endpoint.before_start("requests")))
  file_details.make_pipe("requests", 0o600)
  run = watch.watch(plan, ready)
  expect run.stop is none and run.history.baseline[0].descriptors.size == 3
}

test "the first round waits for the named pipe that the user gave" {
  set_commands()
  ready = Endpoint.before_start("requests")
  (run, _) = tasks.all(
    () => watch.watch(plan, ready),
    () => {
      _ = tasks.sleep(9s)
      expect Exec.calls.size == 1
      file_details.make_pipe("requests", 0o600)
    },
  )
  expect run.stop is none
}

test "a plain file isn't an endpoint, and no round is run without one" {
  set_commands()
  Fs.files["requests"] = []
  expect watch.watch(plan, Endpoint.before_start("requests")).stop is some(:never_ready(_))
  expect Exec.calls.size == 1
}

// The fake disk can't hold a socket, so every later look at the disk is answered with one.
fn socket_that_appears() -> Endpoint {
  ready = Endpoint.before_start("app.sock")
  Fs.files["app.sock"] = []
  file = file_details.metadata("app.sock", follow: true) else panic("it was just made")
  socket = unix.Metadata { ..file, kind: :socket }

  // A run may wait twice, and each wait looks once more when its time is up.
  for _ in 0..2 * (looks_in_start_timeout + 1) { FileInfo.stat.answer_next(:ok(socket)) }
  ready
}

// Those for the baseline and all the rounds.
const looks_in_run = looks_per_count * (1 + plan.rounds)

test "a socket's rounds only begin once a watched process listens on a socket" {
  set_commands()
  (kind, role) = (each(Kind.unix_socket, Kind.named_pipe, Kind.tcp_socket), each(Role.all))
  see(supervised([listener(2, role: :other)]), looks: each(0, looks_in_start_timeout * 3 / 4))
  see(supervised([listener(2, kind: kind, role: role)]), looks_in_start_timeout + looks_in_run)
  run = watch.watch(plan, socket_that_appears())
  if kind is :unix_socket and role is :endpoint {
    expect run.stop is none
  } else {
    expect run.stop == Stop.never_ready("nothing that the server command started is listening")
    expect Exec.calls.size == 1
  }
}

test "a socket's run doesn't pass if the watched process stops listening for good" {
  set_commands()
  listening = supervised([listener(2, kind: :unix_socket)])
  idle = supervised([listener(2, kind: :unix_socket, role: :other)])

  // It stops once it's found ready, after the baseline, or during the rounds.
  see(listening, looks: 1 + each(0, looks_per_count, looks_in_run * 2 / 3))

  // It listens again soon after the last round, or too late for the wait that follows.
  is_back_in_time = each(true, false)
  see(idle, looks: looks_in_run + if is_back_in_time { 8 } else { looks_in_start_timeout })
  see(listening)
  outcome = verdict.conclude(watch.watch(plan, socket_that_appears()))
  expect outcome.verdict == if is_back_in_time { Verdict.pass } else { Verdict.no_verdict }
}
