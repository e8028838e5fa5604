// Waits until clients can reach the server, and makes sure that it's the watched one they reach.
import ./commands { Shell }
import ./endpoint { Door, Endpoint, door_at }
import ./holders { Holder }
import ./listeners
import ./observer { Observer }
import ./plans { Plan }
import ./settling { look, pause }
import ./verdict { Stop }

pub const poll_interval = 50ms

// What a wait found last. The server was ready then, unless the wait ran out.
pub data Sighting { door: Door, holders: List<Holder>, has_run_out: Bool }

// `ready` is the socket or named pipe to wait for, if the user named one.
pub fn wait_for_start(shell: Shell, plan: Plan, ready: Endpoint?) -> Sighting {
  claim if Observer.look returned :gone { fails Stop.server_died(_) }
  claim fails or not (last door_at returned :socket) or has_seen_socket()

  sighting = poll(shell, plan, ready)
  sighting.check(plan.start_timeout)
  sighting
}

// What listened on the user's socket at first may have left the work to a server that isn't
// watched. So if nothing listens at the last count, the server has to become ready again.
pub fn check_at_end(door: Door, last_count: [Holder], shell: Shell, plan: Plan, ready: Endpoint?) {
  claim if Observer.look returned :gone { fails Stop.server_died(_) }

  if door is :socket and not is_listening(door, last_count) {
    poll(shell, plan, ready).check(plan.start_timeout)
  }
}

fn poll(shell: Shell, plan: Plan, ready: Endpoint?) -> Sighting {
  claim if Observer.look returned :gone { fails Stop.server_died(_) }
  claim if succeeds {
    (last door_at returned :socket) == (result.door is :socket)
      and (result.has_run_out or is_listening(result.door, result.holders))
  }

  claim if succeeds and result.holders.any(holder => holder.listens_on_socket()) {
    has_seen_socket()
  }

  deadline = Clock.monotonic() + plan.start_timeout
  var holders = List<Holder>()
  while Clock.monotonic() < deadline {
    // A socket's file appears before it listens, so the look has to come second.
    door = door_at(ready)
    holders = look(shell, plan)
    if is_listening(door, holders) and not holders.any(holder => holder.has(:future_endpoint)) {
      return Sighting { door, holders, has_run_out: false }
    }

    pause(poll_interval)
  }

  Sighting { door: door_at(ready), holders, has_run_out: true }
}

// A wait that ran out stops the run if the server surely isn't ready, and otherwise gives a
// warning.
fn Sighting.check(self, start_timeout: Duration) {
  if not @has_run_out { return }
  match @door {
    :missing(path) =>
      fail Stop.never_ready("no new socket or named pipe at {path} after {start_timeout}")
    :socket if not is_listening(@door, @holders) =>
      fail Stop.never_ready("nothing that the server command started is listening")

    // A server that's waiting to open its named pipe has no descriptor for it yet.
    :unnamed | :socket | :pipe => Log.line(
      "fdwatch: the server doesn't seem to be listening yet. Going on anyway (see --ready)"
    )
  }
}

// Any socket will do for the one that the user named, which may have been renamed or be a link.
fn is_listening(door: Door, holders: [Holder]) -> Bool {
  match door {
    :unnamed => holders.any(holder => holder.has(:endpoint))
    :missing(_) => false
    :socket => holders.any(holder => holder.listens_on_socket())
    :pipe => true
  }
}

pub spec fn has_seen_socket() -> Bool {
  any Observer.look(_) returned answer {
    answer is :seen(holders) and any holder in holders { listeners.listens_on_socket(holder) }
  }
}
