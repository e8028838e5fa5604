// Tells whether a run stopped because the server died. listeners.stet says which processes it is.
import tasks
import ./commands { Shell }
import ./listeners { Server }
import ./observer { Observer }
import ./verdict { Stop }

// A client can notice that the server is dying a moment before /proc shows it.
const time_to_die = 200ms

// An interruption or the server's death makes other things fail, and is the one to report.
pub fn root_cause(stop: Stop, shell: Shell, server: Server) -> Stop {
  if tasks.sleep(time_to_die) is not :woke { return :interrupted }
  match Observer.look(shell.pid) {
    // Its exit status comes once its workers have been stopped.
    :gone => :server_died(tasks.limit_waits(2 * commands.grace, () => commands.wait(shell.child)))
    :seen(holders) if server.has_died(holders) => :server_died(none)
    else => stop
  }
}
