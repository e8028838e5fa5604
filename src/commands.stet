// Starts and stops the user's shell commands. Each runs as a tree, so stopping it stops all
// that it started, and the tree is killed even if this program is.
import exec
import ./verdict { Exit, Stop }

// How long processes get to clean up, between SIGTERM and SIGKILL.
pub const grace = 2s

// The shell that runs the server command. Its pid is kept, since a child that's gone has none.
pub type Shell { pub readonly child: exec.Child, pub readonly pid: Int }

// When the shell exits, all that it started is stopped.
pub fn start_server(line: Str) -> Shell {
  child = start(line, wait_for_leftovers: 0s)
  pid = Exec.pid(child)
  Shell { child, pid }
}

// A workload isn't over until the clients that it left in the background have exited too.
pub fn start_workload(line: Str) -> exec.Child { start(line, wait_for_leftovers: forever) }

// Standard output is kept for the report, but their errors may explain a failure.
fn start(line: Str, wait_for_leftovers: Duration) -> exec.Child {
  options = exec.Start {
    error: :inherit,
    group: :tree(wait_for_leftovers),
    ends_group: :after(grace),
  }

  match exec.start(exec.any_program("/bin/sh", ["-c", line]), options) {
    :started(child) => child
    :not_runnable => fail Stop.cannot_start("it isn't a program")
    :failed(cause) => fail Stop.cannot_start("{cause}")
  }
}

// A script of this program's own. Its arguments are never read as code.
pub fn script(text: Str, arguments: [Text]) -> Command {
  exec.any_program("/bin/sh", ["-c", text, "sh"] + arguments)
}

// Returns how the command ended, or none if it's still running when the wait is canceled.
pub fn wait(child: exec.Child) -> Exit? {
  match exec.wait_for_end(child) {
    :exited(code) => :code(code)
    :killed(signal) => :signal(signal)
    :gone | :timed_out => none
  }
}

// This works after an interruption too, and does nothing to a command that has been waited for.
pub fn stop(child: exec.Child) {
  claim exec.stop called

  if exec.stop(child, :term, grace) is :timed_out {
    Log.line("fdwatch: a process was killed, but hasn't exited yet")
  }
}
