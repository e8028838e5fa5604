// The socket or named pipe that the user says the server will be reached at. It's only looked at,
// since connecting to it would be work for the server.
import io
import ./verdict { Stop }

pub type Endpoint { path: Path, before: io.Stat? }

pub fn Endpoint.before_start(path: Path) -> Endpoint { Endpoint { path, before: io.stat(path) } }

// The way in to the server. It's `:unnamed` if the user didn't say where that is.
pub type Door = unnamed | missing(path: Text) | socket | pipe

// A socket that was there before the server started is a dead one, since binding makes a new file.
// An old named pipe is as good as a new one, and holds a client until the server opens it.
pub fn door_at(endpoint: Endpoint?) -> Door {
  named = endpoint else return :unnamed
  now = io.stat(named.path) catch e { fail Stop.never_ready("{e.unquoted()}") }
  match now?.kind {
    some(:pipe) => :pipe
    some(:socket) if now != named.before => :socket
    else => :missing(named.path.display())
  }
}
