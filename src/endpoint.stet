// The socket or named pipe that the user says the server will be reached at. It's only looked at,
// since connecting to it would be work for the server.
import io
import ./verdict { Stop }

pub type Endpoint { pub readonly path: Path, before: io.Stat? }

pub fn Endpoint.before_start(path: Path) -> Endpoint { Endpoint { path, before: io.stat(path) } }

// A socket that was there before the server started is a dead one, since binding makes a new file.
// An old named pipe is as good as a new one, and holds a client until the server opens it.
pub fn Endpoint.has_appeared(self) -> Bool {
  now = io.stat(@path) catch e { fail Stop.never_ready("{e.unquoted()}") }
  now?.kind is some(:pipe) or (now?.kind is some(:socket) and now != @before)
}
