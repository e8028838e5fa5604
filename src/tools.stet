// Runs find and sh, for what Stet's own file calls can't read.
import exec
import system

pub data Unreadable { reason: Text }

// This keeps a command line far below the system's limit.
pub const paths_per_run = 1000

pub fn garbled() -> Unreadable {
  Unreadable { reason: "find or sh printed something unexpected" }
}

// Returns what the tool printed.
pub fn run(command: Command) -> List<u8> {
  // Its errors are told apart by their words, so they mustn't be translated.
  options = exec.Start {
    settings: [exec.EnvVar { name: "LC_ALL", value: "C" }],
    has_side_effects: false,
  }

  ended = exec.run(command, options) catch e { fail Unreadable { reason: "{e}" } }
  complaints = ended.error.utf8_lossy().lines().map(line => copy line)
  if complaints.first_where(line => not is_about_something_gone(line)) is some(reason) {
    fail Unreadable { reason }
  }

  if ended.status != :exited(if complaints.is_empty() { 0 } else { 1 }) {
    fail Unreadable { reason: "find or sh didn't finish" }
  }

  ended.unchecked_output
}

// The server runs meanwhile, so a descriptor may close or a worker exit halfway through.
fn is_about_something_gone(complaint: Str) -> Bool {
  complaint.ends_with(": No such file or directory") or complaint.ends_with(": No such process")
}

// Each field ends with a zero byte.
pub fn fields_in(output: [u8]) -> List<Text> {
  var fields = output.split(0).map(field => system.decode_file_name(field))
  _ = fields.pop()
  fields
}
