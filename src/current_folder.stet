// Finds the folder that this program was started in.
import system
import ./tools

// find inherits the folder. Like a descriptor's path, it has no symbolic link in it.
// `io.real_path` would need the right to read everything there.
pub fn path() -> Text {
  found = system.decode_file_name(tools.run("find /proc/self/cwd -maxdepth 0 -printf %l"))
  if not found.starts_with("/") { fail tools.garbled() }
  found
}
