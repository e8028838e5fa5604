// What the user asked for.
import ./ignore { Ignored }

// One command of a round. A plain workload is a round's only step, and has no name.
pub data Step { name: Text?, command: Text }

pub type Steps = List<Step> where it.size > 0

// A step has settled when two looks that are `settle` apart find the same descriptors, and
// neither finds its request unread.
pub data Plan {
  server_command: Text,
  steps: Steps,
  ignored: Ignored = ignore.no_folders,
  start_timeout: Duration,
  rounds: Size,
  max_rounds: Int,
  warmup: Size,
  settle: Duration,
  settle_timeout: Duration,
  workload_timeout: Duration,
}
