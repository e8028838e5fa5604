// Looks at the server's descriptors until they hold still.
import tasks
import ./commands { Shell }
import ./holders { Holder }
import ./observer { Observer }
import ./plans { Plan }
import ./verdict { Stop }

pub data Reading { holders: List<Holder>, is_settled: Bool }

// If the descriptors are still changing when time is up, the last look is used.
pub fn read_when_settled(
  shell: Shell,
  plan: Plan,
  has_unread_request: fn([Holder]) -> Bool,
) -> Reading {
  claim if Observer.look returned :gone { fails Stop.server_died(_) }

  deadline = Clock.monotonic() + plan.settle_timeout
  var previous = look(shell, plan)
  loop {
    pause(plan.settle)
    holders = look(shell, plan)
    is_late = Clock.monotonic() >= deadline
    if has_unread_request(holders) {
      if is_late { fail Stop.not_reading }
    } else {
      is_settled = hold_the_same(holders, previous) and not has_unread_request(previous)
      if is_settled or is_late { return Reading { holders, is_settled } }
    }

    previous = holders
  }
}

fn hold_the_same(one: [Holder], other: [Holder]) -> Bool {
  one.size == other.size and every i in 0..one.size { one[i].holds_same_as(other[i]) }
}

// Tries again for as long as a step may take to settle, since a failure may be a passing one.
pub fn look(shell: Shell, plan: Plan) -> List<Holder> {
  claim if Observer.look returned :gone { fails Stop.server_died(_) }

  deadline = Clock.monotonic() + plan.settle_timeout
  loop {
    reason = match Observer.look(shell.pid) {
      :seen(holders) => return holders
      :gone => fail Stop.server_died(none)
      :unreadable(why) => why
      :timed_out | :canceled | :malformed | :cut_short(_) => "/proc didn't answer in time"
    }

    if Clock.monotonic() >= deadline { fail Stop.unreadable(reason) }
    pause(plan.settle)
  }
}

pub fn pause(time: Duration) {
  if tasks.sleep(time) is not :woke { fail Stop.interrupted }
}
