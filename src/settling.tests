import exec { FakeExec, FakeStreams, Scripts }
import ./fake_server {
  FakeProc, listener, looks_in_settle_timeout, looks_per_count, pipe_server, plan, see, see_count,
  see_restless_count, see_start, see_unreadable_count, set_commands, totals_in,
}
import ./holders { Descriptor }
import ./samples { files, process }
import ./watch

with Exec, Scripts = FakeExec.new(), Net = FakeStreams.new(), Observer = FakeProc {}

test "a count waits until two looks agree, and gets past a failed look" {
  set_commands()
  see([listener(open: 9)], looks: 2)
  Observer.look.answer_next(:unreadable("busy"))
  for open in [7, 5, 5] { see([listener(open: open)]) }
  expect watch.watch(plan).history.baseline[0].descriptors.size == 5
}

test "a round that never settles is counted anyway, and noted" {
  set_commands()
  see_start([listener(open: 3)])
  see_restless_count()
  run = watch.watch(plan)
  expect run.stop is none and run.unsettled_rounds == 1
}

test "descriptors that only change their numbers have settled, unlike ones that change targets" {
  set_commands()
  is_renamed = each(false, true)
  see_start([listener()])
  choices = files("/a", looks_in_settle_timeout)
  for number in 0..looks_in_settle_timeout {
    open = Descriptor { ..choices[if is_renamed { number } else { 0 }], number }
    see([Holder { ..process(1, []), descriptors: [open] }])
  }

  expect watch.watch(Plan { ..plan, rounds: 1 }).unsettled_rounds == if is_renamed { 1 } else { 0 }
}

test "a round is counted once its request has been read and handled, however late" {
  set_commands()
  see_start([pipe_server(sent: 0, taken: 0)])

  // This leaves time for one look while it's handled, and then for the count.
  see(
    [pipe_server(sent: 1, taken: 0)],
    looks: each(0..=looks_in_settle_timeout - 1 - looks_per_count),
  )
  see([pipe_server(sent: 1, taken: 1)])
  see_count([pipe_server(sent: 1, taken: 1, held: 1)])
  run = watch.watch(Plan { ..plan, rounds: 1 })
  expect run.stop is none and run.unsettled_rounds == 0 and totals_in(run) == [1, 2]
}

test "a request that's still unread when time is up ends the run" {
  set_commands()
  see_start([pipe_server(sent: 0, taken: 0)])
  see([pipe_server(sent: 1, taken: 0)], looks_in_settle_timeout)
  run = watch.watch(plan)
  expect run.stop == Stop.not_reading and run.history.rounds == 0
}

test "a server that's always reading still settles" {
  set_commands()
  for look in 0..1 + 2 * looks_per_count { see([pipe_server(sent: look, taken: look)]) }
  run = watch.watch(Plan { ..plan, rounds: 1 })
  expect run.stop is none and run.unsettled_rounds == 0 and totals_in(run) == [1, 1]
}

test "descriptors that stay unreadable end the run" {
  set_commands()
  see_unreadable_count("denied")
  expect watch.watch(plan).stop == Stop.unreadable("denied")
}
