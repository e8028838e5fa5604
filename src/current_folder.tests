import exec { FakeExec, FakeStreams, Scripts }
import ./fake_tools { find_prints }
import ./tools { Unreadable }

with Exec, Scripts = FakeExec.new(), Net = FakeStreams.new()

test "the current folder is a full path" {
  find_prints("/tmp/my app\n")
  expect path() == "/tmp/my app\n"
  find_prints("", "find: '/proc/self/cwd': No such file or directory\n", code: 1)
  expect path() fails Unreadable { .. }
}
