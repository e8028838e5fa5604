// Has a fake find or sh print what a test says. In `output`, a bar stands for a zero byte.
import exec { FakeExec, FakeStreams, Script, Scripts }

with Exec, Scripts = FakeExec.new(), Net = FakeStreams.new()

pub fn find_prints(output: Str, errors: Str = "", code: Int = 0) {
  Exec.register("find", printing(output, errors, code))
}

pub fn shell_prints(output: Str, code: Int = 0) {
  Exec.register("/bin/sh", printing(output, "", code))
}

fn printing(output: Str, errors: Str, code: Int) -> Script {
  Script { steps: [:stdout(output.replace("|", "\0")), :stderr(errors)], code }
}
