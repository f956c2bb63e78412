// Whether what's written to a path would meet what's printed. A name can't tell that, because of
// links and the shell's redirections.
import io

pub fn meets_stdout(path: Path) -> Bool {
  meets(path, "/dev/stdout", Terminal.is_terminal(:output))
}

pub fn meets_stderr(path: Path) -> Bool { meets(path, "/dev/stderr", Terminal.is_terminal(:error)) }

fn meets(path: Path, stream: Path, is_terminal: Bool) -> Bool {
  if io.is_same_file(path, "/dev/null") { return false }  // Nothing arrives there.
  io.is_same_file(path, stream) or (is_terminal and io.is_same_file(path, "/dev/tty"))
}
