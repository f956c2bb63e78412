// Where the sound goes. It's never the place where the printout goes.
import error
import file_changes
import io
import ./replacing

// With the sound on standard output, the printout goes to standard error.
pub type Outlet = file | pipe | standard_output

// Returns true if what's written to `path` would meet what's written to the stream. A name can't
// tell that, because of links and the shell's redirections.
fn leads_to(path: Path, stream: Path, is_terminal: Bool) -> Bool {
  if io.is_same_file(path, "/dev/null") { return false }  // Nothing arrives there.
  io.is_same_file(path, stream) or (is_terminal and io.is_same_file(path, "/dev/tty"))
}

// `name` is the path as it was given. This fails if the printout would land in the sound.
pub fn choose(name: Str, path: Path) -> Outlet {
  claim if succeeds {
    (result == :standard_output) == (name == "/dev/stdout" or name == "/dev/fd/1")
  }

  if name is "/dev/stdout" | "/dev/fd/1" {
    if leads_to(path, "/dev/stderr", Terminal.is_terminal(:error)) {
      fail error.other("{path}: the printout would go there too, so send standard error elsewhere")
    }

    return :standard_output
  }

  if leads_to(path, "/dev/stdout", Terminal.is_terminal(:output)) {
    fail error.other("{path}: the printout would go there too, so use --out /dev/stdout")
  }

  if io.stat(path)?.kind == :pipe { :pipe } else { :file }
}

// Saves the sound, unless a save that's cut short would destroy an old file.
fn save_whole(path: Path, sound: [u8]) {
  if io.stat(path)?.kind == :file {
    // Any other fault that this finds is left for the save itself to report.
    replacing.check(path) catch e {
      if e.reason == :invalid {
        fail error.other("{path}: that name would overwrite a file in place, so use the file's own")
      }
    }
  }

  io.save(path, sound)
}

// Returns only when all of the sound has been written.
pub fn Outlet.write(self, path: Path, sound: [u8]) {
  match self {
    :file => save_whole(path, sound)
    :pipe => file_changes.create(path).add(sound)
    :standard_output => io.write_stdout(sound)
  }
}
