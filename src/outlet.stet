// Where the sound goes. It's never the place where the printout goes.
import cli
import error
import file_changes
import io
import ./replacing
import ./streams

// The place that was asked for. `name` is its path as it was typed.
pub type Destination { pub readonly name: Text, pub readonly path: Path }

pub fn Destination.new(out: cli.File?) -> Destination {
  if out is some(file) { return Destination { name: file.text(), path: file.path() } }
  path: Path = "derby.wav"
  Destination { name: path.display(), path }
}

// With the sound on standard output, the printout goes to standard error.
pub fn Destination.is_standard_output(self) -> Bool { @name is "/dev/stdout" | "/dev/fd/1" }

// Returns the complaint if the printout would land in the sound. Only the stream that gets the
// printout matters.
pub fn Destination.clash(self) -> LogLine? {
  if @is_standard_output() {
    if not streams.meets_stderr(@path) { return none }
    "{@path}: the printout would go there too, so send standard error elsewhere"
  } else {
    if not streams.meets_stdout(@path) { return none }
    "{@path}: the printout would go there too, so use --out /dev/stdout"
  }
}

// What's found at a destination, which decides how the sound is written.
pub type Outlet = file(Path) | pipe(Path) | standard_output

pub fn Destination.outlet(self) -> Outlet {
  claim if succeeds {
    (result == :standard_output) == (@name == "/dev/stdout" or @name == "/dev/fd/1")
  }

  if @is_standard_output() { return :standard_output }
  if io.stat(@path)?.kind == :pipe { :pipe(@path) } else { :file(@path) }
}

// Fails if a write that's cut short would destroy an old file, and changes nothing.
pub fn Outlet.check(self) {
  if self is :file(path) and replacing.would_overwrite(path) {
    fail error.other("{path}: that name would overwrite a file in place, so use the file's own")
  }
}

// Returns only when all of the sound has been written.
pub fn Outlet.write(self, sound: [u8]) {
  match self {
    :file(path) => io.save(path, sound)
    :pipe(path) => file_changes.create(path).add(sound)
    :standard_output => io.write_stdout(sound)
  }
}
