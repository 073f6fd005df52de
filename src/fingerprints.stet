// Finds out what the files hold now.
part of project

// Reads the named files in full. Sizes and times are no shortcut, since an edit can keep both.
pub fn Project.snapshot(self, names: [Text]) -> Snapshot {
  var found = Map<Text, Fingerprint>()
  for at, now in cores.map(names.map(name => @path_of(name)), file => fingerprint(file)) {
    if now is some(contents) { found[names[at]] = contents }
  }

  found
}

// Returns none only if the file is missing. One that can't be read is a failure.
fn fingerprint(at: Path) -> Fingerprint? {
  file = file_details.open_regular_file(at) catch io.Error { reason: :missing | :not_folder, .. } {
    return none
  }

  var hash = sha256.Sha256.new()
  file.fail_if_changed(() => file.read_with(chunk => hash.add(chunk)))
  codec.hex(hash.digest())
}

pub fn Project.has_file(self, name: Str) -> Bool { io.stat(@path_of(name))?.kind == :file }
