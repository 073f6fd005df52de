// What's remembered about each step, from the last time that it was run.

// The SHA-256 of a file's contents, in hex.
pub type Fingerprint = Text

// `name` is a path from the project's top, or an absolute one for a file outside the project.
pub data File { name: Text, fingerprint: Fingerprint }

// A reminder of how a step was run, and in which of the project's folders. It's never executed.
pub data Command { line: Text, folder: Text = "" }

pub data Step { name: Text, command: Command? = none, inputs: List<File> = [], outputs: List<File> }

// The fingerprints that the files have now, by name. A missing file has no entry. It has no times,
// so nothing that's worked out from it can tell that a file was touched.
pub type Snapshot = Map<Text, Fingerprint>
