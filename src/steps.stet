// What's remembered about each step, from the last time that it was run.

// The SHA-256 of a file's contents, in hex.
pub type Fingerprint = Text

pub data File { name: Text, fingerprint: Fingerprint }

pub data Step { name: Text, inputs: List<File> = [], outputs: List<File> }

// The fingerprints that the files have now, by name. A missing file has no entry. It has no times,
// so nothing that's worked out from it can tell that a file was touched.
pub type Snapshot = Map<Text, Fingerprint>
