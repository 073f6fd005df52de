// Patterns for the names of a step's inputs, such as raw/*.csv.
import glob
import system

// `folder` is literal, whatever is in its name. It's named as a file is, and is empty for the
// project's top. `parts` are what's between the slashes, from the first that has a wildcard.
pub data Pattern { folder: Text, parts: List<Text> } where parts.size > 0

// As a whole part, this stands for any number of folders.
pub const any_folders = "**"

// The pattern as it's printed, from the project's top.
pub fn Pattern.text(self) -> Text {
  below = @parts.join("/")
  if @folder.is_empty() { below } else { "{@folder.trim_suffix("/")}/{below}" }
}

pub table Flaw  | words: Str {
  no_wildcard   | "has no wildcard: quote the pattern, since the shell probably expanded it"
  goes_up_again | "has .. after a wildcard, which a pattern can't"
}

// Splits a pattern at the first part that has a wildcard. Its folder is left as it was typed.
pub fn Pattern.parse(typed: Str) -> Pattern {
  first = typed.find_in(wildcards) else fail Flaw.no_wildcard
  start = if typed[..first].find_last('/') is some(slash) { slash + 1 } else { 0 }
  parts = typed[start..].split('/').filter(part => part != "" and part != ".")
  if parts.has("..") { fail Flaw.goes_up_again }
  Pattern { folder: typed[..start], parts: parts.map(part => Text(part)) }
}

const wildcards = ascii_set("*?")

pub fn has_wildcard(part: Str) -> Bool { part.find_in(wildcards) is not none }

// Returns those of a folder's names that fit one part of a pattern.
pub fn fitting(part: Str, names: [Text]) -> List<Text> {
  escaped = part.replace(`\`, `\\`)  // glob would take a backslash for an escape.
  names.filter(name => {
    (part.starts_with(".") or not name.starts_with(".")) and glob.matches_wildcard(escaped, name)
  })
}

// A file, by the name that the records would use, and a pattern that it fits.
pub data Match { file: Text, pattern: Pattern }

// Keeps the first match of each file, sorted by the bytes of their names.
pub fn by_file(matches: [Match]) -> List<Match> {
  var sorted = matches.sorted_by(found => system.raw_name_bytes(found.file))
  sorted.dedup_by(found => found.file)
  sorted
}
