// Finds the files that patterns match. Every path here is absolute.
part of project

// One command's search. It lists each folder once, however many patterns look in it.
pub type Search { project: Project, listings: Map<Text, List<Text>> = Map() }

pub fn Search.new(project: Project) -> Search { Search { project } }

// Returns each pattern's matches in turn, for a step that has these outputs.
pub fn Search.matches(edit self, patterns: [Pattern], outputs: [Text]) -> List<Match> {
  var matches = List<Match>()
  if patterns.is_empty() { return matches }
  barred = Set.of((outputs + [records_name]).map(name => resolved(@project.absolute(name))))
  for pattern in patterns {
    for file in @files(pattern) {
      if barred.has(file.real) { continue }
      matches.push(Match { file: @project.from_top(file.spelled), pattern })
    }
  }

  matches
}

// A path as a pattern reached it, and with its links followed.
data Place { spelled: Text, real: Text }

fn Search.files(edit self, pattern: Pattern) -> List<Place> {
  var parts = copy pattern.parts
  if parts.last() == any_folders { parts.push("*") }
  start = if pattern.folder.is_empty() { @project.top } else { @project.absolute(pattern.folder) }

  // Each is a folder, and the position of the part that its names have to fit.
  var pending: List<(Place, Int)> = [(Place { spelled: start, real: resolved(start) }, 0)]
  var seen = Set<(Text, Int)>(), files = List<Place>()
  while pending.pop() is some((folder, at)) {
    if not seen.add((folder.spelled, at)) { continue }  // A second ** gives many ways to get here.

    if parts[at] == any_folders { pending.push((folder, at + 1)) }
    for name in @names(folder, parts[at]) {
      entry = @entry(folder, name) else continue
      if at == parts.size - 1 {
        if entry.kind is :file { files.push(entry.place) }
      } else if parts[at] == any_folders {
        if entry.kind is :folder and not entry.is_link { pending.push((entry.place, at)) }
      } else if entry.kind is :folder {
        pending.push((entry.place, at + 1))
      }
    }
  }

  files
}

// The names to try in a folder. A literal part needs no listing, so its name may not be there.
fn Search.names(edit self, folder: Place, part: Str) -> List<Text> {
  if not has_wildcard(part) { return [part] }
  fitting(part, @listings.get_or_insert_by(folder.spelled, () => listing(folder.spelled)))
}

// A missing folder is empty. One that can't be read is a failure.
fn listing(folder: Str) -> List<Text> {
  io.list_names(path(folder)) catch io.Error { reason: :missing | :not_folder, .. } { [] }
}

// For a link, `kind` is that of what it leads to.
data Entry { place: Place, kind: system.FileKind, is_link: Bool }

// Returns none if the name leads to nothing.
fn Search.entry(self, folder: Place, name: Str) -> Entry? {
  var place = Place { spelled: join(folder.spelled, name), real: join(folder.real, name) }
  var stat = io.stat_no_follow(path(place.spelled)) catch io.Error { reason: :not_folder, .. } {
    none
  }

  is_link = stat?.kind == :link
  if is_link {
    // A loop of links is reported as invalid.
    stat = io.stat(path(place.spelled)) catch io.Error { reason: :invalid, .. } { return none }
    place.real = resolved(place.spelled) catch io.Error { reason: :invalid, .. } { return none }
  }

  // As in `name_of`, a way into the project from outside isn't part of a file's name.
  if place.real == @project.top and not @project.holds(place.spelled) { place.spelled = place.real }
  Entry { place, kind: try stat?.kind, is_link }
}
