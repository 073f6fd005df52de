// Finds the files that patterns match. Every path here is absolute.
part of project

// One command's search. It lists each folder once, however many patterns look in it, and finds the
// way on from there once for each wildcard part.
pub type Search {
  project: Project,
  listings: Map<Text, List<Text>> = Map(),
  known_subfolders: Map<(Text, Text), List<Place>> = Map(),  // by folder and part
  // A deleted output is found as if it were still there. These have their links followed.
  deleted: Set<Text> = Set(),
  toward_deleted: Map<Text, Set<Text>> = Map(),  // each folder above one, and the names on the way
}

// Starts a search in which these steps' outputs can match even while they're deleted.
pub fn Search.new(project: Project, steps: [Step]) -> Search {
  var search = Search { project }
  for step in steps {
    for output in step.outputs {
      at = project.absolute(output.name)
      if io.stat(path(at)) is none { search.add_deleted(resolved(at)) }
    }
  }

  search
}

fn Search.add_deleted(edit self, real: Str) {
  @deleted.add(real)
  var folder = "/"
  for name in real.trim_prefix("/").split('/') {
    @toward_deleted.get_or_insert(folder, Set()).add(name)
    folder = join(folder, name)
  }
}

// Returns each pattern's matches in turn, for a step that has these outputs.
pub fn Search.matches(edit self, patterns: [Pattern], outputs: [Text]) -> List<Match> {
  var matches = List<Match>()
  records = resolved(@project.absolute(records_name))
  own = outputs.map(name => @project.absolute(name)).group_by(output => resolved(output))
  for pattern in patterns {
    for file in @files(pattern) {
      if file.real == records { continue }
      if own.get(file.real) is some(alike) and alike.any(output => file.is_output(output)) {
        continue
      }

      matches.push(Match { file: @project.from_top(file.spelled), pattern })
    }
  }

  matches
}

// A path as a pattern reached it, and with its links followed.
data Place { spelled: Text, real: Text }

// Given one of the step's outputs that leads to the same file as this place, returns whether the
// place is that output or a link to it, and so no match. Otherwise the output is a link to a
// source. That source has to match, or the step could stay current after it had changed.
fn Place.is_output(self, output: Str) -> Bool {
  // Most outputs have no link in their names. Such an output is the file itself.
  if output == @real { return true }

  // A missing file is no source. The search found it only because it stands for a deleted output.
  if io.stat(path(@real)) is none { return true }

  // Here the two can be told apart only by the way that the place takes to the file.
  leads_by_way_of(@spelled, output)
}

fn Search.files(edit self, pattern: Pattern) -> List<Place> {
  var parts = copy pattern.parts
  if parts.last() == any_folders { parts.push("*") }
  start = @project.absolute_folder(pattern.folder)

  // Each is a folder, and the position of the part that its names have to fit.
  var pending: List<(Place, Int)> = [(Place { spelled: start, real: resolved(start) }, 0)]
  var seen = Set<(Text, Int)>(), files = List<Place>()
  while pending.pop() is some((folder, at)) {
    if not seen.add((folder.spelled, at)) { continue }  // A second ** gives many ways to get here.

    if at == parts.size - 1 {
      files += @entries(folder, parts[at]).filter(entry => entry.is_file).map(entry => entry.place)
      continue
    }

    is_any_depth = parts[at] == any_folders
    if is_any_depth { pending.push((folder, at + 1)) }
    for below in @subfolders(folder, parts[at]) {
      pending.push((below, if is_any_depth { at } else { at + 1 }))
    }
  }

  files
}

// Telling folders from files takes a lookup of every name that fits, so the answer is kept.
fn Search.subfolders(edit self, folder: Place, part: Text) -> List<Place> {
  if @known_subfolders.get((folder.spelled, part)) is some(known) { return known }
  found = @entries(folder, part).filter(entry => entry.is_folder).map(entry => entry.place)
  if has_wildcard(part) { @known_subfolders[(folder.spelled, part)] = found }
  found
}

fn Search.entries(edit self, folder: Place, part: Str) -> List<Entry> {
  names = @names(folder, part)
  names.filter_map(name => @entry(folder, name, follows_links: part != any_folders))
}

// The names to try in a folder. A literal part needs no listing, so its name may not be there.
fn Search.names(edit self, folder: Place, part: Str) -> List<Text> {
  if not has_wildcard(part) { return [part] }
  if not @listings.has(folder.spelled) { @listings[folder.spelled] = @listing(folder) }
  fitting(part, @listings[folder.spelled])
}

// A missing folder holds nothing but deleted outputs. One that can't be read is a failure.
fn Search.listing(self, folder: Place) -> List<Text> {
  at = path(folder.spelled)
  names = io.list_names(at) catch io.Error { reason: :missing | :not_folder, .. } { [] }
  others = @toward_deleted.get(folder.real) else return names
  others.union(Set.of(names)).keys()
}

// A link counts as what it leads to. A name is both a file and a folder if it's one of them now,
// and a deleted output needs it to be the other.
data Entry { place: Place, is_file: Bool, is_folder: Bool }

// Returns none for a link that isn't to be followed, or a loop of links, which io reports as
// invalid.
fn Search.entry(self, folder: Place, name: Str, follows_links: Bool) -> Entry? {
  var place = Place { spelled: join(folder.spelled, name), real: join(folder.real, name) }
  at = path(place.spelled)
  var stat = io.stat_no_follow(at) catch io.Error { reason: :not_folder, .. } { none }
  if stat?.kind == :link {
    if not follows_links { return none }
    stat = io.stat(at) catch io.Error { reason: :invalid, .. } { return none }
    place.real = resolved(place.spelled) catch io.Error { reason: :invalid, .. } { return none }
  }

  // As in `name_of`, a way into the project from outside isn't part of a file's name.
  if place.real == @project.top and not @project.holds(place.spelled) { place.spelled = place.real }
  Entry {
    place,
    is_file: stat?.kind == :file or @deleted.has(place.real),
    is_folder: stat?.kind == :folder or @toward_deleted.has(place.real),
  }
}
