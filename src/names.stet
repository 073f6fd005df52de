// Turns typed paths into the names that the records use, and those names back into paths.
part of project

// Returns the name that the records use for a path that was typed in the working folder. Links stay
// in the name where they can, so that pointing one at other data is noticed.
pub fn Project.name_of(self, typed: Str) -> Text {
  var at = if typed.starts_with("/") { "/" } else { copy @here }
  for part in typed.split('/') {
    if part == "" or part == "." { continue }
    at = if part == ".." { parent(resolved(at)) } else { join(at, part) }

    // The project itself may be reached through a link, as it often is in $PWD.
    if not @holds(at) and resolved(at) == @top { at = @top }
  }

  @from_top(at)
}

// Returns a pattern that was typed in the working folder, as the records keep it.
pub fn Project.pattern_of(self, typed: Str) -> Pattern {
  pattern = Pattern.parse(typed) catch flaw { fail Refusal { message: "{typed} {flaw.words}" } }
  folder = @name_of(pattern.folder)
  Pattern { ..pattern, folder: if folder == @top { "" } else { folder } }
}

// The working folder's path from the project's top, which is empty at the top itself.
pub fn Project.working_folder(self) -> Text {
  if @here == @top { "" } else { @from_top(@here) }
}

// Finds the way from the working folder to each folder that these steps' commands belong in.
pub fn Project.ways(self, steps: [Step]) -> Ways {
  folders = Set.of(steps.filter_map(step => step.command?.folder)).keys()
  Ways { by_folder: Map.of(folders, folder => (folder, @way_to(folder))) }
}

// A folder's name is a path from the project's top, so anywhere else `cd` needs the absolute one.
fn Project.way_to(self, folder: Str) -> Way {
  at = @absolute_folder(folder)
  if @real_name(at) == @from_top(@here) { return :stay }
  if @here == @top { :cd(folder) } else { :cd(at) }
}

fn Project.holds(self, absolute: Str) -> Bool { absolute.starts_with(join(@top, "")) }

fn Project.from_top(self, absolute: Str) -> Text {
  absolute.strip_prefix(join(@top, "")) else absolute
}

fn Project.absolute(self, name: Str) -> Text {
  if name.starts_with("/") { name } else { join(@top, name) }
}

// The records have an empty name for the project's top.
fn Project.absolute_folder(self, name: Str) -> Text {
  if name.is_empty() { @top } else { @absolute(name) }
}

fn Project.path_of(self, name: Str) -> Path { path(@absolute(name)) }

// A step may read any file that its user can, so the records may name any.
fn path(absolute: Str) -> Path { system.any_path(absolute) }

fn join(folder: Str, name: Str) -> Text { "{folder.trim_suffix("/")}/{name}" }

fn parent(absolute: Str) -> Text {
  (folder, _) = absolute.cut_last('/')
  if folder.is_empty() { "/" } else { folder }
}
