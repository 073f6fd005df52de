// The project's folder: the names and contents of its files, and the file that holds its records.
part search

import codec
import cores
import file_details
import io
import json { Json }
import sha256
import system
import ./patterns { Match, Pattern, any_folders, fitting, has_wildcard }
import ./steps { Fingerprint, Links, Snapshot, Step, Ways }

pub const records_name = ".stale.json"

// A command can't be carried out, for a reason that the user can mend.
pub data Refusal { message: Text }

// The steps are in the order in which they were first recorded.
data Records { steps: List<Step> }

Records is Json { is_saved = true }

// The project's top and the working folder, both absolute and free of links.
pub type Project { top: Text, here: Text }

pub fn create_here() {
  io.save_new(".stale.json", encode([])) catch io.Error { reason: :exists, .. } {
    fail Refusal { message: "this folder is a project already" }
  }
}

// Finds the project that the working folder is in.
pub fn Project.find() -> Project {
  found = file_details.find_upward(".", [".stale.json"])
    else fail Refusal { message: "not in a project. Run `stale init` in your project's top folder" }

  Project { top: io.real_path(found.folder), here: io.real_path(".") }
}

pub fn Project.load(self) -> List<Step> {
  records = json.decode_saved<Records>(io.read(@path_of(records_name))) catch json.Error(e) {
    fail Refusal { message: "{join(@top, records_name)} is damaged: {e}" }
  }

  records.steps
}

// Every command that changes the records does it here, while other runs wait for their turn.
pub fn Project.change<E>(self, apply: fn(edit List<Step>) fails E) {
  claim before Project.load(_) { io.lock returned _ }

  // The lock is on the folder that really holds the records, since others may link to them.
  folder = parent(resolved(@absolute(records_name)))
  _lock = io.lock("{path(folder)}/")
  var steps = @load()
  apply(edit steps)
  @save(steps)
}

fn Project.save(self, steps: [Step]) { io.save(@path_of(records_name), encode(steps)) }

fn encode(steps: [Step]) -> Text { json.pretty(json.encode(Records { steps })) + "\n" }

// Returns the name that the records use for a path that was typed in the working folder. Links stay
// in the name where they can, so that pointing one at other data is noticed.
pub fn Project.name_of(self, typed: Str) -> Text {
  var at = if typed.starts_with("/") { "/" } else { copy @here }
  for part in typed.split('/') {
    if part == "" or part == "." { continue }
    at = if part == ".." { parent(resolved(at)) } else { join(at, part) }

    // The project itself may be reached through a link, as it often is in $PWD.
    if not @holds(at) and resolved(at) == @top { at = @top }
  }

  @from_top(at)
}

// Returns a pattern that was typed in the working folder, as the records keep it.
pub fn Project.pattern_of(self, typed: Str) -> Pattern {
  pattern = Pattern.parse(typed) catch flaw { fail Refusal { message: "{typed} {flaw.words}" } }
  folder = @name_of(pattern.folder)
  Pattern { ..pattern, folder: if folder == @top { "" } else { folder } }
}

// Finds where these names lead now.
pub fn Project.links(self, names: [Text]) -> Links {
  var links = Links {}
  for name in names {
    target = @from_top(resolved(@absolute(name)))
    if target != name { links.targets[name] = target }
  }

  links
}

// Where one name leads now. Returns none if its links can't be followed, which in a name that isn't
// tracked is no reason to stop.
pub fn Project.real_name(self, name: Str) -> Text? {
  real = resolved(@absolute(name)) catch io.Error { reason: :invalid | :denied, .. } { return none }
  @from_top(real)
}

pub fn Project.has_file(self, name: Str) -> Bool { io.stat(@path_of(name))?.kind == :file }

// Follows the links in a path, even to a file that's missing, as a deleted output is.
fn resolved(absolute: Str) -> Text {
  var links_left = max_links
  followed(absolute, edit links_left)
}

// Linux follows this many. It can't see a loop that goes through a missing folder, so we count too.
const max_links = 40

fn followed(absolute: Str, edit links_left: Int) -> Text {
  io.real_path(path(absolute)) catch io.Error { reason: :missing | :not_folder, .. } {
    folder = followed(parent(absolute), edit links_left)
    name = absolute.cut_last('/').1 else panic("the path is absolute")
    if name == "" or name == "." { return folder }
    if name == ".." { return parent(folder) }
    at = join(folder, name)
    if links_left == 0 or not is_link(at) { return at }
    links_left -= 1
    followed(target_of(at), edit links_left)
  }
}

// Follows one link, and gives an absolute path.
fn target_of(link: Str) -> Text {
  target = system.decode_file_name(file_details.link_target(path(link)))
  if target.starts_with("/") { target } else { join(parent(link), target) }
}

fn is_link(absolute: Str) -> Bool {
  io.exists(path(absolute)) and io.stat_no_follow(path(absolute))?.kind == :link
}

// The working folder's path from the project's top, which is empty at the top itself.
pub fn Project.working_folder(self) -> Text {
  if @here == @top { "" } else { @from_top(@here) }
}

// Finds the way from the working folder to each folder that these steps' commands belong in.
pub fn Project.ways(self, steps: [Step]) -> Ways {
  var ways = Map<Text, Text>()
  for folder in Set.of(steps.filter_map(step => step.command?.folder)) {
    at = @absolute_folder(folder)
    if @real_name(at) != @from_top(@here) {
      ways[folder] = if @here == @top { folder } else { at }
    }
  }

  ways
}

// Reads the named files in full. Sizes and times are no shortcut, since an edit can keep both.
pub fn Project.snapshot(self, names: [Text]) -> Snapshot {
  var found = Map<Text, Fingerprint>()
  for at, now in cores.map(names.map(name => @path_of(name)), file => fingerprint(file)) {
    if now is some(contents) { found[names[at]] = contents }
  }

  found
}

// Returns none only if the file is missing. One that can't be read is a failure.
fn fingerprint(at: Path) -> Fingerprint? {
  file = file_details.open_regular_file(at) catch io.Error { reason: :missing | :not_folder, .. } {
    return none
  }

  var hash = sha256.Sha256.new()
  file.fail_if_changed(() => file.read_with(chunk => hash.add(chunk)))
  codec.hex(hash.digest())
}

fn Project.holds(self, absolute: Str) -> Bool { absolute.starts_with(join(@top, "")) }

fn Project.from_top(self, absolute: Str) -> Text {
  absolute.strip_prefix(join(@top, "")) else absolute
}

fn Project.absolute(self, name: Str) -> Text {
  if name.starts_with("/") { name } else { join(@top, name) }
}

// The records have an empty name for the project's top.
fn Project.absolute_folder(self, name: Str) -> Text {
  if name.is_empty() { @top } else { @absolute(name) }
}

fn Project.path_of(self, name: Str) -> Path { path(@absolute(name)) }

// A step may read any file that its user can, so the records may name any.
fn path(absolute: Str) -> Path { system.any_path(absolute) }

fn join(folder: Str, name: Str) -> Text { "{folder.trim_suffix("/")}/{name}" }

fn parent(absolute: Str) -> Text {
  (folder, _) = absolute.cut_last('/')
  if folder.is_empty() { "/" } else { folder }
}
