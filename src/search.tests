import system { FakeDisk }
import ./samples { step }

// Each word of `tree` is a file, or a link that's written as NAME>TARGET.
fn plant(project: Project, tree: Str) {
  for word in tree.words() {
    (name, target) = word.cut('>')
    at = project.absolute(name)
    io.make_folders(path(parent(at)))
    match target {
      none => io.save(path(at), "")
      some(other) => file_details.make_symlink(path(other), path(at))
    }
  }
}

// Returns the files that a pattern matches for a step with these outputs, if it's typed in `here`.
// The project is /here, and `made` are the outputs of another step.
fn matched(typed: Str, tree: Str, outputs: Str = "", here: Str = "/here", made: Str = "") -> Text {
  project = Project { top: "/here", here }
  with Fs, Disk, FileInfo, FileControl = FakeDisk() {
    plant(project, tree)
    var search = Search(project, [step("other", "", made)])
    found = search.matches([project.pattern_of(typed)], outputs.words().map(name => Text(name)))
    found.map(each => each.file).sorted().join(" ")
  }
}

test "a wildcard stays within a name, and ** is any number of folders" {
  tree = "a.md b/c.md b/d/e.md b/d/f.txt b/.g.md b/.h/i.md"
  expect matched("*", tree) == "a.md"
  expect matched("*/*.md", tree) == "b/c.md"
  expect matched("b**/*", tree) == "b/c.md"
  expect matched("?/d/e.md", tree) == "b/d/e.md"
  expect matched(each("**/*.md", "**/**/**/*.md"), tree) == "a.md b/c.md b/d/e.md"
  expect matched("b/**", tree) == "b/c.md b/d/e.md b/d/f.txt"
  expect matched("**/.*", tree) == "b/.g.md"
  expect matched("**/.h/*", tree) == "b/.h/i.md"
}

test "a folder that's missing, or is a file, has no matches" {
  expect matched(each("gone/*", "a/*", "a/**", "a/b/*", "a/**/b", "?/**"), "a") == ""
}

test "links to files match, and every part but ** enters links to folders" {
  tree = "raw/a raw/b>a raw/broken>gone raw/loop>loop raw/odd>gone/../a raw/up>.. via>raw"
  expect matched("**", tree) == "raw/a raw/b"
  expect matched("via/**", tree) == "via/a via/b"
  expect matched("*/a", tree) == "raw/a via/a"
}

test "a step's outputs and the records never match, even through links" {
  tree = ".stale.json .other a out records>.stale.json latest>out via>."
  output = each("out", "via/out")
  expect matched("*", tree, output) == "a"
  expect matched("via/*", tree, output) == "via/a"
  expect matched(".*", tree, output) == ".other"
}

test "an output that's a link doesn't match, but the file that it leads to does" {
  tree = ".stale.json .other a out records>.stale.json latest>out alias>latest twin>out via>."
  output = each("latest", "via/latest")
  expect matched("*", tree, output) == "a out twin"
  expect matched("via/*", tree, output) == "via/a via/out via/twin"
  expect matched(".*", tree, output) == ".other"
}

test "a pattern is read from the working folder, whose name is literal" {
  tree = "a*/x ab/x top /data/x"
  expect matched("*", tree, here: "/here/a*") == "a*/x"
  expect matched("../*", tree, here: "/here/a*") == "top"
  expect matched("../a*/*", tree, here: "/here/a*") == "a*/x ab/x"
  expect matched("../data/*", tree) == "/data/x"
}

test "a match that's reached from outside the project is named from its top" {
  expect matched(each("/h*/a", "/short*/a", "/shortcut/?"), "a /shortcut>here") == "a"
}

test "another step's deleted output matches, even through links" {
  tree = "via>raw links/one>../via/a.csv links/broken>../raw/b.csv"
  made = each("raw/a.csv", "via/a.csv", "links/one")
  expect matched("raw/*", tree, made: made) == "raw/a.csv"
  expect matched("via/*", tree, made: made) == "via/a.csv"
  expect matched("*/a.csv", tree, made: made) == "raw/a.csv via/a.csv"
  expect matched("**", tree, made: made) == "links/one raw/a.csv"
  expect matched("**", tree, outputs: made, made: made) == ""
}

test "a file that's in a deleted output's way hides neither of them" {
  expect matched("**", "a", made: "a/x") == "a a/x"
}

type Slot = Int where 0 <= it < 4

// What's at one of the names n0 to n3. A link may go by way of a linked folder.
type Occupant = nothing | file | link(to: Slot, is_roundabout: Bool)

// Whether a name leads to a file without coming to one of the step's outputs.
fn is_source(occupants: [Occupant], is_output: [Bool], at: Int, hops: Int = 4) -> Bool {
  hops > 0 and not is_output[at] and match occupants[at] {
    :nothing => false
    :file => true
    :link(to, _) => is_source(occupants, is_output, to, hops - 1)
  }
}

fn is_in_loop(occupants: [Occupant], at: Int, hops: Int = 4) -> Bool {
  occupants[at] is :link(to, _) and (hops == 0 or is_in_loop(occupants, to, hops - 1))
}

test "whatever links there are, a pattern matches just the names that lead to sources" (
  occupants: [Occupant; 4],
  chosen: [Bool; 4],
) {
  // A command stops at an output that's a loop of links, before it comes to the search.
  is_output = List.filled_by(4, at => chosen[at] and not is_in_loop(occupants, at))
  tree = List.filled_by(4, at => match occupants[at] {
    :nothing => ""
    :file => "raw/n{at}"
    :link(to, is_roundabout) => "raw/n{at}>{if is_roundabout { "../via/" } else { "" }}n{to}"
  })

  (searched, listed) = (each("raw", "via"), each("raw", "via"))
  slots = List.filled_by(4, at => at)
  outputs = slots.filter(at => is_output[at]).map(at => "{listed}/n{at}").join(" ")
  sources = slots.filter(at => is_source(occupants, is_output, at)).map(at => "{searched}/n{at}")
  expect matched("{searched}/*", "via>raw {tree.join(" ")}", outputs, made: outputs)
    == sources.join(" ")
}

table Part | text: Str {
  any_name | "*"
  letter   | "?"
  folders  | "**"
  hidden   | ".*"
  a        | "a"
  link     | "l"
  x        | "x"
}

const some_links = "l>a m>/far c/l>../a/a c/x>../l/x c/a>.."
const some_outputs: List<Text> = ["x", "a/x", "a/a/x", "a/a/.x", "a/.h/x", "b/a/x", "/far/x"]

test "deleting other steps' outputs, and their folders, changes no match" (
  drawn: [Part?; 4],
  is_deleted: [Bool; 7],
) {
  typed = drawn.filter_map(part => part?.text).join("/")
  if not has_wildcard(typed) { return }
  made = some_outputs.join(" ")
  kept = List.filled_by(7, at => if is_deleted[at] { "" } else { some_outputs[at] }).join(" ")
  expect matched(typed, "{some_links} {kept}", made: made) == matched(typed, "{some_links} {made}")
}

// Counts the paths that are looked up for `folders`/x, once `folders`/y has been searched for. Each
// folder also holds this many files that neither pattern matches.
fn further_lookups(folders: Str, bystanders: Int) -> Int {
  project = Project { top: "/here", here: "/here" }
  with Fs, Disk, FileInfo, FileControl = FakeDisk() {
    plant(project, "l>a {some_outputs.join(" ")}")
    for folder in ["", "a/", "a/a/", "b/"] {
      for number in 0..bystanders { plant(project, "{folder}{number} {folder}.{number}") }
    }

    var search = Search(project, [])
    _ = search.matches([project.pattern_of("{folders}/y")], [])
    earlier = Fs.stat_path.calls.size
    _ = search.matches([project.pattern_of("{folders}/x")], [])
    Fs.stat_path.calls.size - earlier
  }
}

test "another pattern in the same folders doesn't look again at the files that it passes over" (
  drawn: [Part?; 3],
) {
  folders = drawn.filter_map(part => part?.text).join("/")
  if not has_wildcard(folders) { return }
  expect further_lookups(folders, bystanders: 2) == further_lookups(folders, bystanders: 0)
}

test "a pattern has the same matches, whatever was searched for before it" (
  drawn: [[Part?; 3]; 3],
) {
  project = Project { top: "/here", here: "/here" }
  with Fs, Disk, FileInfo, FileControl = FakeDisk() {
    plant(project, "{some_links} {some_outputs[1..].join(" ")}")
    steps = [step("other", "", "x gone/x")]
    var search = Search(project, steps)
    for parts in drawn {
      typed = parts.filter_map(part => part?.text).join("/")
      if not has_wildcard(typed) { continue }
      patterns = [project.pattern_of(typed)]
      var fresh = Search(project, steps)
      expect search.matches(patterns, []) == fresh.matches(patterns, [])
    }
  }
}
