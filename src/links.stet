// Follows symbolic links.
part of project

// Finds where these names lead now.
pub fn Project.links(self, names: [Text]) -> Links {
  var links = Links {}
  for name in names {
    target = @from_top(resolved(@absolute(name)))
    if target != name { links.targets[name] = target }
  }

  links
}

// Where one name leads now. Returns none if its links can't be followed, which in a name that isn't
// tracked is no reason to stop.
pub fn Project.real_name(self, name: Str) -> Text? {
  real = resolved(@absolute(name)) catch io.Error { reason: :invalid | :denied, .. } { return none }
  @from_top(real)
}

// Follows the links in a path, even to a file that's missing, as a deleted output is.
fn resolved(absolute: Str) -> Text {
  var links_left = max_links
  followed(absolute, edit links_left)
}

// Linux follows this many. It can't see a loop that goes through a missing folder, so we count too.
const max_links = 40

fn followed(absolute: Str, edit links_left: Int) -> Text {
  io.real_path(path(absolute)) catch io.Error { reason: :missing | :not_folder, .. } {
    folder = followed(parent(absolute), edit links_left)
    name = absolute.cut_last('/').1 else panic("the path is absolute")
    if name == "" or name == "." { return folder }
    if name == ".." { return parent(folder) }
    at = join(folder, name)
    if links_left == 0 or not is_link(at) { return at }
    links_left -= 1
    followed(target_of(at), edit links_left)
  }
}

// Whether `start` is the file or link that `stop` names, or comes to it as its links are followed
// one by one. If latest is a link to raw, latest leads by way of raw, but not raw by way of latest.
fn leads_by_way_of(start: Str, stop: Str) -> Bool {
  goal = resolved_up_to_last_name(stop)
  var at = resolved_up_to_last_name(start)
  for _ in 0..max_links {
    if at == goal or not is_link(at) { break }
    at = resolved_up_to_last_name(target_of(at))
  }

  at == goal
}

// Follows the links to a path's folder. If its last name is a link, this says where that link is.
fn resolved_up_to_last_name(absolute: Str) -> Text {
  if not is_link(absolute) { return resolved(absolute) }
  name = absolute.cut_last('/').1 else panic("the path is absolute")
  join(resolved(parent(absolute)), name)
}

// Follows one link, and gives an absolute path.
fn target_of(link: Str) -> Text {
  target = system.decode_file_name(file_details.link_target(path(link)))
  if target.starts_with("/") { target } else { join(parent(link), target) }
}

fn is_link(absolute: Str) -> Bool {
  io.exists(path(absolute)) and io.stat_no_follow(path(absolute))?.kind == :link
}
