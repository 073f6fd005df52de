// Finds the project's folder, and keeps its records. With its parts, this is the only module that
// may use the disk.
part fingerprints, links, names, search

import codec
import cores
import file_details
import io
import json { Json }
import sha256
import system
import ./patterns { Match, Pattern, any_folders, fitting, has_wildcard }
import ./present { Links, Snapshot, Way, Ways }
import ./steps { Fingerprint, Step }

pub const records_name = ".stale.json"

// A command can't be carried out, for a reason that the user can mend.
pub data Refusal { message: Text }

// The steps are in the order in which they were first recorded.
data Records { steps: List<Step> }

Records is Json { is_saved = true }

// The project's top and the working folder, both absolute and free of links.
pub type Project { top: Text, here: Text }

pub fn create_here() {
  io.save_new(records_name, encode([])) catch io.Error { reason: :exists, .. } {
    fail Refusal { message: "this folder is a project already" }
  }
}

// Finds the project that the working folder is in.
pub fn Project.find() -> Project {
  found = file_details.find_upward(".", [records_name])
    else fail Refusal { message: "not in a project. Run `stale init` in your project's top folder" }

  Project { top: io.real_path(found.folder), here: io.real_path(".") }
}

pub fn Project.load(self) -> List<Step> {
  records = json.decode_saved<Records>(io.read(@path_of(records_name))) catch json.Error(e) {
    fail Refusal { message: "{join(@top, records_name)} is damaged: {e}" }
  }

  records.steps
}

// Every command that changes the records does it here, while other runs wait for their turn.
pub fn Project.change<E>(self, apply: fn(edit List<Step>) fails E) {
  claim before Project.load(_) { io.lock returned _ }

  // The lock is on the folder that really holds the records, since others may link to them.
  folder = parent(resolved(@absolute(records_name)))
  _lock = io.lock("{path(folder)}/")
  var steps = @load()
  apply(edit steps)
  @save(steps)
}

fn Project.save(self, steps: [Step]) { io.save(@path_of(records_name), encode(steps)) }

fn encode(steps: [Step]) -> Text { json.pretty(json.encode(Records { steps })) + "\n" }
