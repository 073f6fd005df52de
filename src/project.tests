import system { FakeDisk }
import tasks
import unix { FakeProcess }

// The commands' claims are about what's loaded and what's saved. This covers the way in between.
test "the records are loaded just as they were saved" (first: List<Step>, second: List<Step>) {
  var disk = FakeDisk(), process = FakeProcess()
  with Fs, Disk, FileInfo, FileControl = edit disk, Process = edit process {
    create_here()
    project = Project.find()
    expect project.load() == []
    for saved in [first, second] {
      project.change((edit steps) => steps = copy saved)
      expect project.load() == saved
    }
  }
}

// Folders whose records are all one file, and what each one's .stale.json is a link to.
table Sharer | target: Str? {
  owner      | none
  relative   | "../owner/.stale.json"
  absolute   | "/here/owner/.stale.json"
  indirect   | "../relative/.stale.json"
}

test "changes that overlap are all kept, whichever folders they come from" (sharers: [Sharer; 3]) {
  set_time_limit(120s)
  with Fs, Disk, FileInfo, FileControl = FakeDisk() {
    for sharer in Sharer.all {
      io.make_folders("/here/{sharer.name}")
      records = path("/here/{sharer.name}/{records_name}")
      match sharer.target {
        none => io.save(records, encode([]))
        some(target) => file_details.make_symlink(path(target), records)
      }
    }

    _ = tasks.map(sharers, sharer => {
      Project { top: "/here/{sharer.name}", here: "/here" }.change((edit steps) => {
        _ = tasks.sleep(20ms)  // The others start between this one's load and its save.
        steps.push(Step { name: sharer.name, outputs: [] })
      })
    })

    kept = Project { top: "/here/owner", here: "/here" }.load().map(step => step.name)
    expect kept.sorted() == sharers.map(sharer => Text(sharer.name)).sorted()
  }
}
