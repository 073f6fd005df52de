import system { FakeDisk }
import unix { FakeProcess }

// The commands' claims are about what's loaded and what's saved. This covers the way in between.
test "the records are loaded just as they were saved" (first: List<Step>, second: List<Step>) {
  var disk = FakeDisk(), process = FakeProcess()
  with Fs, Disk, FileInfo, FileControl = edit disk, Process = edit process {
    create_here()
    project = Project.find()
    expect project.load() == []
    for saved in [first, second] {
      project.change((edit steps) => steps = copy saved)
      expect project.load() == saved
    }
  }
}
