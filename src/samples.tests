// Short ways to write steps in tests. Every file is recorded with the fingerprint "old".
import ./steps { File, Step }

pub fn step(name: Str, inputs: Str, outputs: Str) -> Step {
  Step { name, inputs: files(inputs), outputs: files(outputs) }
}

fn files(names: Str) -> List<File> { names.words().map(name => File { name, fingerprint: "old" }) }
