// Keeps the diagram in its file, without ever replacing what somebody else has put there.
import file_changes { Snapshot }
import io
import ./diagram { Diagram }
import ./file_format

// What the file held when this program last read or wrote it.
pub type Storage { seen: Frozen<Snapshot> }

// A file that's missing is an empty diagram, and isn't made until there's something to save.
pub fn load(path: Path) -> (Diagram, Storage) {
  seen = file_changes.snapshot(path)
  diagram = if seen.bytes is some(bytes) { file_format.decode(bytes) } else { Diagram.new() }
  (diagram, Storage { seen: Frozen.of(seen) })
}

// Fails with `changed` if another program has written the file.
pub fn Storage.save(edit self, path: Path, diagram: Diagram) {
  bytes = file_format.encode(diagram).into_bytes()
  @seen.replace_if_unchanged(path, bytes)
  @seen = Frozen.of(Snapshot { bytes })
}

// Saves a diagram under a new name in the working folder, and returns that name.
pub fn rescue(diagram: Diagram) -> Text {
  var number = 0
  loop {
    number += 1
    name = "unsaved-{number}.json"
    io.save_new("./{name}", file_format.encode(diagram)) catch io.Error { reason: :exists, .. } {
      continue
    }

    return name
  }
}
