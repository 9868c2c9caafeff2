// Keeps the diagram in its file, without ever replacing what somebody else has put there.
import file_changes { Snapshot }
import file_details
import io
import ./diagram { Diagram, Refusal }
import ./file_format

// What the file held when this program last read or wrote it, and what it last tried to write.
pub type Storage { seen: Frozen<Snapshot>, tried: Frozen<Snapshot> }

// A file that's missing is an empty diagram, and isn't made until there's something to save.
pub fn load(path: Path) -> (Diagram, Storage) {
  seen = Frozen.of(file_changes.snapshot(path))
  diagram = if seen.bytes is some(bytes) { file_format.decode(bytes) } else { Diagram.new() }
  (diagram, Storage { seen, tried: seen })
}

// Fails with `changed` if another program has written the file.
pub fn Storage.save(edit self, path: Path, diagram: Diagram) {
  claim if succeeds { Snapshot.replace_if_unchanged returned _ }

  bytes = file_format.encode(diagram).into_bytes()

  // A save that failed may still have replaced the file, and that isn't another program's doing.
  current = file_changes.snapshot(path)
  if current.bytes == @tried.bytes or current.bytes == bytes { @seen = Frozen.of(current) }

  @tried = Frozen.of(Snapshot { bytes })
  @seen.replace_if_unchanged(path, bytes)
  @seen = @tried
}

// Returns whether the file can be read, and has just what a save of this diagram would write.
pub fn holds(path: Path, diagram: Diagram) -> Bool {
  current = file_changes.snapshot(path) catch _ { return false }
  current.bytes == file_format.encode(diagram).into_bytes()
}

// Saves a diagram under a new name in the working folder, and returns that name.
pub fn rescue(diagram: Diagram) -> Text {
  var number = 0
  loop {
    number += 1
    name = "unsaved-{number}.json"
    io.save_new("./{name}", file_format.encode(diagram)) catch io.Error { reason: :exists, .. } {
      continue
    }

    return name
  }
}

// Writes an export to the working folder. Returns false if the name is taken and mayn't be
// replaced.
pub fn write_export(name: Str, text: Str, may_replace: Bool, diagram_path: Path) -> Bool {
  claim if not may_replace { io.save never called }
  claim before io.save(target, _) { io.is_same_file(target, diagram_path) returned false }

  if name.is_blank() or name.has('/') {
    fail Refusal { message: "Give just a file's name. It goes in the working folder." }
  }

  path: Path = "./{name}"

  // The first test sees through hard links, and the second works on a diagram that has no file yet,
  // even behind a link.
  if io.is_same_file(path, diagram_path)
      or io.is_within(path, file_details.resolve_link(diagram_path)) {
    fail Refusal { message: "That's the diagram's own file." }
  }

  if may_replace {
    io.save(path, text)
  } else {
    io.save_new(path, text) catch io.Error { reason: :exists, .. } { return false }
  }

  true
}
