// Keeps the record of changes on the disk, where a person or another display may write it too.
import file_changes { Snapshot }
import io
import ./changes_file
import ./job { Job }
import ./rack { Change }

pub type RecordFile {
  folder: Path,
  // The text that was last read or saved, or none if there was no file.
  pub readonly text: Text?,
  // A save that failed may have left one of these in its place.
  doubtful: List<Text> = [],
}

fn record_path(folder: Path) -> Path { "{folder}/changes.csv" }

pub fn RecordFile.open(take folder: Path) -> RecordFile {
  text = io.read_text(record_path(folder)) catch io.Error { reason: :missing, .. } {
    return RecordFile { folder, text: none }
  }

  RecordFile { folder, text }
}

// Returns whether a save over this would erase nothing that came from elsewhere.
fn RecordFile.knows(self, seen: Snapshot) -> Bool {
  bytes = seen.bytes else return true
  @text?.bytes == bytes or @doubtful.any(text => text.bytes == bytes)
}

// Fails with `changed` if the file has been written elsewhere.
pub fn RecordFile.save(edit self, job: Job, changes: [Change]) {
  claim never uses files except [files.read, Snapshot.replace_if_unchanged]
  claim before Snapshot.replace_if_unchanged(seen, path, _) {
    path == record_path(old @folder) and (old self).knows(seen)
  }

  claim if succeeds {
    @text == changes_file.format(job, changes)
      and last Snapshot.replace_if_unchanged(_, _, saved) returned _
      and saved == changes_file.format(job, changes).bytes
  }

  path = record_path(@folder)
  seen = file_changes.snapshot(path)
  if not @knows(seen) { fail io.error(path, :changed) }

  text = changes_file.format(job, changes)
  @doubtful.push_unique(text)
  seen.replace_if_unchanged(path, text)
  (@text, @doubtful) = (text, [])
}
