// Keeps the record of changes on the disk, where a person or another display may write it too.
import file_changes { Snapshot }
import file_details
import io
import ./changes_csv
import ./job { Job }
import ./notice { Notice }
import ./rack { Change }

pub type ChangesFile {
  folder: Path,
  // The text that was last read or saved, or none if there was no file.
  pub readonly text: Text?,
  // Saves that failed may have left one of these in its place, now or after a power cut.
  doubtful: List<Text> = [],
}

fn changes_path(folder: Path) -> Path { "{folder}/changes.csv" }

pub fn ChangesFile.open(take folder: Path) -> ChangesFile {
  claim if succeeds {
    result.doubtful.is_empty()
      and if result.text is some(text) { last io.read_text(_, _) returned found and found == text }
  }

  text = io.read_text(changes_path(folder)) catch io.Error { reason: :missing, .. } {
    return ChangesFile { folder, text: none }
  }

  ChangesFile { folder, text }
}

// Unlike `file_changes.snapshot`, this can't leave the screen waiting on a named pipe.
fn look_at(path: Path) -> Snapshot {
  file = file_details.open_regular_file(path) catch io.Error { reason: :missing, .. } {
    return Snapshot { bytes: none }
  }

  Snapshot { bytes: file.read_all() }
}

// If this fails, the file is put back as it was last read or saved, or else `notices` says so.
pub fn ChangesFile.save(edit self, job: Job, changes: [Change]) {
  claim never uses files except [files.read, ChangesFile.write]
  claim if succeeds {
    last ChangesFile.write(_, saved) returned _ and saved == changes_csv.format(job, changes)
  } else {
    @text == old @text or (old @text is none and @text == changes_csv.format(job, []))
  }

  was_sure = @doubtful.is_empty()
  @write(changes_csv.format(job, changes)) catch e {
    // If the file was never replaced, a disk that's full needn't draw a warning.
    if was_sure and @is_intact() { @doubtful.clear() }
    if not @doubtful.is_empty() {
      @write(@text else changes_csv.format(job, [])) catch _ {}
    }

    fail e
  }
}

fn ChangesFile.is_intact(self) -> Bool {
  seen = look_at(changes_path(@folder)) catch _ { return false }
  seen.bytes == @text?.bytes
}

// Fails with `changed` if the file has been written elsewhere.
fn ChangesFile.write(edit self, text: Str) {
  claim never uses files except [files.read, Snapshot.replace_if_unchanged]
  claim before Snapshot.replace_if_unchanged(seen, path, bytes) {
    path == changes_path(old @folder)
      and bytes == text.bytes
      and if seen.bytes is some(erased) {
        (old @text)?.bytes == erased or (old @doubtful).any(own => own.bytes == erased)
      }
  }

  claim if succeeds {
    Snapshot.replace_if_unchanged returned _ and @text == text and @doubtful.is_empty()
  } else {
    @text == old @text and every own in @doubtful { own == text or (old @doubtful).has(own) }
  }

  path = changes_path(@folder)
  seen = look_at(path)
  if seen.bytes is some(bytes) and not @knows(bytes) { fail io.error(path, :changed) }

  seen.replace_if_unchanged(path, text) catch e {
    if e.reason is not :changed { @doubtful.push_unique(text) }
    fail e
  }

  (@text, @doubtful) = (text, [])
}

fn ChangesFile.knows(self, bytes: [u8]) -> Bool {
  @text?.bytes == bytes or @doubtful.any(text => text.bytes == bytes)
}

pub fn ChangesFile.notices(self) -> List<Notice> {
  if @doubtful.is_empty() { [] } else { [:record_in_doubt] }
}
