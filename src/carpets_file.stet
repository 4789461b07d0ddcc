// Remembers the carpets that were last taken, so that a restart can tell what the woven rows were.
import file_details
import io
import json { Json }
import ./notice { Notice }
import ./queue { Carpet, Queue, keeps_row }
import ./rack { Rack }
import ./wording { clash_text }

data SavedCarpets { carpets: List<Carpet> }

SavedCarpets is Json { is_saved = true }

data Damaged {}

// Why the display mustn't start, and what to do about it.
pub data Objection { reason: Text }

const to_forget = "remove carpets.json from the folder to have the job believed."

// `failure` says why the carpets that were last taken aren't in the file.
pub type CarpetsFile { folder: Path, failure: Text? = none }

pub fn CarpetsFile.new(take folder: Path) -> CarpetsFile { CarpetsFile { folder } }

fn carpets_path(folder: Path) -> Path { "{folder}/carpets.json" }

// If the job alters a woven row, there's no telling whether it or the memory is right.
pub fn CarpetsFile.check_past(self, rack: Rack) {
  claim never uses files except [files.read]
  claim succeeds
    == (rack.woven == 0
      or (last CarpetsFile.recall(_) returned memory
        and if memory is some(taken) {
          every row in 0..rack.woven { keeps_row(taken, rack.job.queue, row) }
        }))

  if rack.woven == 0 { return }
  memory = @recall() catch e {
    problem = match e {
      Damaged(_) => "carpets.json is damaged"
      io.Error(error) => "{error}"
    }

    fail Objection {
      reason: "{problem}, so the job can't be checked against the rows woven. Restore it, or {to_forget}",
    }
  }

  if memory?.find_clash(rack.job.queue, rack.woven) is some(clash) {
    fail Objection { reason: "job.json: {clash_text(clash)} Put the edit back, or {to_forget}" }
  }
}

// Returns none only if there's no file.
fn CarpetsFile.recall(self) -> Queue? {
  bytes = read_bytes(@folder) catch io.Error { reason: :missing, .. } { return none }
  saved = json.decode_saved<SavedCarpets>(bytes) catch _ { fail Damaged {} }
  Queue.of(saved.carpets) else fail Damaged {}
}

fn read_bytes(folder: Path) -> List<u8> {
  file_details.open_regular_file(carpets_path(folder)).read_all()
}

// The job is taken even if this fails, and `notices` then says so.
pub fn CarpetsFile.remember(edit self, queue: Queue) {
  claim write_carpets called and (@failure is none) == (write_carpets never failed)

  @failure = none
  write_carpets(@folder, queue) catch e { @failure = "{e}" }
}

pub fn write_carpets(folder: Path, queue: Queue) {
  claim never uses files except [files.read, io.save, io.sync_parent]
  claim before io.save(path, _, durable) { path == carpets_path(folder) and durable }

  text = json.encode(SavedCarpets { carpets: queue.carpets })

  // A file that's right needs no room on the disk, but its save may have failed at the last step.
  is_right = (read_bytes(folder) == text.bytes) catch _ { false }
  if is_right { io.sync_parent(carpets_path(folder)) } else { io.save(carpets_path(folder), text) }
}

pub fn CarpetsFile.notices(self) -> List<Notice> {
  if @failure is some(reason) { [:carpets_not_saved(reason)] } else { [] }
}
