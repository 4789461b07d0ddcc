// The loom's folder on a simulated machine, where the real main runs and waiting takes no time.
import server/scenarios { read_file }
import ../main

pub const header = "row,bobbin,leftover\n"

// A log for the sample job, and the record once its R1 has been changed at that row.
pub const three_rows = "row 1\nrow 2\nrow 3\n"
pub const one_change = "{header}3,R1,189\n"

pub fn with_loom(job: Str, log: Str, scene: fn()) {
  files = [("loom/job.json", job.bytes), ("loom/woven.log", log.bytes)]
  scenarios.run(main.main, autostart: false, files: files, scene)
}

pub fn loom_writes(text: Str) {
  scenarios.main_host()
    .edit_disk(disk => disk.files.get_or_insert("loom/woven.log", []).extend(text))
}

pub fn saved_record() -> Text { read_file("loom/changes.csv") else header }

pub fn folder_contents() -> List<(Text, List<u8>)> {
  scenarios.main_host()
    .edit_disk(disk => disk.files.map((path, bytes) => (copy path, copy bytes)))
    .filter(((path, _)) => path.starts_with("loom/"))
}

pub fn deny(paths: [Text]) {
  scenarios.main_host().edit_disk(disk => disk.denied = copy paths)
}

// Each gap is how many changes to the disk work before the next one fails.
pub fn fail_changes(gaps: [Int]) {
  scenarios.main_host().edit_disk(disk => disk.failing_changes = copy gaps)
}
